// Moving a class to another day or time.
import error
import tasks
import server/db
import server/scenarios
import server/test_db
import ./model { Slot }
import ./scenes {
  Child, Pupils, School, add_term, cancel, class_on, close, column, expect_conflict, expect_overlap,
  go_to, id_of, in_2030, listed_on, move_class, new_time, roster, set_class_seats, set_group_seats,
  teacher, with_pupils,
}

with scenarios

// `visited` is the class of March 15. `makeup` is Meera's, and `booking` is its booking there.
data Booked {
  school: School,
  meera: Child,
  kavya: Child,
  divya: Child,
  visited: Int,
  makeup: Int,
  booking: Int,
}

// The pupils have each paid for four lessons. Meera will miss Tuesday, March 12, and has booked the
// seat that Kavya's absence leaves on March 15.
fn with_booking(scene: fn(Booked)) {
  with_pupils(lessons: 4, pupils => {
    Pupils { school, meera, kavya, divya, .. } = pupils
    visited = school.friday_on(3, 15)
    makeup = school.miss(meera, in_2030(3, 12))
    _ = id_of(kavya.report_absence(visited))
    booking = id_of(meera.book(makeup, visited))
    scene(Booked { school, meera, kavya, divya, visited, makeup, booking })
  })
}

fn timetable() -> Text { teacher().get("/classes?from=2030-01-01").json_at("items") }

test "a moved class keeps its id, its seats, its absences and its visitors" {
  with_booking(given => {
    for _ in 0..2 {
      expect move_class(given.visited, in_2030(3, 16), "10:00", "11:30").status() == 204
      expect column(listed_on(in_2030(3, 16)), "id") == ["{given.visited}"]
      expect column(listed_on(in_2030(3, 16)), "seats") == ["2"]
      expect listed_on(in_2030(3, 15)).int_at("items.size") == 0
      expect roster(given.visited) == ["Divya", "Meera"]

      bookings = given.meera.get("bookings")
      expect column(bookings, "id") == ["{given.booking}"]
      expect column(bookings, "status") == ["booked"]
      expect ["day", "starts", "ends"].map(field => bookings.text_at("items.0.class.{field}"))
        == ["2030-03-16", "10:00:00", "11:30:00"]
      expect given.meera.expiries() == ["2030-04-11"]
      expect given.kavya.expiries() == ["2030-04-15"]
    }

    expect move_class(given.visited, in_2030(3, 15)).status() == 204
    expect given.meera.booking_statuses() == ["booked"]
    expect given.kavya.expiries() == ["2030-04-14"]
  })
}

test "a moved class is charged once, as a class of its new day" {
  with_booking(given => {
    expect given.meera.renews_on() == "2030-04-02"
    expect move_class(given.school.tuesday_on(3, 26), in_2030(4, 4)).status() == 204
    expect given.meera.get("payments").json_at("items.0.covers")
      == `["2030-03-05","2030-03-12","2030-03-19","2030-04-02"]`

    renewal = given.meera.get("renewal")
    expect renewal.int_at("lessons_left") == 4
    expect renewal.text_at("paid_through") == "2030-04-02"
    expect renewal.text_at("renews_on") == "2030-04-04"
  })
}

test "moving a missed class past her last paid lesson takes away its makeup, until she pays" {
  with_pupils(lessons: 4, pupils => {
    Pupils { school, meera, .. } = pupils
    expect set_group_seats(school.friday, 3).status() == 204
    _ = id_of(meera.book(school.miss(meera, in_2030(3, 26)), school.friday_on(4, 12)))
    expect move_class(school.tuesday_on(3, 26), in_2030(4, 4)).status() == 204
    expect meera.outcomes() == ["unpaid"]
    expect meera.expiries().is_empty()
    expect meera.booking_statuses() == ["unsuitable"]

    _ = meera.pay(4)
    expect meera.makeup_statuses() == ["available"]
    expect meera.expiries() == ["2030-05-04"]
    expect meera.booking_statuses() == ["unsuitable"]
  })
}

test "a moved class is listed at its new time, and a page can end between two that start together" {
  with_pupils(pupils => {
    school = pupils.school
    expect move_class(school.friday_on(3, 8), in_2030(3, 12)).status() == 204
    path = "/classes?from=2030-03-01&to=2030-03-15&limit=3"
    first = teacher().get(path)
    expect column(first, "day") == ["2030-03-01", "2030-03-05", "2030-03-12"]
    expect first.int_at("items.2.group_id") == school.tuesday

    second = teacher().get("{path}&after={first.text_at("next")}")
    expect column(second, "day") == ["2030-03-12", "2030-03-15"]
    expect second.int_at("items.0.group_id") == school.friday
    expect not second.body.contains(`"next":"`)
  })
}

test "an absence stays in time when its class is moved earlier, and a new one goes by the new start" {
  with_booking(given => {
    class = given.school.friday_on(3, 22)
    go_to(in_2030(3, 21), 16)
    _ = id_of(given.divya.report_absence(class))
    expect move_class(class, in_2030(3, 22), "09:00", "10:00").status() == 204
    expect given.divya.outcomes() == ["earned_makeup"]
    expect given.divya.expiries() == ["2030-04-21"]

    _ = id_of(given.kavya.report_absence(class))
    expect given.kavya.outcomes() == ["earned_makeup", "reported_late"]

    expect move_class(class, in_2030(3, 22)).status() == 204
    expect given.divya.outcomes() == ["earned_makeup"]
    expect given.kavya.outcomes() == ["earned_makeup", "reported_late"]
  })
}

test "an absence stays late when its class is moved later" {
  with_booking(given => {
    class = given.school.friday_on(3, 22)
    go_to(in_2030(3, 21), 18)
    absence = id_of(given.divya.report_absence(class))
    expect given.divya.outcomes() == ["reported_late"]
    expect move_class(class, in_2030(3, 24)).status() == 204
    expect given.divya.outcomes() == ["reported_late"]

    expect given.divya.excuse(absence, true).status() == 204
    expect given.divya.expiries() == ["2030-04-23"]
  })
}

test "a class can be moved out of a closure, but not into one" {
  with_booking(given => {
    class = given.school.tuesday_on(3, 19)
    _ = close(in_2030(3, 19), in_2030(3, 19))
    expect given.meera.renews_on() == "2030-04-09"
    expect given.meera.expiries() == ["2030-04-12"]

    expect move_class(class, in_2030(3, 20)).status() == 204
    expect given.meera.renews_on() == "2030-04-02"
    expect given.meera.expiries() == ["2030-04-12"]
    expect_conflict(move_class(class, in_2030(3, 19)), "class_off")
    expect column(listed_on(in_2030(3, 20)), "status") == ["held"]
  })
}

test "a move books a waiting makeup that the class now fits" {
  with_booking(given => {
    meera = given.meera
    expect meera.parent.delete(meera.path("bookings/{given.booking}")).status() == 204
    expect meera.wait_for(given.makeup, [given.school.friday], 288).status() == 204
    expect meera.booking_statuses().is_empty()

    expect move_class(given.visited, in_2030(3, 17)).status() == 204
    expect column(meera.get("bookings"), "class.id") == ["{given.visited}"]
    expect column(meera.get("bookings"), "from_wait") == ["true"]

    // Once she's booked, she stays like any other visitor.
    expect move_class(given.visited, in_2030(3, 15)).status() == 204
    expect meera.booking_statuses() == ["booked"]
  })
}

test "a refused move changes nothing" {
  with_booking(given => {
    (class, day, before) = (given.school.friday_on(3, 8), in_2030(3, 9), timetable())
    expect_conflict(move_class(given.school.friday_on(3, 1), day), "started")
    expect_conflict(move_class(class, in_2030(3, 4), "11:00", "13:00"), "started")
    expect_conflict(move_class(class, in_2030(3, 4), "12:00", "13:00"), "started")
    expect given.divya.parent.put("/classes/{class}/time", new_time(day)).status() == 403
    expect move_class(class, day, "17:00", "17:00").status() == 400
    too_far = `{"day":"3000-01-01","starts":"17:00","ends":"18:00"}`
    expect teacher().put("/classes/{class}/time", too_far).status() == 400
    expect move_class(9999, day).status() == 404
    expect timetable() == before

    cancel(class)
    expect_conflict(move_class(class, day), "class_off")
    expect_conflict(move_class(class, in_2030(3, 3)), "started")
    expect given.school.friday_on(3, 8) == class
  })
}

test "the database refuses to move a class that has started, even if a handler doesn't" {
  with_booking(given => {
    class = given.school.friday_on(3, 1)
    with db.Pool = db.new_pool(), db.Db = test_db.of_scene() {
      expect db.execute(
        "update class set day = '2030-03-09' where id = {class}"
      ) fails error.Error { status: 500, .. }
    }
  })
}

test "a moved class can't overlap another of its group, but may overlap its own old time" {
  with_booking(given => {
    (class, before) = (given.school.friday_on(3, 8), timetable())
    expect_overlap(move_class(class, in_2030(3, 22)), "2030-03-22")
    expect_overlap(move_class(class, in_2030(3, 22), "16:00", "17:01"), "2030-03-22")
    expect timetable() == before

    expect move_class(class, in_2030(3, 8), "17:30", "18:30").status() == 204
    expect move_class(class, in_2030(3, 22), "16:00", "17:00").status() == 204
    expect move_class(class, in_2030(3, 19)).status() == 204
  })
}

test "a class can take the very time of a canceled one, which then can't be reinstated" {
  with_booking(given => {
    (class, canceled, day) =
      (given.school.tuesday_on(3, 19), given.school.tuesday_on(3, 26), in_2030(3, 26))
    cancel(canceled)
    expect move_class(class, day).status() == 204
    expect add_term(given.school.tuesday, ["tue"], day, day).int_at("added") == 0
    expect column(listed_on(day), "status") == ["held", "canceled"]
    expect given.meera.get("payments").json_at("items.0.covers")
      == `["2030-03-05","2030-03-12","2030-03-26","2030-04-02"]`
    expect_overlap(scenes.reinstate(canceled), "2030-03-26")
  })
}

test "a move is refused if the class would be overfull on its new day" {
  with_booking(given => {
    // Priya takes Kavya's place from March 16, and hasn't reported an absence.
    expect given.kavya.place(in_2030(3, 16), none).status() == 204
    expect scenes.add_student("Priya").place(in_2030(3, 16), given.school.friday).status() == 204
    expect move_class(given.visited, in_2030(3, 16)).status() == 409
    expect given.school.friday_on(3, 15) == given.visited

    expect set_class_seats(given.visited, 3).status() == 204
    expect move_class(given.visited, in_2030(3, 16)).status() == 204
    expect roster(given.visited) == ["Divya", "Priya", "Meera"]
  })
}

type Spoiler =
  | past_expiry
  | other_level
  | own_group
  | in_break
  | before_missed_class
  | onto_own_class
  | missed_class_later
  | own_class_onto_it

test "a move hands back a booking that it spoils, with a week if it was in that class" {
  spoiler = each(Spoiler.all)
  with_booking(given => {
    Booked { school, meera, visited, .. } = given
    saturday = in_2030(3, 16)
    match spoiler {
      :other_level => _ = meera.place(saturday, school.tuesday, school.senior)
      :own_group => _ = (given.divya.place(saturday, none), meera.place(saturday, school.friday))
      :in_break => _ = meera.take_break(saturday, saturday)
      else => {}
    }

    expect meera.booking_statuses() == ["booked"]
    (class, day, expires_on) = match spoiler {
      :past_expiry => (visited, in_2030(4, 13), "2030-04-18")
      :other_level | :own_group | :in_break => (visited, saturday, "2030-04-18")
      :before_missed_class => (visited, in_2030(3, 11), "2030-04-18")
      :onto_own_class => (visited, in_2030(3, 19), "2030-04-18")
      :missed_class_later => (school.tuesday_on(3, 12), saturday, "2030-04-15")
      :own_class_onto_it => (school.tuesday_on(3, 19), in_2030(3, 15), "2030-04-11")
    }

    expect move_class(class, day).status() == 204
    expect meera.booking_statuses() == ["unsuitable"]
    expect meera.makeup_statuses() == ["available"]
    expect meera.expiries() == ["{expires_on}"]
    expect roster(visited).has("Meera") == (spoiler is :own_group)
  })
}

test "a visitor whose class is moved past her last day gets a week, and can book it there" {
  is_waiting = each(false, true)
  with_pupils(pupils => {
    Pupils { school, meera, kavya, .. } = pupils
    (makeup, class) = (school.miss(meera, in_2030(3, 12)), school.friday_on(4, 12))
    _ = close(in_2030(3, 20), in_2030(3, 20))
    expect meera.expiries() == ["2030-04-12"]
    _ = id_of(kavya.report_absence(class))
    if is_waiting {
      expect meera.wait_for(makeup, [school.friday]).status() == 204
    } else {
      _ = id_of(meera.book(makeup, class))
    }

    expect move_class(class, in_2030(4, 13)).status() == 204
    expect meera.expiries() == ["2030-04-19"]
    if is_waiting {
      expect meera.booking_statuses() == ["unsuitable", "booked"]
      expect meera.get("bookings").text_at("items.1.class.day") == "2030-04-13"
      expect column(meera.get("bookings"), "from_wait") == ["true", "true"]
      return
    }

    expect meera.booking_statuses() == ["unsuitable"]
    expect meera.offered_days(makeup) == ["2030-04-13"]
    expect move_class(class, in_2030(4, 12)).status() == 204
    expect meera.makeup_statuses() == ["available"]
    expect meera.expiries() == ["2030-04-19"]
  })
}

test "the week is from the day that the class last left, whatever happens to the class afterward" {
  with_booking(given => {
    Booked { meera, visited, .. } = given
    expect move_class(visited, in_2030(4, 10)).status() == 204
    expect meera.expiries() == ["2030-04-11"]

    // The week from April 10 has this closure in it, and the week from March 15 wouldn't.
    _ = close(in_2030(4, 11), in_2030(4, 11))
    expect move_class(visited, in_2030(5, 1)).status() == 204
    expect meera.expiries() == ["2030-04-18"]
    for day in [in_2030(3, 20), in_2030(3, 11)] {
      expect move_class(visited, day).status() == 204
      expect meera.expiries() == ["2030-04-18"]
    }

    cancel(visited)
    expect meera.booking_statuses() == ["unsuitable"]
    expect meera.expiries() == ["2030-04-18"]
  })
}

// Days after March 12. A makeup for that day lasts for 30.
type Visited = Int where 1 <= it <= 30
type Later = Int where -6 <= it <= 45

test "a move leaves a visitor either her seat, or the days that canceling would have" (
  visited: Visited,
  moved_to: Later,
  slot: Slot,
  closed: Later,
  away: Later,
) {
  with_pupils(pupils => {
    Pupils { school, meera, anu, .. } = pupils
    missed = in_2030(3, 12)
    makeups = [meera, anu].map(child => school.miss(child, missed))

    // The two are alike, and each visits a workshop of her own.
    var classes = List<Int>()
    for at, child in [meera, anu] {
      group = scenes.add_group(school.junior)
      _ = add_term(group, scenes.every_day, missed + visited, missed + visited, "10:00", "11:00")
      classes.push(class_on(group, missed + visited))
      _ = id_of(child.book(makeups[at], classes[at]))
    }

    _ = close(missed + closed, missed + closed)
    for child in [meera, anu] { _ = child.take_break(missed + away, missed + away) }
    before = meera.expiries()
    _ = move_class(classes[0], missed + moved_to, slot.starts, slot.ends)
    cancel(classes[1])
    expect meera.expiries()
      == if meera.booking_statuses() == ["booked"] { before } else { anu.expiries() }
  })
}

// Books Meera's makeup for missing March 5, which expires on April 4, in a workshop on March 9.
fn Booked.book_workshop(self) -> Int {
  (group, day) = (scenes.add_group(@school.junior), in_2030(3, 9))
  _ = add_term(group, ["sat"], day, day)
  _ = id_of(@meera.book(@school.miss(@meera, in_2030(3, 5)), class_on(group, day)))
  class_on(group, day)
}

test "a visitor stays in a class that's moved onto her other makeup, and gets that one back" {
  with_booking(given => {
    expect move_class(given.book_workshop(), in_2030(3, 15), "17:30", "18:30").status() == 204
    expect given.meera.booking_statuses() == ["unsuitable", "booked"]
    expect given.meera.expiries() == ["2030-04-04", "2030-04-11"]
  })
}

test "she keeps her other makeup if she can't stay in the moved class anyway" {
  with_booking(given => {
    expect move_class(given.visited, in_2030(4, 6)).status() == 204
    expect move_class(given.book_workshop(), in_2030(4, 6)).status() == 204
    expect given.meera.booking_statuses() == ["booked", "unsuitable"]
    expect given.meera.expiries() == ["2030-04-11", "2030-04-11"]
  })
}

test "she also keeps it if its class has started" {
  with_booking(given => {
    _ = given.book_workshop()
    go_to(in_2030(3, 9), 17)
    expect move_class(given.visited, in_2030(3, 9), "17:30", "18:30").status() == 204
    expect given.meera.booking_statuses() == ["unsuitable", "used"]
    expect given.meera.expiries() == ["2030-04-04", "2030-04-18"]
  })
}

test "moving a class that was called off doesn't change the week that its visitor was given" {
  was_canceled = each(false, true)
  with_booking(given => {
    if was_canceled {
      cancel(given.visited)
      expect scenes.reinstate(given.visited).status() == 204
    } else {
      _ = close(in_2030(3, 15), in_2030(3, 15))
    }

    expect given.meera.expiries() == ["2030-04-18"]
    for day in [in_2030(3, 16), in_2030(3, 6), in_2030(5, 1)] {
      expect move_class(given.visited, day).status() == 204
      expect given.meera.booking_statuses() == ["class_canceled"]
      expect given.meera.expiries() == ["2030-04-18"]
    }
  })
}

// ## Sending a term again

// Sends the Friday term through June, and returns how many classes that added.
fn extend_term(pupils: Pupils) -> Int {
  reply = add_term(pupils.school.friday, ["fri"], in_2030(3, 1), in_2030(6, 30))
  expect reply.status() == 201
  reply.int_at("added")
}

test "a term skips the time at which a moved class was first added, until it's deleted" {
  with_pupils(pupils => {
    (class, saturday) = (pupils.school.friday_on(3, 15), in_2030(3, 16))
    for day in [saturday, in_2030(3, 17)] { expect move_class(class, day).status() == 204 }
    expect extend_term(pupils) == 4
    expect listed_on(in_2030(3, 15)).int_at("items.size") == 0
    expect pupils.kavya.renews_on() == "2030-05-24"
    expect add_term(pupils.school.friday, ["sat"], saturday, saturday).int_at("added") == 1

    expect teacher().delete("/classes/{class}").status() == 204
    expect extend_term(pupils) == 1
    expect listed_on(in_2030(3, 15)).int_at("items.size") == 1
  })
}

test "that time isn't an overlap, and another class can be moved to it" {
  with_pupils(pupils => {
    class = pupils.school.friday_on(3, 15)
    expect move_class(class, in_2030(3, 15), "17:30", "18:30").status() == 204
    expect extend_term(pupils) == 4
    cancel(class)
    expect extend_term(pupils) == 0
    expect move_class(pupils.school.friday_on(3, 22), in_2030(3, 15)).status() == 204
  })
}

test "only that group's terms skip it, and only those with that start" {
  with_pupils(pupils => {
    (school, day) = (pupils.school, in_2030(3, 15))
    expect move_class(school.friday_on(3, 15), in_2030(3, 16)).status() == 204
    expect add_term(school.friday, ["fri"], day, day, "17:00", "19:00").int_at("added") == 0
    expect add_term(school.friday, ["fri"], day, day, "17:30", "18:30").int_at("added") == 1
    expect add_term(school.tuesday, ["fri"], day, day).int_at("added") == 1
  })
}

// These are few, so that classes often land on each other's days.
type Week = Int where 0 <= it < 4
type Offset = Int where -7 <= it <= 7
type Edit = moved(Week, Offset, Slot) | canceled(Week) | reinstated(Week) | closed(Week)
type Edits = List<Edit> where it.size <= 8

test "whatever has become of its classes, sending a term again changes nobody's lessons" (
  edits: Edits,
) {
  with_pupils(pupils => {
    days = List.filled_by(4, week => in_2030(3, 15) + 7 * week)
    classes = days.map(day => class_on(pupils.school.friday, day))
    for each_edit in edits {
      match each_edit {
        :moved(week, offset, slot) =>
          _ = move_class(classes[week], days[week] + offset, slot.starts, slot.ends)
        :canceled(week) => cancel(classes[week])
        :reinstated(week) => _ = scenes.reinstate(classes[week])
        :closed(week) => _ = close(days[week], days[week])
      }

      before = pupils.kavya.get("lessons").json_at("items")
      expect add_term(pupils.school.friday, ["fri"], in_2030(3, 1), in_2030(5, 31)).status() == 201
      expect pupils.kavya.get("lessons").json_at("items") == before
    }
  })
}

// ## Races

test "of two classes that are moved to one time at once, one is moved" {
  with_booking(given => {
    (first, second, day) =
      (given.school.tuesday_on(3, 19), given.school.tuesday_on(3, 26), in_2030(3, 20))
    replies = simulate(
      only: [],
      () => tasks.all(() => move_class(first, day), () => move_class(second, day)),
    )
    expect_overlap(if replies.0.status() == 204 { replies.1 } else { replies.0 }, "2030-03-20")
    expect listed_on(day).int_at("items.size") == 1
  })
}

test "a makeup that's booked as its class is moved past its expiry doesn't stay booked" {
  with_booking(given => {
    (kavya, class) = (given.kavya, given.school.tuesday_on(3, 19))
    makeup = kavya.get("makeups").int_at("items.0.id")
    (moved, booked) = simulate(
      only: [],
      () => tasks.all(() => move_class(class, in_2030(5, 1)), () => kavya.book(makeup, class)),
    )
    expect moved.status() == 204
    if booked.status() == 201 {
      expect kavya.booking_statuses() == ["unsuitable"]
    } else {
      expect_conflict(booked, "expired")
    }
  })
}
