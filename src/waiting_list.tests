import tasks
import server/scenarios
import ./scenes {
  Child, Pupils, School, add_student, cancel, class_on, column, expect_conflict, go_to, id_of,
  in_2030, roster, set_class_seats, set_group_seats, teacher, waiting_names, with_pupils,
}

with scenarios

data Waiter { child: Child, makeup: Int }

data Waiters {
  school: School,
  meera: Waiter,
  anu: Waiter,
  kavya: Child,
  divya: Child,
  priya: Child,
}

// Meera, and then Anu, have asked to wait for the full Friday group. Meera's makeup expires on
// April 11. Anu's does on April 4, unless she misses another day of March.
fn with_waits(anu_misses: Int = 5, scene: fn(Waiters)) {
  with_pupils(pupils => {
    Pupils { school, meera, anu, kavya, divya } = pupils
    given = Waiters {
      school,
      meera: Waiter { child: meera, makeup: school.miss(meera, in_2030(3, 12)) },
      anu: Waiter { child: anu, makeup: school.miss(anu, in_2030(3, anu_misses)) },
      kavya,
      divya,
      priya: add_student("Priya"),
    }

    for waiter in [given.meera, given.anu] { expect given.ask(waiter).status() == 204 }
    scene(given)
  })
}

fn Waiters.ask(self, waiter: Waiter, notice_hours: Int? = none) -> scenarios.Reply {
  waiter.child.wait_for(waiter.makeup, [@school.friday], notice_hours)
}

// Returns the day and the status of each of her bookings.
fn Waiter.bookings(self) -> List<Text> {
  listed = @child.get("bookings")
  List.filled_by(listed.int_at("items.size"), at => {
    "{listed.text_at("items.{at}.class.day").last_bytes(5)} {listed.text_at("items.{at}.status")}"
  })
}

// Returns a field of her makeup.
fn Waiter.shown(self, field: Str) -> Text { @child.get("makeups").text_at("items.0.{field}") }

fn Waiter.offered_days(self) -> List<Text> { @child.offered_days(@makeup) }

test "the teacher alone sees the list, with the makeup that expires soonest first" {
  with_waits(given => {
    listed = teacher().get("/waiting-list")
    expect column(listed, "name") == ["Anu", "Meera"]
    expect listed.json_at("items.0")
      == `{"student_id":2,"name":"Anu","makeup_id":2,"expires_on":"2030-04-04",`
        + `"group_ids":[2],"notice_hours":24}`
    expect given.anu.child.parent.get("/waiting-list").status() == 403
  })
}

test "on a tie the older wait is first, and only deleting it loses its place" {
  with_waits(given => {
    _ = given.anu.child.take_break(in_2030(3, 20), in_2030(3, 26))
    expect waiting_names() == ["Meera", "Anu"]
    expect given.ask(given.meera, 48).status() == 204
    expect waiting_names() == ["Meera", "Anu"]

    expect given.meera.child.stop_waiting(given.meera.makeup).status() == 204
    expect waiting_names() == ["Anu"]
    expect given.ask(given.meera).status() == 204
    expect waiting_names() == ["Anu", "Meera"]
  })
}

test "a makeup that expires or is no longer earned is off the list, until that's undone" {
  with_waits(given => {
    _ = given.anu.child.take_break(in_2030(3, 20), in_2030(3, 26))
    meera = given.meera.child
    expect teacher().delete(meera.path("payments/1")).status() == 204
    expect waiting_names() == ["Anu"]
    _ = meera.pay(12)
    expect waiting_names() == ["Meera", "Anu"]

    go_to(in_2030(4, 12), 0)
    expect waiting_names().is_empty()
    _ = scenes.close(in_2030(3, 30), in_2030(3, 30))
    expect waiting_names() == ["Meera", "Anu"]
  })
}

test "an absence gives its seat to the first in line, and a withdrawn booking to the next" {
  with_waits(given => {
    Waiters { meera, anu, kavya, .. } = given
    absence = id_of(kavya.report_absence(given.school.friday_on(3, 15)))
    expect anu.bookings() == ["03-15 booked"]
    expect column(anu.child.get("bookings"), "from_wait") == ["true"]
    expect anu.shown("wait") == `{"group_ids":[2],"notice_hours":24}`
    expect waiting_names() == ["Meera"]
    expect meera.offered_days().is_empty()
    expect kavya.parent.delete(kavya.path("absences/{absence}")).status() == 409
    expect given.ask(anu).text_at("code") == "already_booked"

    expect anu.child.parent.delete(anu.child.path("bookings/1")).status() == 204
    expect anu.shown("wait") == "null"
    expect meera.bookings() == ["03-15 booked"]
  })
}

test "a makeup whose class is canceled waits again, by its new date" {
  with_waits(given => {
    Waiters { meera, anu, kavya, divya, .. } = given
    _ = id_of(kavya.report_absence(given.school.friday_on(3, 15)))
    cancel(given.school.friday_on(3, 15))
    expect anu.bookings() == ["03-15 class_canceled"]
    expect anu.shown("expires_on") == "2030-04-11"
    expect waiting_names() == ["Meera", "Anu"]
    expect given.ask(meera, 48).status() == 204
    expect waiting_names() == ["Meera", "Anu"]

    _ = id_of(divya.report_absence(given.school.friday_on(3, 22)))
    expect meera.bookings() == ["03-22 booked"]
    expect waiting_names() == ["Anu"]
  })
}

test "a seat at short notice is only offered, until a wait asks for no more than that" {
  with_waits(given => {
    Waiters { meera, anu, kavya, .. } = given
    class = given.school.friday_on(3, 15)

    // Requests take time, so this is a second before 18:00. rules/waiting.tests has the instant.
    go_to(in_2030(3, 14), 18)
    scenarios.move_clock(-1s)
    _ = id_of(kavya.report_absence(class))
    for waiter in [meera, anu] { expect waiter.offered_days() == ["2030-03-15"] }
    expect given.ask(meera, 23).status() == 204
    expect meera.bookings() == ["03-15 booked"]
    expect anu.bookings().is_empty()
  })
}

test "a makeup that's handed back after it was used has to ask again" {
  with_waits(given => {
    Waiters { meera, anu, kavya, divya, .. } = given
    _ = id_of(kavya.report_absence(given.school.friday_on(3, 15)))
    go_to(in_2030(3, 16), 12)
    expect (anu.shown("status"), anu.shown("wait")) == ("used", "null")
    cancel(given.school.friday_on(3, 15))
    expect (anu.shown("status"), anu.shown("wait")) == ("available", "null")
    expect anu.shown("expires_on") == "2030-04-11"

    for child in [kavya, divya] {
      _ = id_of(child.report_absence(given.school.friday_on(3, 22)))
    }

    expect meera.bookings() == ["03-22 booked"]
    expect anu.offered_days() == ["2030-03-22"]
    expect given.ask(anu).status() == 204
    expect anu.bookings() == ["03-15 class_canceled", "03-22 booked"]
  })
}

test "a closure that extends a makeup to a free seat books it" {
  with_waits(given => {
    Waiters { meera, anu, kavya, .. } = given
    expect meera.child.stop_waiting(meera.makeup).status() == 204
    expect meera.child.stop_waiting(meera.makeup).status() == 404
    _ = id_of(kavya.report_absence(given.school.friday_on(4, 5)))
    expect (meera.bookings() + anu.bookings()).is_empty()

    _ = scenes.close(in_2030(3, 20), in_2030(3, 20))
    expect anu.shown("expires_on") == "2030-04-05"
    expect anu.bookings() == ["04-05 booked"]
  })
}

test "a makeup that nothing fits holds nobody up, and is booked once something does" {
  with_waits(given => {
    Waiters { school, meera, anu, kavya, divya, .. } = given
    expect anu.child.place(in_2030(3, 15), school.tuesday, school.senior).status() == 204
    _ = id_of(kavya.report_absence(school.friday_on(3, 15)))
    expect meera.bookings() == ["03-15 booked"]
    _ = id_of(divya.report_absence(school.friday_on(3, 22)))
    expect anu.bookings().is_empty()

    expect teacher().delete(anu.child.path("placements/2030-03-15")).status() == 204
    expect anu.bookings() == ["03-22 booked"]
  })
}

type Chance = payment | class_seats | new_class | reinstated | exams | leaver

test "each other change that leaves a class that fits books it" {
  chance = each(Chance.all)
  with_waits(given => {
    Waiters { school, anu, kavya, .. } = given
    (class, day) = (school.friday_on(3, 8), in_2030(3, 8))
    match chance {
      :payment => {
        expect teacher().delete(anu.child.path("payments/2")).status() == 204
        _ = id_of(kavya.report_absence(class))
        _ = anu.child.pay(1)
      }
      :class_seats => expect set_class_seats(class, 3).status() == 204
      :new_class => {
        _ = set_group_seats(school.friday, 3, from: in_2030(6, 1))
        _ = scenes.add_term(school.friday, ["fri"], day, day, "10:00", "11:00")
      }
      :reinstated => {
        cancel(class)
        expect set_class_seats(class, 3).status() == 204
        _ = scenes.reinstate(class)
      }
      :exams => _ = kavya.take_break(day, day)
      :leaver => _ = kavya.place(day, none)
    }

    expect anu.bookings() == ["03-08 booked"]
  })
}

// ## A group's own students come first

test "a seat that was added for a new student is handed back to her" {
  with_waits(given => {
    Waiters { school, meera, anu, priya, .. } = given
    expect set_group_seats(school.friday, 3).status() == 204
    expect anu.bookings() + meera.bookings() == ["03-08 booked", "03-15 booked"]

    expect priya.place(in_2030(3, 8), school.friday).status() == 204
    expect anu.bookings() + meera.bookings() == ["03-08 unsuitable", "03-15 unsuitable"]
    expect (anu.shown("expires_on"), meera.shown("expires_on")) == ("2030-04-04", "2030-04-11")
    expect waiting_names() == ["Anu", "Meera"]
  })
}

// Priya joins the Friday group for March 15 alone.
fn Waiters.place_priya(self) -> Int {
  expect @priya.place(in_2030(3, 16), none).status() == 204
  @priya.place(in_2030(3, 15), @school.friday).status()
}

test "the last booking that the list made gives way, and no more than are needed" {
  keeps_wait = each(true, false)
  with_waits(given => {
    Waiters { meera, anu, .. } = given
    expect set_class_seats(given.school.friday_on(3, 15), 4).status() == 204
    expect anu.bookings() + meera.bookings() == ["03-15 booked", "03-15 booked"]
    if not keeps_wait {
      expect meera.child.stop_waiting(meera.makeup).status() == 204
    }

    expect given.place_priya() == 204
    expect anu.bookings() + meera.bookings() == ["03-15 booked", "03-15 unsuitable"]
  })
}

test "bookings that were made by hand never give way" {
  with_waits(given => {
    (waiters, class) = ([given.anu, given.meera], given.school.friday_on(3, 15))
    for waiter in waiters {
      expect waiter.child.stop_waiting(waiter.makeup).status() == 204
    }

    expect set_class_seats(class, 4).status() == 204
    for waiter in waiters { _ = id_of(waiter.child.book(waiter.makeup, class)) }
    expect given.place_priya() == 409
    expect column(given.meera.child.get("bookings"), "from_wait") == ["false"]
  })
}

test "a booking that gives way to a deleted placement is booked in the next class that fits" {
  with_waits(given => {
    Waiters { school, meera, anu, kavya, divya, .. } = given
    expect meera.child.stop_waiting(meera.makeup).status() == 204
    _ = (kavya.place(in_2030(3, 9), school.friday), kavya.place(in_2030(3, 8), none))
    _ = id_of(divya.report_absence(school.friday_on(3, 22)))
    expect teacher().delete(kavya.path("placements/2030-03-08")).status() == 204
    expect anu.bookings() == ["03-08 unsuitable", "03-22 booked"]
  })
}

test "nothing gives way if a class would still be overfull, or to a move" {
  with_waits(given => {
    Waiters { school, anu, priya, .. } = given
    class = school.friday_on(3, 8)
    expect set_class_seats(class, 3).status() == 204
    expect priya.place(in_2030(3, 8), school.friday).status() == 409
    expect set_class_seats(class, 1).status() == 409
    expect anu.bookings() == ["03-08 booked"]

    // Uma is only in the group on the day that the class would be moved to.
    uma = add_student("Uma")
    expect uma.place(in_2030(3, 11), none).status() == 204
    expect uma.place(in_2030(3, 10), school.friday).status() == 204
    expect scenes.move_class(class, in_2030(3, 10)).status() == 409

    // Nor does a booking whose class has started.
    expect priya.place(in_2030(3, 9), none).status() == 204
    go_to(in_2030(3, 8), 17)
    expect priya.place(in_2030(3, 8), school.friday).status() == 409
    expect anu.bookings() == ["03-08 used"]
  })
}

fn Waiters.booked(self) -> List<Text> { @meera.bookings() + @anu.bookings() }

test "the list gives way when the teacher withdraws an absence or lowers a class's seats" {
  with_waits(anu_misses: 12, given => {
    Waiters { meera, anu, kavya, .. } = given
    class = given.school.friday_on(3, 15)
    absence = kavya.path("absences/{id_of(kavya.report_absence(class))}")
    expect set_class_seats(class, 3).status() == 204
    expect kavya.parent.delete(absence).status() == 409
    expect given.booked() == ["03-15 booked", "03-15 booked"]

    expect teacher().delete(absence).status() == 204
    expect given.booked() == ["03-15 booked", "03-15 unsuitable"]
    expect roster(class) == ["Kavya", "Divya", "Meera"]

    expect set_class_seats(class, 1).status() == 409
    expect meera.bookings() == ["03-15 booked"]
    expect set_class_seats(class, 2).status() == 204
    expect meera.bookings() == ["03-15 unsuitable"]
    expect (meera.shown("expires_on"), anu.shown("expires_on")) == ("2030-04-11", "2030-04-11")
    expect waiting_names() == ["Meera", "Anu"]
  })
}

test "it gives way in each class when a group's seats are lowered" {
  with_waits(given => {
    for seats in [3, 2] {
      expect set_group_seats(given.school.friday, seats).status() == 204
    }

    expect given.booked() == ["03-15 unsuitable", "03-08 unsuitable"]
  })
}

type Obstacle = nothing | booked_by_hand | visit_started

test "it gives way when the teacher undoes a break, unless a class would still be overfull" {
  (is_declined, obstacle) = (each(true, false), each(Obstacle.all))
  with_waits(anu_misses: 12, given => {
    Waiters { anu, kavya, .. } = given
    if obstacle is :booked_by_hand { expect anu.child.stop_waiting(anu.makeup).status() == 204 }
    away = scenes.days_off(in_2030(3, 15), in_2030(3, 22))
    id = id_of(teacher().post(kavya.path("breaks"), away))
    if obstacle is :booked_by_hand {
      _ = id_of(anu.child.book(anu.makeup, given.school.friday_on(3, 22)))
    }

    if obstacle is :visit_started { go_to(in_2030(3, 16), 12) }

    path = kavya.path("breaks/{id}")
    expect kavya.parent.delete(path).status() == 409
    reply = if is_declined { kavya.decide(id, false) } else { teacher().delete(path) }
    expect reply.status() == if obstacle is :nothing { 204 } else { 409 }
    expect given.booked() == match obstacle {
      :nothing => ["03-15 unsuitable", "03-22 unsuitable"]
      :booked_by_hand => ["03-15 booked", "03-22 booked"]
      :visit_started => ["03-15 used", "03-22 booked"]
    }
  })
}

test "a booking that gives way to a withdrawn absence is booked in the next class that fits" {
  with_waits(given => {
    Waiters { meera, anu, kavya, .. } = given
    expect meera.child.stop_waiting(meera.makeup).status() == 204
    absences = [15, 22].map(day => id_of(kavya.report_absence(given.school.friday_on(3, day))))
    expect teacher().delete(kavya.path("absences/{absences[0]}")).status() == 204
    expect anu.bookings() == ["03-15 unsuitable", "03-22 booked"]
  })
}

type Withdrawal = by_teacher | by_family | after_her_class | booked_by_hand

test "the list's booking of an absence's own makeup doesn't keep her out of a class to come" {
  withdrawal = each(Withdrawal.all)
  with_waits(given => {
    Waiters { meera, anu, kavya, .. } = given
    if withdrawal is :booked_by_hand { expect anu.child.stop_waiting(anu.makeup).status() == 204 }
    _ = id_of(kavya.report_absence(given.school.friday_on(3, 8)))
    if withdrawal is :booked_by_hand {
      _ = id_of(anu.child.book(anu.makeup, given.school.friday_on(3, 8)))
    }

    if withdrawal is :after_her_class { go_to(in_2030(3, 5), 17) }

    // Meera's makeup is for March 12, so only one for an earlier class can take over that seat.
    second = given.school.miss(meera.child, in_2030(3, 5))
    _ = meera.child.wait_for(second, [given.school.friday])

    sender = if withdrawal is :by_family { anu.child.parent } else { teacher() }
    reply = sender.delete(anu.child.path("absences/{anu.makeup}"))
    if withdrawal is :by_teacher {
      expect reply.status() == 204
      expect given.booked() == ["03-08 booked"]
      expect anu.child.get("makeups").int_at("items.size") == 0
    } else {
      expect reply.text_at("code") == "already_booked"
      expect (meera.bookings().size, anu.bookings()) == (0, ["03-08 booked"])
    }
  })
}

// Each frees or adds seats in the Friday group, in the weeks from March 8. With an absence, the
// Bool says whether its makeup then waits, and with a break, whether it's undone by declining it.
type Week = Int where 0 <= it < 3
type Regular = kavya | divya

type Mistake =
  | absence(Regular, Week, Bool)
  | away(Regular, Week, Week, Bool)
  | class_seats(Week)
  | group_seats

type Mistakes = List<Mistake> where it.size <= 6

// The request that undoes a mistake.
data Undoing { method: Text, path: Text, body: Text = "" }

fn Waiters.regular(self, who: Regular) -> Child {
  if who is :kavya { @kavya } else { @divya }
}

// Returns none if it was refused, as a second absence from one class is.
fn Waiters.make(self, mistake: Mistake) -> Undoing? {
  friday = in_2030(3, 8)
  match mistake {
    :absence(who, week, does_wait) => {
      child = @regular(who)
      reply = child.report_absence(class_on(@school.friday, friday + 7 * week))
      if reply.status() == 409 { return none }
      if does_wait { _ = child.wait_for(id_of(reply), [@school.tuesday]) }
      Undoing { method: "DELETE", path: child.path("absences/{id_of(reply)}") }
    }
    :away(who, week, more, is_declined) => {
      child = @regular(who)
      path = child.path("breaks/{child.take_break(friday + 7 * week, friday + 7 * (week + more))}")
      if not is_declined { return Undoing { method: "DELETE", path } }
      Undoing { method: "PUT", path: "{path}/decision", body: `{"is_agreed":false}` }
    }
    :class_seats(week) => {
      class = class_on(@school.friday, friday + 7 * week)
      expect set_class_seats(class, 3).status() == 204
      Undoing { method: "PUT", path: "/classes/{class}/seats", body: `{"seats":2}` }
    }
    :group_seats => {
      expect set_group_seats(@school.friday, 3).status() == 204
      Undoing { method: "PUT", path: "/groups/{@school.friday}/seats", body: `{"seats":2}` }
    }
  }
}

test "whatever the list has booked, the teacher can undo each mistake that freed a seat" (
  mistakes: Mistakes,
  is_last_first: Bool,
) {
  with_waits(given => {
    var undoings = mistakes.filter_map(mistake => given.make(mistake))
    if is_last_first { undoings.reverse() }
    for undoing in undoings {
      expect teacher().call(undoing.method, undoing.path, undoing.body).status() == 204
    }

    for day in [8, 15, 22] {
      expect roster(given.school.friday_on(3, day)) == ["Kavya", "Divya"]
    }

    expect waiting_names() == ["Anu", "Meera"]
  })
}

// ## The advice that README.md gives the teacher

test "a corrected payment only keeps her booking if it's entered before the wrong one is deleted" {
  is_entered_first = each(true, false)
  with_pupils(pupils => {
    Pupils { school, kavya, .. } = pupils
    class = school.friday_on(3, 15)
    meera = Waiter { child: pupils.meera, makeup: school.miss(pupils.meera, in_2030(3, 12)) }
    _ = id_of(kavya.report_absence(class))
    booking = meera.child.path("bookings/{id_of(meera.child.book(meera.makeup, class))}")
    anu = Waiter { child: pupils.anu, makeup: school.miss(pupils.anu, in_2030(3, 5)) }
    expect anu.child.wait_for(anu.makeup, [school.friday]).status() == 204

    if is_entered_first { _ = meera.child.pay(12) }
    expect teacher().delete(meera.child.path("payments/1")).status() == 204
    if is_entered_first {
      expect meera.bookings() == ["03-15 booked"]
      expect waiting_names() == ["Anu"]
      return
    }

    _ = meera.child.pay(12)
    expect meera.bookings() == ["03-15 unsuitable"]
    expect (meera.shown("status"), meera.shown("expires_on")) == ("available", "2030-04-11")
    expect anu.bookings() == ["03-15 booked"]
    expect_conflict(meera.child.parent.delete(booking), "handed_back")
  })
}

type CallingOff = earliest_first | latest_first | one_closure

test "a waiting makeup outlasts a run of canceled classes, unless they're canceled latest first" {
  calling_off = each(CallingOff.all)
  with_pupils(pupils => {
    school = pupils.school
    expect set_group_seats(school.friday, 3).status() == 204
    meera = Waiter { child: pupils.meera, makeup: school.miss(pupils.meera, in_2030(3, 12)) }
    expect meera.child.wait_for(meera.makeup, [school.friday]).status() == 204
    expect meera.bookings() == ["03-15 booked"]

    fridays = List.filled_by(5, week => class_on(school.friday, in_2030(3, 15) + 7 * week))
    match calling_off {
      :earliest_first => for class in fridays { cancel(class) }
      :latest_first => for class in reverse fridays { cancel(class) }
      :one_closure => _ = scenes.close(in_2030(3, 15), in_2030(4, 12))
    }

    expect "{meera.shown("status")} {meera.shown("expires_on")}" == match calling_off {
      :earliest_first => "booked 2030-05-16"
      :latest_first => "available 2030-04-18"
      :one_closure => "booked 2030-05-10"
    }

    expect meera.bookings().has("04-19 booked") == (calling_off is not :latest_first)
  })
}

test "a class can be moved back out of a break while that break is declined" {
  with_pupils(pupils => {
    Pupils { school, kavya, .. } = pupils
    meera = Waiter { child: pupils.meera, makeup: school.miss(pupils.meera, in_2030(3, 12)) }
    expect meera.child.wait_for(meera.makeup, [school.friday]).status() == 204
    (class, friday, saturday) = (school.friday_on(3, 15), in_2030(3, 15), in_2030(3, 16))
    away = id_of(teacher().post(kavya.path("breaks"), scenes.days_off(saturday, saturday)))
    expect scenes.move_class(class, saturday).status() == 204
    expect scenes.move_class(class, friday).status() == 409
    expect meera.bookings() == ["03-16 booked"]

    expect kavya.decide(away, false).status() == 204
    expect scenes.move_class(class, friday).status() == 204
    expect kavya.decide(away, true).status() == 204
    expect roster(class) == ["Kavya", "Divya"]
    expect meera.bookings() == ["03-15 unsuitable"]
    expect waiting_names() == ["Meera"]
    expect meera.shown("expires_on") == "2030-04-11"
  })
}

// ## Families at the same time

test "a seat that the teacher restores as a makeup asks for it goes to its own student" {
  with_waits(given => {
    Waiters { meera, anu, kavya, .. } = given
    for waiter in [meera, anu] {
      expect waiter.child.stop_waiting(waiter.makeup).status() == 204
    }

    class = given.school.friday_on(3, 15)
    absence = kavya.path("absences/{id_of(kavya.report_absence(class))}")
    statuses = simulate(
      only: [],
      () => tasks.all(() => given.ask(anu).status(), () => teacher().delete(absence).status()),
    )
    expect statuses == (204, 204)
    expect roster(class) == ["Kavya", "Divya"]
    expect waiting_names() == ["Anu"]
  })
}

test "a wait and an absence that arrive at once still find each other" {
  with_waits(given => {
    Waiters { meera, anu, kavya, .. } = given
    for waiter in [meera, anu] {
      expect waiter.child.stop_waiting(waiter.makeup).status() == 204
    }

    class = given.school.friday_on(3, 15)
    statuses = simulate(
      only: [],
      () => tasks.all(() => given.ask(anu).status(), () => kavya.report_absence(class).status()),
    )
    expect statuses == (204, 201)
    expect anu.bookings() == ["03-15 booked"]
  })
}

test "two seats that are freed at once go to the two who are waiting, and not to a third" {
  with_waits(given => {
    Waiters { school, meera, anu, kavya, divya, .. } = given
    uma = school.enroll("Uma", from: in_2030(3, 1))
    makeup = school.miss(uma, in_2030(3, 12))
    (early, late) = (school.friday_on(3, 15), school.friday_on(3, 22))
    statuses = simulate(
      only: [],
      () => tasks.all(
        () => kavya.report_absence(early).status(),
        () => divya.report_absence(late).status(),
        () => uma.book(makeup, early).status(),
      ),
    )
    expect statuses == (201, 201, 409)
    expect (anu.bookings().size, meera.bookings().size) == (1, 1)
    expect (anu.bookings() + meera.bookings()).sorted() == ["03-15 booked", "03-22 booked"]
  })
}

test "a family's replies are the same whoever is given its seat" {
  is_anu_waiting = each(true, false)
  with_waits(given => {
    Waiters { anu, kavya, .. } = given
    if not is_anu_waiting { expect anu.child.stop_waiting(anu.makeup).status() == 204 }
    expect kavya.report_absence(given.school.friday_on(3, 15)).json_at("") == `{"id":3}`
    expect waiting_names().has("Meera") == is_anu_waiting
    expect kavya.parent.delete(kavya.path("absences/3")).text_at("error")
      == "That would leave a class with more students than seats."
  })
}
