import tasks
import server/scenarios
import ./scenes {
  School, add_school, add_student, class_on, go_to, id_of, roster, teacher, with_server,
}

with scenarios

test "an absence or a break frees a seat, and can't be withdrawn once a makeup has it" {
  with_server(() => {
    school = add_school(friday_seats: 1)
    (meera, kavya) = (school.enroll("Meera"), add_student("Kavya"))
    _ = kavya.place(1, school.friday)
    makeups = [school.miss(meera, 2), school.miss(meera, 9)]
    expect meera.offered_days(makeups[0]).is_empty()

    (early, late) = (class_on(school.friday, 5), class_on(school.friday, 12))
    expect meera.book(makeups[0], early).text_at("code") == "full"
    (absence, exams) = (id_of(kavya.report_absence(early)), kavya.take_break(12, 12))
    expect meera.offered_days(makeups[0]) == ["2027-03-05", "2027-03-12"]
    _ = (id_of(meera.book(makeups[0], early)), id_of(meera.book(makeups[1], late)))

    expect kavya.parent.delete(kavya.path("absences/{absence}")).status() == 409
    expect kavya.parent.delete(kavya.path("breaks/{exams}")).status() == 409
    expect kavya.decide(exams, false).status() == 409

    expect scenes.set_class_seats(early, 2).status() == 204
    expect kavya.parent.delete(kavya.path("absences/{absence}")).status() == 204
    expect roster(early) == ["Kavya", "Meera"]
    expect roster(early, "is_makeup") == ["false", "true"]
  })
}

test "a student can only join a group from a day when it has room" {
  with_server(() => {
    school = add_school(friday_seats: 1)
    (meera, kavya) = (add_student("Meera"), add_student("Kavya"))
    _ = (meera.place(1, school.friday), meera.place(19, school.tuesday))
    expect kavya.place(12, school.friday).status() == 409
    expect kavya.place(13, school.friday).status() == 204
    expect teacher().delete(meera.path("placements/2027-03-19")).status() == 409
    expect meera.place(19, school.friday).status() == 409

    expect scenes.set_group_seats(school.friday, 2, from: 19).status() == 204
    expect meera.place(19, school.friday).status() == 204
    expect scenes.set_group_seats(school.friday, 1).status() == 409
  })
}

test "a visitor who had the last seat can join the group from that day" {
  with_server(() => {
    school = add_school(friday_seats: 1)
    meera = school.enroll("Meera")
    class = class_on(school.friday, 12)
    _ = id_of(meera.book(school.miss(meera, 9), class))
    go_to(12, 20)
    expect meera.place(12, school.friday).status() == 204
    expect roster(class, "is_makeup") == ["false"]
  })
}

test "a seat that's withdrawn and booked at once goes to one of them" {
  with_server(() => {
    school = add_school(friday_seats: 1)
    (meera, kavya) = (school.enroll("Meera"), add_student("Kavya"))
    _ = kavya.place(1, school.friday)
    (makeup, class) = (school.miss(meera, 2), class_on(school.friday, 5))
    absence = id_of(kavya.report_absence(class))
    statuses = simulate(
      only: [],
      () => tasks.all(
        () => meera.book(makeup, class).status(),
        () => kavya.parent.delete(kavya.path("absences/{absence}")).status(),
      ),
    )
    expect statuses == (201, 409) or statuses == (409, 204)
    expect roster(class).size == 1
  })
}

// Each way that a student can stand toward the Friday class on day 12.
table Standing          | seats: Int {
  joins_that_day        | 1
  joins_next_day        | 0
  leaves_that_day       | 0
  leaves_next_day       | 1
  left_and_came_back    | 1
  changed_level         | 1
  in_another_group      | 0
  absent                | 0
  absent_next_week      | 1
  break_begins          | 0
  break_ends            | 0
  breaks_either_side    | 1
  break_requested       | 1
  break_declined        | 1
  makeup                | 1
  makeup_next_week      | 0
  makeup_handed_back    | 0
  makeup_was_called_off | 0
}

fn add_with_standing(school: School, standing: Standing) {
  child = school.enroll(standing.name)
  (class, next_week) = (class_on(school.friday, 12), class_on(school.friday, 19))
  friday = school.friday
  match standing {
    :joins_that_day => _ = child.place(12, friday)
    :joins_next_day => _ = child.place(13, friday)
    :leaves_that_day => _ = (child.place(2, friday), child.place(12, none))
    :leaves_next_day => _ = (child.place(2, friday), child.place(13, none))
    :left_and_came_back =>
      _ = (child.place(2, friday), child.place(6, none), child.place(9, friday))
    :changed_level => _ = (child.place(2, friday), child.place(9, friday, school.senior))
    :in_another_group => {}
    :absent => _ = (child.place(2, friday), id_of(child.report_absence(class)))
    :absent_next_week => _ = (child.place(2, friday), id_of(child.report_absence(next_week)))
    :break_begins => _ = (child.place(2, friday), child.take_break(12, 14))
    :break_ends => _ = (child.place(2, friday), child.take_break(10, 12))
    :breaks_either_side =>
      _ = (child.place(2, friday), child.take_break(9, 11), child.take_break(13, 14))
    :break_requested => _ = (child.place(2, friday), child.ask_for_break(10, 14))
    :break_declined => _ = (child.place(2, friday), child.decide(child.take_break(10, 14), false))
    :makeup => _ = id_of(child.book(school.miss(child, 9), class))
    :makeup_next_week => _ = id_of(child.book(school.miss(child, 9), next_week))
    :makeup_handed_back =>
      _ = (id_of(child.book(school.miss(child, 9), class)), child.take_break(12, 12))
    :makeup_was_called_off => {
      _ = id_of(child.book(school.miss(child, 9), class))
      expect teacher().delete("/closures/{scenes.close(12, 12)}").status() == 204
    }
  }
}

// The rule `class_has_seats` and `access.attendees` each count the seats that are taken.
test "the roster, the offers and the database's rule count the same students" {
  standing = each(Standing.all)
  with_server(() => {
    school = add_school()
    class = class_on(school.friday, 12)

    // A class can't have no seats, so it takes two regulars to try one seat too few.
    for name in ["Anu", "Devi"] { _ = add_student(name).place(1, school.friday) }
    add_with_standing(school, standing)
    taken = 2 + standing.seats

    meera = school.enroll("Meera")
    offers = meera.get("makeups/{school.miss(meera, 9)}/offers")
    expect (offers.int_at("items.0.id"), offers.int_at("items.0.free_seats")) == (class, 10 - taken)
    expect_seats_taken(class, taken)
  })
}

type Away = never_away | absent | on_break

test "a student who has visited a class has one seat in it, whatever is recorded afterward" {
  (joins, leaves, away) = (each(10, 12, 13), each(11, 14), each(Away.all))
  with_server(() => {
    school = add_school()
    class = class_on(school.friday, 12)
    _ = add_student("Anu").place(1, school.friday)
    meera = school.enroll("Meera")
    _ = id_of(meera.book(school.miss(meera, 9), class))
    go_to(15, 9)
    _ = (meera.place(joins, school.friday), meera.place(leaves, none))
    match away {
      :never_away => {}
      :absent => _ = meera.report_absence(class)
      :on_break => _ = meera.take_break(12, 12)
    }

    expect_seats_taken(class, 2)
  })
}

// Asks both the roster and the database's rule, and leaves the class with no seat to spare.
fn expect_seats_taken(class: Int, taken: Int) {
  expect roster(class).size == taken
  expect scenes.set_class_seats(class, taken - 1).status() == 409
  expect scenes.set_class_seats(class, taken).status() == 204
}
