import ./samples { absent, at_hour, class, tuesday_student }

// She misses those Tuesdays. Each makeup has that day as its id, and lasts ten days.
fn absentee(days: [Int]) -> History {
  History { ..tuesday_student(), absences: days.map(day => absent(day)) }
}

fn wait_for(absence_id: Int, group_ids: List<Int>, notice_hours: NoticeHours = 24) -> Wait {
  Wait { id: absence_id, absence_id, choices: Choices { group_ids, notice_hours } }
}

// Returns each makeup that's given a seat, and its class. Each class has one seat free.
fn served(
  histories: [History],
  waits: [Wait],
  classes: [Class],
  now: Moment = at_hour(1, 0),
) -> List<(Int, Class)> {
  line = line_up(histories, waits, now)
  openings = classes.map(each => Opening { class: each, free_seats: 1 })
  allot(histories, line, openings, now)
    .map(seat => (line[seat.place].makeup.absence.id, seat.opening.class))
}

test "a makeup takes the earliest class of its groups, and then the lowest id" {
  (first, tied) = (class(5, group: 2), class(5, group: 3))
  classes = [class(6, group: 2), tied, first, class(4, group: 4)]
  expect served([absentee([2])], [wait_for(2, [2, 3])], classes) == [(2, first)]
}

test "a class has to start at least the notice from now" {
  (waits, friday) = ([wait_for(2, [2], 23)], class(5, group: 2))
  expect served([absentee([2])], waits, [friday], at_hour(4, 18)) == [(2, friday)]
  expect served([absentee([2])], waits, [friday], at_hour(4, 18) + 1us).is_empty()
  expect served([absentee([2])], [wait_for(2, [2], 0)], [friday], at_hour(5, 17)).is_empty()
}

test "a seat goes to the first makeup that it fits, and only to that one" {
  (histories, seat) = ([absentee([9]), absentee([2])], class(11, group: 2))
  expect served(histories, [wait_for(9, [2]), wait_for(2, [2])], [seat]) == [(2, seat)]
  expect served(histories, [wait_for(9, [2]), wait_for(2, [3])], [seat]) == [(9, seat)]
}

test "one student's makeups aren't given classes at the same time" {
  classes = [class(11, group: 2), class(11, group: 3), class(11, group: 4, hour: 18)]
  waits = [wait_for(2, [2, 3, 4]), wait_for(9, [2, 3, 4])]
  expect served([absentee([2, 9])], waits, classes) == [(2, classes[0]), (9, classes[2])]
  expect served([absentee([2]), absentee([9])], waits, classes)
    == [(2, classes[0]), (9, classes[1])]
}
