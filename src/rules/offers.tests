import ./samples { absent, at_hour, booked, class, march, placed, span, tuesday_student }

// She misses day 2, so her makeup lasts through day 12.
fn absentee() -> History { History { ..tuesday_student(), absences: [absent(2)] } }

fn answer(history: History, wanted: Class, free_seats: Int = 1, today: Int = 1) -> Refusal? {
  refusal(
    history,
    makeups.earned(history)[0],
    Opening { class: wanted, free_seats },
    at_hour(today, 17),
  )
}

test "a makeup is for a class after the missed one, through its last day" {
  expect answer(absentee(), class(2, group: 2, hour: 10)) == :before_absence
  expect answer(absentee(), class(2, group: 2, hour: 18)) is none
  expect answer(absentee(), class(12, group: 2, hour: 22)) is none
  expect answer(absentee(), class(13, group: 2, hour: 0)) == :expired
  expect answer(absentee(), class(5, group: 2), today: 5) == :started
  expect answer(absentee(), class(5, group: 2), free_seats: 0) == :full
}

test "the level is the one that she has on the day of the class" {
  var history = absentee()
  history.placements += [placed(6, 1, level: 2), placed(11, none, level: none)]
  expect answer(history, class(5, group: 2)) is none
  expect answer(history, class(5, group: 3, level: 2)) == :wrong_level
  expect answer(history, class(6, group: 2)) == :wrong_level
  expect answer(history, class(6, group: 3, level: 2)) is none
  expect answer(history, class(11, group: 3, level: 2)) == :wrong_level
}

test "a class that's off, or in her break, isn't offered" {
  history = History { ..absentee(), closures: [span(4, 4)], agreed_breaks: [span(5, 5)] }
  expect answer(history, Class { ..class(3, group: 2), is_canceled: true }) == :class_off
  expect answer(history, class(4, group: 2)) == :class_off
  expect answer(history, class(5, group: 2)) == :on_break
}

test "she can't be in two classes at once" {
  var history = History { ..absentee(), bookings: [booked(16, class(10, group: 2))] }
  expect answer(history, class(9)) == :clash
  expect answer(history, class(9, group: 2)) == :clash
  expect answer(history, class(9, group: 2, hour: 18)) is none
  expect answer(history, class(10, group: 3)) == :clash
  history.classes[1].is_canceled = true
  expect answer(history, class(9, group: 2)) is none
}

test "a makeup is used once, unless the teacher cancels its class, which adds a week" {
  var history = History { ..absentee(), bookings: [booked(2, class(12, group: 2))] }
  expect answer(history, class(5, group: 2)) == :already_booked
  history.bookings[0].class.is_canceled = true
  expect makeups.earned(history)[0].expires_on == march(19)
  expect answer(history, class(19, group: 2), today: 13) is none
}
