import ./samples { at_hour, block, class, march, placed, span }

// Every Tuesday from March 2 to April 6.
fn tuesdays() -> List<Class> { List.filled_by(6, week => class(2 + 7 * week)) }

fn charges(lessons: [Lesson]) -> List<Charge> { lessons.map(lesson => lesson.charge) }

test "blocks are spent in order" {
  lessons = charge(tuesdays(), [], [], [block(2), block(3)])
  expect charges(lessons) == [:paid(0), :paid(0), :paid(1), :paid(1), :paid(1), :unpaid]
}

test "an interrupted class costs nothing, however many reasons it has" {
  var classes = tuesdays()
  classes[0].is_canceled = true
  lessons = charge(classes, [span(1, 9)], [span(9, 16), span(16, 22)], [block(2)])
  expect charges(lessons) == [:canceled, :closed, :on_break, :paid(0), :paid(0), :unpaid]
}

test "a student's classes follow her placements" {
  classes = [
    class(12, group: 2),
    class(2),
    class(5, group: 2),
    class(9),
    class(16),
    class(19, group: 2),
  ]
  own = own_classes(classes, [placed(3, 1), placed(12, 2), placed(19, none)])
  expect own.map(each => each.day) == [march(9), march(12)]
}

test "a lesson is used when its class starts" {
  blocks = [block(2)]
  lessons = charge(tuesdays(), [], [], blocks)
  before = Renewal {
    renews_on: march(16),
    paid_through: march(9),
    lessons_left: 2,
    lessons_owed: 0,
  }

  expect renewal(lessons, blocks, at_hour(2, 17) - 1ms) == before
  expect renewal(lessons, blocks, at_hour(2, 17)) == Renewal { ..before, lessons_left: 1 }
  expect renewal(lessons, blocks, at_hour(24, 0))
    == Renewal { ..before, lessons_left: 0, lessons_owed: 2 }
}

test "there's no renewal date until the timetable reaches it" {
  blocks = [block(8)]
  expect renewal(charge(tuesdays(), [], [], blocks), blocks, at_hour(99, 0))
    == Renewal { renews_on: none, paid_through: march(37), lessons_left: 2, lessons_owed: 0 }
}
