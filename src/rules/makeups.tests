import ./history { Terms }
import ./samples { absent, at_hour, block, booked, class, march, placed, span, tuesday_student }
import ./timetable { Class }

test "an absence earns a makeup if it's reported in time, or excused" {
  history = tuesday_student()
  own = history.lessons()
  on_time = Absence { ..absent(9), reported_at: at_hour(8, 17) }
  late = Absence { ..absent(9), reported_at: at_hour(8, 17) + 1ms }
  expect verdict(on_time, own) is :earned_makeup
  expect verdict(late, own) is :reported_late
  expect verdict(Absence { ..late, is_excused: true }, own) is :earned_makeup
}

test "only a class that used a paid lesson earns a makeup" {
  var history = tuesday_student()
  history.classes[0].is_canceled = true
  history.agreed_breaks = [span(9, 9)]
  history.blocks = [block(1)]
  history.placements.push(placed(30, none))
  history.absences = [absent(2), absent(9), absent(16), absent(23), absent(30)]
  expect history.absences.map(absence => verdict(absence, history.lessons()))
    == [:not_charged, :not_charged, :earned_makeup, :unpaid, :not_charged]
}

test "a makeup has the terms that its absence was reported under" {
  longer = Absence { ..absent(9), terms: Terms { notice_hours: 24, makeup_days: 20 } }
  history = History { ..tuesday_student(), absences: [absent(2), longer] }
  expect earned(history).map(makeup => makeup.expires_on) == [march(12), march(29)]
}

test "holidays, breaks and her own canceled classes extend a makeup once per day" {
  var history = tuesday_student()
  history.absences = [absent(2)]
  history.classes.push(Class { ..class(5, group: 2), is_canceled: true })
  expect earned(history)[0].expires_on == march(12)
  history.classes[1].is_canceled = true
  expect earned(history)[0].expires_on == march(13)
  history.closures = [span(8, 10)]
  expect earned(history)[0].expires_on == march(15)
  history.agreed_breaks = [span(9, 11)]
  expect earned(history)[0].expires_on == march(16)
}

test "pauses count in whatever order they were recorded" {
  history = History {
    ..tuesday_student(),
    absences: [absent(2)],
    closures: [span(13, 14), span(3, 3)],
  }

  expect earned(history)[0].expires_on == march(15)
}

// She misses day 2 and visits on day `visited`, and a break over that day is entered on day `back`.
fn handed_back(visited: Int, back: Int) -> History {
  visit = booked(2, class(visited, group: 2))
  History {
    ..tuesday_student(),
    absences: [absent(2)],
    agreed_breaks: [span(visited, visited)],
    bookings: [Booking { ..visit, has_late_hand_back: true, handed_back_on: march(back) }],
  }
}

test "a makeup comes back with the days that it had on the morning of its class" {
  expect earned(handed_back(3, 3))[0].expires_on == march(13)
  expect earned(handed_back(3, 20))[0].expires_on == march(30)
  expect earned(handed_back(12, 12))[0].expires_on == march(13)
  expect earned(handed_back(12, 300_000))[0].expires_on == march(300_001)

  // It has one if the pause that let it last until that class has since been removed.
  expect earned(handed_back(13, 20))[0].expires_on == march(21)
}

test "that day is the first that isn't paused, after the latest of its hand-backs" {
  var history = handed_back(13, 20)
  history.closures = [span(24, 25), span(21, 22)]
  expect earned(history)[0].expires_on == march(23)

  again = handed_back(23, 23)
  history.agreed_breaks += again.agreed_breaks
  history.bookings = again.bookings + history.bookings
  expect earned(history)[0].expires_on == march(26)
}

test "a visit on the day of the missed class is handed back with all of the makeup's days" {
  var history = History { ..handed_back(2, 20), agreed_breaks: [] }
  history.bookings[0].class = Class { ..class(2, group: 2, hour: 18), is_canceled: true }
  expect earned(history)[0].expires_on == march(30)
}

test "the days until a hand-back count once, and only while the visit is handed back" {
  var history = handed_back(10, 20)
  history.closures = [span(18, 21)]
  history.classes[2].is_canceled = true
  expect earned(history)[0].expires_on == march(24)
  history.agreed_breaks = []
  expect earned(history)[0].expires_on == march(12)
}

type Week = Int where 0 <= it < 6
type Day = Int where 1 <= it <= 45
type SmallBlock = Int where 1 <= it <= 3

test "canceling a class never brings the renewal closer, or costs another class's makeup" (
  week: Week,
  sizes: [SmallBlock],
  missed: Set<Week>,
  breaks: [(Day, Week)],
) {
  before = History {
    ..tuesday_student(),
    blocks: sizes.map(size => block(size)),
    absences: missed.keys().map(each => absent(2 + 7 * each)),
    agreed_breaks: breaks.map(((first, more)) => span(first, first + more)),
  }

  var after = copy before
  after.classes[week].is_canceled = true

  (was, now) = (before.renewal(at_hour(20, 0)), after.renewal(at_hour(20, 0)))
  expect now.lessons_left >= was.lessons_left
  if now.renews_on is some(day) { expect was.renews_on is some(earlier) and earlier <= day }
  for makeup in earned(before) {
    if makeup.absence.class.id == before.classes[week].id { continue }
    expect earned(after)
      .any(kept => kept.absence == makeup.absence and kept.expires_on >= makeup.expires_on)
  }
}
