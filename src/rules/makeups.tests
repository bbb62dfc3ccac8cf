import ./samples { absent, at_hour, block, class, march, placed, span, tuesday_student }
import ./timetable { Class }

test "an absence earns a makeup if it's reported in time, or excused" {
  history = tuesday_student()
  (own, blocks) = (history.lessons(), history.blocks)
  on_time = Absence { ..absent(9), reported_at: at_hour(8, 17) }
  late = Absence { ..absent(9), reported_at: at_hour(8, 17) + 1ms }
  expect verdict(on_time, own, blocks) is :earned(_)
  expect verdict(late, own, blocks) is :reported_late
  expect verdict(Absence { ..late, is_excused: true }, own, blocks) is :earned(_)
}

test "only a class that used a paid lesson earns a makeup" {
  var history = tuesday_student()
  history.classes[0].is_canceled = true
  history.agreed_breaks = [span(9, 9)]
  history.blocks = [block(1)]
  history.placements.push(placed(30, none))
  history.absences = [absent(2), absent(9), absent(16), absent(23), absent(30)]
  expect history.absences.map(absence => verdict(absence, history.lessons(), history.blocks))
    == [:not_charged, :not_charged, :earned(block(1)), :unpaid, :not_charged]
}

test "a makeup has the terms of the payment that covered its class" {
  var history = tuesday_student()
  history.blocks = [block(1), Block { ..block(1), makeup_days: 20 }]
  history.absences = [absent(2), absent(9)]
  expect earned(history).map(makeup => makeup.expires_on) == [march(12), march(29)]
}

test "holidays, breaks and her own canceled classes extend a makeup once per day" {
  var history = tuesday_student()
  history.absences = [absent(2)]
  history.classes.push(Class { ..class(5, group: 2), is_canceled: true })
  expect earned(history)[0].expires_on == march(12)
  history.classes[1].is_canceled = true
  expect earned(history)[0].expires_on == march(13)
  history.closures = [span(8, 10)]
  expect earned(history)[0].expires_on == march(15)
  history.agreed_breaks = [span(9, 11)]
  expect earned(history)[0].expires_on == march(16)
}
