import ./samples { march, span }

expect last_day(march(1), 10, []) == march(11)

test "overlapping pauses add each day once" {
  expect last_day(march(1), 10, [span(3, 6), span(3, 6), span(5, 8), span(5, 5)]) == march(17)
  expect last_day(march(1), 10, [span(3, 4), span(5, 8)]) == march(17)
}

test "only the days after the missed class count" {
  expect last_day(march(5), 10, [span(1, 5)]) == march(15)
  expect last_day(march(5), 10, [span(1, 7)]) == march(17)
}

test "a pause helps if it begins by the last day" {
  expect last_day(march(1), 10, [span(11, 20)]) == march(21)
  expect last_day(march(1), 10, [span(12, 20)]) == march(11)
}

test "one extension can reach another pause" {
  expect last_day(march(1), 10, [span(2, 2), span(12, 13)]) == march(14)
}

test "a pause of centuries takes one step" {
  expect last_day(march(1), 10, [span(2, 300_000)]) == march(300_010)
}
