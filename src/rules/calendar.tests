import ./samples { march }

test "a day begins at midnight in Chennai" {
  midnight = moment_of(march(2), TimeOfDay.from_ms_since_midnight(0))
  expect "{midnight}" == "2027-03-01T18:30:00.000Z"
  expect today(midnight) == march(2)
  expect today(midnight - 1ms) == march(1)
}
