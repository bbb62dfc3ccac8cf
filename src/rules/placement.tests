import ./samples { march }

test "a placement holds from its first day until the next, in whatever order they're listed" {
  first = Placement { starts_on: march(3), group_id: 1, level_id: 1 }
  second = Placement { starts_on: march(9), group_id: 2, level_id: 2 }
  placements = each([first, second], [second, first])
  expect on(placements, march(2)) is none
  expect on(placements, march(3)) == first and on(placements, march(8)) == first
  expect on(placements, march(9)) == second and on(placements, march(900)) == second
}
