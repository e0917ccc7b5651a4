test "dropout is a share of the recruits, and not of the goal" {
  // Adding 20% to 100 would give 120, of whom only 96 would finish.
  expect target(100, 20, 1).recruits == 125
}

test "each condition is padded separately" {
  // 106 would leave 90 overall. But 35 in a condition leaves 29.75, so each needs 36.
  expect target(90, 15, 3)
    == Target { recruits: 108, recruits_each: 36, finishers: 90, finishers_each: 30 }
}

test "a goal that doesn't divide evenly is rounded up" {
  expect target(10, 0, 4)
    == Target { recruits: 12, recruits_each: 3, finishers: 12, finishers_each: 3 }
}

test "the extremes" {
  expect target(1, 0, 8).recruits == 8
  expect target(10_000, 90, 1).recruits == 100_000
}
