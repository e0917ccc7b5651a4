test "a block that's begun is paid in full" {
  expect [0, 1, 30, 31, 60, 61].map(minutes => owed(:half_per_30, minutes).units)
    == [0, 50, 50, 100, 100, 150]
}

test "each rate is as its label says" {
  expect Rate.all.map(rate => owed(rate, 70).units) == [125, 150, 300, 200]
}
