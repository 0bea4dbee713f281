test "an amount is split in proportion, and nothing is lost" {
  expect split(3, [1, 2]) == [1, 2]
  expect split(1, [1, 1, 1]) == [0.333334, 0.333333, 0.333333]
  expect split(5, [0, 7]) == [0, 5]
}

test "a credit is split as the charge was" {
  expect split(-1, [1, 1, 1]) == [-0.333334, -0.333333, -0.333333]
}

test "weights may add up to more than an Int holds" {
  expect split(8, [Int.max_value(), Int.max_value()]) == [4, 4]
}

test "rounding keeps the sum" {
  expect round_together([0.333334, 0.333333, 0.333333]) == [0.33, 0.34, 0.33]
  expect round_together([0.005, 0.005]) == [0.01, 0]
  expect round_together([-0.005, 2, 0.005]) == [0, 2, 0]
  expect round_together([]).is_empty()
}
