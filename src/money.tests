fn thousandths(amounts: [Int]) -> List<Fine> { amounts.map(amount => i128(amount) * 1_000_000_000) }

test "an amount is split in proportion, and nothing is lost" {
  expect split(3, [1, 2]) == [1, 2]
  expect split(100, [1, 1, 1]) == [33, 33, 34]
  expect split(5, [0, 7, 0]) == [0, 5, 0]
}

test "a credit is split as the charge was" { expect split(-100, [1, 1, 1]) == [-33, -33, -34] }

test "weights may add up to more than an Int holds" {
  expect split(8, [Int.max_value(), Int.max_value()]) == [4, 4]
}

test "rounding keeps the sum, and favors those that are nearest to the next cent" {
  expect round_together(thousandths([333, 333, 334])) == [0.33, 0.33, 0.34]
  expect round_together(thousandths([4, 1, 5])) == [0, 0, 0.01]
  expect round_together(thousandths([5, 5])) == [0.01, 0]
  expect round_together(thousandths([-5, 2000, 5])) == [0, 2, 0]
  expect round_together([]).is_empty()
}

test "rounding to a total favors those that are nearest to the next cent, and then the earlier" {
  expect round_to_total(thousandths([4, 1, 6]), 0.01) == [0, 0, 0.01]
  expect round_to_total(thousandths([4, 4, 4]), 0.02) == [0.01, 0.01, 0]
  expect round_to_total(thousandths([-4, -7]), -0.01) == [0, -0.01]
  expect round_to_total([], 0).is_empty()
}

// The library's method gives each amount its part of the odd cents, in proportion to what it lost.
test "amounts are rounded together as the largest remainder method would" (drawn: List<i16>) {
  var amounts = thousandths(drawn.map(amount => Int(amount)))
  amounts.push(-amounts.sum() % fine_per_cent)
  lost = amounts.map(amount => Int(amount.floor_mod(fine_per_cent)))
  odd_cents = Money.units(lost.sum() / fine_per_cent).split_by_weights(lost)
    else List.filled(amounts.size, Money(0))
  for at, rounded in round_together(amounts) {
    expect to_fine(rounded - odd_cents[at]) == amounts[at] - lost[at]
  }
}

test "a total that was rounded the far way still moves no amount by a whole cent" {
  expect round_to_total(thousandths([9, 1, 1]), 0.02) == [0.01, 0.01, 0]
  expect round_to_total(thousandths([2000, 1]), 2.01) == [2, 0.01]
  expect round_to_total(thousandths([2000, 9]), 2) == [2, 0]
}

test "a share is written exactly" {
  expect fine_text(to_fine(12)) == "12.00" and fine_text(0) == "0.00"
  expect fine_text(-1) == "-0.000000000001" and fine_text(1_505_000_000_000) == "1.505"
}
