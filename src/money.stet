// Amounts of money, and the two ways in which they're divided.

// What the provider bills, and what a team is asked to pay.
pub type Money = Decimal(2)

// A part of a charge, in millionths. If each small hourly charge were rounded to the cent, the same
// teams would win or lose that cent every hour. So only a team's total is rounded.
pub type Fine = Decimal(6)

const fine_per_cent = 10_000

pub fn to_fine(amount: Money) -> Fine {
  claim result.units == amount.units * 10_000

  Fine.units(amount.units * fine_per_cent)
}

// Divides an amount in proportion to the weights.
pub fn split(amount: Fine, weights: [Int]) -> List<Fine> {
  require weights.all(weight => weight >= 0), weights.any(weight => weight > 0)
  claim result.size == weights.size
  claim result.sum(part => part.units) == amount.units

  // Each part is less than a millionth away from its exact proportion.
  spec whole = weights.sum()
  claim every i in 0..weights.size {
    -whole < result[i].units * whole - amount.units * weights[i] < whole
  }

  amount.split_by_weights(weights) else panic("some weight is positive, and none is negative")
}

fn nearest_cent(amount: Fine) -> Money {
  Money.units((amount.units + fine_per_cent / 2).floor_div(fine_per_cent))
}

// Rounds amounts to cents without changing their sum, by rounding their running total.
pub fn round_together(amounts: [Fine]) -> List<Money> {
  claim result.size == amounts.size
  claim every i in 0..amounts.size {
    -10_000 < result[i].units * 10_000 - amounts[i].units < 10_000
  }

  // So if the amounts add up to a whole number of cents, the results add up to just that.
  claim -5_000 < result.sum(it => it.units) * 10_000 - amounts.sum(it => it.units) <= 5_000

  var rounded = List<Money>(), running: Fine = 0
  for amount in amounts {
    rounded.push(nearest_cent(running + amount) - nearest_cent(running))
    running += amount
  }

  rounded
}
