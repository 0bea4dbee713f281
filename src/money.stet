// Amounts of money, and the ways in which they're divided and rounded.

// What the provider bills, and what a team is asked to pay.
pub type Money = Decimal(2)

// A part of a charge, in trillionths. The same team tends to get the odd unit of every hourly
// charge, so the unit has to be small enough that millions of them are still far less than a cent.
pub type Fine = i128

pub const fine_per_cent = 10_000_000_000

pub fn to_fine(amount: Money) -> Fine {
  claim result == amount.units * fine_per_cent

  i128(amount.units) * fine_per_cent
}

// Half a cent goes away from zero, so a credit is rounded just as the charge is.
pub fn to_nearest_cent(amount: Fine) -> Money {
  Money.units(Int(amount.mul_div(1, fine_per_cent, :half_up) else panic("it only gets smaller")))
}

// Writes the amount exactly, with as many decimal places beyond the cents as that takes.
pub fn fine_text(amount: Fine) -> Text {
  cents = Money.units(Int(amount.abs() / fine_per_cent))
  rest = Int(amount.abs() % fine_per_cent).zero_pad(10)
  "{if amount < 0 { "-" } else { "" }}{cents}{rest.trim_end_chars("0")}"
}

// Divides an amount in proportion to the weights, by rounding their running total. That's toward
// zero, so a credit is divided just as the charge was.
pub fn split(amount: Fine, weights: [i128]) -> List<Fine> {
  require weights.all(weight => weight >= 0), weights.any(weight => weight > 0)
  claim result.size == weights.size
  claim result.sum() == amount

  // Each part is less than a trillionth away from its exact proportion.
  claim every i in 0..weights.size {
    -weights.sum() < result[i] * weights.sum() - amount * weights[i] < weights.sum()
  }

  whole = weights.sum()
  var parts = List<Fine>(), weight_so_far: i128 = 0, given: Fine = 0
  for at, weight in weights {
    invariant parts.size == at and parts.sum() == given and weight_so_far == weights[..at].sum()
    invariant is_rounded_down(given, amount, weight_so_far, whole)
    invariant every i in 0..at { -whole < parts[i] * whole - amount * weights[i] < whole }

    weight_so_far += weight
    due = portion(amount, weight_so_far, whole)
    parts.push(due - given)
    given = due
  }

  parts
}

spec fn is_rounded_down(part: Int, amount: Int, weight: Int, whole: Int) -> Bool {
  lost = amount * weight - part * whole
  if amount >= 0 { 0 <= lost < whole } else { -whole < lost <= 0 }
}

fn portion(amount: Fine, weight: i128, whole: i128) -> Fine {
  require 0 <= weight <= whole, whole > 0
  claim is_rounded_down(result, amount, weight, whole)

  amount.mul_div(weight, whole, :down) else panic("a part is at most the amount")
}

// Rounds amounts to cents so that they add up to `total`, which is their sum rounded either way.
// Each is rounded down, and those that lost the most get one cent back, the earlier first in a tie.
pub fn round_to_total(amounts: [Fine], total: Money) -> List<Money> {
  require -fine_per_cent < to_fine(total) - amounts.sum() < fine_per_cent
  claim result.size == amounts.size
  claim result.sum(it => it.units) == total.units
  claim every i in 0..amounts.size {
    -fine_per_cent < result[i].units * fine_per_cent - amounts[i] < fine_per_cent
  }

  var rounded = amounts.map(amount => Money.units(Int(amount.floor_div(fine_per_cent))))
  lost = amounts.map(amount => Int(amount.floor_mod(fine_per_cent)))
  left_over = total.units - rounded.sum(it => it.units)

  var losers = List.filled_by(amounts.size, at => Size(at)).filter(at => lost[at] > 0)
  losers.sort_by(at => -lost[at])

  // There are always enough of them, so no amount needs a second cent.
  prove 0 <= left_over <= losers.size by {
    sums_of_parts(amounts, rounded, lost)
    prove every count in 0..=lost.size {
      lost[..count].sum() <= range_list(0, count).count(at => lost[at] > 0) * fine_per_cent
    }
  }

  prove losers.all_distinct(at => at)
  prove every at in losers { at < amounts.size and lost[at] > 0 }
  spec floors = rounded
  for done, at in losers[..left_over] {
    invariant rounded.size == amounts.size and every i in 0..amounts.size {
      rounded[i].units == floors[i].units + if losers[..done].has(i) { 1 } else { 0 }
    }

    rounded[at] += 0.01
  }

  rounded
}

// The same, for amounts whose sum is in whole cents, and so is their total.
pub fn round_together(amounts: [Fine]) -> List<Money> {
  proved require amounts.sum() % fine_per_cent == 0
  claim result.size == amounts.size
  claim result.sum(it => it.units) * fine_per_cent == amounts.sum()
  claim every i in 0..amounts.size {
    -fine_per_cent < result[i].units * fine_per_cent - amounts[i] < fine_per_cent
  }

  round_to_total(amounts, Money.units(Int(amounts.sum() / fine_per_cent)))
}

proof fn sums_of_parts(amounts: [Fine], floors: [Money], lost: [Int]) {
  require floors.size == amounts.size, lost.size == amounts.size
  require every i in 0..amounts.size { amounts[i] == floors[i].units * fine_per_cent + lost[i] }
  claim amounts.sum() == floors.sum(it => it.units) * fine_per_cent + lost.sum()

  if amounts.size > 0 { sums_of_parts(amounts[1..], floors[1..], lost[1..]) }
}
