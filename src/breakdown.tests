import random
import ./bill { Amount, Name }
import ./generated { any_described_charge, any_inventory, any_policy, any_timeline }
import ./samples { bill_of, charge, inventory_of, owned, used_by }

// Each line is a resource, an amount and a description. Returns each statement's entries.
fn entries_for(lines: [(Name, Amount, Text?)]) -> List<List<Text>> {
  charges = List.filled_by(lines.size, at => {
    (resource, amount, description) = lines[at]
    Charge { ..charge("c{at}", resource, amount), description }
  })

  inventory = inventory_of([
    ("vm", [owned("ads")]),
    ("db", [used_by([("ads", 1), ("data", 1), ("search", 1)])]),
  ])
  allocation.allocate(bill_of(charges), inventory).map(statement => {
    entries(statement, charges).map(entry => "{entry.description}|{entry.amount}")
  })
}

test "a team's entries add up to its total, where the nearest cents wouldn't" {
  expect entries_for([("db", 1, "C"), ("db", 1, "B"), ("db", 1, "A")])[..3]
    .all(team => team == ["A|0.34", "B|0.33", "C|0.33"])
  expect entries_for([("db", -1, "C"), ("db", -1, "B"), ("db", -1, "A")])[..3]
    .all(team => team == ["A|-0.33", "B|-0.33", "C|-0.34"])
}

test "the odd cent of a team's total goes to an entry that isn't in whole cents" {
  expect entries_for([("vm", 5, "Compute"), ("db", 1, "Storage")])
    == [["Compute|5.00", "Storage|0.33"], ["Storage|0.33"], ["Storage|0.34"], []]
}

test "a free charge has an entry, and so does a share of less than a cent" {
  expect entries_for([("vm", 0, "Free"), ("db", 0.01, "Tiny")])[0] == ["Free|0.00", "Tiny|0.00"]
}

test "descriptions are compared exactly, and ordered by code point" {
  // UTF-16 would put the last two the other way round.
  ordered: List<Text> = [" a", "10", "9", "Z", "a", "a ", "e\u{301}", "é", "\u{ff5e}", "\u{1f600}"]
  expect entries_for(ordered.reversed().map(text => ("vm", 1, text)))[0]
    == ordered.map(text => "{text}|1.00")
}

test "the largest charge and credit have exact entries" {
  expect entries_for([("vm", 45_000_000_000_000_000, "A"), ("vm", -45_000_000_000_000_000, "B")])[0]
    == ["A|45000000000000000.00", "B|-45000000000000000.00"]
}

test "each entry stands for its own description's shares, for any bill and policy" (seed: u64) {
  var rng = random.new(seed)
  timeline = any_timeline(edit rng, is_hourly: false)
  charges = List.filled_by(rng.below(9), at => any_described_charge(edit rng, timeline, "c{at}"))
  (inventory, policy) = (any_inventory(edit rng, timeline), any_policy(edit rng, timeline))
  described = charges.map(line => Text(line.description else ""))

  for statement in allocation.allocate(bill_of(charges), inventory, policy) {
    made = entries(statement, charges)
    expect made.sum(entry => entry.amount) == statement.total
    expect made.map(entry => Text(entry.description))
      == Set.of(statement.shares.map(share => described[share.line])).keys().sorted()
    for entry in made {
      own = statement.shares.filter(share => described[share.line] == entry.description)
      expect (money.to_fine(entry.amount) - allocation.sum_of(own)).abs() < money.fine_per_cent
    }
  }
}
