import ./inventory { Period }
import ./samples { bill_of, charge, child_of, hour, inventory_of, owned, used_by }

fn totals(charges: List<Charge>, histories: [(Name, List<Period>)]) -> Text {
  statements = allocate(bill_of(charges), inventory_of(histories))
  statements.map(statement => "{statement.team else "-"} {statement.total}").join(", ")
}

test "a resource that changed hands is charged to each owner for that owner's hours" {
  inventory = inventory_of([("vm", [owned("search", -50, 3), owned("ads", 3)])])
  [ads, search, unassigned] =
    allocate(bill_of([charge("c1", "vm", 100)]), inventory) else panic("there are three statements")
  expect search.total == 30 and ads.total == 70 and unassigned.total == 0
  expect search.shares.map(share => (share.start, share.end)) == [(hour(0), hour(3))]
  expect ads.shares.map(share => (share.start, share.end)) == [(hour(3), hour(10))]
}

test "a child follows its parent's handover, and its own move to another parent" {
  expect totals(
    [charge("c1", "disk", 100)],
    [
      ("disk", [child_of("vm", 0, 9), child_of("db", 9)]),
      ("vm", [owned("search", 0, 2), owned("ads", 2)]),
      ("db", [owned("data")]),
    ],
  ) == "ads 70.00, data 10.00, search 20.00, - 0.00"
}

test "a one-time charge goes to the owner at that moment" {
  history: List<Period> = [owned("search", 0, 3), owned("ads", 3)]
  expect totals([charge("c1", "vm", 8, 3, 3)], [("vm", history)]) == "ads 8.00, - 0.00"
}

test "a credit goes to those who had the hours that it's for" {
  history: List<Period> = [owned("search", 0, 5), owned("ads", 5)]
  expect totals([charge("c1", "vm", 10), charge("c2", "vm", -8, 0, 5)], [("vm", history)])
    == "ads 5.00, search -3.00, - 0.00"
}

test "tax, unknown resources and unowned hours are unassigned" {
  charges: List<Charge> = [charge("c1", none, 1), charge("c2", "gone", 20), charge("c3", "vm", 500)]
  expect totals(charges, [("vm", [owned("ads", 6)])]) == "ads 200.00, - 321.00"
  expect totals([], []) == "- 0.00"
}

test "the odd cent of many small charges doesn't keep going to one team" {
  charges = List.filled_by(300, at => charge("c{at}", "dns", 0.01, at, at + 1))
  expect totals(charges, [("dns", [used_by([("a", 1), ("b", 1), ("c", 1)])])])
    == "a 1.00, b 1.00, c 1.00, - 0.00"
}

test "the largest bill is divided, over the longest time and by the largest usage" {
  most = Int.max_value()
  amount: bill.Amount = each(9_000_000_000_000, -9_000_000_000_000)
  half = amount.div(2, :down)
  expect totals(
    [charge("c1", "db", amount, -17_000_000, 69_000_000)],
    [("db", [used_by([("a", most), ("b", most)], start: -17_000_000)])],
  ) == "a {half}, b {half}, - 0.00"
}
