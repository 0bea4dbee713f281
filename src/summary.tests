import ./bill { Charge }
import ./inventory { Period }
import ./policy { LineRule }
import ./samples { bill_of, charge, child_of, inventory_of, owned, rule_for }

fn summary_of(
  charges: List<Charge>,
  histories: [(bill.Name, List<Period>)],
  given: Policy = Policy.empty(),
) -> Text {
  whole = bill_of(charges)
  statements = allocation.allocate(whole, inventory_of(histories), given)
  text(YearMonth { year: 2026, month: 12 }, whole.header, statements, given)
}

test "a team's name can't forge a row or control the terminal" {
  expect summary_of([charge("c1", "vm", 1234)], [("vm", [owned("a\n9.99  b\u{1b}")])]).lines()[2..]
    == ["1,234.00  a\u{fffd}9.99  b\u{fffd}", "    0.00  (unassigned)", "1,234.00  (whole bill)"]
}

test "the reasons add up to the unassigned total" {
  expect summary_of([charge("c1", "vm", 0.03)], [("vm", [owned("ads", 5)])])
    .ends_with("Unassigned costs\n\n 0.02  vm had no owner\n-0.01  rounding\n")
}

test "each reason is reported once, with all its costs, and the largest comes first" {
  charges: List<Charge> = [
    charge("c1", none, 1),
    charge("c2", "a", 20),
    charge("c3", "gone", -300),
    charge("c4", "b", 40),
    charge("c5", "twice", 5),
    charge("c6", "idle", 7),
    charge("c7", none, 2),
  ]
  histories: List<(bill.Name, List<Period>)> = [
    ("a", [child_of("b")]),
    ("b", [child_of("a")]),
    ("twice", [owned("ads"), owned("ads")]),
    ("idle", []),
  ]
  expect summary_of(charges, histories).lines()[5..] == [
    "Unassigned costs",
    "",
    "-300.00  gone isn't in the inventory",
    "  60.00  caught in a circle of rules: a, b",
    "   7.00  idle had no owner",
    "   5.00  the inventory's records of twice overlap",
    "   3.00  the charge names no resource",
  ]
}

test "a circle is reported even if a credit brings the unassigned total to nothing" {
  expect summary_of([charge("c1", "a", 5), charge("c2", none, -5)], [("a", [child_of("a")])])
    .ends_with(" 5.00  caught in a circle of rules: a\n-5.00  the charge names no resource\n")
}

test "a revision's name can't control the terminal" {
  header = Header { revision: "r\u{1b}1", currency: "USD", total: 0 }
  expect text(YearMonth { year: 2026, month: 12 }, header, []).lines()[0]
    == "Hosting bill for 2026-12, revision r\u{fffd}1, in USD"
}

test "a rule's sum is to the nearest cent, and it's used even if that's nothing" {
  (amount, hours, sum) = each(
    (Money(0.01), 4, "0.00"),
    (0.01, 5, "0.01"),
    (-0.01, 5, "-0.01"),
    (0, 5, "0.00"),
    (12_345, 10, "12,345.00"),
  )
  expect summary_of([charge("c1", "vm", amount)], [], Policy([rule_for("vm", "ads", 0, hours)], []))
    .ends_with("Given to teams by the policy\n\n{sum}  policy resource rule 1\n")
}

test "a rule that leaves all of a charge unassigned is unused" {
  given = Policy([], [LineRule { starts_with: "", split: :by_cost }])
  expect summary_of([charge("c1", "gone", 5), charge("c2", none, 1)], [], given).lines()[8..] == [
    "1.00  spread over unassigned costs",
    "",
    "Given to teams by the policy",
    "",
    "unused  policy line rule 1",
  ]
}
