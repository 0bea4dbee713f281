import ./money { Money }
import ./policy { LineRule, ResourceRule }
import ./samples { bill_of, charge, child_of, inventory_of, owned, rule_for, totals, used_by }

test "each of a resource's rules takes its own hours, in whatever order they're listed" {
  rules: List<ResourceRule> = [
    rule_for("vm", "c", 6),
    rule_for("vm", "a", none, 1),
    rule_for("vm", "b", 4, 6),
  ]
  expect totals([charge("c1", "vm", -100)], [], Policy(rules, []))
    == "a -10.00, b -20.00, c -40.00, - -30.00"
}

test "a one-time charge goes by the rule that starts then, and not one that ends then" {
  given = Policy([rule_for("vm", "a", 1, 3), rule_for("vm", "b", 3, 5)], [])
  charges = List.filled_by(3, at => charge("c{at}", "vm", 1, 1 + 2 * at, 1 + 2 * at))
  expect totals(charges, [], given) == "a 1.00, b 1.00, - 1.00"
}

test "a rule doesn't take costs that are caught in a circle" {
  expect totals(
    [charge("c1", "vm", 5)],
    [("vm", [child_of("vm")])],
    Policy([rule_for("vm", "a")], []),
  ) == "- 5.00"
}

test "a rule that starts part of the way through doesn't cut or move another user's share" {
  whole = bill_of([charge("c1", "logs", 0.01, 0, 7)])
  inventory = inventory_of([("logs", [used_by([("ads", 1)], [("vm", 2)])])])
  given = Policy([rule_for("vm", "data", 1, 3)], [])
  expect allocation.allocate(whole, inventory, given)[0].shares
    == allocation.allocate(whole, inventory)[0].shares
}

fn to_team(starts_with: Text, team: Name) -> LineRule {
  LineRule { starts_with, split: :teams(Map.of_pairs([(team, 1)])) }
}

test "a charge with no resource takes the first rule that begins its description exactly" {
  (description, team) = each(
    ("Support plan", "a"),
    ("Support", "a"),
    ("Suppor", "b"),
    ("support", "c"),
    (" Support", "c"),
    ("", "c"),
  )
  given =
    Policy([], [to_team("Support", "a"), to_team("Sup", "b"), to_team("", "c"), to_team("s", "d")])
  expect totals([Charge { ..charge("c1", none, -3), description }], [], given)
    == "{team} -3.00, - 0.00"
}

test "only empty text matches a charge with no description, and no rule one with a resource" {
  charges: List<Charge> = [
    charge("c1", none, 1),
    Charge { ..charge("c2", "gone", 2), description: "Tax" },
  ]
  expect totals(charges, [], Policy([], [to_team("Tax", "a")])) == "- 3.00"
  expect totals(charges, [], Policy([], [to_team("Tax", "a"), to_team("", "b")]))
    == "b 1.00, - 2.00"
}

fn all_by_cost() -> Policy { Policy([], [LineRule { starts_with: "", split: :by_cost }]) }

test "a base of a cent gets its part, and one that's under a cent gets none" {
  (cents, expected) = each(
    (Money(0.04), "a 1.01, b 3.03, - 0.00"),
    (0.03, "a 0.01, b 4.02, - 0.00"),
    (0.01, "a 0.00, b 0.01, - 4.00"),
  )
  charges: List<Charge> = [charge("tax", none, 4), charge("c1", "db", cents)]
  expect totals(charges, [("db", [used_by([("a", 1), ("b", 3)])])], all_by_cost()) == expected
}

test "what's unassigned is one base whatever its reasons, and a credit can bring it to nothing" {
  charges: List<Charge> = [
    charge("c1", "vm", 5),
    charge("c2", "gone", 7),
    charge("c3", "idle", -7),
    charge("tax", none, 1),
  ]
  expect totals(charges, [("vm", [owned("a")]), ("idle", [])], all_by_cost()) == "a 6.00, - 0.00"
}
