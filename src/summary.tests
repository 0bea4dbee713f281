import ./bill { Charge }
import ./inventory { Period }
import ./samples { bill_of, charge, inventory_of, owned }

fn summary_of(charges: List<Charge>, histories: [(bill.Name, List<Period>)]) -> Text {
  whole = bill_of(charges)
  statements = allocation.allocate(whole, inventory_of(histories))
  text(YearMonth { year: 2026, month: 12 }, whole.header, statements)
}

test "a team's name can't forge a row or control the terminal" {
  expect summary_of([charge("c1", "vm", 1234)], [("vm", [owned("a\n9.99  b\u{1b}")])]).lines()[2..]
    == ["1,234.00  a\u{fffd}9.99  b\u{fffd}", "    0.00  (unassigned)", "1,234.00  (whole bill)"]
}

test "the reasons add up to the unassigned total" {
  expect summary_of([charge("c1", "vm", 0.03)], [("vm", [owned("ads", 5)])])
    .ends_with("Unassigned costs\n\n 0.02  vm had no owner\n-0.01  rounding\n")
}
