// Short ways to write the data that tests need. Times are hours from the start of December 2026.
import json
import ./allocation
import ./bill { Amount, Bill, Charge, Header, Name, Page, Team }
import ./money { Money }
import ./history { History }
import ./inventory { Inventory, Period, Units, Usage }
import ./policy { Policy, ResourceRule }

pub fn hour(number: Int) -> Moment { Moment.from_seconds(1_796_083_200) + 1h * number }

pub fn charge(id: Name, resource: Name?, amount: Amount, start: Int = 0, end: Int = 10) -> Charge {
  Charge { id, resource, start: hour(start), end: hour(end), amount }
}

pub fn bill_of(charges: List<Charge>) -> Bill {
  total = charges.sum(line => Money(line.amount))
  bill.assemble(Header { revision: "r1", currency: "USD", total }, [
    Page { revision: "r1", charges },
  ])
}

pub fn owned(team: Team, start: Int = 0, end: Int? = none) -> Period {
  Period { start: hour(start), end: end.map(number => hour(number)), owner: team }
}

pub fn child_of(parent: Name, start: Int = 0, end: Int? = none) -> Period {
  Period { start: hour(start), end: end.map(number => hour(number)), parent }
}

pub fn used_by(
  teams: [(Team, Units)] = [],
  resources: [(Name, Units)] = [],
  start: Int = 0,
  end: Int? = none,
) -> Period {
  usage = Usage { teams: Map.of_pairs(teams), resources: Map.of_pairs(resources) }
  Period { start: hour(start), end: end.map(number => hour(number)), usage }
}

pub fn inventory_of(histories: [(Name, List<Period>)]) -> Inventory {
  Inventory { histories: Map.of(histories, ((id, periods)) => (id, History(periods))) }
}

pub fn rule_for(id: Name, team: Team, start: Int? = none, end: Int? = none) -> ResourceRule {
  (from, to) = (start.map(number => hour(number)), end.map(number => hour(number)))
  ResourceRule { id, start: from, end: to, teams: Map.of_pairs([(team, 1)]) }
}

// Divides the charges. The unassigned total has "-" for its team, as in "ads 30.00, - 10.00".
pub fn totals(
  charges: List<Charge>,
  histories: [(Name, List<Period>)],
  given: Policy = Policy.empty(),
) -> Text {
  statements = allocation.allocate(bill_of(charges), inventory_of(histories), given)
  statements.map(statement => "{statement.team else "-"} {statement.total}").join(", ")
}

// Many services write null for what they don't have, so it has to read as a missing field does.
pub fn expect_null_as_missing<T: Owned + Equal>(record: Str, decode: fn(Str) -> T?) {
  expect decode(record) is not none
  written = json.parse(record)
  for field in written.root().entries() {
    var missing = written.root().tree(), nulled = written.root().tree()
    expect missing.remove(field.name) is not none and nulled.put(field.name, :null)
    expect decode(nulled.json()) == decode(missing.json())
  }
}

// Others write "" for a name or a time that they don't have. So a field that may be left out may be
// empty, and one that's required may not.
pub fn expect_empty_as_missing<T: Owned + Equal>(record: Str, decode: fn(Str) -> T?) {
  expect decode(record) is not none
  written = json.parse(record)
  for field in written.root().entries() {
    if field.value.as_text() is none { continue }
    var missing = written.root().tree(), emptied = written.root().tree()
    expect missing.remove(field.name) is not none and emptied.put(field.name, :text(""))
    expect decode(emptied.json()) == decode(missing.json())
  }
}
