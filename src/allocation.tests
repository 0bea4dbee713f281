import random
import ./inventory { Period }
import ./samples { bill_of, charge, child_of, hour, inventory_of, owned, used_by }

fn totals(charges: List<Charge>, histories: [(Name, List<Period>)]) -> Text {
  statements = allocate(bill_of(charges), inventory_of(histories))
  statements.map(statement => "{statement.team else "-"} {statement.total}").join(", ")
}

test "a resource that changed hands is charged to each owner for that owner's hours" {
  inventory = inventory_of([("vm", [owned("search", -50, 3), owned("ads", 3)])])
  [ads, search, unassigned] =
    allocate(bill_of([charge("c1", "vm", 100)]), inventory) else panic("there are three statements")
  expect search.total == 30 and ads.total == 70 and unassigned.total == 0
  expect search.shares.map(share => (share.start, share.end)) == [(hour(0), hour(3))]
  expect ads.shares.map(share => (share.start, share.end)) == [(hour(3), hour(10))]
}

test "a child follows its parent's handover, and its own move to another parent" {
  expect totals(
    [charge("c1", "disk", 100)],
    [
      ("disk", [child_of("vm", 0, 9), child_of("db", 9)]),
      ("vm", [owned("search", 0, 2), owned("ads", 2)]),
      ("db", [owned("data")]),
    ],
  ) == "ads 70.00, data 10.00, search 20.00, - 0.00"
}

test "a one-time charge goes to the owner at that moment" {
  history: List<Period> = [owned("search", 0, 3), owned("ads", 3)]
  expect totals([charge("c1", "vm", 8, 3, 3)], [("vm", history)]) == "ads 8.00, - 0.00"
}

test "a credit goes to those who had the hours that it's for" {
  history: List<Period> = [owned("search", 0, 5), owned("ads", 5)]
  expect totals([charge("c1", "vm", 10), charge("c2", "vm", -8, 0, 5)], [("vm", history)])
    == "ads 5.00, search -3.00, - 0.00"
}

test "tax, unknown resources and unowned hours are unassigned" {
  charges: List<Charge> = [charge("c1", none, 1), charge("c2", "gone", 20), charge("c3", "vm", 500)]
  expect totals(charges, [("vm", [owned("ads", 6)])]) == "ads 200.00, - 321.00"
  expect totals([], []) == "- 0.00"
}

test "the odd cent of many small charges doesn't keep going to one team" {
  charges = List.filled_by(300, at => charge("c{at}", "dns", 0.01, at, at + 1))
  expect totals(charges, [("dns", [used_by([("a", 1), ("b", 1), ("c", 1)])])])
    == "a 1.00, b 1.00, c 1.00, - 0.00"
}

test "nor do the odd fractions of a great many add up to a cent" {
  charges = List.filled_by(30_000, at => charge("c{at}", "dns", 0.01))
  expect totals(charges, [("dns", [used_by([("a", 1), ("b", 1), ("c", 1)])])])
    == "a 100.00, b 100.00, c 100.00, - 0.00"
}

test "the largest bill is divided, over the longest time and by the largest usage" {
  most = Int.max_value()
  amount: bill.Amount = each(90_000_000_000_000_000, -90_000_000_000_000_000)
  half = amount.div(2, :down)
  expect totals(
    [charge("c1", "db", amount, -17_000_000, 69_000_000)],
    [("db", [used_by([("a", most), ("b", most)], start: -17_000_000)])],
  ) == "a {half}, b {half}, - 0.00"
}

// ## A plain model
// It takes one hour at a time, follows every path, and counts in floats.

const teams: List<Name> = ["ads", "data", "search"]
const resources: List<Name> = ["a", "b", "c", "d", "unknown"]
const hours = 6

fn any_name(edit rng: random.Rng, names: [Name]) -> Name { names[rng.below(names.size)] }

fn any_period(edit rng: random.Rng, start: Int, end: Int?) -> Period {
  var period = Period { start: hour(start), end: end.map(number => hour(number)) }
  if rng.below(3) == 0 { period.owner = any_name(edit rng, teams) }
  if rng.below(3) > 0 { period.parent = any_name(edit rng, resources) }
  for _ in 0..rng.below(2) * 2 {
    period.usage.teams[any_name(edit rng, teams)] = rng.below(4)
    period.usage.resources[any_name(edit rng, resources)] = rng.below(3)
  }

  period
}

// Each resource changes once. Its two periods usually meet, but may overlap or leave a gap.
fn any_inventory(edit rng: random.Rng) -> Inventory {
  var inventory = Inventory {}
  for id in resources[..4] {
    change = rng.below(hours)
    resumed = change + [-1, 0, 0, 0, 0, 1][rng.below(6)]
    var history: List<Period> = [
      any_period(edit rng, 0, change),
      any_period(edit rng, resumed, none),
    ]
    rng.shuffle(edit history)
    inventory.histories[id] = history
  }

  inventory
}

fn any_charge(edit rng: random.Rng, id: Name) -> Charge {
  start = rng.below(hours)
  end = start + rng.below(hours - start + 1)
  charge(id, any_name(edit rng, resources), Money.units(rng.below(20_000) - 5_000), start, end)
}

// Returns who's next for a resource's costs in one hour, and their weights. A name that isn't a
// team's or a resource's is the reason why nobody pays.
fn model_next(inventory: Inventory, id: Text, at: Int) -> List<(Text, Int)> {
  history = inventory.histories.get(id) else return [("not in the inventory", 1)]
  current = history.filter(it => it.start <= hour(at) and hour(at) < (it.end else hour(99)))
  if current.size > 1 { return [("overlap", 1)] }
  period = current.first() else return [("no owner", 1)]

  users = period.usage.teams.map((name, units) => (Text(name), Int(units)))
    + period.usage.resources.map((name, units) => (Text(name), Int(units)))
  if users.any(user => user.1 > 0) { return users.filter(user => user.1 > 0) }
  if period.owner is some(team) { return [(team, 1)] }
  if period.parent is some(parent) { return [(parent, 1)] }
  [("no owner", 1)]
}

fn is_resource(name: Text) -> Bool { resources.any(id => id == name) }

fn model_leads(inventory: Inventory, from: Text, to: Text, at: Int, steps: Int) -> Bool {
  if from == to { return true }
  if steps == 0 or not is_resource(from) { return false }
  model_next(inventory, from, at).any(next => model_leads(inventory, next.0, to, at, steps - 1))
}

type HourlyCosts { by_hour_and_payer: Map<(Int, Text), F64> = Map() }

fn HourlyCosts.add(edit self, at: Int, payer: Text, amount: F64) {
  @by_hour_and_payer.get_or_insert((at, payer), 0.0) += amount
}

fn HourlyCosts.pass_on(edit self, inventory: Inventory, id: Text, at: Int, amount: F64) {
  recipients = model_next(inventory, id, at)
  for (name, weight) in recipients {
    part = amount * F64(weight) / F64(recipients.sum(it => it.1))
    if not is_resource(name) {
      @add(at, name, part)
    } else if model_leads(inventory, name, id, at, 4) {
      @add(at, "circle", part)
    } else {
      @pass_on(inventory, name, at, part)
    }
  }
}

// A one-time charge counts as the hour that it begins.
fn hours_of(start: Moment, end: Moment) -> List<Int> {
  List.filled_by(hours, at => at).filter(at => hour(at) == start or start <= hour(at) < end)
}

fn payer_name(statement: Statement, share: Share) -> Text {
  if statement.team is some(team) { return team }
  match share.route.payer {
    :nobody(:not_in_inventory(_)) => "not in the inventory"
    :nobody(:overlapping_records(_)) => "overlap"
    :nobody(:no_owner(_)) => "no owner"
    :nobody(:circle(_)) => "circle"
    :nobody(:no_resource) | :team(_) => panic("this share doesn't belong here")
  }
}

test "every line is divided as the model says, hour by hour" (seed: u64) {
  var rng = random.new(seed)
  inventory = any_inventory(edit rng)
  charges = List.filled_by(4, at => any_charge(edit rng, "c{at}"))
  statements = allocate(bill_of(charges), inventory)
  expect statements.sum(statement => statement.total) == charges.sum(line => Money(line.amount))

  for line, billed in charges {
    var expected = HourlyCosts {}, actual = HourlyCosts {}, accounted: Fine = 0
    billed_hours = hours_of(billed.start, billed.end)
    for at in billed_hours {
      id = billed.resource else panic("every generated charge has a resource")
      expected.pass_on(inventory, id, at, F64(billed.amount) / F64(billed_hours.size))
    }

    for statement in statements {
      for share in statement.shares.filter(share => share.line == line) {
        accounted += share.amount
        shared_hours = hours_of(share.start, share.end)
        for at in shared_hours {
          actual.add(
            at,
            payer_name(statement, share),
            F64(share.amount) / 1e12 / F64(shared_hours.size),
          )
        }
      }
    }

    expect accounted == billed.amount.units * 10_000_000_000
    expect Set.of(actual.by_hour_and_payer.keys()) == Set.of(expected.by_hour_and_payer.keys())
    for key, amount in expected.by_hour_and_payer {
      expect (actual.by_hour_and_payer[key] - amount).abs() < 1e-10
    }
  }
}
