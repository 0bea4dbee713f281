import random
import tasks
import ./generated {
  Timeline, any_charge, any_described_charge, any_inventory, any_policy, any_timeline, resources,
}
import ./inventory { Payer, Period, Reason, Recipient, Units, Usage }
import ./policy { Teams }
import ./samples { bill_of, charge, child_of, hour, inventory_of, owned, rule_for, totals, used_by }

test "a resource that changed hands is charged to each owner for that owner's hours" {
  inventory = inventory_of([("vm", [owned("search", -50, 3), owned("ads", 3)])])
  [ads, search, unassigned] =
    allocate(bill_of([charge("c1", "vm", 100)]), inventory) else panic("there are three statements")
  expect search.total == 30 and ads.total == 70 and unassigned.total == 0
  expect search.shares.map(share => (share.start, share.end)) == [(hour(0), hour(3))]
  expect ads.shares.map(share => (share.start, share.end)) == [(hour(3), hour(10))]
}

test "a handover in the middle of an hour divides that hour, to the microsecond" {
  (after, amounts) = each(
    (20m, "ads 24000000.00, search 12000000.00, - 0.00"),
    (1us, "ads 35999999.99, search 0.01, - 0.00"),
    (1h - 1us, "ads 0.01, search 35999999.99, - 0.00"),
  )
  handover = hour(0) + after
  history: List<Period> = [
    Period { start: hour(0), end: handover, owner: "search" },
    Period { start: handover, owner: "ads" },
  ]
  expect totals([charge("c1", "vm", 36_000_000, 0, 1)], [("vm", history)]) == amounts
}

test "a child follows its parent's handover, and its own move to another parent" {
  expect totals(
    [charge("c1", "disk", 100)],
    [
      ("disk", [child_of("vm", 0, 9), child_of("db", 9)]),
      ("vm", [owned("search", 0, 2), owned("ads", 2)]),
      ("db", [owned("data")]),
    ],
  ) == "ads 70.00, data 10.00, search 20.00, - 0.00"
}

test "a one-time charge goes to the owner at that moment" {
  history: List<Period> = [owned("search", 0, 3), owned("ads", 3)]
  expect totals([charge("c1", "vm", 8, 3, 3)], [("vm", history)]) == "ads 8.00, - 0.00"
}

test "a credit goes to those who had the hours that it's for" {
  history: List<Period> = [owned("search", 0, 5), owned("ads", 5)]
  expect totals([charge("c1", "vm", 10), charge("c2", "vm", -8, 0, 5)], [("vm", history)])
    == "ads 5.00, search -3.00, - 0.00"
}

test "tax, unknown resources and unowned hours are unassigned" {
  charges: List<Charge> = [charge("c1", none, 1), charge("c2", "gone", 20), charge("c3", "vm", 500)]
  expect totals(charges, [("vm", [owned("ads", 6)])]) == "ads 200.00, - 321.00"
  expect totals([], []) == "- 0.00"
}

test "the odd cent of many small charges doesn't keep going to one team" {
  charges = List.filled_by(300, at => charge("c{at}", "dns", 0.01, at, at + 1))
  expect totals(charges, [("dns", [used_by([("a", 1), ("b", 1), ("c", 1)])])])
    == "a 1.00, b 1.00, c 1.00, - 0.00"
}

test "nor do the odd fractions of a great many add up to a cent" {
  charges = List.filled_by(30_000, at => charge("c{at}", "dns", 0.01))
  expect totals(charges, [("dns", [used_by([("a", 1), ("b", 1), ("c", 1)])])])
    == "a 100.00, b 100.00, c 100.00, - 0.00"
}

test "the largest bill is divided, over the longest time and by the largest usage" {
  most = Int.max_value()
  amount: bill.Amount = each(90_000_000_000_000_000, -90_000_000_000_000_000)
  half = amount.div(2, :down)
  expect totals(
    [charge("c1", "db", amount, -17_000_000, 69_000_000)],
    [("db", [used_by([("a", most), ("b", most)], start: -17_000_000)])],
  ) == "a {half}, b {half}, - 0.00"
}

// ## Large inventories

fn totals_within(megabytes: Int, charges: [Charge], histories: [(Name, List<Period>)]) -> Text {
  limits = tasks.Limits { memory: megabytes << 20 }
  tasks.isolated(limits: limits, () => totals(copy charges, histories))
}

test "a cluster that's used by 3,000 of its own children doesn't need their square in memory" {
  users = List.filled_by(3000, at => (Name("namespace-{at}"), Units(1)))
  var histories = users.map(((id, _)) => (id, List.filled(1, child_of("cluster"))))
  histories.push(("cluster", [used_by(resources: users)]))
  expect totals_within(30, [charge("c1", "cluster", 5)], histories) == "- 5.00"
}

// A trail through it names each of its users twice, and comes to about 200 KB.
fn busy_cluster() -> List<(Name, List<Period>)> {
  users = List.filled_by(100, at => (Name("{"namespace-".repeat(100)}{at}"), Units(1)))
  var histories = users.map(((id, _)) => (id, List.filled(1, owned("ads"))))
  histories.push(("cluster", [used_by(resources: users)]))
  histories
}

test "the hours of a cluster with many users don't each need their own copy of the trail" {
  charges = List.filled_by(744, at => charge("c{at}", "cluster", 1, at, at + 1))
  expect totals_within(30, charges, busy_cluster()) == "ads 744.00, - 0.00"
}

test "nor do they in any order of the bill, among other machines' and across a handover" {
  var histories = busy_cluster()
  for at in 0..3 { histories.push(("vm-{at}", [child_of("cluster")])) }
  histories[0].1 = [owned("ads", 0, 100), owned("search", 100)]

  var charges = List.filled_by(600, at => charge("c{at}", "vm-{at % 3}", 1, at / 3, at / 3 + 1))
  var rng = random.new(1)
  match each("by hour", "by machine", "newest first", "shuffled") {
    "by machine" => charges.sort_by(line => line.resource else "")
    "newest first" => charges.reverse()
    "shuffled" => rng.shuffle(edit charges)
    else => {}
  }

  expect totals_within(30, charges, histories) == "ads 597.00, search 3.00, - 0.00"
}

test "nor do they when a rule gives them to a team" {
  var histories = busy_cluster()
  for edit user in histories[..100] { user.1 = [child_of("gone")] }
  whole = bill_of(List.filled_by(744, at => charge("c{at}", "cluster", 1, at, at + 1)))
  given = Policy([rule_for("gone", "ads")], [])
  limits = tasks.Limits { memory: 30 << 20 }
  expect tasks.isolated(
    limits: limits,
    () => allocate(whole, inventory_of(histories), given)[0].total,
  ) == 744
}

test "two months with a record for every minute don't take their square in time" {
  history = List.filled_by(1488 * 60, at => {
    start = hour(0) + 1m * at
    Period { start, end: start + 1m, owner: if at % 3 == 0 { "ads" } else { "search" } }
  })

  expect totals([charge("c1", "runner", 300, 0, 1488)], [("runner", history)])
    == "ads 100.00, search 200.00, - 0.00"
}

// ## Resources behind a circle

// What logs hands to ci is caught, so none of it gets to the jobs.
fn statements_with_jobs(jobs: [List<Period>]) -> List<Statement> {
  ids = List.filled_by(jobs.size, at => Name("job-{at}"))
  var histories = List.filled_by(jobs.size, at => (ids[at], jobs[at]))
  histories.extend([
    ("vm", [child_of("logs")]),
    ("logs", [used_by([("ads", 50), ("search", 45)], [("ci", 5)])]),
    ("ci", [used_by(resources: (ids + ["logs"]).map(id => (id, Units(1))))]),
  ])
  allocate(bill_of([charge("c1", "vm", 2000, 0, 744)]), inventory_of(histories))
}

fn jobs_that_start_hourly() -> List<List<Period>> {
  List.filled_by(20, at => List.filled(1, owned("ads", at)))
}

test "jobs that come and go behind a circle don't cut a statement's rows" {
  statements = statements_with_jobs(jobs_that_start_hourly())
  expect statements.map(it => "{it.total} in {it.shares.size}")
    == ["1000.00 in 1", "900.00 in 1", "100.00 in 1"]
  expect statements == statements_with_jobs([])
}

test "a job that joins the circle does cut them" {
  var jobs = jobs_that_start_hourly()
  jobs[1] = [owned("ads", 1, 240), child_of("logs", 240)]
  caught = statements_with_jobs(jobs)[2].shares.map(share => {
    :nobody(:circle(ids)) = share.payer() else panic("all that's unassigned is in a circle")
    "{money.to_nearest_cent(share.amount)} from {share.start}: {ids.join(", ")}"
  })

  expect caught == ["32.26 from {hour(0)}: ci, logs", "67.74 from {hour(240)}: ci, job-1, logs"]
}

// ## A plain model
// It takes one slot of time after another, follows every path, and counts in floats.

// One step of a resource's costs: where to, what part of them, and how a trail words it.
data Step { to: Recipient, part: F64, text: Text }

fn stuck_at(id: Name, reason: Reason) -> List<Step> {
  [Step { to: :payer(:nobody(reason)), part: 1.0, text: "{id} > nobody" }]
}

fn model_next(inventory: Inventory, id: Name, at: Moment) -> List<Step> {
  history = inventory.histories.get(id) else return stuck_at(id, :not_in_inventory(id))
  current = history.periods.filter(it => it.start <= at and at < (it.end else hour(9999)))
  if current.size > 1 { return stuck_at(id, :overlapping_records(id)) }
  period = current.first() else return stuck_at(id, :no_owner(id))

  usage = period.usage else Usage {}
  users = usage.teams.map((it, units) => (Recipient.payer(:team(it)), "team {it}", units))
    + usage.resources.map((it, units) => (Recipient.resource(it), "{it}", units))
  whole = users.sum(user => Int(user.2))
  if whole > 0 {
    return users.filter(user => user.2 > 0).map(((to, name, units)) => {
      Step { to, part: F64(units) / F64(whole), text: "{id} > {name} (used {units} of {whole})" }
    })
  }

  if period.owner is some(team) {
    return [Step { to: :payer(:team(team)), part: 1.0, text: "{id} > team {team} (owner)" }]
  }

  parent = period.parent else return stuck_at(id, :no_owner(id))
  [Step { to: :resource(parent), part: 1.0, text: "{id} > {parent} (parent)" }]
}

fn model_leads(inventory: Inventory, from: Name, to: Name, at: Moment, steps: Int = 4) -> Bool {
  if from == to { return true }
  steps > 0 and model_next(inventory, from, at).any(step => {
    step.to is :resource(next) and model_leads(inventory, next, to, at, steps - 1)
  })
}

fn model_circle(inventory: Inventory, id: Name, at: Moment) -> List<Name> {
  resources.filter(it => model_leads(inventory, id, it, at) and model_leads(inventory, it, id, at))
}

// What a payer owes for one slot, and every hop of every path by which it got to them.
data Cost { amount: F64 = 0.0, hops: Set<Text> = Set() }
type Costs { by_slot_and_payer: Map<(Moment, Payer), Cost> = Map() }

fn Costs.add(edit self, at: Moment, payer: Payer, amount: F64, hops: [Text]) {
  edit cost = @by_slot_and_payer.get_or_insert((at, payer), Cost {})
  cost.amount += amount
  cost.hops.extend(hops)
}

fn Costs.pass_on(edit self, inventory: Inventory, id: Name, at: Moment, amount: F64, path: [Text]) {
  for step in model_next(inventory, id, at) {
    part = amount * step.part
    hops = path + [step.text]
    match step.to {
      :payer(payer) => @add(at, payer, part, hops)
      :resource(next) if model_leads(inventory, next, id, at) => {
        @add(at, :nobody(:circle(Frozen.of(model_circle(inventory, id, at)))), part, hops)
      }
      :resource(next) => @pass_on(inventory, next, at, part, hops)
    }
  }
}

// Returns a trail's hops. None is repeated, and each goes on from where the money has got to.
fn hops_in(trail: Str, id: Name) -> List<Text> {
  hops = trail.split_text("; ").map(hop => Text(hop))
  expect Set.of(hops).size == hops.size
  for at, hop in hops {
    from = hop.cut(' ').0
    expect from == id or hops[..at].any(earlier => earlier.contains(" > {from} ("))
  }

  hops
}

test "every line is divided, traced and explained as the model says, slot by slot" (seed: u64) {
  var rng = random.new(seed)
  timeline = any_timeline(edit rng, is_hourly: each(true, false))
  inventory = any_inventory(edit rng, timeline)
  charges = List.filled_by(4, at => any_charge(edit rng, timeline, "c{at}"))
  statements = allocate(bill_of(charges), inventory)
  expect statements.sum(statement => statement.total) == charges.sum(line => Money(line.amount))

  for line, billed in charges {
    var expected = Costs {}, actual = Costs {}, accounted: Fine = 0
    id = billed.resource else panic("every generated charge has a resource")
    for (at, part) in timeline.parts(billed.start, billed.end) {
      expected.pass_on(inventory, id, at, F64(billed.amount) * part, [])
    }

    for statement in statements {
      for share in statement.shares.filter(share => share.line == line) {
        accounted += share.amount
        expect match share.route.payer {
          :team(team) => statement.team == team
          :nobody(_) => statement.team is none
        }

        hops = hops_in(share.route.trail(), id)
        for (at, part) in timeline.parts(share.start, share.end) {
          actual.add(at, share.route.payer, F64(share.amount) / 1e12 * part, hops)
        }
      }
    }

    expect accounted == billed.amount.units * 10_000_000_000
    expect Set.of(actual.by_slot_and_payer.keys()) == Set.of(expected.by_slot_and_payer.keys())
    for key, cost in expected.by_slot_and_payer {
      expect (actual.by_slot_and_payer[key].amount - cost.amount).abs() < 1e-10
      expect actual.by_slot_and_payer[key].hops == cost.hops
    }
  }
}

// Returns the circle of each resource that some of the costs get to. It may have no other in it.
fn model_circles_on_the_way(inventory: Inventory, id: Name, at: Moment) -> List<List<Name>> {
  [model_circle(inventory, id, at)] + model_next(inventory, id, at).flat_map(step => {
    if step.to is :resource(next) and not model_leads(inventory, next, id, at) {
      model_circles_on_the_way(inventory, next, at)
    } else {
      []
    }
  })
}

fn model_is_cut(inventory: Inventory, id: Name, at: Moment) -> Bool {
  before = model_circles_on_the_way(inventory, id, at - 1us)
  before != model_circles_on_the_way(inventory, id, at) or before.flat_map(ids => ids).any(it => {
    inventory.histories.get(it) is some(history)
      and history.periods.any(period => period.start == at or period.end == at)
  })
}

test "rows are cut just where a resource on the way, or a circle on the way, changes" (seed: u64) {
  var rng = random.new(seed)
  timeline = any_timeline(edit rng, is_hourly: false)

  // Few inventories have a resource behind a circle, so each run tries many.
  for _ in 0..30 {
    inventory = any_inventory(edit rng, timeline)
    charges = List.filled_by(4, at => any_charge(edit rng, timeline, "c{at}"))
    shares = allocate(bill_of(charges), inventory).flat_map(statement => statement.shares)
    for line, billed in charges {
      id = billed.resource else panic("every generated charge has a resource")
      slots = timeline.parts(billed.start, billed.end).map(part => part.0)
      expect Set.of(shares.filter(share => share.line == line).map(share => share.start))
        == Set.of(slots.filter(at => at == billed.start or model_is_cut(inventory, id, at)))
    }
  }
}

// ## The same model, with a policy

// What's owed of one line, by slot, payer and the name of the rule, which is empty if there's none.
type Dues = Map<(Moment, Payer, Text), Cost>

fn add_due(edit dues: Dues, at: Moment, payer: Payer, rule: Str, amount: F64, hops: [Text]) {
  edit due = dues.get_or_insert((at, payer, Text(rule)), Cost {})
  due.amount += amount
  due.hops.extend(hops)
}

// Each is a payer, its part, and how a trail words that.
fn model_parts(teams: Teams) -> List<(Payer, F64, Text)> {
  whole = teams.values().sum(weight => Int(weight))
  teams.map(
    (team, weight) => (Payer.team(team), F64(weight) / F64(whole), "weight {weight} of {whole}")
  )
}

fn model_parts_by_cost(statements: [Statement], charges: [Charge]) -> List<(Payer, F64, Text)> {
  bases = statements
    .map(
      it => (
        it.team,
        Int(sum_of(it.shares.filter(share => charges[share.line].resource is not none))),
      )
    )
    .filter(base => base.1 >= 10_000_000_000)
  whole = bases.sum(base => base.1)
  bases.map(((team, base)) => {
    payer: Payer = if team is some(name) { :team(name) } else { :nobody(:spread_over_unassigned) }
    (payer, F64(base) / F64(whole), "cost {money.fine_text(base)} of {money.fine_text(whole)}")
  })
}

fn model_resource_dues(
  billed: Charge,
  id: Name,
  timeline: Timeline,
  inventory: Inventory,
  given: Policy,
) -> Dues {
  var costs = Costs {}, dues = Dues()
  for (at, part) in timeline.parts(billed.start, billed.end) {
    costs.pass_on(inventory, id, at, F64(billed.amount) * part, [])
  }

  for (at, payer), cost in costs.by_slot_and_payer {
    found = given.resources.find_where(rule => {
      gaps: List<Reason> = [
        :not_in_inventory(rule.id),
        :no_owner(rule.id),
        :overlapping_records(rule.id),
      ]
      payer is :nobody(reason)
        and gaps.has(reason)
        and (rule.start else at) <= at < (rule.end else hour(9999))
    })

    index = found else {
      add_due(edit dues, at, payer, "", cost.amount, cost.hops.keys())
      continue
    }

    (rule, name) = (given.resources[index], "resource rule {index + 1}")
    for (to, part, words) in model_parts(rule.teams) {
      :team(team) = to else panic("a resource rule only names teams")
      hops = cost.hops.filter(hop => hop != "{rule.id} > nobody").keys()
        + ["{rule.id} > team {team} (policy {name}, {words})"]
      add_due(edit dues, at, to, name, cost.amount * part, hops)
    }
  }

  dues
}

fn model_line_dues(
  billed: Charge,
  timeline: Timeline,
  given: Policy,
  by_cost: [(Payer, F64, Text)],
) -> Dues {
  var parts = List<(Payer, F64, Text)>(), name = "", dues = Dues()
  for index, rule in reverse given.lines {
    if (billed.description else "").first_bytes(rule.starts_with.size) == rule.starts_with {
      parts = if rule.split is :teams(teams) { model_parts(teams) } else { copy by_cost }
      name = "line rule {index + 1}"
    }
  }

  for (at, time) in timeline.parts(billed.start, billed.end) {
    amount = F64(billed.amount) * time
    if parts.is_empty() {
      add_due(edit dues, at, :nobody(:no_resource), "", amount, [""])
    }

    for (to, part, words) in parts {
      whom = if to is :team(team) { "team {team}" } else { "nobody" }
      add_due(edit dues, at, to, name, amount * part, ["{whom} (policy {name}, {words})"])
    }
  }

  dues
}

// A bill, with what it's divided by.
data Case { timeline: Timeline, inventory: Inventory, given: Policy, charges: List<Charge> }

fn any_case(seed: u64) -> Case {
  var rng = random.new(seed)
  timeline = any_timeline(edit rng, is_hourly: false)
  Case {
    timeline,
    inventory: any_inventory(edit rng, timeline),
    given: any_policy(edit rng, timeline),
    charges: List.filled_by(6, at => any_described_charge(edit rng, timeline, "c{at}")),
  }
}

test "with any policy, every line is divided and traced as the model says" (seed: u64) {
  Case { timeline, inventory, given, charges } = any_case(seed)
  statements = allocate(bill_of(charges), inventory, given)
  expect statements.sum(statement => statement.total) == charges.sum(line => Money(line.amount))

  for line, billed in charges {
    expected = match billed.resource {
      some(id) => model_resource_dues(billed, id, timeline, inventory, given)
      none => model_line_dues(billed, timeline, given, model_parts_by_cost(statements, charges))
    }

    var actual = Dues()
    shares = statements.flat_map(statement => statement.shares.filter(share => share.line == line))
    for share in shares {
      rule = share.ruling.map(ruling => "{ruling.rule}") else ""
      hops = share.trail().split_text("; ").map(hop => Text(hop))
      expect hops[hops.size - 1].contains("(policy {rule}, ") == (share.ruling is not none)
      if billed.resource is none {
        expect (share.start, share.end) == (billed.start, billed.end)
      }

      for (at, part) in timeline.parts(share.start, share.end) {
        add_due(edit actual, at, share.payer(), rule, F64(share.amount) / 1e12 * part, hops)
      }
    }

    expect sum_of(shares) == billed.amount.units * 10_000_000_000
    expect Set.of(actual.keys()) == Set.of(expected.keys())
    for key, due in expected {
      expect (actual[key].amount - due.amount).abs() < 1e-10 and actual[key].hops == due.hops
    }
  }
}

// The shares that the inventory gives teams, and those that are caught in a circle.
fn settled_shares(statements: [Statement]) -> List<Share> {
  statements.flat_map(statement => statement.shares.filter(share => {
    share.ruling is none and share.payer() is :team(_) | :nobody(:circle(_))
  }))
}

test "no policy changes a row that the inventory gives a team, or one in a circle" (seed: u64) {
  Case { inventory, given, charges, .. } = any_case(seed)
  expect settled_shares(allocate(bill_of(charges), inventory, given))
    == settled_shares(allocate(bill_of(charges), inventory))
}
