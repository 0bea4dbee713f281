// Applies a policy to the shares that the inventory has left unassigned. It comes after the
// inventory's division, and not within it, so it can't move even a trillionth of any other share.
import ./allocation { Share, Stretch }
import ./bill { Charge, Name }
import ./inventory { Payer }
import ./money { Fine, fine_per_cent }
import ./policy { Policy, RuleId, Teams }

// One payer's part of what a rule divides. `text` is how a trail ends.
pub data Ruling { rule: RuleId, payer: Payer, weight: i128, text: Text }

// All of one rule's parts. They're shared by the shares that it gives, which may be millions.
type Rulings = List<Frozen<Ruling>>

// `lines` has the shares of each of the charges.
pub fn apply(edit lines: List<List<Share>>, charges: [Charge], policy: Policy) {
  if not policy.resources.is_empty() { apply_resource_rules(edit lines, policy) }
  if not policy.lines.is_empty() { apply_line_rules(edit lines, charges, policy) }
}

fn apply_resource_rules(edit lines: List<List<Share>>, policy: Policy) {
  rules = policy.resources
  rulings = List.filled_by(rules.size, at => by_weight(:resource(at), rules[at].teams))
  for edit shares in lines {
    shares = shares.flat_map(share => fill_gap(share, policy, rulings))
  }
}

fn apply_line_rules(edit lines: List<List<Share>>, charges: [Charge], policy: Policy) {
  bases = bases_in(lines, charges)
  rulings = List.filled_by(policy.lines.size, at => match policy.lines[at].split {
    :teams(teams) => by_weight(:line(at), teams)
    :by_cost => by_cost(:line(at), bases)
  })

  for line, charge in charges {
    if charge.resource is not none { continue }
    rule = policy.line_rule(charge.description) else continue
    if rulings[rule].is_empty() { continue }
    lines[line] = lines[line].flat_map(share => divide(share, rulings[rule]))
  }
}

fn by_weight(rule: RuleId, teams: Teams) -> Rulings {
  whole = teams.values().sum(weight => i128(weight))
  teams.map((team, weight) => ruling(rule, :team(team), weight, "weight {weight} of {whole}"))
}

// Returns what each team has of the charges that name a resource. None has what's unassigned.
fn bases_in(lines: [List<Share>], charges: [Charge]) -> Map<Name?, Fine> {
  var bases = Map<Name?, Fine>()
  for line, charge in charges {
    if charge.resource is none { continue }
    for share in lines[line] { bases.get_or_insert(share.team(), 0) += share.amount }
  }

  bases
}

// There are none if no base is as much as a cent.
fn by_cost(rule: RuleId, bases: Map<Name?, Fine>) -> Rulings {
  counted = bases.entry_list().filter(base => base.value >= fine_per_cent)
  whole = money.fine_text(counted.sum(base => base.value))
  counted.map(base => {
    payer: Payer = if base.key is some(team) {
      :team(team)
    } else {
      :nobody(:spread_over_unassigned)
    }

    ruling(rule, payer, base.value, "cost {money.fine_text(base.value)} of {whole}")
  })
}

fn ruling(rule: RuleId, take payer: Payer, weight: i128, proportion: Str) -> Frozen<Ruling> {
  whom = if payer is :team(team) { "team {team}" } else { "nobody" }
  Frozen.of(Ruling { rule, payer, weight, text: "{whom} (policy {rule}, {proportion})" })
}

// Returns the resource whose rules may take costs from this payer.
fn gap_in(payer: Payer) -> read Name? {
  match payer {
    :nobody(:not_in_inventory(id) | :no_owner(id) | :overlapping_records(id)) => id
    :nobody(:no_resource | :circle(_) | :spread_over_unassigned) | :team(_) => none
  }
}

// Returns what takes the share's place. `rulings` has those of each resource rule.
fn fill_gap(share: Share, policy: Policy, rulings: [Rulings]) -> List<Share> {
  id = gap_in(share.route.payer) else return [share]
  stretches = cut_by_rules(policy, id, share.start, share.end)
  amounts = allocation.spread(share.amount, stretches, share.start, share.end)

  var shares = List<Share>()
  for at, stretch in stretches {
    piece = Share { ..share, start: stretch.start, end: stretch.end, amount: amounts[at] }
    match policy.resource_rule(id, stretch.start) {
      some(rule) => shares.append(divide(piece, rulings[rule]))
      none => shares.push(piece)
    }
  }

  shares
}

// Cuts the time wherever one of the resource's rules starts or ends.
fn cut_by_rules(policy: Policy, id: Name, start: Moment, end: Moment) -> List<Stretch> {
  var stretches: List<Stretch> = [Stretch { start, end: policy.next_change(id, start, end) }]
  while stretches[stretches.size - 1].end < end {
    from = stretches[stretches.size - 1].end
    stretches.push(Stretch { start: from, end: policy.next_change(id, from, end) })
  }

  stretches
}

fn divide(share: Share, rulings: [Frozen<Ruling>]) -> List<Share> {
  parts = money.split(share.amount, rulings.map(it => it.weight))
  List.filled_by(parts.size, at => Share { ..share, amount: parts[at], ruling: rulings[at] })
}
