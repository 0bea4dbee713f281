// Applies a policy to the shares that the inventory has left unassigned. It comes after the
// inventory's division, and not within it, so it can't move even a trillionth of any other share.
part proofs/assignment

import ./allocation { Share, Stretch, cover, is_fair_part, units_during, units_in }
import ./bill { Charge, Name, Team }
import ./inventory { Payer }
import ./money { Fine, fine_per_cent }
import ./policy { Policy, RuleId, Split, Teams }
import ./trails

// One payer's part of what a rule divides. `text` is how a trail ends.
pub data Ruling { rule: RuleId, payer: Payer, weight: i128, text: Text }

// All of one rule's parts. They're shared by the shares that it gives, which may be millions.
type Rulings = List<Frozen<Ruling>>

// `lines` has the shares of each of the charges.
pub fn apply(edit lines: List<List<Share>>, charges: [Charge], policy: Policy) {
  proved require lines.size == charges.size and every line, charge in charges {
    are_plain(lines[line]) and (charge.resource is not none or have_no_resource(lines[line]))
  }

  claim lines.size == charges.size and every line, charge in charges {
    is_assigned(lines[line], (old lines)[line], charge, policy)
  }

  if policy.resources.is_empty() and policy.lines.is_empty() { return }

  for_gaps = resource_rulings(policy)
  for line, charge in charges {
    invariant lines.size == charges.size and every at, it in charges {
      if at < line and it.resource is not none {
        is_assigned(lines[at], (old lines)[at], it, policy)
      } else {
        identical(lines[at], (old lines)[at])
      }
    }

    if charge.resource is none { continue }
    lines[line] = fill_gaps(lines[line], policy, for_gaps)
  }

  // The bases include what the resource rules have just given.
  for_lines = line_rulings(policy, bases_in(lines, charges))
  for line, charge in charges {
    invariant lines.size == charges.size and every at, it in charges {
      if at < line or it.resource is not none {
        is_assigned(lines[at], (old lines)[at], it, policy)
      } else {
        identical(lines[at], (old lines)[at])
      }
    }

    if charge.resource is not none { continue }
    lines[line] = divide_line(lines[line], charge.description, policy, for_lines)
  }
}

fn resource_rulings(policy: Policy) -> List<Rulings> {
  claim are_for_resource_rules(result, policy)

  List.filled_by(policy.resources.size, at => by_weight(:resource(at), policy.resources[at].teams))
}

fn line_rulings(policy: Policy, bases: Map<Team?, Fine>) -> List<Rulings> {
  claim are_for_line_rules(result, policy)

  List.filled_by(policy.lines.size, at => match policy.lines[at].split {
    :teams(teams) => by_weight(:line(at), teams)
    :by_cost => by_cost(:line(at), bases)
  })
}

fn by_weight(rule: RuleId, teams: Teams) -> Rulings {
  claim not result.is_empty() and every it in result { it.rule == rule and is_among(it, teams) }

  whole = teams.values().sum(weight => i128(weight))
  teams.map((team, weight) => ruling(rule, :team(team), weight, "weight {weight} of {whole}"))
}

// Returns what each team has of the charges that name a resource. None has what's unassigned.
fn bases_in(lines: [List<Share>], charges: [Charge]) -> Map<Team?, Fine> {
  var bases = Map<Team?, Fine>()
  for line, charge in charges {
    if charge.resource is none { continue }
    for share in lines[line] { bases.get_or_insert(share.team(), 0) += share.amount }
  }

  bases
}

// There are none if no base is as much as a cent.
fn by_cost(rule: RuleId, bases: Map<Team?, Fine>) -> Rulings {
  claim every it in result { it.rule == rule and is_allowed_by(it, :by_cost) }

  counted = bases.entry_list().filter(base => base.value >= fine_per_cent)
  whole = money.fine_text(counted.sum(base => base.value))
  counted.map(base => {
    payer: Payer = if base.key is some(team) {
      :team(team)
    } else {
      :nobody(:spread_over_unassigned)
    }

    ruling(rule, payer, base.value, "cost {money.fine_text(base.value)} of {whole}")
  })
}

fn ruling(rule: RuleId, take payer: Payer, weight: i128, proportion: Str) -> Frozen<Ruling> {
  claim result.rule == rule and result.payer == old payer and result.weight == weight

  Frozen.of(Ruling { rule, payer, weight, text: trails.ruling(rule, payer, proportion) })
}

// `rulings` has those of each line rule.
fn divide_line(
  shares: [Share],
  description: Str?,
  policy: Policy,
  rulings: [Rulings],
) -> List<Share> {
  proved require are_plain(shares), have_no_resource(shares), are_for_line_rules(rulings, policy)
  claim replace_all(result, shares, policy)
  claim every share in result { obeys_line_rules(share, description, policy) }

  if policy.line_rule(description) is some(rule) and not rulings[rule].is_empty() {
    pieces = shares.map(share => divide(share, rulings[rule]))
    prove every at, share in shares { replace_one(pieces[at], share, policy) }
    proof joined(pieces, shares, policy)
    return pieces.flat_map(its => its)
  }

  copy shares
}

// `rulings` has those of each resource rule.
fn fill_gaps(shares: [Share], policy: Policy, rulings: [Rulings]) -> List<Share> {
  proved require are_plain(shares), are_for_resource_rules(rulings, policy)
  claim replace_all(result, shares, policy)
  claim every share in result { obeys_resource_rules(share, policy) }

  pieces = shares.map(share => fill_gap(share, policy, rulings))
  proof joined(pieces, shares, policy)
  pieces.flat_map(its => its)
}

// Returns what takes the share's place.
fn fill_gap(share: Share, policy: Policy, rulings: [Rulings]) -> List<Share> {
  proved require share.start <= share.end, share.ruling is none
  proved require are_for_resource_rules(rulings, policy)
  claim replace_one(result, share, policy)
  claim every it in result { obeys_resource_rules(it, policy) }

  id = share.route.payer.gap() else return [share]
  stretches = cut_by_rules(policy, id, share.start, share.end)
  amounts = allocation.spread(share.amount, stretches, share.start, share.end)

  var shares = List<Share>()
  for at, stretch in stretches {
    invariant units_in(shares) == amounts[..at].sum()
    invariant every it in shares {
      it.line == share.line
        and it.route == share.route
        and obeys_resource_rules(it, policy)
        and any k in 0..at {
          it.start == stretches[k].start and it.end == stretches[k].end
        }
    }

    invariant every k, it in stretches {
      units_like(shares, Share { ..share, start: it.start, end: it.end })
        == if k < at { amounts[k] } else { 0 }
    }

    piece = Share { ..share, start: stretch.start, end: stretch.end, amount: amounts[at] }
    shares.append(by_rule_in_force(piece, id, policy, rulings))
  }

  shares
}

fn by_rule_in_force(piece: Share, id: Name, policy: Policy, rulings: [Rulings]) -> List<Share> {
  proved require piece.ruling is none, is_gap_of(piece.route.payer, id)
  proved require is_steady(policy, id, piece.start, piece.end)
  proved require are_for_resource_rules(rulings, policy)
  claim are_parts_of(result, piece)
  claim every it in result { obeys_resource_rules(it, policy) }

  rule = policy.resource_rule(id, piece.start) else return [piece]
  divide(piece, rulings[rule])
}

// Cuts the time wherever one of the resource's rules starts or ends.
fn cut_by_rules(policy: Policy, id: Name, start: Moment, end: Moment) -> List<Stretch> {
  proved require start <= end
  claim cover(result, start, end)
  claim result.size == 1 or (start < end and any rule in policy.resources { rule.id == id })
  claim every it in result {
    start <= it.start
      and it.end <= end
      and (it.start < it.end or start == end)
      and is_steady(policy, id, it.start, it.end)
  }

  claim every later in 0..result.size {
    every earlier in 0..later { result[earlier].end <= result[later].start }
  }

  var stretches: List<Stretch> = [Stretch { start, end: policy.next_change(id, start, end) }]
  while stretches[stretches.size - 1].end < end {
    from = stretches[stretches.size - 1].end
    stretches.push(Stretch { start: from, end: policy.next_change(id, from, end) })
  }

  stretches
}

fn divide(share: Share, rulings: [Frozen<Ruling>]) -> List<Share> {
  claim are_parts_of(result, share)
  claim every it in result { it.ruling is some(ruling) and rulings.has(ruling) }

  parts = money.split(share.amount, rulings.map(it => it.weight))
  List.filled_by(parts.size, at => Share { ..share, amount: parts[at], ruling: rulings[at] })
}

// ## The terms of the claims

// Whether these could be a line's shares before any policy. Two have the same time or no time in
// common, and no two have both the same time and the same payer.
pub spec fn are_plain(shares: [Share]) -> Bool {
  shares.all_distinct(share => (share.start, share.route.payer)) and every share in shares {
    share.ruling is none and share.start <= share.end and every other in shares {
      (share.start == other.start and share.end == other.end)
        or share.start < share.end <= other.start < other.end
        or other.start < other.end <= share.start < share.end
    }
  }
}

pub spec fn have_no_resource(shares: [Share]) -> Bool {
  every share in shares { share.route.payer is :nobody(:no_resource) }
}

// Whether the policy makes `shares` of a charge's `plain` ones.
pub spec fn is_assigned(shares: [Share], plain: [Share], charge: Charge, policy: Policy) -> Bool {
  replace_all(shares, plain, policy) and every share in shares { obeys(share, charge, policy) }
}

// Whether the shares are pieces of the plain ones, and nothing has moved between those.
spec fn replace_all(shares: [Share], plain: [Share], policy: Policy) -> Bool {
  opaque

  units_in(shares) == units_in(plain)
    and (every whole in plain {
      units_like(shares, whole) == whole.amount
        and units_during(shares, whole.line, whole.start, whole.end)
          == units_during(plain, whole.line, whole.start, whole.end)
    })
    and every share in shares {
      any whole in plain { is_piece_of(share, whole, policy, units_like(shares, share)) }
    }
}

// The sum of the shares that have some of the same time as `like`, and whose routes lead from the
// same line to the same end.
pub spec fn units_like(shares: [Share], like: Share) -> Int {
  shares.sum(share => if is_like(share, like) { share.amount } else { 0 })
}

spec fn is_like(share: Share, like: Share) -> Bool {
  share.line == like.line
    and share.route.payer == like.route.payer
    and (share.start == like.start or (share.start < like.end and like.start < share.end))
}

// `units` is the sum of all the pieces that have this one's time.
pub spec fn is_piece_of(piece: Share, whole: Share, policy: Policy, units: Int) -> Bool {
  if whole.route.payer is :team(_) | :nobody(:circle(_)) { return piece == whole }

  piece.line == whole.line
    and piece.route == whole.route
    and if piece.start == whole.start and piece.end == whole.end {
      units == whole.amount
    } else {
      (any rule in policy.resources { is_gap_of(whole.route.payer, rule.id) })
        and is_fair_part(piece, units, whole.start, whole.end, whole.amount)
    }
}

// Whether the share has a ruling only if that rule applies to it and allows its payer, and has one
// whenever a rule with `teams` applies.
pub spec fn obeys(share: Share, charge: Charge, policy: Policy) -> Bool {
  if charge.resource is none {
    obeys_line_rules(share, charge.description, policy)
  } else {
    obeys_resource_rules(share, policy)
  }
}

spec fn obeys_resource_rules(share: Share, policy: Policy) -> Bool {
  opaque

  ruling = share.ruling else return every rule in policy.resources {
    every at: Moment {
      if is_gap_of(share.route.payer, rule.id) and is_during(share, at) { not rule.covers(at) }
    }
  }

  ruling.rule is :resource(position)
    and policy.resources.get(position) is some(rule)
    and is_gap_of(share.route.payer, rule.id)
    and is_among(ruling, rule.teams)
    and every at: Moment {
      if is_during(share, at) { rule.covers(at) }
    }
}

spec fn obeys_line_rules(share: Share, description: Str?, policy: Policy) -> Bool {
  opaque

  ruling = share.ruling else return every at, rule in policy.lines {
    if policy.is_first_match(at, description) { rule.split is :by_cost }
  }

  ruling.rule is :line(position)
    and policy.is_first_match(position, description)
    and is_allowed_by(ruling, policy.lines[position].split)
}

spec fn is_during(share: Share, at: Moment) -> Bool {
  at == share.start or share.start <= at < share.end
}

spec fn is_gap_of(payer: Payer, id: Name) -> Bool {
  payer == :nobody(:not_in_inventory(id))
    or payer == :nobody(:no_owner(id))
    or payer == :nobody(:overlapping_records(id))
}

spec fn is_among(ruling: Ruling, teams: Teams) -> Bool {
  ruling.payer is :team(team) and teams.get(team) is some(weight) and weight == ruling.weight
}

spec fn is_allowed_by(ruling: Ruling, split: Split) -> Bool {
  match split {
    :teams(teams) => is_among(ruling, teams)
    :by_cost => ruling.payer is :team(_) | :nobody(:spread_over_unassigned)
  }
}
