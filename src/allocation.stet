// Divides a whole bill into a statement for each team, and one of what's left unassigned.
part proofs/allocation

import ./assignment { Ruling, are_plain, is_piece_of, units_like }
import ./bill { Bill, Charge, Name, Team }
import ./flow { Finder, Flow }
import ./inventory { Inventory, Payer }
import ./money { Fine, Money, fine_per_cent }
import ./policy { Policy }
import ./rules
import ./trails { Route }

// What one payer owes for some of a charge's hours. `line` is the charge's position in the bill.
// `route` is where the inventory leads. If that's to nobody, a policy's ruling may go on from
// there.
pub data Share {
  line: Size,
  start: Moment,
  end: Moment,
  amount: Fine,
  route: Frozen<Route>,
  ruling: Frozen<Ruling>? = none,
}

pub fn Share.payer(self) -> read Payer {
  if @ruling is some(ruling) { ruling.payer } else { @route.payer }
}

pub fn Share.team(self) -> Team? {
  if @payer() is :team(team) { team } else { none }
}

pub fn Share.trail(self) -> Text { @route.trail(@ruling?.text) }

// The time from `start` up to `end`.
pub data Stretch { start: Moment, end: Moment }

// The shares are in the bill's order. The statement with no team has the unassigned costs.
pub data Statement { team: Team?, shares: List<Share>, total: Money }

// Returns the teams' statements in order of name, and then the one with no team.
pub fn allocate(
  bill: Bill,
  inventory: Inventory,
  policy: Policy = Policy.empty(),
) -> List<Statement> {
  claim result.sum(statement => statement.total.units) == bill.header.total.units
  claim every statement in result {
    -fine_per_cent
      < statement.total.units * fine_per_cent - units_in(statement.shares)
      < fine_per_cent
  }

  // A team has one statement, with nobody else's shares on it.
  claim are_sorted_out(result)

  // Each share is of a line of the bill, and a line's shares add up to exactly that line.
  claim accounts_for(result, bill.charges)

  // These are each line's shares before any policy.
  spec plain = shares_by_line(bill.charges, inventory)

  // The time of each of those is within its charge's. All that's asked of anyone for that time,
  // with the policy too, comes to that time's proportion of the charge.
  claim are_spread_evenly(result, bill.charges, plain)

  // Each of those is still there in full. If a team pays it, or it's in a circle, it's unchanged.
  // Any other may be in pieces, and those for any part of its time come to that part's proportion.
  claim are_pieces_of(result, plain, policy)

  // At each moment of a share's time, the inventory leads from its charge's resource to the end of
  // its route, by no step that's in a circle. If that's nobody, the reason that it gives is true.
  claim are_owed(result, bill.charges, inventory)

  // A share's payer is the one at the end of its route, unless it names a rule that applies to it
  // and allows that payer. No share is left unassigned that a rule gives to its `teams`.
  claim every statement in result {
    every share in statement.shares {
      bill.charges.get(share.line) is some(charge) and assignment.obeys(share, charge, policy)
    }
  }

  // Whatever a policy says, no team loses a share or pays for a circle, and none pays for anything
  // else without being told which rule asks it to.
  claim every statement in result {
    every share in statement.shares {
      match share.route.payer {
        :team(team) => statement.team == team and share.ruling is none
        :nobody(:circle(_)) => statement.team is none and share.ruling is none
        :nobody(_) => statement.team is none or share.ruling is not none
      }
    }
  }

  var lines = shares_by_line(bill.charges, inventory)
  assignment.apply(edit lines, bill.charges, policy)
  spec assigned = lines

  var statements = collect_shares(lines)
  statements.sort_by(statement => (statement.team is none, statement.team else ""))
  proof adds_up(statements, assigned, plain, bill.charges, inventory, policy)
  set_totals(edit statements)
  proof holds_of_statements(statements, assigned, plain, bill.charges, inventory, policy)
  statements
}

// Returns statements that have the shares of all the lines, but no totals yet.
fn collect_shares(take lines: List<List<Share>>) -> List<Statement> {
  proved require every line, shares in lines {
    every share in shares { share.line == line }
  }

  claim are_sorted_out(result)
  claim have(result, old lines)

  var statements: List<Statement> = [Statement { team: none, shares: [], total: 0 }]
  var positions = Map<Team?, Size>()
  positions[none] = 0
  for line, shares in take lines {
    // What's claimed of the whole bill holds of the lines so far.
    invariant have(statements, (old lines)[..line])

    spec before = statements
    file_shares(edit statements, edit positions, shares)
    proof one_more_line(before, shares, statements, old lines, line)
  }

  statements
}

// Divides one resource's charges after another, in order of time, so that they can share a flow.
fn shares_by_line(charges: [Charge], inventory: Inventory) -> List<List<Share>> {
  claim result.size == charges.size
    and every line, charge in charges { are_shares_of(result[line], line, charge, inventory) }

  var lines = List.filled_by(charges.size, line => Size(line))
  lines.sort_by(line => (charges[line].resource else "", charges[line].start))

  var finder = Finder(inventory), shares = List.filled(charges.size, List<Share>())
  for line in lines { shares[line] = shares_of(line, charges[line], edit finder) }
  shares
}

// Adds each share to its payer's statement. `positions` says where each team's statement is.
fn file_shares(
  edit statements: List<Statement>,
  edit positions: Map<Team?, Size>,
  shares: [Share],
) {
  proved require are_sorted_out(statements), is_index(positions, statements)
  claim are_sorted_out(statements) and is_index(positions, statements)
  claim adds(old statements, shares, statements)

  for index, share in shares {
    invariant are_sorted_out(statements) and is_index(positions, statements)
    invariant adds(old statements, shares[..index], statements)

    team = share.team()
    at = positions.get_or_insert(team, statements.size)
    if at == statements.size { statements.push(Statement { team, shares: [], total: 0 }) }
    statements[at].shares.push(share)
  }
}

fn set_totals(edit statements: List<Statement>) {
  proved require units_on(statements) % fine_per_cent == 0
  claim statements.sum(it => it.total.units) * fine_per_cent == units_on(old statements)
  claim every statement in statements {
    -fine_per_cent
      < statement.total.units * fine_per_cent - units_in(statement.shares)
      < fine_per_cent
  }

  claim statements.map(it => it.team) == (old statements).map(it => it.team)
  claim statements.map(it => it.shares) == (old statements).map(it => it.shares)

  totals = money.round_together(statements.map(statement => sum_of(statement.shares)))
  prove totals.sum(it => it.units) * fine_per_cent == units_on(statements)
  for at, total in totals { statements[at].total = total }
  prove statements.map(it => it.total) == totals
}

spec fn units_on(statements: [Statement]) -> Int { statements.sum(it => units_in(it.shares)) }
pub spec fn units_in(shares: [Share]) -> Int { shares.sum(share => share.amount) }

pub fn sum_of(shares: [Share]) -> Fine {
  claim result == units_in(shares)

  shares.sum(share => share.amount)
}

// A charge is spread evenly over its time, and each stretch of it is divided by the flow of then.
fn shares_of(line: Size, charge: Charge, edit finder: Finder) -> List<Share> {
  claim identical(finder.inventory, old finder.inventory)
  claim are_shares_of(result, line, charge, finder.inventory)

  amount = money.to_fine(charge.amount)
  id = charge.resource else {
    route = Frozen.of(Route { payer: :nobody(:no_resource), steps: "" })
    return [Share { line, start: charge.start, end: charge.end, amount, route }]
  }

  flows = flows_during(edit finder, id, charge.start, charge.end)
  stretches = flows.map(flow => Stretch { start: flow.start, end: flow.end })
  amounts = spread(amount, stretches, charge.start, charge.end)
  spec is_one_time = charge.start == charge.end

  var shares = List<Share>()
  for at, part in amounts {
    invariant every share in shares {
      share.line == line
        and any flow in flows { share.start == flow.start and share.end == flow.end }
    }

    invariant every share in shares {
      any k in 0..at { share.start == flows[k].start }
    }

    invariant is_one_time or every k, flow in flows {
      units_during(shares, line, flow.start, flow.end) == if k < at { amounts[k] } else { 0 }
    }

    shares.append(shares_by(line, flows[at], part))
  }

  shares
}

spec fn are_shares_of(shares: [Share], line: Int, charge: Charge, inventory: Inventory) -> Bool {
  are_plain(shares)
    and (charge.resource is not none or assignment.have_no_resource(shares))
    and units_in(shares) == charge.amount.units * fine_per_cent
    and every share in shares {
      share.line == line
        and is_owed(share, charge, inventory)
        and is_fair_for_its_time(share, charge, units_during(shares, line, share.start, share.end))
    }
}

// Returns the part of the amount that's for each stretch.
pub fn spread(amount: Fine, stretches: [Stretch], start: Moment, end: Moment) -> List<Fine> {
  proved require cover(stretches, start, end)
  claim result.size == stretches.size and result.sum() == amount
  claim start == end or every at, stretch in stretches {
    is_proportion(result[at], amount, length(stretch.start, stretch.end), length(start, end))
  }

  weights = stretches.map(it => i128(if start == end { 1 } else { (it.end - it.start).micros() }))
  proof if start != end { lengths_add_up(stretches, weights, start, end) }
  money.split(amount, weights)
}

fn shares_by(line: Size, flow: Flow, stretch: Fine) -> List<Share> {
  claim units_in(result) == stretch
  claim every share in result { flow.routes.has(share.route) }
  claim every share in result {
    share.line == line
      and share.start == flow.start
      and share.end == flow.end
      and share.ruling is none
  }

  claim result.all_distinct(share => share.route.payer)

  parts = flow.divide(stretch)
  List.filled_by(parts.size, at => Share {
    line,
    start: flow.start,
    end: flow.end,
    amount: parts[at],
    route: flow.routes[at],
  })
}

// Returns flows that cover the time exactly, with no gap and no overlap.
fn flows_during(edit finder: Finder, id: Name, start: Moment, end: Moment) -> List<Flow> {
  proved require start <= end
  claim identical(finder.inventory, old finder.inventory)
  claim cover(result.map(flow => Stretch { start: flow.start, end: flow.end }), start, end)
  claim every flow in result {
    start <= flow.start and flow.end <= end and (flow.start < flow.end or start == end)
  }

  claim start < end or result.size == 1
  claim every later in 0..result.size {
    every earlier in 0..later { result[earlier].end <= result[later].start }
  }

  claim every flow in result {
    every route in flow.routes {
      rules.falls_to_during(finder.inventory, id, route.payer, flow.start, flow.end)
    }
  }

  var flows: List<Flow> = [finder.flow(id, start, end)]
  while flows[flows.size - 1].end < end {
    flows.push(finder.flow(id, flows[flows.size - 1].end, end))
  }

  flows
}

pub spec fn cover(stretches: [Stretch], start: Moment, end: Moment) -> Bool {
  not stretches.is_empty()
    and stretches[0].start == start
    and stretches[stretches.size - 1].end == end
    and every at in 1..stretches.size { stretches[at].start == stretches[at - 1].end }
}

// ## The terms of allocate's claims

spec fn are_sorted_out(statements: [Statement]) -> Bool {
  statements.all_distinct(statement => statement.team) and every statement in statements {
    every share in statement.shares {
      match share.payer() {
        :team(team) => statement.team == team
        :nobody(_) => statement.team is none
      }
    }
  }
}

spec fn accounts_for(statements: [Statement], charges: [Charge]) -> Bool {
  (every statement in statements {
    every share in statement.shares { share.line < charges.size }
  })
    and every line, charge in charges {
      statements.sum(it => units_of_line(it.shares, line)) == charge.amount.units * fine_per_cent
    }
}

spec fn units_of_line(shares: [Share], line: Int) -> Int {
  shares.sum(share => if share.line == line { share.amount } else { 0 })
}

spec fn are_spread_evenly(
  statements: [Statement],
  charges: [Charge],
  plain: [List<Share>],
) -> Bool {
  plain.size == charges.size and every line, shares in plain {
    every share in shares {
      is_fair_for_its_time(
        share,
        charges[line],
        statements.sum(it => units_during(it.shares, line, share.start, share.end)),
      )
    }
  }
}

// `units` is less than a trillionth from the proportion of the charge that's for the share's time.
spec fn is_fair_for_its_time(share: Share, charge: Charge, units: Int) -> Bool {
  is_fair_part(share, units, charge.start, charge.end, charge.amount.units * fine_per_cent)
}

// The same, for any amount that runs from `start` up to `end`.
pub spec fn is_fair_part(
  share: Share,
  units: Int,
  start: Moment,
  end: Moment,
  amount: Int,
) -> Bool {
  if start == end { return share.start == start and share.end == end }

  start <= share.start < share.end <= end
    and is_proportion(units, amount, length(share.start, share.end), length(start, end))
}

spec fn are_pieces_of(statements: [Statement], plain: [List<Share>], policy: Policy) -> Bool {
  (every shares in plain {
    every whole in shares {
      statements.sum(it => units_like(it.shares, whole)) == whole.amount
    }
  })
    and every statement in statements {
      every share in statement.shares {
        plain.get(share.line) is some(shares) and any whole in shares {
          is_piece_of(share, whole, policy, statements.sum(it => units_like(it.shares, share)))
        }
      }
    }
}

spec fn length(start: Moment, end: Moment) -> Int { end.micros() - start.micros() }

spec fn is_proportion(units: Int, amount: Int, part: Int, whole: Int) -> Bool {
  opaque

  -whole < units * whole - amount * part < whole
}

// The sum of a line's shares whose time overlaps that from `start` up to `end`.
pub spec fn units_during(shares: [Share], line: Int, start: Moment, end: Moment) -> Int {
  shares.sum(share => if share.line == line and share.start < end and start < share.end {
    share.amount
  } else {
    0
  })
}

spec fn are_owed(statements: [Statement], charges: [Charge], inventory: Inventory) -> Bool {
  every statement in statements {
    every share in statement.shares {
      charges.get(share.line) is some(charge) and is_owed(share, charge, inventory)
    }
  }
}

spec fn is_owed(share: Share, charge: Charge, inventory: Inventory) -> Bool {
  opaque

  id = charge.resource else return share.route.payer is :nobody(:no_resource)
  rules.falls_to_during(inventory, id, share.route.payer, share.start, share.end)
}
