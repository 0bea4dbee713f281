// Divides a whole bill into a statement for each team, and one of what's left unassigned.
import ./bill { Bill, Charge, Name }
import ./flow { Flow, Route }
import ./inventory { Inventory }
import ./money { Fine, Money, fine_per_cent }

// What one payer owes for some of a charge's hours. `line` is the charge's position in the bill.
pub data Share { line: Size, start: Moment, end: Moment, amount: Fine, route: Route }

// The shares are in the bill's order. The statement with no team has the unassigned costs.
pub data Statement { team: Name?, shares: List<Share>, total: Money }

// Returns the teams' statements in order of name, and then the one with no team.
pub fn allocate(bill: Bill, inventory: Inventory) -> List<Statement> {
  claim result.sum(statement => statement.total.units) == bill.header.total.units
  claim every statement in result {
    -fine_per_cent
      < statement.total.units * fine_per_cent - units_in(statement.shares)
      < fine_per_cent
  }

  // A team has one statement, with nobody else's shares on it.
  claim are_sorted_out(result)

  // Each share is of a line of the bill, and a line's shares add up to exactly that line.
  claim accounts_for(result, bill.charges)

  var statements = collect_shares(bill.charges, inventory)
  statements.sort_by(statement => (statement.team is none, statement.team else ""))
  set_totals(edit statements)
  statements
}

spec fn are_sorted_out(statements: [Statement]) -> Bool {
  statements.all_distinct(statement => statement.team) and every statement in statements {
    every share in statement.shares {
      match share.route.payer {
        :team(team) => statement.team == team
        :nobody(_) => statement.team is none
      }
    }
  }
}

spec fn accounts_for(statements: [Statement], charges: [Charge]) -> Bool {
  (every statement in statements {
    every share in statement.shares { share.line < charges.size }
  })
    and every line, charge in charges {
      statements.sum(it => units_of_line(it.shares, line)) == charge.amount.units * fine_per_cent
    }
}

spec fn units_of_line(shares: [Share], line: Int) -> Int {
  shares.sum(share => if share.line == line { share.amount } else { 0 })
}

// Returns statements that have their shares, but no totals yet.
fn collect_shares(charges: [Charge], inventory: Inventory) -> List<Statement> {
  claim units_on(result) == charges.sum(charge => charge.amount.units) * fine_per_cent
  claim are_sorted_out(result)
  claim accounts_for(result, charges)

  var statements: List<Statement> = [Statement { team: none, shares: [], total: 0 }]
  var positions = Map<Name?, Size>()
  positions[none] = 0
  for line, charge in charges {
    invariant units_on(statements) == charges[..line].sum(it => it.amount.units) * fine_per_cent
    invariant are_sorted_out(statements) and is_index(positions, statements)
    invariant accounts_for(statements, charges[..line])

    shares = shares_of(line, charge, inventory)
    prove every statement in statements { units_of_line(statement.shares, line) == 0 }
    prove statements.sum(it => units_of_line(it.shares, line)) == 0
    prove units_of_line(shares, line) == units_in(shares)
    prove every other in 0..line { units_of_line(shares, other) == 0 }
    file(edit statements, edit positions, shares)
  }

  statements
}

spec fn is_index(positions: Map<Name?, Size>, statements: [Statement]) -> Bool {
  (every team, at in positions { at < statements.size and statements[at].team == team })
    and every at, statement in statements { positions.get(statement.team) == at }
}

// Adds each share to its payer's statement. `positions` says where each team's statement is.
fn file(edit statements: List<Statement>, edit positions: Map<Name?, Size>, shares: [Share]) {
  proved require are_sorted_out(statements), is_index(positions, statements)
  claim are_sorted_out(statements) and is_index(positions, statements)
  claim units_on(statements) == units_on(old statements) + units_in(shares)
  claim every line: Int {
    statements.sum(it => units_of_line(it.shares, line))
      == (old statements).sum(it => units_of_line(it.shares, line)) + units_of_line(shares, line)
  }

  claim every statement in statements {
    every share in statement.shares {
      shares.has(share) or any had in old statements { had.shares.has(share) }
    }
  }

  for index, share in shares {
    invariant are_sorted_out(statements) and is_index(positions, statements)
    invariant units_on(statements) == units_on(old statements) + units_in(shares[..index])
    invariant every line: Int {
      statements.sum(it => units_of_line(it.shares, line))
        == (old statements).sum(it => units_of_line(it.shares, line))
          + units_of_line(shares[..index], line)
    }

    invariant every statement in statements {
      every filed in statement.shares {
        shares.has(filed) or any had in old statements { had.shares.has(filed) }
      }
    }

    team = share.route.team()
    at = positions.get_or_insert(team, statements.size)
    if at == statements.size { statements.push(Statement { team, shares: [], total: 0 }) }
    statements[at].shares.push(share)
  }
}

fn set_totals(edit statements: List<Statement>) {
  proved require units_on(statements) % fine_per_cent == 0
  claim statements.sum(it => it.total.units) * fine_per_cent == units_on(old statements)
  claim every statement in statements {
    -fine_per_cent
      < statement.total.units * fine_per_cent - units_in(statement.shares)
      < fine_per_cent
  }

  claim statements.map(it => it.team) == (old statements).map(it => it.team)
  claim statements.map(it => it.shares) == (old statements).map(it => it.shares)

  totals = money.round_together(statements.map(statement => sum_of(statement.shares)))
  prove totals.sum(it => it.units) * fine_per_cent == units_on(statements)
  for at, total in totals { statements[at].total = total }
  prove statements.map(it => it.total) == totals
}

spec fn units_on(statements: [Statement]) -> Int { statements.sum(it => units_in(it.shares)) }
spec fn units_in(shares: [Share]) -> Int { shares.sum(share => share.amount) }

pub fn sum_of(shares: [Share]) -> Fine {
  claim result == units_in(shares)

  shares.sum(share => share.amount)
}

// A charge is spread evenly over its time, and each stretch of it is divided by the flow of then.
fn shares_of(line: Size, charge: Charge, inventory: Inventory) -> List<Share> {
  claim units_in(result) == charge.amount.units * fine_per_cent
  claim every share in result { share.line == line }

  amount = money.to_fine(charge.amount)
  id = charge.resource else {
    route = Route { payer: :nobody(:no_resource), trail: "" }
    return [Share { line, start: charge.start, end: charge.end, amount, route }]
  }

  flows = flows_during(inventory, id, charge.start, charge.end)
  is_one_time = charge.start == charge.end
  weights = flows.map(flow => if is_one_time { 1 } else { (flow.end - flow.start).micros() })

  var shares = List<Share>()
  for at, stretch in money.split(amount, weights) {
    flow = flows[at]
    for index, part in flow.divide(stretch) {
      route = flow.routes[index]
      shares.push(Share { line, start: flow.start, end: flow.end, amount: part, route })
    }
  }

  shares
}

// Returns flows that cover the time exactly, with no gap and no overlap.
fn flows_during(inventory: Inventory, id: Name, start: Moment, end: Moment) -> List<Flow> {
  claim not result.is_empty() and result[0].start == start and result[result.size - 1].end == end
  claim every at in 1..result.size { result[at].start == result[at - 1].end }

  var flows: List<Flow> = [Flow(inventory, id, start, end)]
  while flows[flows.size - 1].end < end {
    flows.push(Flow(inventory, id, flows[flows.size - 1].end, end))
  }

  flows
}
