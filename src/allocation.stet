// Divides a whole bill into a statement for each team, and one of what's left unassigned.
import ./bill { Bill, Charge, Name }
import ./flow { Flow, Route }
import ./inventory { Inventory }
import ./money { Fine, Money, fine_per_cent }

// What one payer owes for some of a charge's hours. `line` is the charge's position in the bill.
pub data Share { line: Size, start: Moment, end: Moment, amount: Fine, route: Route }

// The shares are in the bill's order. The statement with no team has the unassigned costs.
pub data Statement { team: Name?, shares: List<Share>, total: Money }

// Returns the teams' statements in order of name, and then the one with no team.
pub fn allocate(bill: Bill, inventory: Inventory) -> List<Statement> {
  claim result.sum(statement => statement.total.units) == bill.header.total.units
  claim every statement in result {
    -fine_per_cent
      < statement.total.units * fine_per_cent - units_in(statement.shares)
      < fine_per_cent
  }

  var statements = collect_shares(bill.charges, inventory)
  statements.sort_by(statement => (statement.team is none, statement.team else ""))
  set_totals(edit statements)
  statements
}

// Returns statements that have their shares, but no totals yet.
fn collect_shares(charges: [Charge], inventory: Inventory) -> List<Statement> {
  claim units_on(result) == charges.sum(charge => charge.amount.units) * fine_per_cent

  var statements: List<Statement> = [Statement { team: none, shares: [], total: 0 }]
  var positions = Map<Name?, Size>()
  positions[none] = 0
  for line, charge in charges {
    spec before = units_on(statements)
    shares = shares_of(line, charge, inventory)
    for index, share in shares {
      invariant units_on(statements) == before + units_in(shares[..index])

      team = share.route.team()
      at = positions.get_or_insert(team, statements.size)
      if at == statements.size { statements.push(Statement { team, shares: [], total: 0 }) }
      statements[at].shares.push(share)
    }
  }

  statements
}

fn set_totals(edit statements: List<Statement>) {
  proved require units_on(statements) % fine_per_cent == 0
  claim statements.sum(it => it.total.units) * fine_per_cent == units_on(old statements)
  claim every statement in statements {
    -fine_per_cent
      < statement.total.units * fine_per_cent - units_in(statement.shares)
      < fine_per_cent
  }

  totals = money.round_together(statements.map(statement => sum_of(statement.shares)))
  prove totals.sum(it => it.units) * fine_per_cent == units_on(statements)
  for at, total in totals { statements[at].total = total }
  prove statements.map(it => it.total) == totals
}

spec fn units_on(statements: [Statement]) -> Int { statements.sum(it => units_in(it.shares)) }
spec fn units_in(shares: [Share]) -> Int { shares.sum(share => share.amount) }

pub fn sum_of(shares: [Share]) -> Fine {
  claim result == units_in(shares)

  shares.sum(share => share.amount)
}

// A charge is spread evenly over its time, and each stretch of it is divided by the flow of then.
fn shares_of(line: Size, charge: Charge, inventory: Inventory) -> List<Share> {
  claim units_in(result) == charge.amount.units * fine_per_cent

  amount = money.to_fine(charge.amount)
  id = charge.resource else {
    route = Route { payer: :nobody(:no_resource), trail: "" }
    return [Share { line, start: charge.start, end: charge.end, amount, route }]
  }

  flows = flows_during(inventory, id, charge.start, charge.end)
  is_one_time = charge.start == charge.end
  weights = flows.map(flow => if is_one_time { 1 } else { (flow.end - flow.start).micros() })

  var shares = List<Share>()
  for at, stretch in money.split(amount, weights) {
    flow = flows[at]
    for index, part in flow.divide(stretch) {
      route = flow.routes[index]
      shares.push(Share { line, start: flow.start, end: flow.end, amount: part, route })
    }
  }

  shares
}

// Returns flows that cover the time exactly, with no gap and no overlap.
fn flows_during(inventory: Inventory, id: Name, start: Moment, end: Moment) -> List<Flow> {
  claim not result.is_empty() and result[0].start == start and result[result.size - 1].end == end
  claim every at in 1..result.size { result[at].start == result[at - 1].end }

  var flows: List<Flow> = [Flow(inventory, id, start, end)]
  while flows[flows.size - 1].end < end {
    flows.push(Flow(inventory, id, flows[flows.size - 1].end, end))
  }

  flows
}
