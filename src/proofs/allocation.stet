part of allocation

spec fn is_index(positions: Map<Team?, Size>, statements: [Statement]) -> Bool {
  (every team, at in positions { at < statements.size and statements[at].team == team })
    and every at, statement in statements { positions.get(statement.team) == at }
}

// Whether `after` has what `before` had, and these shares too.
spec fn adds(before: [Statement], shares: [Share], after: [Statement]) -> Bool {
  units_on(after) == units_on(before) + units_in(shares)
    and (every statement in after {
      every share in statement.shares {
        shares.has(share) or any had in before { had.shares.has(share) }
      }
    })
    and (every line: Int {
      after.sum(it => units_of_line(it.shares, line))
        == before.sum(it => units_of_line(it.shares, line)) + units_of_line(shares, line)
    })
    and (every line: Int, start: Moment, end: Moment {
      after.sum(it => units_during(it.shares, line, start, end))
        == before.sum(it => units_during(it.shares, line, start, end))
          + units_during(shares, line, start, end)
    })
    and every like: Share {
      after.sum(it => units_like(it.shares, like))
        == before.sum(it => units_like(it.shares, like)) + units_like(shares, like)
    }
}

// Whether the statements have the shares of these lines, and no others.
spec fn have(statements: [Statement], lines: [List<Share>]) -> Bool {
  units_on(statements) == lines.sum(shares => units_in(shares))
    and (every statement in statements {
      every share in statement.shares { share.line < lines.size and lines[share.line].has(share) }
    })
    and (every line, shares in lines {
      statements.sum(it => units_of_line(it.shares, line)) == units_in(shares)
    })
    and (every line: Int, start: Moment, end: Moment {
      if lines.get(line) is some(shares) {
        statements.sum(it => units_during(it.shares, line, start, end))
          == units_during(shares, line, start, end)
      }
    })
    and every like: Share {
      if lines.get(like.line) is some(shares) {
        statements.sum(it => units_like(it.shares, like)) == units_like(shares, like)
      }
    }
}

// The shares of one line don't disturb the sums of another.
proof fn one_more_line(
  before: [Statement],
  shares: [Share],
  after: [Statement],
  lines: [List<Share>],
  line: Int,
) {
  require 0 <= line < lines.size, identical(lines[line], shares), adds(before, shares, after)
  require have(before, lines[..line]), every share in shares { share.line == line }
  claim have(after, lines[..line + 1])

  prove every statement in before { units_of_line(statement.shares, line) == 0 }
  prove units_of_line(shares, line) == units_in(shares)
  prove every other in 0..line { units_of_line(shares, other) == 0 }
  prove every other: Int, start: Moment, end: Moment {
    if other == line {
      before.sum(it => units_during(it.shares, other, start, end)) == 0
    }
  } by {
    prove every statement in before { units_during(statement.shares, other, start, end) == 0 }
  }

  prove every other: Int, start: Moment, end: Moment {
    if other != line { units_during(shares, other, start, end) == 0 }
  }

  prove every like: Share {
    if like.line == line { before.sum(it => units_like(it.shares, like)) == 0 }
  } by {
    prove every statement in before { units_like(statement.shares, like) == 0 }
  }

  prove every like: Share {
    if like.line != line { units_like(shares, like) == 0 }
  }
}

// Whether `plain` is what the inventory makes of the charges, and `lines` what the policy makes of
// it.
spec fn come_from(
  lines: [List<Share>],
  plain: [List<Share>],
  charges: [Charge],
  inventory: Inventory,
  policy: Policy,
) -> Bool {
  lines.size == charges.size and plain.size == charges.size and every line, charge in charges {
    are_shares_of(plain[line], line, charge, inventory)
      and assignment.is_assigned(lines[line], plain[line], charge, policy)
  }
}

proof fn adds_up(
  statements: [Statement],
  lines: [List<Share>],
  plain: [List<Share>],
  charges: [Charge],
  inventory: Inventory,
  policy: Policy,
) {
  require have(statements, lines), come_from(lines, plain, charges, inventory, policy)
  claim units_on(statements) == charges.sum(charge => charge.amount.units) * fine_per_cent

  prove every count in 0..=charges.size {
    lines[..count].sum(shares => units_in(shares))
      == charges[..count].sum(charge => charge.amount.units) * fine_per_cent
  }
}

// What's true of each line's shares is true of the statements that have them.
proof fn holds_of_statements(
  statements: [Statement],
  lines: [List<Share>],
  plain: [List<Share>],
  charges: [Charge],
  inventory: Inventory,
  policy: Policy,
) {
  require have(statements, lines), come_from(lines, plain, charges, inventory, policy)
  claim accounts_for(statements, charges)
  claim are_spread_evenly(statements, charges, plain)
  claim are_pieces_of(statements, plain, policy)
  claim are_owed(statements, charges, inventory)
  claim every statement in statements {
    every share in statement.shares {
      charges.get(share.line) is some(charge) and assignment.obeys(share, charge, policy)
    }
  }

  prove every line, charge in charges {
    every share in lines[line] { is_owed(share, charge, inventory) }
  } by {
    prove every whole in plain[line] {
      if is_piece_of(share, whole, policy, units_like(lines[line], share)) {
        is_owed(share, charge, inventory)
      }
    } by {
      piece_is_owed(share, whole, units_like(lines[line], share), charge, inventory, policy)
    }
  }
}

proof fn piece_is_owed(
  piece: Share,
  whole: Share,
  units: Int,
  charge: Charge,
  inventory: Inventory,
  policy: Policy,
) {
  require is_owed(whole, charge, inventory), is_piece_of(piece, whole, policy, units)
  claim is_owed(piece, charge, inventory)
}

proof fn lengths_add_up(stretches: [Stretch], weights: [i128], start: Moment, end: Moment) {
  require cover(stretches, start, end), weights.size == stretches.size
  require every at, stretch in stretches { weights[at] == length(stretch.start, stretch.end) }
  claim weights.sum() == length(start, end)

  prove every count in 1..=stretches.size {
    weights[..count].sum() == length(start, stretches[count - 1].end)
  }
}
