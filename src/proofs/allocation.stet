part of allocation

spec fn is_index(positions: Map<Name?, Size>, statements: [Statement]) -> Bool {
  (every team, at in positions { at < statements.size and statements[at].team == team })
    and every at, statement in statements { positions.get(statement.team) == at }
}

// Whether `after` has what `before` had, and these shares too.
spec fn adds(before: [Statement], shares: [Share], after: [Statement]) -> Bool {
  units_on(after) == units_on(before) + units_in(shares)
    and (every statement in after {
      every share in statement.shares {
        shares.has(share) or any had in before { had.shares.has(share) }
      }
    })
    and (every line: Int {
      after.sum(it => units_of_line(it.shares, line))
        == before.sum(it => units_of_line(it.shares, line)) + units_of_line(shares, line)
    })
    and every line: Int, start: Moment, end: Moment {
      after.sum(it => units_during(it.shares, line, start, end))
        == before.sum(it => units_during(it.shares, line, start, end))
          + units_during(shares, line, start, end)
    }
}

// The shares of one line don't disturb the sums of another.
proof fn one_more_line(
  before: [Statement],
  shares: [Share],
  after: [Statement],
  charges: [Charge],
  line: Int,
) {
  require 0 <= line < charges.size, adds(before, shares, after)
  require accounts_for(before, charges[..line]), are_spread_evenly(before, charges)
  require units_in(shares) == charges[line].amount.units * fine_per_cent
  require every share in shares {
    share.line == line
      and is_fair_for_its_time(
        share,
        charges[line],
        units_during(shares, line, share.start, share.end),
      )
  }

  claim accounts_for(after, charges[..line + 1])
  claim are_spread_evenly(after, charges)

  prove every statement in before { units_of_line(statement.shares, line) == 0 }
  prove units_of_line(shares, line) == units_in(shares)
  prove every other in 0..line { units_of_line(shares, other) == 0 }
  prove every share in shares {
    after.sum(it => units_during(it.shares, line, share.start, share.end))
      == units_during(shares, line, share.start, share.end)
  } by {
    prove every statement in before {
      units_during(statement.shares, line, share.start, share.end) == 0
    }
  }

  prove every had in before {
    every share in had.shares {
      after.sum(it => units_during(it.shares, share.line, share.start, share.end))
        == before.sum(it => units_during(it.shares, share.line, share.start, share.end))
    }
  } by {
    prove units_during(shares, share.line, share.start, share.end) == 0
  }
}

proof fn lengths_add_up(stretches: [Stretch], weights: [i128], start: Moment, end: Moment) {
  require cover(stretches, start, end), weights.size == stretches.size
  require every at, stretch in stretches { weights[at] == length(stretch.start, stretch.end) }
  claim weights.sum() == length(start, end)

  prove every count in 1..=stretches.size {
    weights[..count].sum() == length(start, stretches[count - 1].end)
  }
}
