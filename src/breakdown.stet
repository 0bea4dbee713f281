// Sums a statement's shares by their charges' descriptions, in cents that finance can post.
import ./allocation { Share, Statement }
import ./bill { Charge }
import ./money { Fine, Money, fine_per_cent }

// The description is borrowed from the bill. It's empty for charges that have none.
pub data Entry { description: Str, amount: Money }

// Returns an entry for each description, in order of their code points.
pub fn entries(statement: Statement, charges: [Charge]) -> List<Entry> {
  // There's one entry for each description that the statement has a share of, and for no other.
  claim every at in 1..result.size { result[at - 1].description < result[at].description }
  claim every share in statement.shares {
    any entry in result { is_for(share, entry.description, charges) }
  }

  claim every entry in result {
    any share in statement.shares { is_for(share, entry.description, charges) }
  }

  // Each is less than a cent from the shares with its description, and no others count toward it.
  claim every entry in result {
    -fine_per_cent
      < entry.amount.units * fine_per_cent - units_for(statement.shares, entry.description, charges)
      < fine_per_cent
  }

  // The ledger gets neither a cent more nor a cent less than the statement asks for.
  claim result.sum(entry => entry.amount.units) == statement.total.units

  var sums = Map<Str, Fine>()
  for at, share in statement.shares {
    invariant every description: Str {
      (sums.get(description) else 0) == units_for(statement.shares[..at], description, charges)
    }

    sums.get_or_insert(charges[share.line].description else "", 0) += share.amount
  }

  var exact = sums.entry_list()
  exact.sort_by(sum => sum.key)

  // Rounding each by itself would post a cent more or less than the statement's total.
  amounts = money.round_to_total(exact.map(sum => sum.value), statement.total)
  List.filled_by(exact.size, at => Entry { description: exact[at].key, amount: amounts[at] })
}

spec fn is_for(share: Share, description: Str, charges: [Charge]) -> Bool {
  charges.get(share.line) is some(charge) and description == (charge.description else "")
}

spec fn units_for(shares: [Share], description: Str, charges: [Charge]) -> Int {
  shares.sum(share => if is_for(share, description, charges) { share.amount } else { 0 })
}
