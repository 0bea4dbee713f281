// Sums a statement's shares by their charges' descriptions, in cents that finance can post.
import ./allocation { Statement }
import ./bill { Charge }
import ./money { Fine, Money }

// The description is borrowed from the bill. It's empty for charges that have none.
pub data Entry { description: Str, amount: Money }

// Returns an entry for each description, in order of their code points.
pub fn entries(statement: Statement, charges: [Charge]) -> List<Entry> {
  var sums = Map<Str, Fine>()
  for share in statement.shares {
    sums.get_or_insert(charges[share.line].description else "", 0) += share.amount
  }

  var exact = sums.entry_list()
  exact.sort_by(sum => sum.key)

  // Rounding each by itself would post a cent more or less than the statement's total.
  amounts = money.round_to_total(exact.map(sum => sum.value), statement.total)
  List.filled_by(exact.size, at => Entry { description: exact[at].key, amount: amounts[at] })
}
