// The summary that's printed for people: each team's total, and why any costs are unassigned.
import printf
import time { YearMonth }
import unicode
import ./allocation { Statement }
import ./bill { Header }
import ./inventory { Reason }
import ./money { Fine, Money }

pub fn text(month: YearMonth, header: Header, statements: [Statement]) -> Text {
  title = "Hosting bill for {month}, revision {header.revision}, in {header.currency}"
  var totals = statements.map(statement => row(statement.team else "(unassigned)", statement.total))
  totals.push(row("(whole bill)", header.total))

  var out = "{printf.replace_control_chars(title)}\n\n{amount_table(totals)}"
  for statement in statements {
    if statement.team is none and not statement.shares.is_empty() {
      out.add("\nUnassigned costs\n\n{amount_table(reason_rows(statement))}")
    }
  }

  out
}

pub fn explain(reason: Reason) -> Text {
  match reason {
    :no_resource => "the charge names no resource"
    :not_in_inventory(id) => "{id} isn't in the inventory"
    :no_owner(id) => "{id} had no owner"
    :overlapping_records(id) => "the inventory's records of {id} overlap"
    :circle(ids) => "caught in a circle of rules: {ids.join(", ")}"
    :spread_over_unassigned => "spread over unassigned costs"
  }
}

fn reason_rows(unassigned: Statement) -> List<List<Text>> {
  var amounts = Map<Reason, Fine>()
  for share in unassigned.shares {
    if share.payer() is :nobody(reason) { amounts.get_or_insert(reason, 0) += share.amount }
  }

  largest_first = amounts.entry_list().sorted_by(entry => -entry.value.abs())
  var exact = largest_first.map(entry => entry.value)

  // The total was rounded together with the teams' totals, so it may need a cent of its own.
  exact.push(money.to_fine(unassigned.total) - exact.sum())
  rounded = money.round_together(exact)
  var rows =
    List.filled_by(largest_first.size, at => row(explain(largest_first[at].key), rounded[at]))
  rounding = rounded[largest_first.size]
  if rounding != 0 { rows.push(row("rounding", rounding)) }
  rows
}

fn row(label: Str, amount: Money) -> List<Text> { [amount.text().with_commas(), label] }

fn amount_table(rows: [List<Text>]) -> Text { unicode.format_table(rows, [:right, :left]) }
