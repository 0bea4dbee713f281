// The summary that's printed for people: each team's total, why any costs are unassigned, and what
// each of a policy's rules gave.
import printf
import time { YearMonth }
import unicode
import ./allocation { Statement }
import ./bill { Header }
import ./inventory { Reason }
import ./money { Fine, Money }
import ./policy { Policy, RuleId }

pub fn text(
  month: YearMonth,
  header: Header,
  statements: [Statement],
  policy: Policy = Policy.empty(),
) -> Text {
  title = "Hosting bill for {month}, revision {header.revision}, in {header.currency}"
  var totals = statements.map(statement => row(statement.team else "(unassigned)", statement.total))
  totals.push(row("(whole bill)", header.total))

  var out = "{printf.replace_control_chars(title)}\n\n{amount_table(totals)}"
  for statement in statements {
    if statement.team is none and not statement.shares.is_empty() {
      out.add("\nUnassigned costs\n\n{amount_table(reason_rows(statement))}")
    }
  }

  rules = policy.rule_ids()
  if not rules.is_empty() {
    out.add("\nGiven to teams by the policy\n\n{amount_table(rule_rows(rules, statements))}")
  }

  out
}

pub fn explain(reason: Reason) -> Text {
  match reason {
    :no_resource => "the charge names no resource"
    :not_in_inventory(id) => "{id} isn't in the inventory"
    :no_owner(id) => "{id} had no owner"
    :overlapping_records(id) => "the inventory's records of {id} overlap"
    :circle(ids) => "caught in a circle of rules: {ids.join(", ")}"
    :spread_over_unassigned => "spread over unassigned costs"
  }
}

fn reason_rows(unassigned: Statement) -> List<List<Text>> {
  var amounts = Map<Reason, Fine>()
  for share in unassigned.shares {
    if share.payer() is :nobody(reason) { amounts.get_or_insert(reason, 0) += share.amount }
  }

  largest_first = amounts.entry_list().sorted_by(entry => -entry.value.abs())
  var exact = largest_first.map(entry => entry.value)

  // The total was rounded together with the teams' totals, so it may need a cent of its own.
  exact.push(money.to_fine(unassigned.total) - exact.sum())
  rounded = money.round_together(exact)
  var rows =
    List.filled_by(largest_first.size, at => row(explain(largest_first[at].key), rounded[at]))
  rounding = rounded[largest_first.size]
  if rounding != 0 { rows.push(row("rounding", rounding)) }
  rows
}

fn rule_rows(rules: [RuleId], statements: [Statement]) -> List<List<Text>> {
  var given = Map<RuleId, Fine>()
  for statement in statements {
    if statement.team is none { continue }
    for share in statement.shares {
      if share.ruling is some(ruling) { given.get_or_insert(ruling.rule, 0) += share.amount }
    }
  }

  rules.map(rule => match given.get(rule) {
    some(amount) => row("policy {rule}", money.to_nearest_cent(amount))
    none => ["unused", "policy {rule}"]
  })
}

fn row(label: Str, amount: Money) -> List<Text> { [amount.text().with_commas(), label] }

fn amount_table(rows: [List<Text>]) -> Text { unicode.format_table(rows, [:right, :left]) }
