// The statements as CSV files, to be opened in a spreadsheet.
import csv
import time { Timestamp, YearMonth }
import unicode
import ./allocation { Share, Statement }
import ./bill { Bill, Charge, Header }
import ./breakdown
import ./money
import ./summary

// Without this, Excel doesn't read a file as UTF-8.
const byte_order_mark = "\u{feff}"

// This leaves room for a prefix and a suffix in the 255 bytes that file systems allow.
const max_stem_bytes = 200

const statement_columns: List<Text> = [
  "charge", "resource", "description", "charge_start", "charge_end", "charge_amount",
  "share_start", "share_end", "share", "trail", "why_unassigned",
]

// Returns a different file name for each statement, even on a disk that ignores case.
pub fn file_names(statements: [Statement]) -> List<Text> {
  claim result.size == statements.size

  var names = Set<Text>()
  for statement in statements {
    stem = if statement.team is some(team) { "team-{file_stem(team)}" } else { "unassigned" }
    var name = "{stem}.csv", number = 1
    while names.has(name) {
      number += 1
      name = "{stem}-{number}.csv"
    }

    names.add(name)
  }

  names.keys()
}

fn file_stem(team: Str) -> Text {
  var stem = ""
  for char in unicode.name_key(team).chars {
    stem.push_char(if unicode.is_letter(char) or char.is_digit() { char } else { '-' })
  }

  stem.first_bytes(max_stem_bytes)
}

// One row for each statement. Its `total` column adds up to the bill.
pub fn totals(month: YearMonth, header: Header, statements: [Statement], files: [Text]) -> Text {
  var sheet = csv.Writer.for_people(',', [:words, :general, :words, :general, :words])
  sheet.write_row(["team", "total", "currency", "month", "revision", "statement"])
  for at, statement in statements {
    team = statement.team else ""
    sheet.write_row([
      team,
      "{statement.total}",
      header.currency,
      "{month}",
      header.revision,
      files[at],
    ])
  }

  "{byte_order_mark}{sheet.take_text()}"
}

// A row for each description on each statement, and no totals, since the ledger posts every row.
// They're passed to `add` one at a time, since every charge may have a description of its own.
pub fn write_breakdown<E>(
  month: YearMonth,
  bill: Bill,
  statements: [Statement],
  add: fn([u8]) fails E,
) {
  var sheet = csv.Writer.for_people(',', [:words, :words, :general, :words, :general, :words])
  add(byte_order_mark)
  sheet.write_row(["team", "description", "amount", "currency", "month", "revision"])
  add(sheet.take_text())
  for statement in statements {
    for entry in breakdown.entries(statement, bill.charges) {
      sheet.write_row([
        statement.team else "",
        entry.description,
        "{entry.amount}",
        bill.header.currency,
        "{month}",
        bill.header.revision,
      ])
      add(sheet.take_text())
    }
  }
}

// Passes a statement to `add` a row at a time, since it may have millions.
pub fn write_statement<E>(
  month: YearMonth,
  bill: Bill,
  statement: Statement,
  add: fn([u8]) fails E,
) {
  var sheet = csv.Writer.for_people(',', [:words, :words, :words])
  add(byte_order_mark)
  sheet.write_row(statement_columns)
  for share in statement.shares {
    sheet.write_row(share_row(bill.charges[share.line], share))
    add(sheet.take_text())
  }

  rounding = money.to_fine(statement.total) - allocation.sum_of(statement.shares)
  whose = if statement.team is some(team) { "for {team}" } else { "unassigned" }
  which = "{month}, revision {bill.header.revision}, in {bill.header.currency}"
  sheet.write_row(closing_row("Rounding to the cent", money.fine_text(rounding)))
  sheet.write_row(closing_row("Total {whose} ({which})", "{statement.total}"))
  add(sheet.take_text())
}

fn share_row(charge: Charge, share: Share) -> List<Text> {
  [
    charge.id,
    charge.resource else "",
    charge.description else "",
    "{Timestamp.of(charge.start)}",
    "{Timestamp.of(charge.end)}",
    "{charge.amount}",
    "{Timestamp.of(share.start)}",
    "{Timestamp.of(share.end)}",
    money.fine_text(share.amount),
    share.trail(),
    if share.payer() is :nobody(reason) { summary.explain(reason) } else { "" },
  ]
}

fn closing_row(description: Str, amount: Str) -> List<Text> {
  ["", "", description, "", "", "", "", "", amount, "", ""]
}
