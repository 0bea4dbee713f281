import ./bill { Name }
import ./samples { bill_of, charge, inventory_of, owned, used_by }

const december = YearMonth { year: 2026, month: 12 }

// Returns each statement's rows after the heading, with "|" between the cells.
fn sheets_for(charges: List<Charge>) -> List<List<Text>> {
  whole = bill_of(charges)
  inventory = inventory_of([("db", [used_by([("ads", 1), ("search", 2)], start: 5)])])
  allocation.allocate(whole, inventory).map(statement => {
    var bytes = List<u8>()
    write_statement(december, whole, statement, piece => bytes.extend(piece))
    expect bytes.starts_with("\u{feff}")
    rows = csv.rows(bytes.utf8_lossy(), ',')
    expect rows[0] == statement_columns
    rows[1..].map(row => row.join("|").replace("2026-12-01T", ""))
  })
}

fn empty_statement(team: Name?) -> Statement { Statement { team, shares: [], total: 0 } }

test "a statement traces each share to its charge, and adds up to its total" {
  sheets = sheets_for([Charge { ..charge("c1", "db", 20), description: "Storage, \"hot\"" }])
  line = `c1|db|Storage, "hot"|00:00:00Z|10:00:00Z|20.00`
  expect sheets[0] == [
    "{line}|05:00:00Z|10:00:00Z|3.333333333333|db > team ads (used 1 of 3)|",
    "||Rounding to the cent||||||-0.003333333333||",
    "||Total for ads (2026-12, revision r1, in USD)||||||3.33||",
  ]
  expect sheets[2] == [
    "{line}|00:00:00Z|05:00:00Z|10.00|db > nobody|db had no owner",
    "||Rounding to the cent||||||0.00||",
    "||Total unassigned (2026-12, revision r1, in USD)||||||10.00||",
  ]
}

test "a service's text can't run as a formula, and a credit stays a number" {
  expect sheets_for([Charge { ..charge("=1+1", none, -2), description: "@SUM(A1)" }])[0][0]
    .starts_with("'=1+1||'@SUM(A1)|00:00:00Z|10:00:00Z|-2.00|00:00:00Z|10:00:00Z|-2.00|")
}

test "an id or a name that a spreadsheet would turn into a number is kept as text" {
  expect sheets_for([Charge { ..charge("007", "1e5", 2), description: "0042" }])[0][0]
    .starts_with("'007|'1e5|'0042|")
  statements = [empty_statement("007")]
  expect csv.rows(totals(december, bill_of([]).header, statements, ["x"]), ',')[1][0] == "'007"
}

test "every team gets a file of its own, whatever its name" {
  teams: List<Name?> = ["Ads", "ads", "ads 2", "../x", "研究", "unassigned", none]
  expect file_names(teams.map(team => empty_statement(team))) == [
    "team-ads.csv", "team-ads-2.csv", "team-ads-2-2.csv", "team----x.csv", "team-研究.csv",
    "team-unassigned.csv", "unassigned.csv",
  ]
  expect file_names([empty_statement("é".repeat(500))])[0].size < 255
}

test "the totals name each team's file" {
  statements = [Statement { ..empty_statement("Ads"), total: -1.5 }, empty_statement(none)]
  sheet = totals(december, bill_of([]).header, statements, file_names(statements))
  expect sheet.starts_with("\u{feff}")
  expect csv.rows(sheet, ',').map(row => row.join("|")) == [
    "team|total|currency|month|revision|statement",
    "Ads|-1.50|USD|2026-12|r1|team-ads.csv",
    "|0.00|USD|2026-12|r1|unassigned.csv",
  ]
}

test "a revision or a currency that a spreadsheet would turn into a number is kept as text" {
  name: Name = each("20270105123000", "1.10", "036", "3-1")
  header = Header { revision: name, currency: name, total: 0 }
  expect csv.rows(totals(december, header, [empty_statement("ads")], ["x"]), ',')[1]
    == ["ads", "0.00", "'{name}", "2026-12", "'{name}", "x"]
}

test "the breakdown keeps names and descriptions as text, and a credit as a number" {
  name: Name = each("007", "1.10", "3-1", "=1+1", "@x")
  charges: List<Charge> = [Charge { ..charge("c1", "vm", -2), description: name }]
  header = Header { revision: name, currency: name, total: -2 }
  whole = bill.assemble(header, [bill.Page { revision: name, charges }])
  statements = allocation.allocate(whole, inventory_of([("vm", [owned(name)])]))

  var bytes = List<u8>()
  write_breakdown(december, whole, statements, piece => bytes.extend(piece))
  expect csv.rows(bytes.utf8_lossy(), ',')[1..]
    == [["'{name}", "'{name}", "-2.00", "'{name}", "2026-12", "'{name}"]]
}
