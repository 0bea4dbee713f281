// What's written in breakdown.csv.
import server/scenarios { Peers, read_file, run_command }
import /src/samples { owned, used_by }
import ./runs { command, run_to_the_end, saved_rows, with_services }
import ./services { december, mixed_bill, monthly, tax_by_cost, with_fields }

with scenarios
with Peers = mixed_bill()

const breakdown_heading = "\u{feff}team,description,amount,currency,month,revision\r\n"

// Each row is given by its first three cells.
fn expect_breakdown(rows: [Str], policy: Str? = none) {
  with_services(() => {
    _ = run_to_the_end(policy)
    expect saved_rows("breakdown.csv").map(row => row.join(","))
      == rows.map(row => "{row},USD,2026-12,r1")
  })
}

test "the breakdown has a row for each of a team's descriptions, and no totals"
    with Peers = december([
      monthly("c1", "vm-1", 40, "Storage"),
      monthly("c2", "vm-1", 600, "Compute"),
      monthly("c3", "vm-1", 150, "Compute"),
      monthly("c4", "vm-2", 300, "Compute"),
    ]) {
  with_services(() => {
    expect run_command(command).exit_code == 0
    expect read_file("out/2026-12/run-1/breakdown.csv")
      == breakdown_heading
        + "ads,Compute,750.00,USD,2026-12,r1\r\n"
        + "ads,Storage,40.00,USD,2026-12,r1\r\n"
        + "search,Compute,300.00,USD,2026-12,r1\r\n"
  })
}

test "unassigned costs are broken down last, whatever their reasons"
    with Peers = december(
      [
        monthly("c1", "vm-3", 310, "Compute"),
        monthly("c2", "logs", 400, "Logging"),
        monthly("c3", none, 19, "Tax"),
        monthly("c4", "vm-9", 5, "Compute"),
      ],
      [("vm-3", [owned("search", 0, 240)]), ("logs", [used_by([("search", 3)], [("vm-9", 1)])])],
    ) {
  expect_breakdown([
    "search,Compute,100.00", "search,Logging,300.00", ",Compute,215.00", ",Logging,100.00",
    ",Tax,19.00",
  ])
}

test "the breakdown counts the shares that a policy gives"
    with Peers = december([
      monthly("c1", "vm-1", 600, "Compute"),
      monthly("c2", "vm-2", 300, "Compute"),
      monthly("c3", "vm-9", 100, "Compute"),
      monthly("c4", none, 190, "Tax"),
    ]) {
  expect_breakdown(
    ["ads,Compute,700.00", "ads,Tax,133.00", "search,Compute,300.00", "search,Tax,57.00"],
    with_fields(tax_by_cost, `"resources": [{"id": "vm-9", "teams": {"ads": 1}}]`),
  )
}

test "a missing description is the same as an empty one, and no others are alike"
    with Peers = december([
      monthly("c1", "vm-1", 1, "tax"),
      monthly("c2", "vm-1", 2, "Tax"),
      monthly("c3", "vm-1", 3),
      monthly("c4", "vm-1", 4, ""),
      monthly("c5", "vm-1", 5, "Égress"),
    ]) {
  expect_breakdown(["ads,,7.00", "ads,Tax,2.00", "ads,tax,1.00", "ads,Égress,5.00"])
}

test "credits count in the breakdown, and a row that comes to nothing stays"
    with Peers = december([
      monthly("c1", "vm-1", 20, "Compute"),
      monthly("c2", "vm-1", -20, "Compute"),
      monthly("c3", "vm-1", -5, "Refund"),
    ]) {
  expect_breakdown(["ads,Compute,0.00", "ads,Refund,-5.00"])
}

test "many small shares are added up before their row is rounded"
    with Peers = december(List.filled_by(300, at => monthly("c{at}", none, 0.01, "Fee"))) {
  expect_breakdown(
    ["ads,Fee,1.00", "data,Fee,1.00", "search,Fee,1.00"],
    `{"lines": [{"starts_with": "Fee", "teams": {"ads": 1, "data": 1, "search": 1}}]}`,
  )
}

test "a description in the breakdown can't run as a formula"
    with Peers = december([monthly("c1", "vm-1", 8, `=SUM(A1,"x")`)]) {
  with_services(() => {
    expect run_command(command).exit_code == 0
    expect saved_rows("breakdown.csv") == [["ads", `'=SUM(A1,"x")`, "8.00", "USD", "2026-12", "r1"]]
    expect saved_rows("team-ads.csv")[0][2] == `'=SUM(A1,"x")`
  })
}

test "the breakdown of a bill with no charges has just the column names" with Peers = december([]) {
  with_services(() => {
    expect run_command(command).exit_code == 0
    expect read_file("out/2026-12/run-1/breakdown.csv") == breakdown_heading
  })
}
