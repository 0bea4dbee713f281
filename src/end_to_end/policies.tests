// Runs with `--policy`.
import server/scenarios { Peers, checkpoint, read_file, read_file_bytes, run_command, write_file }
import /src/bill { Charge }
import /src/samples { child_of, hour, owned, used_by }
import ./runs {
  command, expect_failure, expect_totals, files_of_run, policy_command, run_to_the_end, saved_rows,
  saved_totals, with_services,
}
import ./services { december, mixed_bill, monthly, tax_by_cost }

with scenarios
with Peers = mixed_bill()

fn rules_for_vm_9(first_end: Str) -> Text {
  `{"resources": [{"id": "vm-9", "teams": {"ads": 1}, "end": "`
    + first_end
    + `T00:00:00Z"},`
    + `{"id": "vm-9", "teams": {"ads": 1}, "start": "2026-12-11T00:00:00Z"}]}`
}

test "a bad policy exits with 2 before either service is called, and saves nothing" {
  (source, message) = each(
    ("", "no such file"),
    (`{"line": []}`, "wrong at line:"),
    (
      `{"lines": [{"starts_with": "A", "by_cost": true}, `
        + `{"starts_with": "B", "teams": {"ads": 0}}]}`,
      "line rule 2 is wrong at teams.ads",
    ),
    (
      `{"lines": [{"starts_with": "A", "by_cost": true, "teams": {"ads": 1}}]}`,
      "line rule 1 can't",
    ),
    (`{"lines": [{"starts_with": "A"}]}`, "line rule 1 needs"),
    (`{"lines": [{"starts_with": "A", "teams": {"ads": 1, "ads": 2}}]}`, "line rule 1 is wrong"),
    (`{"lines": [{"starts_with": "A", "teams": {" ": 1}}]}`, "line rule 1 is wrong at teams"),
    (`{"resources": [{"id": "vm-1", "teams": {" ": 1}}]}`, "resource rule 1 is wrong at teams"),
    (rules_for_vm_9("2026-12-12"), "resource rule 1 and resource rule 2"),
  )
  with_services(() => {
    if not source.is_empty() { write_file("policy.json", source) }
    since = checkpoint()
    expect_failure([message], exit_code: 2, arguments: policy_command)
    expect since.outgoing_calls("").is_empty()
  })
}

test "a run's folder has an exact copy of its policy, and none if it had none" {
  with_services(() => {
    source = "\u{feff} {rules_for_vm_9("2026-12-11")}\r\n"
    write_file("policy.json", source)
    expect run_command(policy_command).exit_code == 0
    expect read_file_bytes("out/2026-12/run-1/policy.json") == source.bytes
    expect run_command(command).exit_code == 0 and files_of_run(2) == files_of_run(1)[..5]
    expect read_file("out/2026-12/run-2/policy.json") is none
  })
}

fn rule_rows(printed: Str) -> List<Text> {
  section = printed.cut_text("Given to teams by the policy\n\n").1 else return []
  section.cut_text("\n\n").0.lines().map(line => Text(line))
}

// Each is a charge, the share's times, its amount, its trail and why it's unassigned.
fn saved_shares(name: Str) -> List<Text> {
  saved_rows(name)
    .filter(row => not row[0].is_empty())
    .map(row => { "{row[0]}|{row[6..].join("|")}".replace("T00:00:00Z", "") })
}

test "a resource rule takes just those of its hours that have no owner"
    with Peers = december([monthly("c1", "vm-3", 310)], [("vm-3", [owned("search", 0, 240)])]) {
  source = `{"resources": [{"id": "vm-3", "teams": {"ads": 1, "data": 3},`
    + `"start": "2026-12-06T00:00:00Z", "end": "2026-12-21T00:00:00Z"}]}`
  with_services(() => {
    printed = run_to_the_end(source)
    expect saved_totals() == "ads 25.00, data 75.00, search 100.00, - 110.00"
    expect printed.contains("110.00  vm-3 had no owner\n")
    expect rule_rows(printed) == ["100.00  policy resource rule 1"]
    expect saved_shares("team-data.csv") == [
      "c1|2026-12-11|2026-12-21|75.00|vm-3 > team data (policy resource rule 1, weight 3 of 4)|",
    ]
    expect saved_shares("unassigned.csv")
      == ["c1|2026-12-21|2027-01-01|110.00|vm-3 > nobody|vm-3 had no owner"]
  })
}

test "a resource rule takes what's handed to its resource, in rows of its own"
    with Peers = december(
      [monthly("c1", "disk-1", 62), monthly("c2", "logs", 400)],
      [("disk-1", [child_of("vm-9")]), ("logs", [used_by([("search", 3)], [("vm-9", 1)])])],
    ) {
  source = `{"resources": [{"id": "disk-1", "teams": {"data": 1}},`
    + `{"id": "vm-9", "teams": {"search": 1}}]}`
  with_services(() => {
    printed = run_to_the_end(source)
    expect saved_totals() == "search 462.00, - 0.00"
    expect rule_rows(printed)
      == ["unused  policy resource rule 1", "162.00  policy resource rule 2"]
    expect read_file("out/2026-12/run-1/team-data.csv") is none
    (month, ruled) =
      ("2026-12-01|2027-01-01", "vm-9 > team search (policy resource rule 2, weight 1 of 1)")
    expect saved_shares("team-search.csv") == [
      "c1|{month}|62.00|disk-1 > vm-9 (parent); {ruled}|",
      "c2|{month}|300.00|logs > team search (used 3 of 4)|",
      "c2|{month}|100.00|logs > vm-9 (used 1 of 4); {ruled}|",
    ]
  })
}

test "a resource or a team that's called nobody keeps its name in a trail"
    with Peers = december([monthly("c1", "vm-1", 310)], [("vm-1", [child_of("nobody")])]) {
  with_services(() => {
    expect_totals(
      "nobody 310.00, - 0.00",
      `{"resources": [{"id": "nobody", "teams": {"nobody": 1}}]}`,
    )
    expect saved_rows("team-nobody.csv")[0][9]
      == "vm-1 > nobody (parent); nobody > team nobody (policy resource rule 1, weight 1 of 1)"
  })
}

test "a resource rule takes the hours whose records overlap, which are unassigned without it"
    with Peers =
      december([monthly("c1", "vm-4", 310)], [("vm-4", [owned("ads"), owned("search", 480)])]) {
  source = `{"resources": [{"id": "vm-4", "teams": {"search": 1}}]}`
  with_services(() => {
    expect_totals("ads 200.00, search 110.00, - 0.00", source)
    expect read_file("out/2026-12/run-1/policy.json") == source
    without = run_command(command).stdout
    expect without.contains("\n\n200.00  ads\n110.00  (unassigned)\n")
    expect not without.lower_ascii().contains("rule")
    expect read_file("out/2026-12/run-2/policy.json") is none
  })
}

test "the odd cent of a line rule's many small charges doesn't keep going to one team"
    with Peers = december(List.filled_by(300, at => monthly("c{at}", none, 0.01, "Fee"))) {
  source = `{"lines": [{"starts_with": "Fee", "teams": {"ads": 1, "data": 1, "search": 1}}]}`
  with_services(() => {
    expect_totals("ads 1.00, data 1.00, search 1.00, - 0.00", source)
    expect saved_shares("team-ads.csv")[0]
      == "c0|2026-12-01|2027-01-01|0.003333333333|team ads (policy line rule 1, weight 1 of 3)|"
  })
}

test "a charge or a credit that's divided by cost leaves the unassigned costs' part unassigned"
    with Peers = december(
      [
        monthly("c1", "vm-1", 600),
        monthly("c2", "vm-2", 300),
        monthly("c3", "ci", 100),
        monthly("c4", none, 190, "Tax"),
        monthly("c5", none, -50),
      ],
      [("ci", [child_of("ci")])],
    ) {
  source = `{"resources": [{"id": "ci", "teams": {"ads": 1}}],`
    + `"lines": [{"starts_with": "", "by_cost": true}]}`
  with_services(() => {
    printed = run_to_the_end(source)
    expect saved_totals() == "ads 684.00, search 342.00, - 114.00"
    expect rule_rows(printed) == ["unused  policy resource rule 1", "126.00  policy line rule 1"]
    expect printed.contains(
      "100.00  caught in a circle of rules: ci\n 14.00  spread over unassigned costs\n"
    )
    expect saved_shares("unassigned.csv")[2]
      == "c5|2026-12-01|2027-01-01|-5.00|"
        + "nobody (policy line rule 1, cost 100.00 of 1000.00)|spread over unassigned costs"
  })
}

test "a base has what resource rules give, and not what line rules do"
    with Peers = december([
      monthly("c1", "vm-9", 100),
      monthly("c2", "vm-1", 300, "Support plan"),
      monthly("c3", none, 40, "Support"),
      Charge { ..monthly("c4", none, 80, "Tax (VAT)"), start: hour(744) },
      monthly("c5", none, 7, "tax"),
    ]) {
  source = `{"resources": [{"id": "vm-9", "teams": {"data": 1}}], "lines": [`
    + `{"starts_with": "Support", "teams": {"infra": 1}},`
    + `{"starts_with": "Sup", "teams": {"ads": 1}}, {"starts_with": "Tax", "by_cost": true}]}`
  with_services(() => {
    printed = run_to_the_end(source)
    expect saved_totals() == "ads 360.00, data 120.00, infra 40.00, - 7.00"
    expect rule_rows(printed) == [
      "100.00  policy resource rule 1",
      " 40.00  policy line rule 1",
      "unused  policy line rule 2",
      " 80.00  policy line rule 3",
    ]
    expect printed.contains("7.00  the charge names no resource\n")
    expect saved_shares("team-data.csv")[1]
      == "c4|2027-01-01|2027-01-01|20.00|team data (policy line rule 3, cost 100.00 of 400.00)|"
  })
}

test "a negative base gets no part"
    with Peers = december([
      monthly("c1", "vm-1", 200),
      monthly("c2", "vm-2", -50),
      monthly("c3", none, 30, "Tax"),
    ]) {
  with_services(() => expect_totals("ads 230.00, search -50.00, - 0.00", tax_by_cost))
}

test "a charge with no base to be divided by stays unassigned"
    with Peers = december([monthly("c2", "vm-2", -50), monthly("c3", none, 30, "Tax")]) {
  with_services(() => {
    expect_totals("search -50.00, - 30.00", tax_by_cost)
    expect saved_shares("unassigned.csv")
      == ["c3|2026-12-01|2027-01-01|30.00||the charge names no resource"]
  })
}

test "the largest bases divide the largest charge"
    with Peers = december([
      monthly("c1", "vm-1", 40_000_000_000_000_000),
      monthly("c2", "vm-2", 20_000_000_000_000_000),
      monthly("c3", none, 9_000_000_000_000_000, "Tax"),
    ]) {
  totals = "ads 46000000000000000.00, search 23000000000000000.00, - 0.00"
  with_services(() => expect_totals(totals, tax_by_cost))
}
