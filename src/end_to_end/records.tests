// What the services may write in a record, and how a bad one is refused.
import json
import server/scenarios { Behavior, Peers, run_command, set_peer_behavior }
import ./runs { command, expect_failure, expect_totals, saved_rows, with_services }
import ./services {
  Services, current_period, machines, mixed_bill, monthly, one_resource, owned_by_ads, sent_period,
  usage_by_projects, with_fields,
}

with scenarios
with Peers = mixed_bill()

// ## Empty fields and blank names

test "a description or a usage that's null is taken as left out" {
  page = `{"revision":"r1","charges":[{"id":"c1","resource":"vm","description":null,`
    + `"start":"2026-12-01T00:00:00Z","end":"2026-12-02T00:00:00Z","amount":177.5}]}`
  answer = `{"resources":[{"id":"vm","history":[`
    + `{"start":"2026-12-01T00:00:00Z","owner":"ads","usage":null}]}]}`
  with_services(() => {
    set_peer_behavior("billing", Behavior { path: "/bills/2026-12/charges", body: page })
    set_peer_behavior("inventory", Behavior { body: answer })
    result = run_command(command)
    expect result.stderr == "" and result.stdout.contains("177.50  ads")
  })
}

test "an empty resource, cursor, end, owner or parent is taken as left out"
    with Peers = Services([monthly("c1", "vm-1", 10), monthly("c2", "vm-1", 30)]) {
  Peers.charges[0] = with_fields(Peers.charges[0], `"resource":""`)
  Peers.last_next = ""
  Peers.set_history("vm-1", [current_period(`"end":"","owner":"","parent":"project-7"`)])
  Peers.set_history("project-7", [current_period(`"owner":"ads","parent":""`)])
  with_services(() => {
    expect_totals("ads 30.00, - 10.00")
    expect saved_rows("unassigned.csv")[0][10] == "the charge names no resource"
  })
}

test "a blank owner is no owner, and any other name is kept with its spaces" {
  (owner, parent, team) = each(
    (" ", "project-7", "ads"),
    ("\t\u{a0}", "project-7", "ads"),
    ("ads ", "project-7", "ads "),
    ("ads ", "", "ads "),
  )
  fields = "\"owner\":{json.quote(owner)},\"parent\":\"{parent}\""
  with Peers = one_resource("vm-1", [current_period(fields)]) {
    with_services(() => expect_totals("{team} 310.00, - 0.00"))
  }
}

test "the costs of a blank owner's machine are unassigned if it has no parent"
    with Peers = one_resource("vm-1", [current_period(`"owner":" "`)]) {
  with_services(() => {
    expect_totals("- 310.00")
    expect saved_rows("unassigned.csv")[0][10] == "vm-1 had no owner"
  })
}

// ## Bad records

test "a refusal names the bad charge, and says what's wrong with it" with Peers = machines(300) {
  (fields, fault) =
    each((`"end":"2026-11-30T00:00:00Z"`, "ends before it starts"), (`"amount":9.995`, "amount"))
  Peers.charges[217] = with_fields(Peers.charges[217], fields)
  with_services(() => expect_failure(["c217", fault]))
}

test "a refusal names the resource that has a bad period, and says what's wrong with it"
    with Peers = machines(300) {
  (period, fault) = each(
    (sent_period("2026-12-20", "2026-12-10"), "ends before it starts"),
    (sent_period("2027-02-01", "2026-11-01"), "ends before it starts"),
    (sent_period("2025-11-19", "2025-11-20", `"start":"yesterday"`), "must be a date and time"),
  )
  Peers.set_history("vm-217", [owned_by_ads(), period])
  with_services(() => expect_failure(["vm-217", fault]))
}

// No field of any record may be `true` or `[true]`, or be there twice. The fault comes before the
// id.
fn spoiled(record: Str, field: Str) -> Text {
  var members = json.decode<Map<Text, json.RawJson>>(record) catch e { panic("{e}") }
  right = members.swap_remove(field).map(value => value.json()) else "null"
  value = each("true", "[true]", "{right},\"{field}\":{right}")
  "\{\"{field}\":{value},{json.encode(members)[1..]}"
}

test "whichever field of a charge is wrong, the refusal names both"
    with Peers = machines(3, tag: "é ") {
  field = each("id", "resource", "description", "start", "end", "amount")
  Peers.charges[1] = spoiled(Peers.charges[1], field)
  with_services(() => expect_failure([if field == "id" { "charges[1]" } else { "cé 1" }, field]))
}

test "whichever field of a resource is wrong, the refusal names both"
    with Peers = machines(3, tag: "é ") {
  field = each("id", "history")
  Peers.resources["vm-é 1"] = spoiled(Peers.resources["vm-é 1"], field)
  record = if field == "id" { "resources[1]" } else { "vm-é 1" }
  with_services(() => expect_failure([record, field]))
}

test "whichever field of a period is wrong, the refusal names it and the resource"
    with Peers = machines(3, tag: "é ") {
  field = each("start", "end", "owner", "parent", "usage")
  Peers.set_history("vm-é 1", [spoiled(sent_period("2026-12-01", "2026-12-02"), field)])
  with_services(() => expect_failure(["vm-é 1", field]))
}

test "usage under an unknown heading is refused, and isn't left for others to pay" {
  (usage, heading) =
    each((usage_by_projects, "projects"), (`"usage":{"ads":10,"search":90}`, "usage.ads"))
  with Peers = one_resource("logs", [current_period("\"owner\":\"infra\",{usage}")]) {
    with_services(() => expect_failure(["logs", heading]))
  }
}

test "a heading is named as people write it, even if the inventory escapes its letters" {
  period = `{"start":"2026-12-01T00:00:00Z","usage":{"\u00e9quipes":{"ads":1}}}`
  with Peers = one_resource("logs", [period]) { with_services(() => expect_failure(["équipes"])) }
}

test "a blank team in a usage makes its period bad"
    with Peers = one_resource("vm-1", [current_period(`"usage":{"teams":{" ":1,"ads":1}}`)]) {
  with_services(() => expect_failure(["vm-1", "usage", "empty"]))
}
