// These tests run the real main against fake services, on a simulated network, disk and clock.
import csv
import json
import random
import tasks
import time
import server/scenarios {
  Behavior, CommandResult, FakeResponse, PeerRequest, Peers, checkpoint, read_file, read_file_bytes,
  run_command, start_command, write_file, set_peer, set_peer_behavior,
}
import ./allocation
import ./bill { Charge, Header, Name, Page }
import ./end_to_end/runs {
  command, expect_failure, expect_totals, files_of_run, policy_command, run_to_the_end, saved_rows,
  saved_totals, with_services,
}
import ./end_to_end/services {
  OldCursor, RateLimit, Services, current_period, december, machines, mixed_bill, mixed_charges,
  monthly, one_resource, owned_by_ads, sent_charge, sent_period, with_fields,
}
import ./generated { any_charge, any_inventory, any_timeline }
import ./samples { bill_of, charge, child_of, hour, inventory_of, owned, used_by }
import ./summary

with scenarios

with Peers = mixed_bill()

const first_summary = """
  Hosting bill for 2026-12, revision r1, in USD

   90.33  ads
   46.33  search
   40.84  (unassigned)
  177.50  (whole bill)

  Unassigned costs

  20.00  arn:db/../1 isn't in the inventory
  13.33  caught in a circle of rules: ci, logs
   7.50  the charge names no resource
   0.01  rounding

  The statements are in out/2026-12/run-1

  """

// ## The bill

test "every page of the bill is divided among the teams" {
  with_services(() => {
    expect run_command(command) == CommandResult { stdout: first_summary }
  })
}

test "a reissue after any page starts the download over" {
  Peers.reissue_after_pages = [each(1, 2, 3)]
  Peers.old_cursor = each(OldCursor.all)
  with_services(() => {
    result = run_command(command)
    expect result.exit_code == 0 and result.stderr.count("starting over") == 1
    expect result.stdout.contains("revision r2, in USD\n\n 91.03  ads\n 46.63  search\n 39.84  (un")
  })
}

test "a page from a server that hasn't caught up with a reissue starts the download over" {
  Peers.revision = 2
  Peers.stale_page = each(0, 1, 2)
  with_services(() => {
    result = run_command(command)
    expect result.exit_code == 0 and result.stderr.count("starting over") == 1
    expect result.stdout.contains("revision r2, in USD\n\n 91.03  ads\n 46.63  search\n 39.84  (un")
  })
}

test "a cursor that's refused before the bill's description shows the reissue starts it over" {
  Peers.reissue_after_pages = [1]
  Peers.header_lag = 500ms
  with_services(() => {
    result = run_command(command)
    expect result.exit_code == 0 and result.stderr.count("starting over") == 1
    expect result.stdout.contains("revision r2, in USD\n\n 91.03  ads\n 46.63  search\n 39.84  (un")
  })
}

test "whenever and however a reissue shows, the run ends with one whole issue" {
  Peers.reissue_after_pages = [each(1, 2, 3)]
  Peers.old_cursor = each(OldCursor.all)
  Peers.header_lag = each(100ms, 1990ms)
  with_services(() => {
    result = run_command(command)
    expect result.exit_code == 0

    // The old issue is only right if the provider went on serving it to the end.
    if Peers.old_cursor is :serve_old_page or Peers.reissue_after_pages == [3] {
      expect result.stdout == first_summary
    } else {
      expect result.stdout.contains("r2, in USD\n\n 91.03  ads\n 46.63  search\n 39.84  (un")
    }
  })
}

test "a bill that's always being reissued is given up on" {
  Peers.reissue_after_pages = [1, 2, 3, 4, 5]
  with_services(() => {
    began = Clock.monotonic()
    expect_failure(["reissued during each of 5 downloads"])
    expect 4 * 2s <= Clock.monotonic() - began < 5 * 2s
  })
}

test "pages that loop, repeat, fall short or can't be read are refused" {
  (body, message) = each(
    (`{"revision":"r1","charges":[],"next":"1&+/0"}`, "its pages go round in a loop"),
    (`{"revision":"r1","charges":[]}`, "its lines add up to 0.00, but its total is 177.50"),
    (
      json.encode(Page { revision: "r1", charges: mixed_charges() + mixed_charges() }),
      "it lists the charge c1 twice",
    ),
    (`{"revision":"r2","charges":[]}`, "reissued during each of 5 downloads"),
    (`{"revision":"r1"}`, "charges"),
    ("<html>", "can't get the bill"),
  )
  with_services(() => {
    set_peer_behavior("billing", Behavior { path: "/bills/2026-12/charges", body })
    expect_failure([message])
  })
}

test "a description or a usage that's null is taken as left out" {
  page = `{"revision":"r1","charges":[{"id":"c1","resource":"vm","description":null,`
    + `"start":"2026-12-01T00:00:00Z","end":"2026-12-02T00:00:00Z","amount":177.5}]}`
  answer = `{"resources":[{"id":"vm","history":[`
    + `{"start":"2026-12-01T00:00:00Z","owner":"ads","usage":null}]}]}`
  with_services(() => {
    set_peer_behavior("billing", Behavior { path: "/bills/2026-12/charges", body: page })
    set_peer_behavior("inventory", Behavior { body: answer })
    result = run_command(command)
    expect result.stderr == "" and result.stdout.contains("177.50  ads")
  })
}

test "a provider that's down is tried five times, and one that refuses only once" {
  (status, tries) = each((503, 5), (500, 5), (502, 5), (504, 5), (429, 5), (401, 1), (404, 1))
  with_services(() => {
    set_peer("billing", :status(status))
    since = checkpoint()
    expect_failure(["{status}"])
    expect since.outgoing_calls("GET /bills").size == tries
  })
}

// ## The inventory

test "each resource is looked up once, and so are the parents and users that the bill doesn't name" {
  with_services(() => {
    expect run_command(command).exit_code == 0
    expect Peers.looked_up == ["vm", "disk", "logs", "arn:db/../1", "project", "ci"]
  })
}

test "the earliest and the latest charge keep their owners, wherever they are in the bill" {
  lines = [
    charge("early", "vm", 1, -30, -20),
    charge("middle", "vm", 2),
    charge("late", "vm", 4, 50, 50),
  ]
  order = each([0, 1, 2], [0, 2, 1], [1, 0, 2], [1, 2, 0], [2, 0, 1], [2, 1, 0])
  known = inventory_of([
    ("vm", [child_of("project", -30, -20), owned("b", -20, 50), owned("c", 50)]),
    ("project", [owned("a", -40, -20)]),
  ])
  with Peers = Services(order.map(at => lines[at]), known) {
    with_services(() => {
      expect run_command(command).stdout.contains("1.00  a\n2.00  b\n4.00  c\n0.00  (unassigned)")
    })
  }
}

test "a bill with no lines needs no lookup" with Peers = Services([]) {
  with_services(() => {
    expect run_command(command).stdout.contains("\n\n0.00  (unassigned)\n0.00  (whole bill)\n")
    expect Peers.looked_up.is_empty()
  })
}

test "many resources are looked up a hundred at a time, and none is left out" {
  count = each(100, 101, 201)
  with Peers = machines(count) {
    // Each machine has a parent of its own, so that both rounds of lookups have this many ids.
    for at in 0..count {
      Peers.set_history("vm-{at}", [current_period("\"parent\":\"project-{at}\"")])
      Peers.set_history("project-{at}", [owned_by_ads()])
    }

    with_services(() => {
      since = checkpoint()
      expect run_command(command).stdout.contains("{count}.00  ads\n  0.00  (unassigned)")
      expect Peers.looked_up.sorted() == Peers.resources.keys().sorted()
      expect since.outgoing_calls("POST /resources/lookup").size == 2 * count.ceil_div(100)
    })
  }
}

test "an inventory that fails isn't taken to say that nobody owns anything" {
  with_services(() => {
    set_peer("inventory", :status(each(404, 403, 503)))
    expect_failure(["can't read the inventory"])
  })
}

test "a lookup is tried five times too, although it's a POST" {
  with_services(() => {
    set_peer_behavior("inventory", Behavior { response: :status(each(500, 502, 503, 504)) })
    since = checkpoint()
    expect_failure(["can't read the inventory"])
    expect since.outgoing_calls("POST /resources/lookup").size == 5
  })
}

test "a slow answer is waited for, up to a minute" {
  (delay, exit_code) = each((59s, 0), (61s, 1))
  with_services(() => {
    set_peer_behavior("inventory", Behavior { body: `{"resources":[]}`, delay })
    expect start_command(command).wait_for_exit(10m) == exit_code
  })
}

test "an inventory's answer is refused unless it fits the question" {
  (body, message) = each(
    (`{"resources":[{"id":"other","history":[]}]}`, "without being asked"),
    (`{"resources":[{"id":"vm","history":[]},{"id":"vm","history":[]}]}`, "twice"),
    (`{}`, "resources"),
  )
  with_services(() => {
    set_peer_behavior("inventory", Behavior { body })
    expect_failure([message])
  })
}

// ## Odd records

test "an empty resource, cursor, end, owner or parent is taken as left out"
    with Peers = Services([monthly("c1", "vm-1", 10), monthly("c2", "vm-1", 30)]) {
  Peers.charges[0] = with_fields(Peers.charges[0], `"resource":""`)
  Peers.last_next = ""
  Peers.set_history("vm-1", [current_period(`"end":"","owner":"","parent":"project-7"`)])
  Peers.set_history("project-7", [current_period(`"owner":"ads","parent":""`)])
  with_services(() => {
    expect_totals("ads 30.00, - 10.00")
    expect saved_rows("unassigned.csv")[0][10] == "the charge names no resource"
  })
}

test "an empty cursor doesn't pass part of a bill off as the whole" with Peers = machines(2) {
  Peers.charges.truncate(1)
  Peers.last_next = ""
  with_services(() => expect_failure(["its lines add up to 1.00, but its total is 2.00"]))
}

test "a refusal names the bad charge, and says what's wrong with it" with Peers = machines(300) {
  (fields, fault) =
    each((`"end":"2026-11-30T00:00:00Z"`, "ends before it starts"), (`"amount":9.995`, "amount"))
  Peers.charges[217] = with_fields(Peers.charges[217], fields)
  with_services(() => expect_failure(["c217", fault]))
}

test "a refusal names the resource that has a bad period, and says what's wrong with it"
    with Peers = machines(300) {
  (period, fault) = each(
    (sent_period("2026-12-20", "2026-12-10"), "ends before it starts"),
    (sent_period("2027-02-01", "2026-11-01"), "ends before it starts"),
    (sent_period("2025-11-19", "2025-11-20", `"start":"yesterday"`), "must be a date and time"),
  )
  Peers.set_history("vm-217", [owned_by_ads(), period])
  with_services(() => expect_failure(["vm-217", fault]))
}

// No field of any record may be `true` or `[true]`, or be there twice. The fault comes before the
// id.
fn spoiled(record: Str, field: Str) -> Text {
  var members = json.decode<Map<Text, json.RawJson>>(record) catch e { panic("{e}") }
  right = members.swap_remove(field).map(value => value.json()) else "null"
  value = each("true", "[true]", "{right},\"{field}\":{right}")
  "\{\"{field}\":{value},{json.encode(members)[1..]}"
}

test "whichever field of a charge is wrong, the refusal names both"
    with Peers = machines(3, tag: "é ") {
  field = each("id", "resource", "description", "start", "end", "amount")
  Peers.charges[1] = spoiled(Peers.charges[1], field)
  with_services(() => expect_failure([if field == "id" { "charges[1]" } else { "cé 1" }, field]))
}

test "whichever field of a resource is wrong, the refusal names both"
    with Peers = machines(3, tag: "é ") {
  field = each("id", "history")
  Peers.resources["vm-é 1"] = spoiled(Peers.resources["vm-é 1"], field)
  record = if field == "id" { "resources[1]" } else { "vm-é 1" }
  with_services(() => expect_failure([record, field]))
}

test "whichever field of a period is wrong, the refusal names it and the resource"
    with Peers = machines(3, tag: "é ") {
  field = each("start", "end", "owner", "parent", "usage")
  Peers.set_history("vm-é 1", [spoiled(sent_period("2026-12-01", "2026-12-02"), field)])
  with_services(() => expect_failure(["vm-é 1", field]))
}

test "bad periods from before the bill are skipped" with Peers = machines(300) {
  Peers.set_history("vm-217", [
    owned_by_ads(),
    sent_period("2025-11-21", "2025-11-20"),
    sent_period("2025-10-01", "2025-11-01", `"usage":{"teams":{"ads":-1}}`),
  ])
  stderr = warning("vm-217", "2025-11-21", "2025-11-20")
  with_services(() => expect_totals("ads 300.00, - 0.00", stderr: stderr))
}

test "a period that starts as the bill ends doesn't bring in its parent's bad record"
    with Peers = machines(300) {
  next_month = sent_period("2027-01-01", none, `"parent":"broken"`)
  Peers.set_history("vm-217", [owned_by_ads(), next_month])
  Peers.set_history("broken", [`{"start":"soon"}`])
  with_services(() => expect_totals("ads 300.00, - 0.00"))
}

const period_faults: List<Text> = [
  `"owner":7`,
  `"parent":["project"]`,
  `"owner":"ads","owner":"search"`,
  `"usage":""`,
  `"usage":{"teams":{"ads":1},"projects":{"p7":9}}`,
  `"usage":{"teams":{"ads":-1}}`,
  `"usage":{"teams":{"ads":1,"ads":2}}`,
  `"usage":{"resources":{"":1}}`,
  `"usage":{"resources":{"broken":1e999}}`,
  "\"usage\":{"[".repeat(200)}{"]".repeat(200)}",
]

// These are few and close, so that times often tie, or miss by a microsecond.
fn close_times() -> List<Moment> {
  [hour(-5), hour(0) - 1us, hour(0), hour(0) + 1us, hour(5) - 1us, hour(5), hour(5) + 1us, hour(9)]
}

// The rules of README.md, asked of one moment at a time.
fn is_in_bills_time(charges: [Charge], at: Moment) -> Bool {
  charges.any(line => line.start <= at)
    and charges.any(line => at < line.end or (line.start == at and line.end == at))
}

fn is_between(start: Moment, end: Moment?, at: Moment) -> Bool {
  if end is some(other) { start <= at < other or other <= at < start } else { start <= at }
}

test "a period stops the run if it's bad and in the bill's time, and outside it changes nothing" (
  seed: u64,
) {
  set_time_limit(120s)
  var rng = random.new(seed)
  times = close_times()
  charges = List.filled_by(1 + rng.below(3), at => {
    (a, b) = (times[2 + rng.below(4)], times[2 + rng.below(4)])
    resource: Name? = if at < 2 { "vm" } else { none }
    Charge { id: "c{at}", resource, start: min(a, b), end: max(a, b), amount: 1 }
  })

  start = times[rng.below(times.size)]
  end = times.get(rng.below(times.size + 1))
  is_inside = times.any(at => is_in_bills_time(charges, at) and is_between(start, end, at))

  // Its times may be its only fault. If it's outside it may be good, and still mustn't be followed.
  var fields = period_faults[rng.below(period_faults.size)]
  is_outside = not is_inside and not is_in_bills_time(charges, start)
  if (is_outside or start > (end else start)) and rng.below(2) == 0 { fields = `"parent":"broken"` }

  written_end = end.map(moment => json.encode(moment)) else [`""`, "null"][rng.below(2)]
  period = "\{{fields},\"start\":{json.encode(start)},\"end\":{written_end}}"
  var histories: List<(Text, List<Text>)> = [
    ("vm", [sent_period("2026-01-01", none, `"parent":"project"`)]),
    ("project", [owned_by_ads()]),
    ("broken", ["null"]),
  ]
  odd = rng.below(2)
  with Peers = Services(charges) {
    for (id, periods) in histories { Peers.set_history(id, periods) }
    histories[odd].1.insert(rng.below(2), period)
    with_services(() => {
      expect run_command(command).exit_code == 0
      Peers.set_history(histories[odd].0, histories[odd].1)
      result = run_command(command)
      if is_inside {
        expect result.exit_code == 1 and result.stderr.contains(" of {histories[odd].0} ")
        expect files_of_run(2).is_empty()
      } else {
        expect files_of_run(2) == files_of_run(1)
        expect result.stderr
          == if end is some(earlier) and earlier < start {
            warning_at(
              histories[odd].0,
              "{time.Timestamp.of(start)}",
              "{time.Timestamp.of(earlier)}",
            )
          } else {
            ""
          }
      }
    })
  }
}

const usage_by_projects = `"usage":{"teams":{"ads":10},"projects":{"p7":90}}`

test "usage under an unknown heading is refused, and isn't left for others to pay" {
  (usage, heading) =
    each((usage_by_projects, "projects"), (`"usage":{"ads":10,"search":90}`, "usage.ads"))
  with Peers = one_resource("logs", [current_period("\"owner\":\"infra\",{usage}")]) {
    with_services(() => expect_failure(["logs", heading]))
  }
}

test "a heading is named as people write it, even if the inventory escapes its letters" {
  period = `{"start":"2026-12-01T00:00:00Z","usage":{"\u00e9quipes":{"ads":1}}}`
  with Peers = one_resource("logs", [period]) { with_services(() => expect_failure(["équipes"])) }
}

fn projects_in_other_months() -> List<Text> {
  [
    sent_period("2026-11-01", "2026-12-01", usage_by_projects),
    sent_period(
      "2026-12-01",
      "2027-01-01",
      `"usage":{"teams":{"ads":10,"search":30}},"cost_center":"x"`,
    ),
    sent_period("2027-01-01", none, usage_by_projects),
  ]
}

test "an unknown heading in another month is skipped, and so is an unknown field beside usage"
    with Peers = one_resource("logs", projects_in_other_months()) {
  with_services(() => expect_totals("ads 77.50, search 232.50, - 0.00"))
}

test "a one-time charge at the bill's end makes the next month's heading matter"
    with Peers = one_resource("logs", projects_in_other_months()) {
  Peers.charges.push(sent_charge("c2", "logs", 5, `"start":"2027-01-01T00:00:00Z"`))
  Peers.total += 5
  with_services(() => expect_failure(["logs", "projects"]))
}

// ## Incomplete answers

const gaps_go_to_search = `{"resources": [{"id": "vm-1", "teams": {"search": 1}}]}`

// Unless it's given that answer, vm-1 belongs to project-7.
fn answering(id: Str, status: Int, body: Str) -> Services {
  var services = one_resource("vm-1", [current_period(`"parent":"project-7"`)])
  services.answers[id] = FakeResponse { status, body }
  services
}

test "an answer that's marked as incomplete is refused, and the mark is named" {
  (status, body, mark) = each(
    (200, `{"resources": [], "errors": [{"id": "vm-1", "error": "timeout"}]}`, "errors"),
    (200, `{"resources": [], "next": "abc"}`, "next"),
    (206, `{"resources": []}`, "206"),
  )
  with Peers = answering(each("vm-1", "project-7"), status, body) {
    with_services(() => {
      write_file("policy.json", gaps_go_to_search)
      expect_failure([mark], arguments: each(policy_command, command))
    })
  }
}

test "an empty mark doesn't make an answer incomplete, and nor does leaving a resource out" {
  record = `{"id": "vm-1", "history": [{"start": "2026-12-01T00:00:00Z", "owner": "ads"}]}`
  (body, team) = each(
    (`{"resources": [` + record + `], "errors": [], "next": null, "took_ms": 3}`, "ads"),
    (`{"resources": []}`, "search"),
  )
  with Peers = answering("vm-1", 200, body) {
    with_services(() => expect_totals("{team} 310.00, - 0.00", gaps_go_to_search))
  }
}

const empty_values: List<Text> = ["null", `""`, "[]", "[ \n]", "\{}", "\{\t}"]

const other_values: List<Text> = [
  `" "`,
  `"null"`,
  `"[]"`,
  "0",
  "false",
  "1e999",
  "[null]",
  "[[]]",
  `{"":null}`,
  "{"[".repeat(200)}{"]".repeat(200)}",
]

test "an answer is used just if nothing marks it as incomplete, whatever else it has" (seed: u64) {
  set_time_limit(120s)
  var rng = random.new(seed), fields = List<Text>(), marks = List<Text>()
  status = [200, 200, 200, 200, 201, 202, 203, 204, 206, 207, 226, 304][rng.below(12)]
  if status != 200 { marks.push("{status}") }
  for (written, name) in [("errors", "errors"), (`n\u0065xt`, "next"), ("Next", ""), ("more", "")] {
    if rng.below(3) == 0 { continue }
    is_empty = rng.below(3) > 0
    values = if is_empty { empty_values } else { other_values }
    fields.push("\"{written}\": {values[rng.below(values.size)]}")
    if not is_empty and not name.is_empty() { marks.push(name) }
  }

  // The mark has to be named even if the rest of such an answer makes no sense.
  lists = ["[]", "null", `[{"id": 7}]`]
  fields.push("\"resources\": {lists[if marks.is_empty() { 0 } else { rng.below(3) }]}")
  rng.shuffle(edit fields)
  id = ["vm-1", "project-7"][rng.below(2)]
  with Peers = answering(id, status, "\{{fields.join(" , ")}\n}") {
    with_services(() => {
      result = run_command(command)
      if marks.is_empty() {
        expect result.exit_code == 0 and result.stdout.contains("{id} isn't in the inventory")
      } else {
        expect result.exit_code == 1 and files_of_run(1).is_empty()
        expect marks.any(mark => result.stderr.contains(mark))
      }
    })
  }
}

// ## Blank names

test "a blank owner is no owner, and any other name is kept with its spaces" {
  (owner, parent, team) = each(
    (" ", "project-7", "ads"),
    ("\t\u{a0}", "project-7", "ads"),
    ("ads ", "project-7", "ads "),
    ("ads ", "", "ads "),
  )
  fields = "\"owner\":{json.quote(owner)},\"parent\":\"{parent}\""
  with Peers = one_resource("vm-1", [current_period(fields)]) {
    with_services(() => expect_totals("{team} 310.00, - 0.00"))
  }
}

test "the costs of a blank owner's machine are unassigned if it has no parent"
    with Peers = one_resource("vm-1", [current_period(`"owner":" "`)]) {
  with_services(() => {
    expect_totals("- 310.00")
    expect saved_rows("unassigned.csv")[0][10] == "vm-1 had no owner"
  })
}

const usage_by_a_blank = `"usage":{"teams":{" ":1,"ads":1}}`

test "a blank team in a usage makes its period bad"
    with Peers = one_resource("vm-1", [current_period(usage_by_a_blank)]) {
  with_services(() => expect_failure(["vm-1", "usage", "empty"]))
}

test "a blank team in another month's usage is skipped"
    with Peers = one_resource("vm-1", [
      sent_period("2026-10-01", "2026-11-01", usage_by_a_blank),
      current_period(`"owner":"ads"`),
    ]) {
  with_services(() => expect_totals("ads 310.00, - 0.00"))
}

// ## Periods that end before they start

fn warning(id: Str, start: Str, end: Str) -> Text {
  warning_at(id, "{start}T00:00:00Z", "{end}T00:00:00Z")
}

fn warning_at(id: Str, start: Str, end: Str) -> Text {
  "hosting-bill: warning: skipped a period of {id} that ends before it starts: "
    + "from {start} to {end}\n"
}

test "a skipped period that ends before it starts gets a warning, and changes nothing else" {
  end = each("2026-01-15", "0001-01-01")
  var periods: List<Text> = [sent_period("2026-06-01", end, `"owner":"ads"`)]
  if each(false, true) { periods.push(sent_period("2025-11-21", "2025-11-20")) }
  (arguments, totals) = each(
    (policy_command, "310.00  search\n  0.00  (unassigned)"),
    (command, "\n\n310.00  (unassigned)"),
  )
  with Peers = one_resource("vm-1", periods) {
    with_services(() => {
      write_file("policy.json", gaps_go_to_search)
      result = run_command(arguments)
      expect result.stderr == warning("vm-1", "2026-06-01", end)
      expect result.exit_code == 0 and result.stdout.contains(totals)

      Peers.set_history("vm-1", [])
      expect run_command(arguments).stdout == result.stdout.replace("run-1", "run-2")
      expect files_of_run(2) == files_of_run(1)
    })
  }
}

test "a run warns if it saves its statements, even with no summary, and not otherwise"
    with Peers = one_resource("vm-1", [sent_period("2026-06-01", "2026-01-15")]) {
  with_services(() => {
    write_file("taken", "")
    unsaved = run_command("2026-12 --out taken")
    expect unsaved.exit_code == 3 and not unsaved.stderr.contains("warning")

    process = start_command(command)
    process.close_output()
    expect process.wait_for_exit(1m) == 4
    expect process.stderr().starts_with(warning("vm-1", "2026-06-01", "2026-01-15"))
  })
}

// The resources are looked up one after another, through their parents, in any order of their ids.
test "each resource's first backward period is warned of, in order of id, and no other" (
  seed: u64,
) {
  set_time_limit(120s)
  var rng = random.new(seed), ids: List<Text> = ["vm-1", "vm-10", "Z", "a"]
  rng.shuffle(edit ids)
  dates = ["0001-01-01", "2025-11-20", "2026-06-01", "2026-12-01"]
  var histories = List<(Text, List<Text>)>(), warnings = Map<Text, Text>()
  for at, id in ids {
    var periods = List<Text>()
    for _ in 0..rng.below(4) {
      (start, end) = (dates[rng.below(dates.size)], dates[rng.below(dates.size)])
      fields = [`"owner":"search"`, `"owner":7`, usage_by_projects][rng.below(3)]
      periods.push(sent_period(start, end, fields))
      if end < start and not warnings.has(id) { warnings[id] = warning(id, start, end) }
    }

    fields = if ids.get(at + 1) is some(next) { "\"parent\":\"{next}\"" } else { `"owner":"ads"` }
    periods.insert(rng.below(periods.size + 1), current_period(fields))
    histories.push((id, periods))
  }

  with Peers = Services([monthly("c1", ids[0], 310)]) {
    for (id, periods) in histories { Peers.set_history(id, periods) }
    with_services(() => {
      result = run_command(command)
      expect result.stderr == ids.sorted().filter_map(id => copy try warnings.get(id)).join("")
      expect result.exit_code == 0 and result.stdout.contains("310.00  ads")
    })
  }
}

// ## Rate limits

fn expect_same_files_under(limit: RateLimit, machine_count: Size) {
  with Peers = machines(machine_count) {
    with_services(() => {
      expect_totals("ads {machine_count}.00, - 0.00")
      Peers.limit = limit
      process = start_command(command)
      expect process.wait_for_exit(1000h) == 0 and process.stderr() == ""
      expect files_of_run(2) == files_of_run(1)
    })
  }
}

test "a rate limit changes only how long a run takes" {
  set_time_limit(120s)
  (count, gap) = each((3000, 200ms), (1000, 1s))
  expect_same_files_under(RateLimit { gap }, count)
}

test "a run gets through any rate limit that a lone caller would, by waiting as told" (seed: u64) {
  set_time_limit(120s)
  var rng = random.new(seed)
  retry_after = [1, 1, 2, 30, 3600][rng.below(5)]
  counts_refused = rng.below(2) == 0

  // If a refused call doesn't count, the limit may ask for too short a wait, again and again.
  gaps = [200ms, 1s * retry_after, if counts_refused { 900ms } else { 30s }]
  limit = RateLimit {
    gap: gaps[rng.below(gaps.size)],
    status: [429, 429, 503, 507][rng.below(4)],
    retry_after,
    counts_refused,
    is_flaky: rng.below(4) == 0,
  }

  expect_same_files_under(limit, machine_count: 1 + 100 * rng.below(7))
}

test "a fault between two long runs of refusals doesn't fail the run" {
  expect_same_files_under(RateLimit { gap: 30s, is_flaky: true }, machine_count: 101)
}

test "an inventory that refuses every call fails the run within a minute"
    with Peers = machines(each(1, 1000)) {
  status = each(429, 503)
  headers: List<(Text, Text)> = each([("retry-after", "1")], [("retry-after", "0")], [])
  with_services(() => {
    set_peer_behavior("inventory", Behavior { response: :status(status), headers })
    process = start_command(command)
    expect process.wait_for_exit(58s) == 1 and process.stderr().contains("{status}")
    expect files_of_run(1).is_empty()
  })
}

test "a fault that asks for an hour's wait isn't a rate limit, and fails the run at once" {
  with_services(() => {
    headers: List<(Text, Text)> = [("retry-after", "3600")]
    set_peer_behavior("inventory", Behavior { response: :status(500), headers })
    expect start_command(command).wait_for_exit(1s) == 1
  })
}

test "with no limit, four lookups go at once" with Peers = machines(1200) {
  with_services(() => {
    set_peer_behavior("inventory", Behavior { body: `{"resources":[]}`, delay: 10s })
    expect start_command(command).wait_for_exit(31s) == 0
  })
}

// ## The statements

test "each team's statement is saved under its name" {
  with_services(() => {
    expect run_command(command).exit_code == 0
    [totals, ads, search, unassigned, _] = files_of_run(1) else panic("there are five files")
    expect csv.rows(totals, ',')[1] == ["ads", "90.33", "USD", "2026-12", "r1", "team-ads.csv"]
    trail = "disk > project (parent); project > vm (parent); vm > team"
    expect csv.rows(ads, ',')[2][8..10] == ["7.00", "{trail} ads (owner)"]
    expect csv.rows(search, ',')[2][8..10] == ["3.00", "{trail} search (owner)"]
    expect unassigned.contains("caught in a circle of rules: ci, logs")
  })
}

fn fine_from(text: Str) -> Int? {
  (whole, fraction) = text.cut('.')
  "{whole}{(try fraction).pad_end(12, '0')}".to_int()
}

// The allocation is compared with a model in allocation.tests. This covers what's on either side of
// it: the pages, the lookups and their trimming, and the files.
test "the files have the shares that the whole inventory gives, for any bill" (seed: u64) {
  set_time_limit(120s)
  var rng = random.new(seed)
  timeline = any_timeline(edit rng, is_hourly: false)
  known = any_inventory(edit rng, timeline)
  charges = List.filled_by(1 + rng.below(3), at => any_charge(edit rng, timeline, "c{at}"))
  statements = allocation.allocate(bill_of(charges), known)

  with Peers = Services(charges, known) {
    with_services(() => {
      expect run_command(command).exit_code == 0
      totals = saved_rows("totals.csv")
      expect totals.size == statements.size
      for at, statement in statements {
        expect totals[at][..2] == [statement.team else "", "{statement.total}"]
        rows = saved_rows(totals[at][5])
        expect rows.size == statement.shares.size + 2
        for index, share in statement.shares {
          row = rows[index]
          line = charges[share.line]
          expect row[0] == line.id and row[1] == line.resource and row[5] == "{line.amount}"
          expect [3, 4, 6, 7].map(column => time.parse(row[column]))
            == [line.start, line.end, share.start, share.end]
          expect fine_from(row[8]) == Int(share.amount) and row[9] == share.route.trail
          expect row[10]
            == if share.route.payer is :nobody(why) { summary.explain(why) } else { "" }
        }

        column = rows.filter_map(row => fine_from(row[8]))
        expect column[..rows.size - 1].sum() == column[rows.size - 1]
        expect rows[rows.size - 1][8] == "{statement.total}"
      }
    })
  }
}

test "a later run leaves the earlier statements alone, and keeps nothing of an old draft" {
  Peers.reissue_after_pages = [4]
  with_services(() => {
    expect run_command(command).exit_code == 0
    first = files_of_run(1)
    write_file("out/2026-12/.draft/team-gone.csv", "old")
    expect run_command(command).stdout.ends_with("out/2026-12/run-2\n")
    expect files_of_run(1) == first and files_of_run(2)[0].contains("ads,91.03,USD,2026-12,r2")
    expect read_file("out/2026-12/run-2/team-gone.csv") is none
  })
}

test "runs at the same time each get a whole folder" {
  with_services(() => {
    results = simulate(only: [], () => tasks.map_index(3, _ => run_command(command)))
    expect results.all(result => result.exit_code == 0)
    expect files_of_run(1).size == 5
    expect files_of_run(2) == files_of_run(1) and files_of_run(3) == files_of_run(1)
  })
}

test "whatever fails, a run's statements are all there and right, or none are" {
  set_time_limit(120s)
  arguments: Str = each(command, policy_command)
  with_services(() => {
    write_file("policy.json", `{"lines": [{"starts_with": "", "by_cost": true}]}`)
    expect run_command(arguments).exit_code == 0
    right = files_of_run(1)

    result = simulate(() => run_command(arguments))
    expect files_of_run(1) == right
    expect files_of_run(2) == right or (files_of_run(2).is_empty() and result.exit_code != 0)

    next = if files_of_run(2).is_empty() { 2 } else { 3 }
    expect run_command(arguments).exit_code == 0 and files_of_run(next) == right
  })
}

test "a folder that can't be made exits with 3" {
  with_services(() => {
    write_file("taken", "")
    expect_failure(["can't save the statements"], exit_code: 3, arguments: "2026-12 --out taken")
  })
}

test "a summary that can't be printed exits with 4, and the statements stay" {
  with_services(() => {
    process = start_command(command)
    process.close_output()
    expect process.wait_for_exit(1m) == 4 and files_of_run(1).size == 5
  })
}

// ## Policies

fn rules_for_vm_9(first_end: Str) -> Text {
  `{"resources": [{"id": "vm-9", "teams": {"ads": 1}, "end": "`
    + first_end
    + `T00:00:00Z"},`
    + `{"id": "vm-9", "teams": {"ads": 1}, "start": "2026-12-11T00:00:00Z"}]}`
}

test "a bad policy exits with 2 before either service is called, and saves nothing" {
  (source, message) = each(
    ("", "no such file"),
    (`{"line": []}`, "wrong at line:"),
    (
      `{"lines": [{"starts_with": "A", "by_cost": true}, `
        + `{"starts_with": "B", "teams": {"ads": 0}}]}`,
      "line rule 2 is wrong at teams.ads",
    ),
    (
      `{"lines": [{"starts_with": "A", "by_cost": true, "teams": {"ads": 1}}]}`,
      "line rule 1 can't",
    ),
    (`{"lines": [{"starts_with": "A"}]}`, "line rule 1 needs"),
    (`{"lines": [{"starts_with": "A", "teams": {"ads": 1, "ads": 2}}]}`, "line rule 1 is wrong"),
    (`{"lines": [{"starts_with": "A", "teams": {" ": 1}}]}`, "line rule 1 is wrong at teams"),
    (`{"resources": [{"id": "vm-1", "teams": {" ": 1}}]}`, "resource rule 1 is wrong at teams"),
    (rules_for_vm_9("2026-12-12"), "resource rule 1 and resource rule 2"),
  )
  with_services(() => {
    if not source.is_empty() { write_file("policy.json", source) }
    since = checkpoint()
    expect_failure([message], exit_code: 2, arguments: policy_command)
    expect since.outgoing_calls("").is_empty()
  })
}

test "a run's folder has an exact copy of its policy, and none if it had none" {
  with_services(() => {
    source = "\u{feff} {rules_for_vm_9("2026-12-11")}\r\n"
    write_file("policy.json", source)
    expect run_command(policy_command).exit_code == 0
    expect read_file_bytes("out/2026-12/run-1/policy.json") == source.bytes
    expect run_command(command).exit_code == 0 and files_of_run(2) == files_of_run(1)[..5]
    expect read_file("out/2026-12/run-2/policy.json") is none
  })
}

fn rule_rows(printed: Str) -> List<Text> {
  section = printed.cut_text("Given to teams by the policy\n\n").1 else return []
  section.cut_text("\n\n").0.lines().map(line => Text(line))
}

// Each is a charge, the share's times, its amount, its trail and why it's unassigned.
fn saved_shares(name: Str) -> List<Text> {
  saved_rows(name)
    .filter(row => not row[0].is_empty())
    .map(row => { "{row[0]}|{row[6..].join("|")}".replace("T00:00:00Z", "") })
}

test "a resource rule takes just those of its hours that have no owner"
    with Peers = december([monthly("c1", "vm-3", 310)], [("vm-3", [owned("search", 0, 240)])]) {
  source = `{"resources": [{"id": "vm-3", "teams": {"ads": 1, "data": 3},`
    + `"start": "2026-12-06T00:00:00Z", "end": "2026-12-21T00:00:00Z"}]}`
  with_services(() => {
    printed = run_to_the_end(source)
    expect saved_totals() == "ads 25.00, data 75.00, search 100.00, - 110.00"
    expect printed.contains("110.00  vm-3 had no owner\n")
    expect rule_rows(printed) == ["100.00  policy resource rule 1"]
    expect saved_shares("team-data.csv") == [
      "c1|2026-12-11|2026-12-21|75.00|vm-3 > team data (policy resource rule 1, weight 3 of 4)|",
    ]
    expect saved_shares("unassigned.csv")
      == ["c1|2026-12-21|2027-01-01|110.00|vm-3 > nobody|vm-3 had no owner"]
  })
}

test "a resource rule takes what's handed to its resource, in rows of its own"
    with Peers = december(
      [monthly("c1", "disk-1", 62), monthly("c2", "logs", 400)],
      [("disk-1", [child_of("vm-9")]), ("logs", [used_by([("search", 3)], [("vm-9", 1)])])],
    ) {
  source = `{"resources": [{"id": "disk-1", "teams": {"data": 1}},`
    + `{"id": "vm-9", "teams": {"search": 1}}]}`
  with_services(() => {
    printed = run_to_the_end(source)
    expect saved_totals() == "search 462.00, - 0.00"
    expect rule_rows(printed)
      == ["unused  policy resource rule 1", "162.00  policy resource rule 2"]
    expect read_file("out/2026-12/run-1/team-data.csv") is none
    (month, ruled) =
      ("2026-12-01|2027-01-01", "vm-9 > team search (policy resource rule 2, weight 1 of 1)")
    expect saved_shares("team-search.csv") == [
      "c1|{month}|62.00|disk-1 > vm-9 (parent); {ruled}|",
      "c2|{month}|300.00|logs > team search (used 3 of 4)|",
      "c2|{month}|100.00|logs > vm-9 (used 1 of 4); {ruled}|",
    ]
  })
}

test "a resource rule takes the hours whose records overlap, which are unassigned without it"
    with Peers =
      december([monthly("c1", "vm-4", 310)], [("vm-4", [owned("ads"), owned("search", 480)])]) {
  source = `{"resources": [{"id": "vm-4", "teams": {"search": 1}}]}`
  with_services(() => {
    expect_totals("ads 200.00, search 110.00, - 0.00", source)
    expect read_file("out/2026-12/run-1/policy.json") == source
    without = run_command(command).stdout
    expect without.contains("\n\n200.00  ads\n110.00  (unassigned)\n")
    expect not without.lower_ascii().contains("rule")
    expect read_file("out/2026-12/run-2/policy.json") is none
  })
}

test "the odd cent of a line rule's many small charges doesn't keep going to one team"
    with Peers = december(List.filled_by(300, at => monthly("c{at}", none, 0.01, "Fee"))) {
  source = `{"lines": [{"starts_with": "Fee", "teams": {"ads": 1, "data": 1, "search": 1}}]}`
  with_services(() => {
    expect_totals("ads 1.00, data 1.00, search 1.00, - 0.00", source)
    expect saved_shares("team-ads.csv")[0]
      == "c0|2026-12-01|2027-01-01|0.003333333333|team ads (policy line rule 1, weight 1 of 3)|"
  })
}

test "a charge or a credit that's divided by cost leaves the unassigned costs' part unassigned"
    with Peers = december(
      [
        monthly("c1", "vm-1", 600),
        monthly("c2", "vm-2", 300),
        monthly("c3", "ci", 100),
        monthly("c4", none, 190, "Tax"),
        monthly("c5", none, -50),
      ],
      [("ci", [child_of("ci")])],
    ) {
  source = `{"resources": [{"id": "ci", "teams": {"ads": 1}}],`
    + `"lines": [{"starts_with": "", "by_cost": true}]}`
  with_services(() => {
    printed = run_to_the_end(source)
    expect saved_totals() == "ads 684.00, search 342.00, - 114.00"
    expect rule_rows(printed) == ["unused  policy resource rule 1", "126.00  policy line rule 1"]
    expect printed.contains(
      "100.00  caught in a circle of rules: ci\n 14.00  spread over unassigned costs\n"
    )
    expect saved_shares("unassigned.csv")[2]
      == "c5|2026-12-01|2027-01-01|-5.00|"
        + "nobody (policy line rule 1, cost 100.00 of 1000.00)|spread over unassigned costs"
  })
}

test "a base has what resource rules give, and not what line rules do"
    with Peers = december([
      monthly("c1", "vm-9", 100),
      monthly("c2", "vm-1", 300, "Support plan"),
      monthly("c3", none, 40, "Support"),
      Charge { ..monthly("c4", none, 80, "Tax (VAT)"), start: hour(744) },
      monthly("c5", none, 7, "tax"),
    ]) {
  source = `{"resources": [{"id": "vm-9", "teams": {"data": 1}}], "lines": [`
    + `{"starts_with": "Support", "teams": {"infra": 1}},`
    + `{"starts_with": "Sup", "teams": {"ads": 1}}, {"starts_with": "Tax", "by_cost": true}]}`
  with_services(() => {
    printed = run_to_the_end(source)
    expect saved_totals() == "ads 360.00, data 120.00, infra 40.00, - 7.00"
    expect rule_rows(printed) == [
      "100.00  policy resource rule 1",
      " 40.00  policy line rule 1",
      "unused  policy line rule 2",
      " 80.00  policy line rule 3",
    ]
    expect printed.contains("7.00  the charge names no resource\n")
    expect saved_shares("team-data.csv")[1]
      == "c4|2027-01-01|2027-01-01|20.00|team data (policy line rule 3, cost 100.00 of 400.00)|"
  })
}

const tax_by_cost = `{"lines": [{"starts_with": "Tax", "by_cost": true}]}`

test "a negative base gets no part"
    with Peers = december([
      monthly("c1", "vm-1", 200),
      monthly("c2", "vm-2", -50),
      monthly("c3", none, 30, "Tax"),
    ]) {
  with_services(() => expect_totals("ads 230.00, search -50.00, - 0.00", tax_by_cost))
}

test "a charge with no base to be divided by stays unassigned"
    with Peers = december([monthly("c2", "vm-2", -50), monthly("c3", none, 30, "Tax")]) {
  with_services(() => {
    expect_totals("search -50.00, - 30.00", tax_by_cost)
    expect saved_shares("unassigned.csv")
      == ["c3|2026-12-01|2027-01-01|30.00||the charge names no resource"]
  })
}

test "the largest bases divide the largest charge"
    with Peers = december([
      monthly("c1", "vm-1", 40_000_000_000_000_000),
      monthly("c2", "vm-2", 20_000_000_000_000_000),
      monthly("c3", none, 9_000_000_000_000_000, "Tax"),
    ]) {
  totals = "ads 46000000000000000.00, search 23000000000000000.00, - 0.00"
  with_services(() => expect_totals(totals, tax_by_cost))
}

// ## The breakdown

const breakdown_heading = "\u{feff}team,description,amount,currency,month,revision\r\n"

// Each row is given by its first three cells.
fn expect_breakdown(rows: [Str], policy: Str? = none) {
  with_services(() => {
    _ = run_to_the_end(policy)
    expect saved_rows("breakdown.csv").map(row => row.join(","))
      == rows.map(row => "{row},USD,2026-12,r1")
  })
}

test "the breakdown has a row for each of a team's descriptions, and no totals"
    with Peers = december([
      monthly("c1", "vm-1", 40, "Storage"),
      monthly("c2", "vm-1", 600, "Compute"),
      monthly("c3", "vm-1", 150, "Compute"),
      monthly("c4", "vm-2", 300, "Compute"),
    ]) {
  with_services(() => {
    expect run_command(command).exit_code == 0
    expect read_file("out/2026-12/run-1/breakdown.csv")
      == breakdown_heading
        + "ads,Compute,750.00,USD,2026-12,r1\r\n"
        + "ads,Storage,40.00,USD,2026-12,r1\r\n"
        + "search,Compute,300.00,USD,2026-12,r1\r\n"
  })
}

test "unassigned costs are broken down last, whatever their reasons"
    with Peers = december(
      [
        monthly("c1", "vm-3", 310, "Compute"),
        monthly("c2", "logs", 400, "Logging"),
        monthly("c3", none, 19, "Tax"),
        monthly("c4", "vm-9", 5, "Compute"),
      ],
      [("vm-3", [owned("search", 0, 240)]), ("logs", [used_by([("search", 3)], [("vm-9", 1)])])],
    ) {
  expect_breakdown([
    "search,Compute,100.00", "search,Logging,300.00", ",Compute,215.00", ",Logging,100.00",
    ",Tax,19.00",
  ])
}

test "the breakdown counts the shares that a policy gives"
    with Peers = december([
      monthly("c1", "vm-1", 600, "Compute"),
      monthly("c2", "vm-2", 300, "Compute"),
      monthly("c3", "vm-9", 100, "Compute"),
      monthly("c4", none, 190, "Tax"),
    ]) {
  expect_breakdown(
    ["ads,Compute,700.00", "ads,Tax,133.00", "search,Compute,300.00", "search,Tax,57.00"],
    with_fields(tax_by_cost, `"resources": [{"id": "vm-9", "teams": {"ads": 1}}]`),
  )
}

test "a missing description is the same as an empty one, and no others are alike"
    with Peers = december([
      monthly("c1", "vm-1", 1, "tax"),
      monthly("c2", "vm-1", 2, "Tax"),
      monthly("c3", "vm-1", 3),
      monthly("c4", "vm-1", 4, ""),
      monthly("c5", "vm-1", 5, "Égress"),
    ]) {
  expect_breakdown(["ads,,7.00", "ads,Tax,2.00", "ads,tax,1.00", "ads,Égress,5.00"])
}

test "credits count in the breakdown, and a row that comes to nothing stays"
    with Peers = december([
      monthly("c1", "vm-1", 20, "Compute"),
      monthly("c2", "vm-1", -20, "Compute"),
      monthly("c3", "vm-1", -5, "Refund"),
    ]) {
  expect_breakdown(["ads,Compute,0.00", "ads,Refund,-5.00"])
}

test "many small shares are added up before their row is rounded"
    with Peers = december(List.filled_by(300, at => monthly("c{at}", none, 0.01, "Fee"))) {
  expect_breakdown(
    ["ads,Fee,1.00", "data,Fee,1.00", "search,Fee,1.00"],
    `{"lines": [{"starts_with": "Fee", "teams": {"ads": 1, "data": 1, "search": 1}}]}`,
  )
}

test "a description in the breakdown can't run as a formula"
    with Peers = december([monthly("c1", "vm-1", 8, `=SUM(A1,"x")`)]) {
  with_services(() => {
    expect run_command(command).exit_code == 0
    expect saved_rows("breakdown.csv") == [["ads", `'=SUM(A1,"x")`, "8.00", "USD", "2026-12", "r1"]]
    expect saved_rows("team-ads.csv")[0][2] == `'=SUM(A1,"x")`
  })
}

test "the breakdown of a bill with no charges has just the column names" with Peers = december([]) {
  with_services(() => {
    expect run_command(command).exit_code == 0
    expect read_file("out/2026-12/run-1/breakdown.csv") == breakdown_heading
  })
}

// ## The command line

test "a wrong month or a missing setting exits with 2" {
  scenarios.run(main, autostart: false, () => {
    expect_failure(["MONTH"], exit_code: 2, arguments: command.replace("12", "13"))
    expect_failure(["BILLING_URL isn't set"], exit_code: 2)
  })
}
