// Bad periods outside the bill's time, and the warnings about them.
import json
import random
import time
import server/scenarios { Peers, run_command, start_command, write_file }
import /src/bill { Charge, Name }
import /src/samples { hour }
import ./runs {
  command, expect_failure, expect_totals, files_of_run, policy_command, with_services,
}
import ./services {
  Services, current_period, gaps_go_to_search, machines, mixed_bill, monthly, one_resource,
  owned_by_ads, sent_charge, sent_period, usage_by_projects,
}

with scenarios
with Peers = mixed_bill()

fn warning(id: Str, start: Str, end: Str) -> Text {
  warning_at(id, "{start}T00:00:00Z", "{end}T00:00:00Z")
}

fn warning_at(id: Str, start: Str, end: Str) -> Text {
  "hosting-bill: warning: skipped a period of {id} that ends before it starts: "
    + "from {start} to {end}\n"
}

test "bad periods from before the bill are skipped" with Peers = machines(300) {
  Peers.set_history("vm-217", [
    owned_by_ads(),
    sent_period("2025-11-21", "2025-11-20"),
    sent_period("2025-10-01", "2025-11-01", `"usage":{"teams":{"ads":-1}}`),
  ])
  stderr = warning("vm-217", "2025-11-21", "2025-11-20")
  with_services(() => expect_totals("ads 300.00, - 0.00", stderr: stderr))
}

test "a period that starts as the bill ends doesn't bring in its parent's bad record"
    with Peers = machines(300) {
  next_month = sent_period("2027-01-01", none, `"parent":"broken"`)
  Peers.set_history("vm-217", [owned_by_ads(), next_month])
  Peers.set_history("broken", [`{"start":"soon"}`])
  with_services(() => expect_totals("ads 300.00, - 0.00"))
}

const period_faults: List<Text> = [
  `"owner":7`,
  `"parent":["project"]`,
  `"owner":"ads","owner":"search"`,
  `"usage":""`,
  `"usage":{"teams":{"ads":1},"projects":{"p7":9}}`,
  `"usage":{"teams":{"ads":-1}}`,
  `"usage":{"teams":{"ads":1,"ads":2}}`,
  `"usage":{"resources":{"":1}}`,
  `"usage":{"resources":{"broken":1e999}}`,
  "\"usage\":{"[".repeat(200)}{"]".repeat(200)}",
]

// These are few and close, so that times often tie, or miss by a microsecond.
fn close_times() -> List<Moment> {
  [hour(-5), hour(0) - 1us, hour(0), hour(0) + 1us, hour(5) - 1us, hour(5), hour(5) + 1us, hour(9)]
}

// The rules of README.md, asked of one moment at a time.
fn is_in_bills_time(charges: [Charge], at: Moment) -> Bool {
  charges.any(line => line.start <= at)
    and charges.any(line => at < line.end or (line.start == at and line.end == at))
}

fn is_between(start: Moment, end: Moment?, at: Moment) -> Bool {
  if end is some(other) { start <= at < other or other <= at < start } else { start <= at }
}

test "a period stops the run if it's bad and in the bill's time, and outside it changes nothing" (
  seed: u64,
) {
  set_time_limit(120s)
  var rng = random.new(seed)
  times = close_times()
  charges = List.filled_by(1 + rng.below(3), at => {
    (a, b) = (times[2 + rng.below(4)], times[2 + rng.below(4)])
    resource: Name? = if at < 2 { "vm" } else { none }
    Charge { id: "c{at}", resource, start: min(a, b), end: max(a, b), amount: 1 }
  })

  start = times[rng.below(times.size)]
  end = times.get(rng.below(times.size + 1))
  is_inside = times.any(at => is_in_bills_time(charges, at) and is_between(start, end, at))

  // Its times may be its only fault. If it's outside it may be good, and still mustn't be followed.
  var fields = period_faults[rng.below(period_faults.size)]
  is_outside = not is_inside and not is_in_bills_time(charges, start)
  if (is_outside or start > (end else start)) and rng.below(2) == 0 { fields = `"parent":"broken"` }

  written_end = end.map(moment => json.encode(moment)) else [`""`, "null"][rng.below(2)]
  period = "\{{fields},\"start\":{json.encode(start)},\"end\":{written_end}}"
  var histories: List<(Text, List<Text>)> = [
    ("vm", [sent_period("2026-01-01", none, `"parent":"project"`)]),
    ("project", [owned_by_ads()]),
    ("broken", ["null"]),
  ]
  odd = rng.below(2)
  with Peers = Services(charges) {
    for (id, periods) in histories { Peers.set_history(id, periods) }
    histories[odd].1.insert(rng.below(2), period)
    with_services(() => {
      expect run_command(command).exit_code == 0
      Peers.set_history(histories[odd].0, histories[odd].1)
      result = run_command(command)
      if is_inside {
        expect result.exit_code == 1 and result.stderr.contains(" of {histories[odd].0} ")
        expect files_of_run(2).is_empty()
      } else {
        expect files_of_run(2) == files_of_run(1)
        expect result.stderr
          == if end is some(earlier) and earlier < start {
            warning_at(
              histories[odd].0,
              "{time.Timestamp.of(start)}",
              "{time.Timestamp.of(earlier)}",
            )
          } else {
            ""
          }
      }
    })
  }
}

fn projects_in_other_months() -> List<Text> {
  [
    sent_period("2026-11-01", "2026-12-01", usage_by_projects),
    sent_period(
      "2026-12-01",
      "2027-01-01",
      `"usage":{"teams":{"ads":10,"search":30}},"cost_center":"x"`,
    ),
    sent_period("2027-01-01", none, usage_by_projects),
  ]
}

test "an unknown heading in another month is skipped, and so is an unknown field beside usage"
    with Peers = one_resource("logs", projects_in_other_months()) {
  with_services(() => expect_totals("ads 77.50, search 232.50, - 0.00"))
}

test "a one-time charge at the bill's end makes the next month's heading matter"
    with Peers = one_resource("logs", projects_in_other_months()) {
  Peers.charges.push(sent_charge("c2", "logs", 5, `"start":"2027-01-01T00:00:00Z"`))
  Peers.total += 5
  with_services(() => expect_failure(["logs", "projects"]))
}

test "a blank team in another month's usage is skipped"
    with Peers = one_resource("vm-1", [
      sent_period("2026-10-01", "2026-11-01", `"usage":{"teams":{" ":1,"ads":1}}`),
      current_period(`"owner":"ads"`),
    ]) {
  with_services(() => expect_totals("ads 310.00, - 0.00"))
}

// ## Periods that end before they start

test "a skipped period that ends before it starts gets a warning, and changes nothing else" {
  end = each("2026-01-15", "0001-01-01")
  var periods: List<Text> = [sent_period("2026-06-01", end, `"owner":"ads"`)]
  if each(false, true) { periods.push(sent_period("2025-11-21", "2025-11-20")) }
  (arguments, totals) = each(
    (policy_command, "310.00  search\n  0.00  (unassigned)"),
    (command, "\n\n310.00  (unassigned)"),
  )
  with Peers = one_resource("vm-1", periods) {
    with_services(() => {
      write_file("policy.json", gaps_go_to_search)
      result = run_command(arguments)
      expect result.stderr == warning("vm-1", "2026-06-01", end)
      expect result.exit_code == 0 and result.stdout.contains(totals)

      Peers.set_history("vm-1", [])
      expect run_command(arguments).stdout == result.stdout.replace("run-1", "run-2")
      expect files_of_run(2) == files_of_run(1)
    })
  }
}

test "a run warns if it saves its statements, even with no summary, and not otherwise"
    with Peers = one_resource("vm-1", [sent_period("2026-06-01", "2026-01-15")]) {
  with_services(() => {
    write_file("taken", "")
    unsaved = run_command("2026-12 --out taken")
    expect unsaved.exit_code == 3 and not unsaved.stderr.contains("warning")

    process = start_command(command)
    process.close_output()
    expect process.wait_for_exit(1m) == 4
    expect process.stderr().starts_with(warning("vm-1", "2026-06-01", "2026-01-15"))
  })
}

// The resources are looked up one after another, through their parents, in any order of their ids.
test "each resource's first backward period is warned of, in order of id, and no other" (
  seed: u64,
) {
  set_time_limit(120s)
  var rng = random.new(seed), ids: List<Text> = ["vm-1", "vm-10", "Z", "a"]
  rng.shuffle(edit ids)
  dates = ["0001-01-01", "2025-11-20", "2026-06-01", "2026-12-01"]
  var histories = List<(Text, List<Text>)>(), warnings = Map<Text, Text>()
  for at, id in ids {
    var periods = List<Text>()
    for _ in 0..rng.below(4) {
      (start, end) = (dates[rng.below(dates.size)], dates[rng.below(dates.size)])
      fields = [`"owner":"search"`, `"owner":7`, usage_by_projects][rng.below(3)]
      periods.push(sent_period(start, end, fields))
      if end < start and not warnings.has(id) { warnings[id] = warning(id, start, end) }
    }

    fields = if ids.get(at + 1) is some(next) { "\"parent\":\"{next}\"" } else { `"owner":"ads"` }
    periods.insert(rng.below(periods.size + 1), current_period(fields))
    histories.push((id, periods))
  }

  with Peers = Services([monthly("c1", ids[0], 310)]) {
    for (id, periods) in histories { Peers.set_history(id, periods) }
    with_services(() => {
      result = run_command(command)
      expect result.stderr == ids.sorted().filter_map(id => copy try warnings.get(id)).join("")
      expect result.exit_code == 0 and result.stdout.contains("310.00  ads")
    })
  }
}

test "a user that no money reaches still gets a warning, in UTC, or stops the run" {
  usage = `"usage":{"teams":{"ads":1},"resources":{"ci":0}}`
  with Peers = one_resource("logs", [current_period(usage)]) {
    with_services(() => {
      Peers.set_history("ci", [current_period(`"owner":7`)])
      expect_failure([" of ci ", "owner"])

      Peers.set_history("ci", [
        `{"start":"2026-06-01T02:00:00+02:00","end":"2026-01-15T00:00:00Z"}`,
      ])
      expect_totals("ads 310.00, - 0.00", stderr: warning("ci", "2026-06-01", "2026-01-15"))
    })
  }
}
