// Runs the real main against the fake services, on a simulated network, disk and clock, and reads
// back what it saved. The tests beside this file use it, and each file has one subject.
import csv
import server/scenarios { peer_address, read_file, run_command, write_file }
import /src/main

pub const command = "2026-12 --out out"
pub const policy_command = "{command} --policy policy.json"

pub fn with_services(scene: fn()) {
  variables: [Str] = [
    "BILLING_URL={peer_address("billing")}",
    "BILLING_TOKEN=billing-token",
    "INVENTORY_URL={peer_address("inventory")}",
    "INVENTORY_TOKEN=inventory-token",
  ]
  scenarios.run(main.main, autostart: false, settings: variables, scene)
}

// Returns the summary.
pub fn run_to_the_end(policy: Str? = none, stderr: Str = "") -> Text {
  if policy is some(source) { write_file("policy.json", source) }
  result = run_command(if policy is none { command } else { policy_command })
  expect result.stderr == stderr and result.exit_code == 0
  result.stdout
}

pub fn expect_totals(totals: Str, policy: Str? = none, stderr: Str = "") {
  _ = run_to_the_end(policy, stderr)
  expect saved_totals() == totals
}

// The run has to save nothing, and its message has to have all of these words.
pub fn expect_failure(words: [Str], exit_code: Int = 1, arguments: Str = command) {
  result = run_command(arguments)
  for word in words { expect result.stderr.contains(word) }
  expect result.exit_code == exit_code and result.stdout == ""
  expect files_of_run(1).is_empty()
}

pub fn files_of_run(number: Int) -> List<Text> {
  names: List<Text> = [
    "totals.csv", "team-ads.csv", "team-search.csv", "unassigned.csv", "breakdown.csv",
    "policy.json",
  ]
  names.filter_map(name => read_file("out/2026-12/run-{number}/{name}"))
}

// Returns the rows after the heading, from one of the first run's files.
pub fn saved_rows(name: Str) -> List<List<Text>> {
  csv.rows(read_file("out/2026-12/run-1/{name}") else panic("{name} was saved"), ',')[1..]
}

// The unassigned total has "-" for its team, as in "ads 30.00, - 10.00".
pub fn saved_totals() -> Text {
  saved_rows("totals.csv")
    .map(row => "{if row[0].is_empty() { "-" } else { row[0] }} {row[1]}")
    .join(", ")
}
