// What's tried again, and for how long.
import random
import server/scenarios {
  Behavior, FakeResponse, Peers, checkpoint, set_peer, set_peer_behavior, start_command,
}
import ./runs { command, expect_failure, expect_totals, files_of_run, with_services }
import ./services { RateLimit, machines, mixed_bill, one_resource, owned_by_ads }

with scenarios
with Peers = mixed_bill()

// ## Faults

test "a provider that's down is tried five times, and one that refuses only once" {
  (status, tries) = each((503, 5), (500, 5), (502, 5), (504, 5), (429, 5), (401, 1), (404, 1))
  with_services(() => {
    set_peer("billing", :status(status))
    since = checkpoint()
    expect_failure(["{status}"])
    expect since.outgoing_calls("GET /bills").size == tries
  })
}

test "a lookup is tried five times too, although it's a POST" {
  with_services(() => {
    set_peer_behavior("inventory", Behavior { response: :status(each(500, 502, 503, 504)) })
    since = checkpoint()
    expect_failure(["can't read the inventory"])
    expect since.outgoing_calls("POST /resources/lookup").size == 5
  })
}

test "a slow answer is waited for, up to a minute" {
  (delay, exit_code) = each((59s, 0), (61s, 1))
  with_services(() => {
    set_peer_behavior("inventory", Behavior { body: `{"resources":[]}`, delay })
    expect start_command(command).wait_for_exit(10m) == exit_code
  })
}

test "a fault that asks for an hour's wait isn't a rate limit, and fails the run at once" {
  with_services(() => {
    headers: List<(Text, Text)> = [("retry-after", "3600")]
    set_peer_behavior("inventory", Behavior { response: :status(500), headers })
    expect start_command(command).wait_for_exit(1s) == 1
  })
}

// ## Rate limits

test "with no limit, four lookups go at once" with Peers = machines(1200) {
  with_services(() => {
    set_peer_behavior("inventory", Behavior { body: `{"resources":[]}`, delay: 10s })
    expect start_command(command).wait_for_exit(31s) == 0
  })
}

test "the provider's refusals count among a page's five tries"
    with Peers = one_resource("vm-1", [owned_by_ads()]) {
  refusals = each(4, 5)
  refusal = FakeResponse { status: 429, headers: [("retry-after", "1")] }
  Peers.page_errors = List.filled(refusals, refusal)
  with_services(() => {
    since = checkpoint()
    if refusals == 4 { expect_totals("ads 310.00, - 0.00") } else { expect_failure(["429"]) }
    expect since.outgoing_calls("GET /bills/2026-12/charges").size == 5
  })
}

// The first refusal is of a lookup that isn't yet going alone.
test "a lookup that's alone is given up on after five refusals in a row that name no wait"
    with Peers = one_resource("vm-1", [owned_by_ads()]) {
  (statuses, is_answered, lookups) = each(
    (List.filled(5, 429), true, 6),
    (List.filled(100, 429), false, 6),
    (List.filled(4, 429) + [500] + List.filled(4, 429), true, 10),
  )
  Peers.lookup_errors = statuses.map(status => FakeResponse { status })
  with_services(() => {
    since = checkpoint()
    if is_answered { expect_totals("ads 310.00, - 0.00") } else { expect_failure(["429"]) }
    expect since.outgoing_calls("POST /resources/lookup").size == lookups
  })
}

fn expect_same_files_under(limit: RateLimit, machine_count: Size) {
  with Peers = machines(machine_count) {
    with_services(() => {
      expect_totals("ads {machine_count}.00, - 0.00")
      Peers.limit = limit
      process = start_command(command)
      expect process.wait_for_exit(1000h) == 0 and process.stderr() == ""
      expect files_of_run(2) == files_of_run(1)
    })
  }
}

test "a rate limit changes only how long a run takes" {
  set_time_limit(120s)
  (count, gap) = each((3000, 200ms), (1000, 1s))
  expect_same_files_under(RateLimit { gap }, count)
}

test "a run gets through any rate limit that a lone caller would, by waiting as told" (seed: u64) {
  set_time_limit(120s)
  var rng = random.new(seed)
  retry_after = [1, 1, 2, 30, 3600][rng.below(5)]
  counts_refused = rng.below(2) == 0

  // If a refused call doesn't count, the limit may ask for too short a wait, again and again.
  gaps = [200ms, 1s * retry_after, if counts_refused { 900ms } else { 30s }]
  limit = RateLimit {
    gap: gaps[rng.below(gaps.size)],
    status: [429, 429, 503, 507][rng.below(4)],
    retry_after,
    counts_refused,
    is_flaky: rng.below(4) == 0,
  }

  expect_same_files_under(limit, machine_count: 1 + 100 * rng.below(7))
}

test "a fault between two long runs of refusals doesn't fail the run" {
  expect_same_files_under(RateLimit { gap: 30s, is_flaky: true }, machine_count: 101)
}

test "an inventory that refuses every call fails the run within a minute"
    with Peers = machines(each(1, 1000)) {
  status = each(429, 503)
  headers: List<(Text, Text)> = each([("retry-after", "1")], [("retry-after", "0")], [])
  with_services(() => {
    set_peer_behavior("inventory", Behavior { response: :status(status), headers })
    process = start_command(command)
    expect process.wait_for_exit(58s) == 1 and process.stderr().contains("{status}")
    expect files_of_run(1).is_empty()
  })
}
