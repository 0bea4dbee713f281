// Reading the bill's pages, and starting over after a reissue.
import json
import server/scenarios { Behavior, CommandResult, Peers, run_command, set_peer_behavior }
import /src/bill { Page }
import ./runs { command, expect_failure, with_services }
import ./services { OldCursor, machines, mixed_bill, mixed_charges }

with scenarios
with Peers = mixed_bill()

const first_summary = """
  Hosting bill for 2026-12, revision r1, in USD

   90.33  ads
   46.33  search
   40.84  (unassigned)
  177.50  (whole bill)

  Unassigned costs

  20.00  arn:db/../1 isn't in the inventory
  13.33  caught in a circle of rules: ci, logs
   7.50  the charge names no resource
   0.01  rounding

  The statements are in out/2026-12/run-1

  """

test "every page of the bill is divided among the teams" {
  with_services(() => {
    expect run_command(command) == CommandResult { stdout: first_summary }
  })
}

test "a reissue after any page starts the download over" {
  Peers.reissue_after_pages = [each(1, 2, 3)]
  Peers.old_cursor = each(OldCursor.all)
  with_services(() => {
    result = run_command(command)
    expect result.exit_code == 0 and result.stderr.count("starting over") == 1
    expect result.stdout.contains("revision r2, in USD\n\n 91.03  ads\n 46.63  search\n 39.84  (un")
  })
}

test "a page from a server that hasn't caught up with a reissue starts the download over" {
  Peers.revision = 2
  Peers.stale_page = each(0, 1, 2)
  with_services(() => {
    result = run_command(command)
    expect result.exit_code == 0 and result.stderr.count("starting over") == 1
    expect result.stdout.contains("revision r2, in USD\n\n 91.03  ads\n 46.63  search\n 39.84  (un")
  })
}

test "a cursor that's refused before the bill's description shows the reissue starts it over" {
  Peers.reissue_after_pages = [1]
  Peers.header_lag = 500ms
  with_services(() => {
    result = run_command(command)
    expect result.exit_code == 0 and result.stderr.count("starting over") == 1
    expect result.stdout.contains("revision r2, in USD\n\n 91.03  ads\n 46.63  search\n 39.84  (un")
  })
}

test "whenever and however a reissue shows, the run ends with one whole issue" {
  Peers.reissue_after_pages = [each(1, 2, 3)]
  Peers.old_cursor = each(OldCursor.all)
  Peers.header_lag = each(100ms, 1990ms)
  with_services(() => {
    result = run_command(command)
    expect result.exit_code == 0

    // The old issue is only right if the provider went on serving it to the end.
    if Peers.old_cursor is :serve_old_page or Peers.reissue_after_pages == [3] {
      expect result.stdout == first_summary
    } else {
      expect result.stdout.contains("r2, in USD\n\n 91.03  ads\n 46.63  search\n 39.84  (un")
    }
  })
}

test "a bill that's always being reissued is given up on" {
  Peers.reissue_after_pages = [1, 2, 3, 4, 5]
  with_services(() => {
    began = Clock.monotonic()
    expect_failure(["reissued during each of 5 downloads"])
    expect 4 * 2s <= Clock.monotonic() - began < 5 * 2s
  })
}

test "pages that loop, repeat, fall short or can't be read are refused" {
  (body, message) = each(
    (`{"revision":"r1","charges":[],"next":"1&+/0"}`, "its pages go round in a loop"),
    (`{"revision":"r1","charges":[]}`, "its lines add up to 0.00, but its total is 177.50"),
    (
      json.encode(Page { revision: "r1", charges: mixed_charges() + mixed_charges() }),
      "it lists the charge c1 twice",
    ),
    (`{"revision":"r2","charges":[]}`, "reissued during each of 5 downloads"),
    (`{"revision":"r1"}`, "charges"),
    ("<html>", "can't get the bill"),
  )
  with_services(() => {
    set_peer_behavior("billing", Behavior { path: "/bills/2026-12/charges", body })
    expect_failure([message])
  })
}

test "an empty cursor doesn't pass part of a bill off as the whole" with Peers = machines(2) {
  Peers.charges.truncate(1)
  Peers.last_next = ""
  with_services(() => expect_failure(["its lines add up to 1.00, but its total is 2.00"]))
}
