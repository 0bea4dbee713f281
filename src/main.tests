// These tests run the real main against fake services, on a simulated network, disk and clock.
import json
import server/scenarios {
  Behavior, CommandResult, FakeResponse, PeerRequest, Peers, checkpoint, peer_address, run_command,
  set_peer, set_peer_behavior,
}
import ./bill { Charge, Header, Page }
import ./money { Money }
import ./samples { charge }

with scenarios

// ## The fake services

// What a provider may do with a cursor from an earlier revision.
type OldCursor = serve_new_page | serve_old_page | refuse

shared type Services {
  revision: Int = 1,
  pages_served: Int = 0,
  reissue_after_pages: List<Int> = [],
  old_cursor: OldCursor = :refuse,
}

// The revisions have the same ids and total, so only their names give a mix of them away.
fn charges_in(revision: Int) -> List<Charge> {
  moved = Money(revision - 1)
  [
    charge("c1", "vm", Money(100) + moved),
    charge("c2", "disk", 10),
    charge("c3", "logs", 40),
    charge("c4", none, 7.5),
    charge("c5", "arn:db/../1", Money(20) - moved),
  ]
}

fn Services.header(self) -> FakeResponse {
  header = Header { revision: "r{@revision}", currency: "USD", total: 177.5 }
  FakeResponse { body: json.encode(header) }
}

// A cursor is a revision and a position, with characters between them that a URL has to escape.
fn Services.page(edit self, cursor: Str) -> FakeResponse {
  [some(asked), some(first)] = cursor.split_text("&+/").map(part => part.to_int())
    else return FakeResponse { status: 400 }
  if asked != @revision and @old_cursor is :refuse { return FakeResponse { status: 410 } }

  revision = if @old_cursor is :serve_old_page { asked } else { @revision }
  charges = charges_in(revision)
  var page = Page { revision: "r{revision}", charges: charges[first..].first_items(2) }
  if first + 2 < charges.size { page.next = "{revision}&+/{first + 2}" }

  @pages_served += 1
  if @reissue_after_pages.has(@pages_served) { @revision += 1 }
  FakeResponse { body: json.encode(page) }
}

Services is Peers {
  fn respond(edit self, request: PeerRequest) -> FakeResponse {
    // Each service gets its own token, and never the other's.
    expect request.header("authorization") == "Bearer {request.peer}-token"

    match request.route {
      ["GET", "bills", "2026-12"] => @header()
      ["GET", "bills", "2026-12", "charges"] => {
        @page(request.query.get("cursor") else "{@revision}&+/0")
      }
      else => FakeResponse { status: 404 }
    }
  }
}

with Peers = Services {}

// ## Running the tool

const command = "2026-12"

fn with_services(scene: fn()) {
  variables: [Str] = ["BILLING_URL={peer_address("billing")}", "BILLING_TOKEN=billing-token"]
  scenarios.run(main, autostart: false, settings: variables, scene)
}

fn expect_failure(exit_code: Int, message: Str, arguments: Str = command) {
  result = run_command(arguments)
  expect result.stderr.contains(message)
  expect result.exit_code == exit_code and result.stdout == ""
}

// ## The bill

test "every page of the bill is downloaded" {
  with_services(() => {
    expect run_command(command) == CommandResult { stdout: "5 lines, 177.50\n" }
  })
}

test "a reissue after any page starts the download over"
    with Peers = Services {
      reissue_after_pages: [each(1, 2, 3)],
      old_cursor: each(OldCursor.all),
    } {
  with_services(() => {
    result = run_command(command)
    expect result.exit_code == 0 and result.stderr.count("starting over") == 1
  })
}

test "a bill that's always being reissued is given up on"
    with Peers = Services { reissue_after_pages: [1, 2, 3, 4, 5] } {
  with_services(() => expect_failure(1, "reissued during each of 5 downloads"))
}

test "pages that loop, fall short or can't be read are refused" {
  (body, message) = each(
    (`{"revision":"r1","charges":[],"next":"1&+/0"}`, "its pages go round in a loop"),
    (`{"revision":"r1","charges":[]}`, "its lines add up to 0.00, but its total is 177.50"),
    (`{"revision":"r1"}`, "charges"),
    ("<html>", "can't get the bill"),
  )
  with_services(() => {
    set_peer_behavior("billing", Behavior { path: "/bills/2026-12/charges", body })
    expect_failure(1, message)
  })
}

test "a provider that's down is tried five times, and one that refuses only once" {
  (status, tries) = each((503, 5), (500, 5), (401, 1), (404, 1))
  with_services(() => {
    set_peer("billing", :status(status))
    since = checkpoint()
    expect_failure(1, "{status}")
    expect since.outgoing_calls("GET /bills").size == tries
  })
}

// ## The command line

test "a wrong month or a missing setting exits with 2" {
  scenarios.run(main, autostart: false, () => {
    expect_failure(2, "MONTH", command.replace("12", "13"))
    expect_failure(2, "BILLING_URL isn't set")
  })
}
