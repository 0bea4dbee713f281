// What the inventory is asked, and which of its answers are used.
import random
import server/scenarios {
  Behavior, FakeResponse, Peers, checkpoint, run_command, set_peer, set_peer_behavior, write_file,
}
import /src/samples { charge, child_of, inventory_of, owned }
import ./runs {
  command, expect_failure, expect_totals, files_of_run, policy_command, with_services,
}
import ./services {
  Services, current_period, gaps_go_to_search, machines, mixed_bill, one_resource, owned_by_ads,
}

with scenarios
with Peers = mixed_bill()

test "each resource is looked up once, and so are the parents and users that the bill doesn't name" {
  with_services(() => {
    expect run_command(command).exit_code == 0
    expect Peers.looked_up == ["vm", "disk", "logs", "arn:db/../1", "project", "ci"]
  })
}

test "the earliest and the latest charge keep their owners, wherever they are in the bill" {
  lines = [
    charge("early", "vm", 1, -30, -20),
    charge("middle", "vm", 2),
    charge("late", "vm", 4, 50, 50),
  ]
  order = each([0, 1, 2], [0, 2, 1], [1, 0, 2], [1, 2, 0], [2, 0, 1], [2, 1, 0])
  known = inventory_of([
    ("vm", [child_of("project", -30, -20), owned("b", -20, 50), owned("c", 50)]),
    ("project", [owned("a", -40, -20)]),
  ])
  with Peers = Services(order.map(at => lines[at]), known) {
    with_services(() => {
      expect run_command(command).stdout.contains("1.00  a\n2.00  b\n4.00  c\n0.00  (unassigned)")
    })
  }
}

test "a bill with no lines needs no lookup" with Peers = Services([]) {
  with_services(() => {
    expect run_command(command).stdout.contains("\n\n0.00  (unassigned)\n0.00  (whole bill)\n")
    expect Peers.looked_up.is_empty()
  })
}

test "many resources are looked up a hundred at a time, and none is left out" {
  count = each(100, 101, 201)
  with Peers = machines(count) {
    // Each machine has a parent of its own, so that both rounds of lookups have this many ids.
    for at in 0..count {
      Peers.set_history("vm-{at}", [current_period("\"parent\":\"project-{at}\"")])
      Peers.set_history("project-{at}", [owned_by_ads()])
    }

    with_services(() => {
      since = checkpoint()
      expect run_command(command).stdout.contains("{count}.00  ads\n  0.00  (unassigned)")
      expect Peers.looked_up.sorted() == Peers.resources.keys().sorted()
      expect since.outgoing_calls("POST /resources/lookup").size == 2 * count.ceil_div(100)
    })
  }
}

test "an inventory that fails isn't taken to say that nobody owns anything" {
  with_services(() => {
    set_peer("inventory", :status(each(404, 403, 503)))
    expect_failure(["can't read the inventory"])
  })
}

test "an inventory's answer is refused unless it fits the question" {
  (body, message) = each(
    (`{"resources":[{"id":"other","history":[]}]}`, "without being asked"),
    (`{"resources":[{"id":"vm","history":[]},{"id":"vm","history":[]}]}`, "twice"),
    (`{}`, "resources"),
  )
  with_services(() => {
    set_peer_behavior("inventory", Behavior { body })
    expect_failure([message])
  })
}

// ## Incomplete answers

// Unless it's given that answer, vm-1 belongs to project-7.
fn answering(id: Str, status: Int, body: Str) -> Services {
  var services = one_resource("vm-1", [current_period(`"parent":"project-7"`)])
  services.answers[id] = FakeResponse { status, body }
  services
}

test "an answer that's marked as incomplete is refused, and the mark is named" {
  (status, body, mark) = each(
    (200, `{"resources": [], "errors": [{"id": "vm-1", "error": "timeout"}]}`, "errors"),
    (200, `{"resources": [], "next": "abc"}`, "next"),
    (206, `{"resources": []}`, "206"),
    (200, `{"resources": [], "errors": null, "errors": null}`, "errors"),
    (200, `{"resources": [{"id": "vm-1", "history": []}], "next": false}`, "next"),
  )
  with Peers = answering(each("vm-1", "project-7"), status, body) {
    with_services(() => {
      write_file("policy.json", gaps_go_to_search)
      expect_failure([mark], arguments: each(policy_command, command))
    })
  }
}

test "an empty mark doesn't make an answer incomplete, and nor does leaving a resource out" {
  record = `{"id": "vm-1", "history": [{"start": "2026-12-01T00:00:00Z", "owner": "ads"}]}`
  (body, team) = each(
    (`{"resources": [` + record + `], "errors": [], "next": null, "took_ms": 3}`, "ads"),
    (`{"resources": []}`, "search"),
  )
  with Peers = answering("vm-1", 200, body) {
    with_services(() => expect_totals("{team} 310.00, - 0.00", gaps_go_to_search))
  }
}

const empty_values: List<Text> = ["null", `""`, "[]", "[ \n]", "\{}", "\{\t}"]

const other_values: List<Text> = [
  `" "`,
  `"null"`,
  `"[]"`,
  "0",
  "false",
  "1e999",
  "[null]",
  "[[]]",
  `{"":null}`,
  "{"[".repeat(200)}{"]".repeat(200)}",
]

test "an answer is used just if nothing marks it as incomplete, whatever else it has" (seed: u64) {
  set_time_limit(120s)
  var rng = random.new(seed), fields = List<Text>(), marks = List<Text>()
  status = [200, 200, 200, 200, 201, 202, 203, 204, 206, 207, 226, 304][rng.below(12)]
  if status != 200 { marks.push("{status}") }
  for (written, name) in [("errors", "errors"), (`n\u0065xt`, "next"), ("Next", ""), ("more", "")] {
    if rng.below(3) == 0 { continue }
    is_empty = rng.below(3) > 0
    values = if is_empty { empty_values } else { other_values }
    fields.push("\"{written}\": {values[rng.below(values.size)]}")
    if not is_empty and not name.is_empty() { marks.push(name) }
  }

  // The mark has to be named even if the rest of such an answer makes no sense.
  lists = ["[]", "null", `[{"id": 7}]`]
  fields.push("\"resources\": {lists[if marks.is_empty() { 0 } else { rng.below(3) }]}")
  rng.shuffle(edit fields)
  id = ["vm-1", "project-7"][rng.below(2)]
  with Peers = answering(id, status, "\{{fields.join(" , ")}\n}") {
    with_services(() => {
      result = run_command(command)
      if marks.is_empty() {
        expect result.exit_code == 0 and result.stdout.contains("{id} isn't in the inventory")
      } else {
        expect result.exit_code == 1 and files_of_run(1).is_empty()
        expect marks.any(mark => result.stderr.contains(mark))
      }
    })
  }
}
