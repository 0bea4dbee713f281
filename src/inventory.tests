import random
import ./samples {
  child_of, expect_empty_as_missing, expect_null_as_missing, hour, inventory_of, owned, used_by,
}

fn recipients(history: List<Period>, at: Int) -> List<Recipient> {
  inventory_of([("vm", history)]).handoffs("vm", hour(at)).map(handoff => handoff.to)
}

test "the moment of a handover belongs to the new owner, whatever order the periods are in" {
  history: List<Period> = [owned("ads", 4), owned("search", 0, 4)]
  expect recipients(history, 3) == [:payer(:team("search"))]
  expect recipients(history, 4) == [:payer(:team("ads"))]
  expect recipients(history, 1_000_000) == [:payer(:team("ads"))]
}

test "usage comes before an owner, and an owner before a parent" {
  child = child_of("project")
  with_owner = Period { ..child, owner: "infra" }
  platform = Period { ..with_owner, usage: used_by([("ads", 2), ("idle", 0)], [("ci", 1)]).usage }
  expect recipients([child], 0) == [:resource("project")]
  expect recipients([with_owner], 0) == [:payer(:team("infra"))]
  expect recipients([platform], 0) == [:payer(:team("ads")), :resource("ci")]
}

test "a platform that nobody used stays with its owner" {
  idle = Period { ..used_by([("ads", 0)]), owner: "infra" }
  expect recipients([idle], 0) == [:payer(:team("infra"))]
}

test "no owner is guessed for a gap, an overlap or an unknown resource" {
  history: List<Period> = [owned("search", 2, 5), owned("ads", 4, 6)]
  expect recipients(history, each(1, 6)) == [:payer(:nobody(:no_owner("vm")))]
  expect recipients(history, 4) == [:payer(:nobody(:overlapping_records("vm")))]
  expect recipients([Period { start: hour(0) }], 0) == [:payer(:nobody(:no_owner("vm")))]
  expect Inventory {}.handoffs("vm", hour(0)) == stuck(:not_in_inventory("vm"))
}

test "a period touches a span unless it ends by its start or starts after its end" {
  periods = [owned("a", 0, 2), owned("a", 0, 3), owned("a", 5), owned("a", 6)]
  expect periods.map(period => period.touches(hour(2), hour(5))) == [false, true, true, false]
}

test "the next change is the nearest start or end" {
  inventory = inventory_of([("vm", [owned("ads", 7), owned("search", 2, 5)])])
  changes = [0, 2, 5, 7].map(after => inventory.next_change("vm", hour(after), hour(10)))
  expect changes == [hour(2), hour(5), hour(7), hour(10)]
}

test "a period can't end before it starts, or have negative usage" {
  period = `{"start":"2026-12-01T00:00:00Z","end":"2026-12-01T05:00:00Z","usage":{"teams":{"a":3}}}`
  expect json.decode<Period>(period) == used_by([("a", 3)], end: 5)
  expect json.try_decode<Period>(period.replace(":3", ":-3")) is none
  expect json.try_decode<Period>(period.replace(":3", `:3,"a":4`)) is none
  expect json.try_decode<Period>(period.replace("12-01T05", "11-01T05")) is none
}

test "any field of the inventory's that may be left out may be null" {
  usage = Usage { teams: Map.of_pairs([("ads", 1)]), resources: Map.of_pairs([("ci", 1)]) }
  period = Period { ..owned("infra", 0, 5), parent: "project", usage }
  expect_null_as_missing(usage)
  expect_null_as_missing(period)
}

test "any name or time of the inventory's that's empty reads as if it were left out" {
  expect_empty_as_missing(Period { ..owned("infra", 0, 5), parent: "project" })
}

test "a user's name can't be empty" {
  expect json.try_decode<Usage>(each(`{"teams":{"":1}}`, `{"resources":{"":0}}`)) is none
}

// These are Unicode's White_Space characters, and then some that only look like them.
const spaces = "\t\n\u{b}\u{c}\r \u{85}\u{a0}\u{1680}\u{2000}\u{2001}\u{2002}\u{2003}\u{2004}"
  + "\u{2005}\u{2006}\u{2007}\u{2008}\u{2009}\u{200a}\u{2028}\u{2029}\u{202f}\u{205f}\u{3000}"

const not_spaces = "\u{1c}\u{180e}\u{200b}\u{2060}\u{feff}"

test "a team's name counts as empty just if it's all white space, and an id never does" {
  char = each((spaces + not_spaces).char_list())
  (name, is_blank) = ("{char} ", spaces.char_list().has(char))
  start = json.object().put("start", hour(0))
  period = json.decode<Period>(start.put("owner", name).put("parent", name).finish())
  expect period.parent == name
    and if is_blank { period.owner is none } else { period.owner == name }

  users = "\{{json.quote(name)}:0}"
  expect (json.try_decode<Usage>("\{\"teams\":{users}}") is none) == is_blank
  expect json.try_decode<Usage>("\{\"resources\":{users}}") is not none
}

test "a period may end at any time that it may start at" {
  time = each("9999-12-31T23:59:59-05:00", "2026-12-01T00:00:00.1234567Z", "2026-12-01", " ")
  moment = json.try_decode<Moment>(json.quote(time))
  period = json.object().put("start", hour(0)).put("end", time).finish()
  expect json.try_decode<Period>(period) == moment.map(end => Period { start: hour(0), end })
}

// Headings and users may repeat, and what's under a heading may be a bare number, or nothing.
test "a usage is either refused, or every unit that's written in it counts" (seed: u64) {
  var rng = random.new(seed), fields = List<Text>(), written = 0
  headings = ["teams", "resources", "teams", "resources", "projects", "Teams", "team", "ads", ""]
  var seen = Set<Str>(), is_good = true
  for _ in 0..rng.below(4) {
    heading = headings[rng.below(headings.size)]
    (a, b, other) = (rng.below(50), rng.below(50), ["ci", "ci", "ads"][rng.below(3)])
    shapes: List<(Text, Int, Bool)> = [
      ("\{\"ads\":{a}}", a, true),
      ("\{\"ads\":{a},\"{other}\":{b}}", a + b, other != "ads"),
      ("\{}", 0, true),
      ("null", 0, true),
      ("{a}", a, false),
    ]
    (value, units, is_good_value) = shapes[rng.below(shapes.size)]
    fields.push("\"{heading}\":{value}")
    written += units
    if not (seen.add(heading) and heading is "teams" | "resources" and is_good_value) {
      is_good = false
    }
  }

  period = "\{\"start\":\"{hour(0)}\",\"usage\":\{{fields.join(",")}}}"
  usage = json.try_decode<Period>(period)?.usage
  if usage is some(kept) {
    expect kept.handoffs().sum(handoff => handoff.weight) == written
  }

  expect (usage is not none) == is_good
}
