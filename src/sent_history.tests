import random
import ./samples { expect_empty_as_missing, expect_null_as_missing, hour, inventory_of, used_by }

fn period_in(text: Str) -> Period? { (try json.try_decode<SentPeriod>(text)).period() }
fn usage_in(text: Str) -> Usage? { json.try_decode<SentUsage>(text)?.usage }

const full_period = `{"start":"2026-12-01T00:00:00Z","end":"2026-12-01T05:00:00Z","owner":"infra",`
  + `"parent":"project","usage":{"teams":{"ads":1},"resources":{"ci":1}}}`

test "a resource's id can't be null or empty, nor its history null" {
  resource = `{"id":"logs","history":[` + full_period + "]}"
  expect_null_as_missing(resource, text => json.try_decode<SentResource>(text))
  expect_empty_as_missing(resource, text => json.try_decode<SentResource>(text))
  expect json.try_decode<SentResource>(each(`{"id":"logs"}`, `{"history":[]}`)) is none
}

test "a period whose times can't be read is refused, however old it may be" {
  sent = each(
    `null`,
    `{"end":"2025-11-20T00:00:00Z"}`,
    `{"start":"","end":"2025-11-20T00:00:00Z"}`,
    `{"start":"2027-02-01T00:00:00Z","end":"never"}`,
    `{"start":"2027-02-01T00:00:00Z","start":"2027-02-02T00:00:00Z"}`,
  )
  time = Span { first: hour(0), last: hour(9) }
  expect SentResource { id: "vm", history: [json.decode<RawJson>(sent)] }.read(time) fails
}

test "a period can't end before it starts, or have negative usage" {
  period = `{"start":"2026-12-01T00:00:00Z","end":"2026-12-01T05:00:00Z","usage":{"teams":{"a":3}}}`
  expect period_in(period) == used_by([("a", 3)], end: 5)
  expect period_in(period.replace(":3", ":-3")) is none
  expect period_in(period.replace(":3", `:3,"a":4`)) is none
  expect period_in(period.replace("12-01T05", "11-01T05")) is none
}

test "any field of the inventory's that may be left out may be null" {
  expect_null_as_missing(`{"teams":{"ads":1},"resources":{"ci":1}}`, usage_in)
  expect_null_as_missing(full_period, period_in)
}

test "any name or time of the inventory's that's empty reads as if it were left out" {
  expect_empty_as_missing(full_period, period_in)
}

test "a user's name can't be empty" {
  expect usage_in(each(`{"teams":{"":1}}`, `{"resources":{"":0}}`)) is none
}

// These are Unicode's White_Space characters, and then some that only look like them.
const spaces = "\t\n\u{b}\u{c}\r \u{85}\u{a0}\u{1680}\u{2000}\u{2001}\u{2002}\u{2003}\u{2004}"
  + "\u{2005}\u{2006}\u{2007}\u{2008}\u{2009}\u{200a}\u{2028}\u{2029}\u{202f}\u{205f}\u{3000}"

const not_spaces = "\u{1c}\u{180e}\u{200b}\u{2060}\u{feff}"

test "a team's name counts as empty just if it's all white space, and an id never does" {
  char = each((spaces + not_spaces).char_list())
  (name, is_blank) = ("{char} ", spaces.char_list().has(char))
  start = json.object().put("start", hour(0))
  period = period_in(start.put("owner", name).put("parent", name).finish()) else panic("it's good")
  expect period.parent == name
    and if is_blank { period.owner is none } else { period.owner == name }

  users = "\{{json.quote(name)}:0}"
  expect (usage_in("\{\"teams\":{users}}") is none) == is_blank
  expect usage_in("\{\"resources\":{users}}") is not none
}

test "a period may end at any time that it may start at" {
  time = each("9999-12-31T23:59:59-05:00", "2026-12-01T00:00:00.1234567Z", "2026-12-01", " ")
  moment = json.try_decode<Moment>(json.quote(time))
  period = json.object().put("start", hour(0)).put("end", time).finish()
  expect period_in(period) == moment.map(end => Period { start: hour(0), end })
}

// Headings and users may repeat, and what's under a heading may be a bare number, or nothing.
test "a usage is either refused, or every unit that's written in it counts" (seed: u64) {
  var rng = random.new(seed), fields = List<Text>(), written = 0
  headings = ["teams", "resources", "teams", "resources", "projects", "Teams", "team", "ads", ""]
  var seen = Set<Str>(), is_good = true
  for _ in 0..rng.below(4) {
    heading = headings[rng.below(headings.size)]
    (a, b, other) = (rng.below(50), rng.below(50), ["ci", "ci", "ads"][rng.below(3)])
    shapes: List<(Text, Int, Bool)> = [
      ("\{\"ads\":{a}}", a, true),
      ("\{\"ads\":{a},\"{other}\":{b}}", a + b, other != "ads"),
      ("\{}", 0, true),
      ("null", 0, true),
      ("{a}", a, false),
    ]
    (value, units, is_good_value) = shapes[rng.below(shapes.size)]
    fields.push("\"{heading}\":{value}")
    written += units
    if not (seen.add(heading) and heading is "teams" | "resources" and is_good_value) {
      is_good = false
    }
  }

  period = "\{\"start\":\"{hour(0)}\",\"usage\":\{{fields.join(",")}}}"
  usage = period_in(period)?.usage
  if usage is some(kept) {
    platform = inventory_of([("vm", [Period { start: hour(0), usage: kept }])])
    users = platform.handoffs("vm", hour(0)).filter(handoff => handoff.basis is :usage)
    expect users.sum(handoff => handoff.weight) == written
  }

  expect (usage is not none) == is_good
}
