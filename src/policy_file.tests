import random
import ./samples { hour }

fn refusal(source: Str) -> Text {
  _ = parse(source) catch e { return "{e}" }
  "it's good"
}

// The rule is the second of its list.
fn line_refusal(rule: Str) -> Text {
  refusal(`{"lines": [{"starts_with": "A", "by_cost": true}, ` + rule + "]}")
}

fn resource_refusal(rule: Str) -> Text {
  refusal(`{"resources": [{"id": "vm-1", "teams": {"ads": 1}}, ` + rule + "]}")
}

test "both kinds of rule are read, in order" {
  given = parse("""
    \{"resources": [\{"id": "vm-9", "start": "2026-12-01T05:00:00+02:00", "teams": \{"ads": 1}}],
     "lines": [
      \{"starts_with": "Support", "teams": \{"ads": 1, "search": 3}},
      \{"starts_with": "", "by_cost": true}]}
    """)
  expect given.resources
    == [ResourceRule { id: "vm-9", start: hour(3), teams: Map.of_pairs([("ads", 1)]) }]
  expect given.lines == [
    LineRule { starts_with: "Support", split: :teams(Map.of_pairs([("ads", 1), ("search", 3)])) },
    LineRule { starts_with: "", split: :by_cost },
  ]
}

test "what may be left out may be null, and a weight may have a point" {
  expect refusal(each(`{}`, "\u{feff}\{}", `{"lines": null, "resources": []}`)) == "it's good"
  expect resource_refusal(`{"id": "a", "start": null, "end": null, "teams": {"a": 2.0, "b": 2e3}}`)
    == "it's good"
  expect line_refusal(
    each(
      `{"starts_with": "", "teams": null, "by_cost": true}`,
      `{"starts_with": "", "teams": {"a": 9223372036854775807}, "by_cost": false}`,
    )
  ) == "it's good"
}

test "a file of another form is refused" {
  (source, message) = each(
    ("", "it must be JSON, but is empty"),
    ("[]", "it must be an object"),
    ("null", "it is needed"),
    (`{"line": []}`, "it is wrong at line: isn't allowed here. Did you mean lines?"),
    (`{"lines": {}}`, "it is wrong at lines: must be a list"),
    (`{"lines": [], "lines": []}`, "it is wrong at lines: is given twice"),
  )
  expect refusal(source) == message
  expect refusal(each(`{"lines": [`, `{} {}`, `{"lines": [],}`)).contains("JSON")
}

test "a bad line rule is named, with what's wrong" {
  (rule, message) = each(
    (`3`, "must be an object"),
    (`{"by_cost": true}`, "is wrong at starts_with: is needed"),
    (`{"starts_with": "B"}`, `needs either teams or "by_cost": true`),
    (`{"starts_with": "B", "by_cost": false}`, `needs either teams or "by_cost": true`),
    (`{"starts_with": "B", "by_cost": "true"}`, "is wrong at by_cost: must be true or false"),
    (
      `{"starts_with": "", "by_cost": true, "teams": {"a": 1}}`,
      "can't have both teams and by_cost",
    ),
    (`{"starts_with": "", "by_cost": true, "note": null}`, "is wrong at note: isn't allowed here"),
    (
      `{"starts_with": "", "by_cost": true, "by_cost": true}`,
      "is wrong at by_cost: is given twice",
    ),
    (`{"starts_with": "", "teams": {}}`, "is wrong at teams: can't be empty"),
    (`{"starts_with": "", "teams": {"": 1}}`, "is wrong at teams: has a team whose name is empty"),
    (`{"starts_with": "", "teams": {"a": 1, "\u0061": 1}}`, "is wrong at teams.a: is given twice"),
  )
  expect line_refusal(rule) == "line rule 2 {message}"
}

test "a weight has to be a whole number above zero" {
  weight = each("0", "-1", "1.5", "1e30", "null", "true", `"1"`, `"9007199254740993"`)
  expect line_refusal(`{"starts_with": "B", "teams": {"ads": ` + weight + "}}")
    == "line rule 2 is wrong at teams.ads: must be a whole number above zero, and below 2^63"
}

test "a bad resource rule is named, with what's wrong" {
  (fields, message) = each(
    (`"start": null`, "id: is needed"),
    (`"id": ""`, "id: can't be empty"),
    (`"id": "a", "id": "b"`, "id: is given twice"),
    (`"id": "a", "by_cost": true`, "by_cost: isn't allowed here"),
    (`"id": "a", "start": "2026-12-01"`, "start: must be a date and time"),
    (`"id": "a", "end": ""`, "end: must be a date and time"),
    (`"id": "a", "end": 5`, "end: must be a string"),
  )
  expect resource_refusal(`{"teams": {"ads": 1}, ` + fields + "}")
    .starts_with("resource rule 2 is wrong at {message}")
  expect resource_refusal(`{"id": "a"}`) == "resource rule 2 is wrong at teams: is needed"
}

fn timed_rule(id: Str, start: Int?, end: Int?) -> Text {
  times = json.object().put("start", start.map(at => hour(at))).put("end", end.map(at => hour(at)))
  times.put("id", id).put("teams", json.object().put("ads", 1).finish_raw()).finish()
}

test "a resource rule has to end after it starts, and not overlap another for its resource" {
  expect resource_refusal(timed_rule("vm-2", 5, each(4, 5)))
    == "the end of resource rule 2 isn't after its start"
  expect resource_refusal(timed_rule("vm-1", 5, 6))
    == "resource rule 1 and resource rule 2 are both for vm-1, and their times overlap"
}

test "rules in any order are refused just if one has no hour, or two share one" (seed: u64) {
  var rng = random.new(seed)
  limits: List<Int?> = [none, 0, 1, 2, 3, 4]
  rules = List.filled_by(rng.below(4), _ => {
    (["a", "a", "b"][rng.below(3)], limits[rng.below(6)], limits[rng.below(6)])
  })

  hours = rules.map(((id, start, end)) => {
    [-1, 0, 1, 2, 3, 4].filter(at => (start else -1) <= at < (end else 5)).map(at => (id, at))
  })

  taken = hours.flat_map(its => its)
  is_good = hours.all(its => not its.is_empty()) and Set.of(taken).size == taken.size
  written = rules.map(((id, start, end)) => timed_rule(id, start, end))
  expect (refusal(json.object().raw_list("resources", written).finish()) == "it's good") == is_good
}
