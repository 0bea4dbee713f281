// A policy as finance writes it. Nothing in it is skipped, since a slip would move money unnoticed.
import error
import io
import json { Node }
import ./bill { Name, Team }
import ./complaints
import ./policy { LineRule, Policy, ResourceRule, RuleId, Split, Teams, Weight }

// `source` is kept so that a run saves the policy that it used, even if the file has changed since.
pub data PolicyFile { source: List<u8>, policy: Policy }

pub fn load(path: Path) -> PolicyFile {
  source = io.read(path)
  PolicyFile { source, policy: parse(source) }
}

// Fails with a message for the policy's author, which names the rule if one is at fault.
fn parse(source: [u8]) -> Policy {
  policy_in(source) catch json.Error(fault) {
    fail complaints.about("it", fault.path, fault.reason)
  }
}

fn policy_in(source: [u8]) -> Policy {
  // Repeated names are refused later, when it's known which rule they're in.
  doc = json.parse_with(source, json.Options { allow_duplicates: true })
  check_fields(doc.root(), ["resources", "lines"])

  var resources = List<ResourceRule>(), lines = List<LineRule>()
  for rule in rules_in(doc.at("resources")) {
    resources.push(resource_rule(rule) catch e { fail blame(:resource(resources.size), e) })
  }

  for rule in rules_in(doc.at("lines")) {
    lines.push(line_rule(rule) catch e { fail blame(:line(lines.size), e) })
  }

  Policy(resources, lines)
}

// The path begins with the rule's place, as in `lines[0]`, which would look like another number.
fn blame(rule: RuleId, fault: json.Error) -> error.Error {
  complaints.about("{rule}", fault.path.cut('.').1 else "", fault.reason)
}

fn rules_in(list: Node) -> List<Node> {
  if is_given(list) { list.items().list() } else { [] }
}

fn is_given(field: Node) -> Bool { field.value() is not :missing | :null }

fn check_fields(object: Node, names: [Str]) {
  object.deny_unknown_names(names)
  check_no_repeats(object)
}

fn check_no_repeats(object: Node) {
  var seen = Set<Str>()
  for member in object.entries() {
    if not seen.add(member.name) { fail member.value.error("is given twice") }
  }
}

fn resource_rule(rule: Node) -> ResourceRule {
  check_fields(rule, ["id", "start", "end", "teams"])
  ResourceRule {
    id: Name.of(rule.at("id").text()) else fail rule.at("id").error("can't be empty"),
    start: time_in(rule.at("start")),
    end: time_in(rule.at("end")),
    teams: teams_in(rule.at("teams")),
  }
}

fn line_rule(rule: Node) -> LineRule {
  check_fields(rule, ["starts_with", "teams", "by_cost"])
  split: Split = match (is_given(rule.at("teams")), rule.at("by_cost").opt_bool() == true) {
    (true, false) => :teams(teams_in(rule.at("teams")))
    (false, true) => :by_cost
    (true, true) => fail rule.error("can't have both teams and by_cost")
    (false, false) => fail rule.error("needs either teams or \"by_cost\": true")
  }

  LineRule { starts_with: rule.at("starts_with").text(), split }
}

fn time_in(field: Node) -> Moment? {
  if field.opt_text() is none { none } else { field.decode<Moment>() }
}

fn teams_in(field: Node) -> Teams {
  check_no_repeats(field)
  var teams = Map<Team, Weight>()
  for member in field.entries() {
    team = Team.of(member.name) else fail field.error("has a team whose name is empty")
    teams[team] = weight_in(member.value)
  }

  Teams.of(teams) else fail field.error("can't be empty")
}

fn weight_in(field: Node) -> Weight {
  reason: error.Sentence = "must be a whole number above zero, and below 2^63"
  if field.value() is not :number(_) { fail field.error(reason) }
  field.decimal(1, Int.max_value(), places: 0) catch _ { fail field.error(reason) }
}
