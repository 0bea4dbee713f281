// Finance's rules for the costs that the inventory leaves unassigned.
import ./bill { Name }

pub type Weight = Int where it > 0
pub type Teams = Map<Name, Weight> where not it.is_empty()

// Fills a resource's gaps from `start` up to `end`. None means that there's no limit.
pub data ResourceRule { id: Name, start: Moment? = none, end: Moment? = none, teams: Teams }

// Divides the charges that name no resource, and whose descriptions begin with this text.
pub data LineRule { starts_with: Text, split: Split }
pub type Split = teams(Teams) | by_cost

// A rule's position in its list. People count from 1.
pub type RuleId = resource(Size) | line(Size)

pub RuleId is Shown {
  fn text(self) -> LogLine {
    match self {
      :resource(at) => "resource rule {at + 1}"
      :line(at) => "line rule {at + 1}"
    }
  }
}

// `by_resource` has the positions of each resource's rules, in order of time.
pub type Policy {
  pub readonly resources: List<ResourceRule>,
  pub readonly lines: List<LineRule>,
  by_resource: Map<Name, List<Size>>,
}

pub type Flaw = no_time(RuleId) | overlap(RuleId, RuleId, Name)

pub Flaw is Shown {
  fn text(self) -> LogLine {
    match self {
      :no_time(rule) => "the end of {rule} isn't after its start"
      :overlap(rule, other, id) => "{rule} and {other} are both for {id}, and their times overlap"
    }
  }
}

// Fails if a resource rule covers no time, or some of the same time as another for its resource.
pub fn Policy.new(take resources: List<ResourceRule>, take lines: List<LineRule>) -> Policy {
  var by_resource = Map<Name, List<Size>>()
  for at, rule in resources {
    if is_at_or_before(rule.end, rule.start) { fail Flaw.no_time(:resource(at)) }
    by_resource.get_or_insert(rule.id, []).push(at)
  }

  for id, edit positions in by_resource {
    positions.sort_by(at => resources[at].start?.micros() else Int.min_value())
    for next in 1..positions.size {
      (earlier, later) = (positions[next - 1], positions[next])
      if not is_at_or_before(resources[earlier].end, resources[later].start) {
        fail Flaw.overlap(:resource(earlier), :resource(later), id)
      }
    }
  }

  Policy { resources, lines, by_resource }
}

pub fn Policy.empty() -> Policy { Policy { resources: [], lines: [], by_resource: Map() } }

pub fn Policy.rule_ids(self) -> List<RuleId> {
  List.filled_by(@resources.size, at => RuleId.resource(at))
    + List.filled_by(@lines.size, at => RuleId.line(at))
}

// Returns the position of the rule that's in force for a resource at that moment.
pub fn Policy.resource_rule(self, id: Name, at: Moment) -> Size? {
  next = try @first_unended(id, at)
  if @resources[next].start is some(start) and at < start { none } else { next }
}

// Returns when one of a resource's rules next starts or ends, or `limit` if that's sooner.
pub fn Policy.next_change(self, id: Name, after: Moment, limit: Moment) -> Moment {
  rule = @resources[@first_unended(id, after) else return limit]
  if rule.start is some(start) and after < start { return min(start, limit) }
  min(rule.end else limit, limit)
}

fn Policy.first_unended(self, id: Name, at: Moment) -> Size? {
  positions = try @by_resource.get(id)
  positions.get(positions.partition_point(rule => is_at_or_before(@resources[rule].end, at)))
}

// Returns the position of the first line rule that matches the description.
pub fn Policy.line_rule(self, description: Str?) -> Size? {
  @lines.find_where(rule => (description else "").starts_with(rule.starts_with))
}

fn is_at_or_before(end: Moment?, start: Moment?) -> Bool {
  end is some(last) and start is some(first) and last <= first
}
