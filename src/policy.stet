// Finance's rules for the costs that the inventory leaves unassigned.
import ./bill { Name, Team }

pub type Weight = Int where it > 0
pub type Teams = Map<Team, Weight> where not it.is_empty()

// Fills a resource's gaps from `start` up to `end`. None means that there's no limit.
pub data ResourceRule { id: Name, start: Moment? = none, end: Moment? = none, teams: Teams }

// Divides the charges that name no resource, and whose descriptions begin with this text.
pub data LineRule { starts_with: Text, split: Split }
pub type Split = teams(Teams) | by_cost

// A rule's position in its list. People count from 1.
pub type RuleId = resource(Size) | line(Size)

pub RuleId is Shown {
  fn text(self) -> LogLine {
    match self {
      :resource(at) => "resource rule {at + 1}"
      :line(at) => "line rule {at + 1}"
    }
  }
}

// `by_resource` has the positions of each resource's rules, in order of time.
pub type Policy {
  pub readonly resources: List<ResourceRule>,
  pub readonly lines: List<LineRule>,
  by_resource: Map<Name, List<Size>>,
}
  claim every rule in @resources { not is_at_or_before(rule.end, rule.start) }
  claim is_index(@by_resource, @resources)
  claim every _, positions in @by_resource { are_in_order(positions, @resources) }

pub type Flaw = no_time(RuleId) | overlap(RuleId, RuleId, Name)

pub Flaw is Shown {
  fn text(self) -> LogLine {
    match self {
      :no_time(rule) => "the end of {rule} isn't after its start"
      :overlap(rule, other, id) => "{rule} and {other} are both for {id}, and their times overlap"
    }
  }
}

// Fails if a resource rule covers no time, or some of the same time as another for its resource.
pub fn Policy.new(take resources: List<ResourceRule>, take lines: List<LineRule>) -> Policy {
  claim if succeeds {
    identical(result.resources, old resources) and identical(result.lines, old lines)
  }

  if resources.find_where(rule => is_at_or_before(rule.end, rule.start)) is some(at) {
    fail Flaw.no_time(:resource(at))
  }

  var by_resource = positions_by_id(resources)
  for id, edit positions in by_resource { put_in_order(edit positions, id, resources) }
  Policy { resources, lines, by_resource }
}

fn positions_by_id(rules: [ResourceRule]) -> Map<Name, List<Size>> {
  claim is_index(result, rules)

  var found = Map<Name, List<Size>>()
  for at, rule in rules {
    invariant is_index(found, rules[..at])

    found.get_or_insert(rule.id, []).push(at)
  }

  found
}

fn put_in_order(edit positions: List<Size>, id: Name, rules: [ResourceRule]) {
  proved require every at in positions { at < rules.size }
  proved require every rule in rules { not is_at_or_before(rule.end, rule.start) }
  claim is_permutation(positions, old positions)
  claim if succeeds { are_in_order(positions, rules) }

  positions.sort_by(at => rules[at].start?.micros() else Int.min_value())
  for index, later in positions {
    earlier = positions.get(index - 1) else continue
    if not is_at_or_before(rules[earlier].end, rules[later].start) {
      fail Flaw.overlap(:resource(earlier), :resource(later), id)
    }
  }
}

pub fn Policy.empty() -> Policy { Policy { resources: [], lines: [], by_resource: Map() } }

pub fn Policy.rule_ids(self) -> List<RuleId> {
  List.filled_by(@resources.size, at => RuleId.resource(at))
    + List.filled_by(@lines.size, at => RuleId.line(at))
}

// Returns the position of the rule that's in force for a resource at that moment.
pub fn Policy.resource_rule(self, id: Name, at: Moment) -> Size? {
  claim if result is some(found) { found < @resources.size }
  claim every position, rule in @resources {
    (result == position) == (rule.id == id and rule.covers(at))
  }

  next = try @first_unended(id, at)
  if @resources[next].start is some(start) and at < start { none } else { next }
}

// Returns when one of a resource's rules next starts or ends, or `limit` if that's sooner.
pub fn Policy.next_change(self, id: Name, after: Moment, limit: Moment) -> Moment {
  claim result <= limit and (result > after or result == limit)
  claim result == limit or any rule in @resources { rule.id == id }
  claim every rule in @resources {
    every at: Moment {
      if rule.id == id and after <= at < result { rule.covers(at) == rule.covers(after) }
    }
  }

  next = @resources[@first_unended(id, after) else return limit]
  if next.start is some(start) and after < start { return min(start, limit) }
  min(next.end else limit, limit)
}

fn Policy.first_unended(self, id: Name, at: Moment) -> Size? {
  claim if result is some(found) {
    @resources.get(found) is some(rule) and rule.id == id and not is_at_or_before(rule.end, at)
  }

  claim every position, rule in @resources {
    if rule.id == id and not is_at_or_before(rule.end, at) {
      result is some(found)
        and (found == position or is_at_or_before(@resources[found].end, rule.start))
    }
  }

  positions = try @by_resource.get(id)
  positions.get(positions.partition_point(rule => is_at_or_before(@resources[rule].end, at)))
}

// Returns the position of the first line rule that matches the description.
pub fn Policy.line_rule(self, description: Str?) -> Size? {
  claim every at in 0..@lines.size { (result == at) == @is_first_match(at, description) }
  claim if result is some(found) { found < @lines.size }

  @lines.find_where(rule => rule.matches(description))
}

fn LineRule.matches(self, description: Str?) -> Bool {
  claim result
    == (@starts_with.is_empty()
      or (description is some(text) and @starts_with.bytes.is_prefix_of(text.bytes)))

  (description else "").starts_with(@starts_with)
}

fn is_at_or_before(end: Moment?, start: Moment?) -> Bool {
  end is some(last) and start is some(first) and last <= first
}

// ## The terms of the claims

pub spec fn ResourceRule.covers(self, at: Moment) -> Bool {
  not (@start is some(start) and at < start) and not (@end is some(end) and end <= at)
}

// Whether that line rule is the first to match the description.
pub spec fn Policy.is_first_match(self, at: Int, description: Str?) -> Bool {
  0 <= at < @lines.size
    and every other in 0..=at { @lines[other].matches(description) == (other == at) }
}

spec fn is_index(by_resource: Map<Name, List<Size>>, rules: [ResourceRule]) -> Bool {
  (every id, positions in by_resource {
    every at in positions { at < rules.size and rules[at].id == id }
  })
    and every at, rule in rules {
      by_resource.get(rule.id) is some(positions) and positions.has(at)
    }
}

spec fn are_in_order(positions: [Size], rules: [ResourceRule]) -> Bool {
  every later in 0..positions.size {
    every earlier in 0..later {
      rules.get(positions[earlier]) is some(first)
        and rules.get(positions[later]) is some(second)
        and is_at_or_before(first.end, second.start)
    }
  }
}
