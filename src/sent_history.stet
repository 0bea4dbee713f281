// A resource's history as the inventory writes it, and how that's read into periods.
import json { Json, RawJson }
import ./bill { Name, Span, Team, unless_empty }
import ./complaints
import ./inventory { Period, Resource, Units, Usage }
import ./warning { Backward }

// The periods are read one at a time, since a bad one may not matter.
pub data SentResource is Json { id: Name, history: List<RawJson> }

// A resource with its good periods, and the first of the others that ends before it starts.
pub data Reading { resource: Resource, backward: Backward? }

// Skips a bad period that covers no moment of the bill's time, and fails for any other.
pub fn SentResource.read(self, time: Span) -> Reading {
  var history = List<Period>(), backward: Backward? = none
  for raw in @history {
    sent = raw.decode<SentPeriod>() catch fault {
      times = raw.decode<Times>() catch e {
        fail complaints.about_record("a period in the history of {@id}", e.path, e.reason)
      }

      if times.meet(time) {
        record: LogLine = "the period of {@id} from {times.start}"
        fail complaints.about_record(record, fault.path, fault.reason)
      }

      if backward is none { backward = times.backward(@id) }
      continue
    }

    history.push(sent.period())
  }

  Reading { resource: Resource { id: @id, history }, backward }
}

// ## A good period

// An empty `end`, `owner` or `parent` means none, and so does a blank `owner`.
data SentPeriod {
  start: Moment,
  end: End? = none,
  owner: Text? = none,
  parent: Text? = none,
  usage: SentUsage? = none,
} where start <= (end?.moment else start), "ends before it starts"

SentPeriod is Json

fn SentPeriod.period(take self) -> Period {
  SentPeriod { start, end, owner, parent, usage } = take self
  Period {
    start,
    end: end?.moment,
    owner: if owner is some(name) { Team.of(name) } else { none },
    parent: unless_empty(parent),
    usage: if take usage is some(sent) { sent.usage } else { none },
  }
}

// A time, or "" for none.
data End { moment: Moment? }

End is Shown, FromText {
  misfit = "must be a date and time, such as 2026-01-02T03:04:05Z"

  fn text(self) -> Text { @moment.map(moment => "{moment}") else "" }

  // This reads what a `start` may be. `time.parse` would refuse 9999-12-31T23:59:59-05:00.
  fn read(text: Str) -> End? {
    if text.is_empty() { return End { moment: none } }
    End { moment: try json.try_decode<Moment>(json.quote(text)) }
  }
}

// Unknown fields are skipped elsewhere. If one were here, the other users would pay for its usage.
type Heading = Text where it == "teams" or it == "resources", "isn't teams or resources"

type Headings = Map<Heading, Map<Name, Units>?>

// This is read as Headings, and not as a record, so that a wrong heading gets the message above.
data SentUsage { usage: Usage }

SentUsage is StandIn {
  rejection = "has a team whose name is empty"

  fn stand_in(self) -> Headings {
    teams = Map.of_pairs(@usage.teams.map((team, units) => (Name(team), units)))
    Map.of_pairs([("teams", teams), ("resources", @usage.resources)])
  }

  fn from_stand_in(take sent: Headings) -> SentUsage? {
    // Whatever headings a Heading allows, none of their users is lost.
    claim every heading, listed in old sent {
      if listed is some(users) and result is some(kept) {
        if heading == "teams" {
          are_same(kept.usage.teams, users)
        } else {
          kept.usage.resources == users
        }
      }
    }

    claim (result is none) == ((old sent).get("teams") is some(some(users)) and has_blank(users))

    var rest = sent
    teams = try teams_in((rest.swap_remove("teams") else none) else Map())
    resources = (rest.swap_remove("resources") else none) else Map()
    SentUsage { usage: Usage { teams, resources } }
  }
}

// Returns none if a name is blank.
fn teams_in(take users: Map<Name, Units>) -> Map<Team, Units>? {
  claim if result is some(teams) { are_same(teams, old users) } else { has_blank(old users) }

  var teams = Map<Team, Units>()
  teams.reserve(users.size)
  for name, units in take users { teams.put(try Team.of(name), units) }
  teams
}

spec fn are_same(teams: Map<Team, Units>, users: Map<Name, Units>) -> Bool {
  (every name, units in users { Team.of(name) is some(team) and teams.get(team) == units })
    and every team, units in teams { users.get(team) == units }
}

spec fn has_blank(users: Map<Name, Units>) -> Bool {
  any name, _ in users { Team.of(name) is none }
}

// ## A bad period

// What's needed of a bad period to tell whether it matters.
data Times is Json { start: Moment, end: End? = none }

// Whether any moment of the span is between these times, whichever of them comes first.
fn Times.meet(self, time: Span) -> Bool {
  claim result == any at: Moment {
    time.first <= at <= time.last
      and if @end?.moment is some(end) {
        @start <= at < end or end <= at < @start
      } else {
        @start <= at
      }
  }

  end = @end?.moment else return max(@start, time.first) <= time.last
  earliest = max(min(@start, end), time.first)
  earliest <= time.last and earliest < max(@start, end)
}

fn Times.backward(self, id: Name) -> Backward? {
  end = try @end?.moment
  if end < @start { Backward { id, start: @start, end } } else { none }
}
