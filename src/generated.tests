// Small random bills, inventories and policies, with few names so that circles and shared paths are
// common.
import random
import ./bill { Charge, Name, Team }
import ./history { History }
import ./inventory { Inventory, Period, Usage }
import ./money { Money }
import ./policy { LineRule, Policy, ResourceRule, Teams, Weight }
import ./samples { hour }

const teams: List<Name> = ["ads", "data", "search"]
pub const resources: List<Name> = ["a", "b", "c", "d", "unknown"]
const slots = 6

// Charges and periods start and end only where a slot does. Slots may be hours, or all differ.
pub type Timeline { starts: List<Moment> }

pub fn any_timeline(edit rng: random.Rng, is_hourly: Bool) -> Timeline {
  lengths = [1us, 1500ms, 7m, 20m, 1h, 61m, 50h]
  var starts: List<Moment> = [hour(-1), hour(0)]
  for _ in 0..slots {
    length = if is_hourly { 1h } else { lengths[rng.below(lengths.size)] }
    starts.push(starts[starts.size - 1] + length)
  }

  Timeline { starts }
}

// There's a slot -1 too, so that periods can overlap from before the first charge.
fn Timeline.start(self, slot: Int) -> Moment { @starts[slot + 1] }

// Returns the start of each slot in a span, and what part of the span it is. A one-time charge
// counts as the slot that it begins.
pub fn Timeline.parts(self, start: Moment, end: Moment) -> List<(Moment, F64)> {
  if start == end { return [(start, 1.0)] }
  inside = List.filled_by(slots, slot => slot).filter(slot => start <= @start(slot) < end)
  inside.map(slot => {
    length = @start(slot + 1) - @start(slot)
    (@start(slot), length.float_seconds() / (end - start).float_seconds())
  })
}

fn any_name(edit rng: random.Rng, names: [Name]) -> Name { names[rng.below(names.size)] }

// Usage may be counted in anything from seats to bytes.
fn any_scale(edit rng: random.Rng) -> Int { [1, 1, 1, 1009, 1_000_000_000_000_037][rng.below(5)] }

fn any_period(edit rng: random.Rng, start: Moment, end: Moment?) -> Period {
  var period = Period { start, end }
  if rng.below(3) == 0 { period.owner = any_name(edit rng, teams) }
  if rng.below(3) > 0 { period.parent = any_name(edit rng, resources) }
  for _ in 0..rng.below(2) * 2 {
    var usage = period.usage else Usage {}
    usage.teams[any_name(edit rng, teams)] = rng.below(4) * any_scale(edit rng)
    usage.resources[any_name(edit rng, resources)] = rng.below(3) * any_scale(edit rng)
    period.usage = usage
  }

  period
}

// Each resource changes once. Its two periods usually meet, but may overlap or leave a gap.
pub fn any_inventory(edit rng: random.Rng, timeline: Timeline) -> Inventory {
  var inventory = Inventory {}
  for id in resources[..4] {
    change = rng.below(slots)
    resumed = change + [-1, 0, 0, 0, 0, 1][rng.below(6)]
    var periods: List<Period> = [
      any_period(edit rng, timeline.start(0), timeline.start(change)),
      any_period(edit rng, timeline.start(resumed), none),
    ]
    rng.shuffle(edit periods)
    inventory.histories[id] = History(periods)
  }

  inventory
}

pub fn any_charge(edit rng: random.Rng, timeline: Timeline, id: Name) -> Charge {
  first = rng.below(slots)
  Charge {
    id,
    start: timeline.start(first),
    end: timeline.start(first + rng.below(slots - first + 1)),
    resource: any_name(edit rng, resources),
    amount: Money.units(rng.below(20_000) - 5_000),
  }
}

const descriptions: List<Text> = ["", "T", "Tax", "Tax (VAT)", "tax"]

// Unlike `any_charge`, this may name no resource.
pub fn any_described_charge(edit rng: random.Rng, timeline: Timeline, id: Name) -> Charge {
  var charge = any_charge(edit rng, timeline, id)
  if rng.below(3) == 0 { charge.resource = none }
  charge.description = descriptions.get(rng.below(descriptions.size + 1))
  charge
}

fn any_teams(edit rng: random.Rng) -> Teams {
  var weights = Map<Team, Weight>()
  for _ in 0..=rng.below(3) {
    weights[any_name(edit rng, teams + ["infra"])] = (1 + rng.below(3)) * any_scale(edit rng)
  }

  weights
}

// A resource's time is cut into parts, and most of them get a rule.
pub fn any_policy(edit rng: random.Rng, timeline: Timeline) -> Policy {
  var rules = List<ResourceRule>()
  for id in resources {
    var start: Moment? = none
    for slot in 0..=slots + 1 {
      if slot <= slots and rng.below(4) > 0 { continue }
      end: Moment? = if slot <= slots { timeline.start(slot) } else { none }
      if rng.below(3) > 0 {
        rules.push(ResourceRule { id, start, end, teams: any_teams(edit rng) })
      }

      start = end
    }
  }

  rng.shuffle(edit rules)
  Policy(rules, List.filled_by(rng.below(4), _ => LineRule {
    starts_with: descriptions[rng.below(descriptions.size)],
    split: if rng.below(2) == 0 { :by_cost } else { :teams(any_teams(edit rng)) },
  }))
}
