import random
import ./inventory { Period, Units }
import ./samples { hour, inventory_of, used_by }

const ids: List<Name> = ["a", "b", "c", "d", "e", "f", "g"]
const hours = 24

// Each resource has a few users at a time, and some of its records overlap or leave a gap.
fn any_history(edit rng: random.Rng) -> List<Period> {
  var periods = List<Period>(), start = 0
  while start < hours {
    end = start + 1 + rng.below(12)
    users = List.filled_by(rng.below(3), _ => (ids[rng.below(ids.size)], Units(1)))
    periods.push(used_by(resources: users, start: start, end: end))
    start = end + [-1, 0, 0, 0, 0, 1][rng.below(6)]
  }

  periods
}

// The circle is worked out from that one moment's handoffs.
fn model_circle(inventory: Inventory, id: Name, at: Moment) -> List<Name> {
  edges = ids.flat_map(from => inventory.handoffs(from, at).filter_map(handoff => {
    if handoff.to is :resource(to) { (from, to) } else { none }
  }))

  (circles.groups(ids, edges).first_where(group => group.has(id))
    else panic("it's in one")).sorted()
}

test "a circle lasts until it or one of its records changes, whatever was asked before" (
  seed: u64,
) {
  var rng = random.new(seed)
  inventory = inventory_of(ids.map(id => (id, any_history(edit rng))))
  var knots = Knots(inventory)
  for _ in 0..10 {
    (id, start) = (ids[rng.below(ids.size)], rng.below(hours))
    circle = knots.circle(id, hour(start))
    expect circle.names.value == model_circle(inventory, id, hour(start))
    expect ids.filter(other => circle.has(other)) == circle.names.value

    var end = hour(hours)
    for member in circle.names { end = inventory.next_change(member, hour(start), end) }
    for at in start..hours {
      if circle.names.value != model_circle(inventory, id, hour(at)) { end = min(end, hour(at)) }
    }

    expect inventory.next_change(id, hour(start), min(circle.end, hour(hours))) == end
  }
}
