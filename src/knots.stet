// Finds the circle that a resource is in at any moment, and how long that lasts, without visiting
// the resources behind the circle each time that it's asked or that one of them changes.
//
// The handoffs of all time are first taken together. Those that make no circle even then are
// dropped, and the rest are left in knots. A knot's time is halved when it's needed, and the same
// is done for that half, until a knot's handoffs all last throughout. It's then a true circle.
import ./bill { Name }
import ./circles
import ./inventory { Inventory }

// These are about the first and the last time that a Moment holds.
const far_past = Moment.from_seconds(-576_460_752_303)
pub const far_future = Moment.from_seconds(576_460_752_303)

// One resource hands costs to another from `start` up to `end`, which are changes in its history.
data Link { from: Name, to: Name, start: Moment, end: Moment }

// Resources that may be in a circle together from `start` up to `end`, and the links among them.
// `middle` is where to halve that time, or none if no link starts or ends inside it.
type Knot {
  names: Frozen<List<Name>>,
  links: List<Frozen<Link>>,
  start: Moment,
  end: Moment,
  middle: Moment?,
  changes_at_end: Bool,
}

// A resource and any others that it both leads to and is led to from, in order. At `end`, either
// that changes or one of the others has a new record.
pub type Circle { pub readonly names: Frozen<List<Name>>, pub readonly end: Moment }

pub fn Circle.has(self, id: Name) -> Bool {
  @names.get(@names.partition_point(name => name < id)) is some(name) and name == id
}

// A resource, and the start and the end of its knot.
type Key = (Name, Moment, Moment)

// `outlasting` has the circles that go on after their knots end.
pub type Knots {
  pub readonly inventory: read Inventory,
  known: Map<Key, Frozen<Knot>>,
  outlasting: Map<Key, Circle>,
}

pub fn Knots.new(inventory: Inventory) -> Knots {
  var knots = Knots { inventory, known: Map(), outlasting: Map() }
  ids = inventory.histories.keys()
  knots.add(ids, ids.flat_map(id => links_from(inventory, id)), far_past, far_future)
  knots
}

fn links_from(inventory: Inventory, id: Name) -> List<Frozen<Link>> {
  var links = List<Frozen<Link>>(), start = far_past
  while start < far_future {
    end = inventory.next_change(id, start, far_future)
    for handoff in inventory.handoffs(id, start) {
      if handoff.to is :resource(to) { links.push(Frozen.of(Link { from: id, to, start, end })) }
    }

    start = end
  }

  links
}

pub fn Knots.circle(edit self, id: Name, at: Moment) -> Circle {
  require far_past <= at < far_future

  if not @inventory.histories.has(id) { return Circle { names: Frozen.of([id]), end: far_future } }
  first = @steady_knot(id, at)
  if first.changes_at_end { return Circle { names: first.names, end: first.end } }

  // The knot was cut for a resource that might have joined it, so see whether one does.
  key = (id, first.start, first.end)
  if @outlasting.get(key) is some(circle) { return circle }
  var last = first
  while not last.changes_at_end {
    next = @steady_knot(id, last.end)
    if next.names != first.names { break }
    last = next
  }

  circle = Circle { names: first.names, end: last.end }
  @outlasting[key] = circle
  circle
}

// Returns the resource's knot that includes that moment, and needs no more halving.
fn Knots.steady_knot(edit self, id: Name, at: Moment) -> Frozen<Knot> {
  var knot = @known[(id, far_past, far_future)]
  while knot.middle is some(middle) {
    (start, end) = if at < middle { (knot.start, middle) } else { (middle, knot.end) }
    if not @known.has((id, start, end)) { @add(knot.names, knot.links, start, end) }
    knot = @known[(id, start, end)]
  }

  knot
}

// Works out the knots that these resources are in from `start` up to `end`.
fn Knots.add(edit self, ids: [Name], links: [Frozen<Link>], start: Moment, end: Moment) {
  current = links.filter(link => link.start < end and start < link.end)
  groups = circles.groups(ids, current.map(link => (link.from, link.to)))
  ranks = circles.ranks_in(groups) else panic("no resource is in two groups")

  var inner = List.filled(groups.size, List<Frozen<Link>>())
  for link in current {
    rank = ranks[link.from]
    if rank == ranks[link.to] { inner[rank].push(link) }
  }

  knots = List.filled_by(groups.size, at => Frozen.of(Knot(groups[at], inner[at], start, end)))
  for id in ids { @known[(id, start, end)] = knots[ranks[id]] }
}

fn Knot.new(group: [Name], take links: List<Frozen<Link>>, start: Moment, end: Moment) -> Knot {
  changes = links.flat_map(link => [link.start, link.end]).filter(at => start < at < end).sorted()
  Knot {
    names: Frozen.of(group.sorted()),
    start,
    end,
    middle: changes.get(changes.size / 2),
    changes_at_end: end == far_future or links.any(link => link.end == end),
    links,
  }
}
