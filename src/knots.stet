// Finds the circle that a resource is in at any moment, and how long that lasts, without visiting
// the resources behind the circle each time that it's asked or that one of them changes.
//
// The handoffs of all time are first taken together. Those that make no circle even then are
// dropped, and the rest are left in knots. A knot's time is halved when it's needed, and the same
// is done for that half, until a knot's handoffs all last throughout. It's then a true circle.
part proofs/knots

import ./bill { Name }
import ./chains
import ./circles { Edge }
import ./inventory { Inventory }
import ./rules

// These are about the first and the last time that a Moment holds.
const far_past = Moment.from_seconds(-576_460_752_303)
pub const far_future = Moment.from_seconds(576_460_752_303)

// An Edge with its times: one resource hands costs to another from `start` up to `end`, which are
// changes in its history.
data Link { from: Name, to: Name, start: Moment, end: Moment }

// Resources that may be in a circle together from `start` up to `end`, and the links among them.
// `middle` is where to halve that time, or none if no link starts or ends inside it.
// `changes_at_end` says that one of them has a new record at `end`, or that there's no later time.
type Knot {
  names: Frozen<List<Name>>,
  links: List<Frozen<Link>>,
  start: Moment,
  end: Moment,
  middle: Moment?,
  changes_at_end: Bool,
}
  claim @names.is_sorted()
  claim if @middle is some(middle) { @start < middle < @end }

// A resource and any others that it both leads to and is led to from, in order. At `end`, either
// that changes or one of the others has a new record.
pub type Circle { pub readonly names: Frozen<List<Name>>, pub readonly end: Moment }
  claim @names.is_sorted()

pub fn Circle.has(self, id: Name) -> Bool {
  claim result == @names.has(id)

  @names.get(@names.partition_point(name => name < id)) is some(name) and name == id
}

// A resource, and the start and the end of its knot.
type Key = (Name, Moment, Moment)

// `outlasting` has the circles that go on after their knots end.
pub type Knots {
  pub readonly inventory: read Inventory,
  known: Map<Key, Frozen<Knot>>,
  outlasting: Map<Key, Circle>,
}
  claim every key, knot in @known {
    knot.names.has(key.0)
      and knot.start == key.1
      and knot.end == key.2
      and is_right(@inventory, knot)
  }

  claim every key, circle in @outlasting {
    circle.end >= key.2
      and rules.is_circle_during(@inventory, key.0, circle.names, key.1, circle.end)
  }

pub fn Knots.new(inventory: Inventory) -> Knots {
  claim identical(result.inventory, inventory)

  var knots = Knots { inventory, known: Map(), outlasting: Map() }
  ids = inventory.histories.keys()
  knots.add(ids, all_links(inventory, ids), far_past, far_future)
  knots
}

fn all_links(inventory: Inventory, ids: [Name]) -> List<Frozen<Link>> {
  proved require every id: Name { ids.has(id) == inventory.histories.has(id) }
  claim are_enough(inventory, result, ids, far_past, far_future)

  var links = List<Frozen<Link>>()
  for index, id in ids {
    invariant are_true(inventory, links) and every link in links { ids.has(link.from) }
    invariant every done in 0..index { have_handoffs(inventory, links, ids[done], far_future) }

    links.append(links_from(inventory, id))
  }

  links
}

fn links_from(inventory: Inventory, id: Name) -> List<Frozen<Link>> {
  claim are_true(inventory, result) and every link in result { link.from == id }
  claim have_handoffs(inventory, result, id, far_future)

  var links = List<Frozen<Link>>(), start = far_past
  while start < far_future {
    end = inventory.next_change(id, start, far_future)
    links.append(links_during(inventory, id, start, end))
    start = end
  }

  links
}

fn links_during(inventory: Inventory, id: Name, start: Moment, end: Moment) -> List<Frozen<Link>> {
  proved require inventory.is_steady(id, start, end)
  claim are_true(inventory, result) and every link in result { link.from == id }
  claim every to: Name, at: Moment {
    if start <= at < end and rules.hands(inventory, id, :resource(to), at) {
      has_link(result, id, to, at)
    }
  }

  inventory.handoffs(id, start).filter_map(handoff => {
    if handoff.to is :resource(to) { Frozen.of(Link { from: id, to, start, end }) } else { none }
  })
}

pub fn Knots.circle(edit self, id: Name, at: Moment) -> Circle {
  require far_past <= at < far_future
  claim identical(@inventory, old @inventory)
  claim result.end > at and rules.is_circle_during(@inventory, id, result.names, at, result.end)

  if not @inventory.histories.has(id) {
    proof unknown_is_alone(@inventory, id, at, far_future)
    return Circle { names: Frozen.of([id]), end: far_future }
  }

  first = @steady_knot(id, at)
  if first.changes_at_end { return Circle { names: first.names, end: first.end } }

  // The knot was cut for a resource that might have joined it, so see whether one does.
  key = (id, first.start, first.end)
  if @outlasting.get(key) is some(circle) { return circle }
  var last = first
  while not last.changes_at_end {
    invariant last.end >= first.end
      and rules.is_circle_during(@inventory, id, first.names, first.start, last.end)

    next = @steady_knot(id, last.end)
    if next.names != first.names { break }
    last = next
  }

  circle = Circle { names: first.names, end: last.end }
  @outlasting[key] = circle
  circle
}

// Returns the resource's knot that includes that moment, and needs no more halving.
fn Knots.steady_knot(edit self, id: Name, at: Moment) -> Frozen<Knot> {
  require far_past <= at < far_future
  claim identical(@inventory, old @inventory)
  claim result.start <= at < result.end
    and rules.is_circle_during(@inventory, id, result.names, result.start, result.end)

  var knot = @known[(id, far_past, far_future)]
  while knot.middle is some(middle) {
    invariant knot.start <= at < knot.end and knot.names.has(id) and is_right(@inventory, knot)

    (start, end) = if at < middle { (knot.start, middle) } else { (middle, knot.end) }
    if not @known.has((id, start, end)) { @add(knot.names, knot.links, start, end) }
    knot = @known[(id, start, end)]
  }

  knot
}

// Works out the knots that these resources are in from `start` up to `end`.
fn Knots.add(edit self, ids: [Name], links: [Frozen<Link>], start: Moment, end: Moment) {
  proved require are_enough(@inventory, links, ids, start, end)
  claim identical(@inventory, old @inventory)

  current = links.filter(link => link.start < end and start < link.end)
  prove are_enough(@inventory, current, ids, start, end)

  edges = current.map(link => (link.from, link.to))
  prove are_edges_of(edges, current)

  groups = circles.groups(ids, edges)
  ranks = circles.ranks_in(groups) else panic("no resource is in two groups")
  inner = links_within(groups, ranks, current)
  knots = List.filled_by(groups.size, at => Frozen.of(Knot(groups[at], inner[at], start, end)))
  for id in ids {
    knot = knots[ranks[id]]
    proof is_tied_right(@inventory, ids, current, edges, id, knot)
    @known[(id, start, end)] = knot
  }
}

// Returns the links that are within each group. `ranks` says which group each resource is in.
fn links_within(
  groups: [List<Name>],
  ranks: Map<Str, Int>,
  links: [Frozen<Link>],
) -> List<List<Frozen<Link>>> {
  proved require every rank, group in groups {
    every id: Name { group.has(id) == (ranks.get(id) == rank) }
  }

  claim result.size == groups.size
    and every rank, group in groups { are_within(result[rank], links, group) }

  var inner = List.filled(groups.size, List<Frozen<Link>>())
  for at, link in links {
    invariant inner.size == groups.size
      and every rank, group in groups { are_within(inner[rank], links[..at], group) }

    rank = ranks[link.from]
    if rank == ranks[link.to] { inner[rank].push(link) }
  }

  inner
}

fn Knot.new(group: [Name], take links: List<Frozen<Link>>, start: Moment, end: Moment) -> Knot {
  claim result.start == start and result.end == end and identical(result.links, old links)
  claim every id: Name { result.names.has(id) == group.has(id) }
  claim result.middle is not none
    or every link in result.links { not start < link.start < end and not start < link.end < end }

  starts = links.map(link => link.start)
  changes = (starts + links.map(link => link.end)).filter(at => start < at < end).sorted()
  Knot {
    names: Frozen.of(group.sorted()),
    start,
    end,
    middle: changes.get(changes.size / 2),
    changes_at_end: end == far_future or links.any(link => link.end == end),
    links,
  }
}
