// Follows a resource's costs through parents and shared platforms to those who pay for them.
part trail_order, proofs/flow

import graph
import ./bill { Name }
import ./chains
import ./circles { Edge }
import ./inventory { Handoff, Inventory, Payer, Recipient }
import ./knots { Circle, Knots, far_future }
import ./money { Fine }
import ./rules
import ./trails { Route }

// A handoff that's really made. It differs from the inventory's only where that would go in a
// circle.
data Hop { to: Recipient, weight: i128, step: Text? }

// A resource that costs pass through.
data Stop { id: Name, circle: Frozen<List<Name>>, hops: List<Hop> }

// The same, with its recipients numbered: first the stops, and then the routes.
data Fork { targets: List<Size>, weights: List<i128> } where targets.size == weights.size

// How the costs of one resource are divided from `start` up to `end`. The first fork is that
// resource's. Money only moves to later forks, so each is visited once however many ways lead to
// it. A trail may be long, so the routes are shared by all the charges that follow them.
pub type Flow {
  pub readonly start: Moment,
  pub readonly end: Moment,
  pub readonly routes: Frozen<List<Frozen<Route>>>,
  forks: Frozen<List<Fork>>,
} where not forks.is_empty(), every at, fork in forks { fork.targets.all(target => target > at) }
  claim @routes.all_distinct(route => route.payer)

// Finds an inventory's flows. A flow may pass through thousands of resources, so the latest is kept
// for as long as it holds. It pays to ask about one resource at a time, in order of time.
pub type Finder { pub readonly inventory: read Inventory, knots: Knots, latest: (Name, Flow)? }
  claim identical(@knots.inventory, @inventory)
  claim if @latest is some((id, flow)) {
    every route in flow.routes {
      rules.falls_to_during(@inventory, id, route.payer, flow.start, flow.end)
    }
  }

pub fn Finder.new(inventory: Inventory) -> Finder {
  Finder { inventory, knots: Knots(inventory), latest: none }
}

// Returns the flow that's in force at `start`. It ends when a resource on its way changes, or a
// circle that one is in does, or at `limit`.
pub fn Finder.flow(edit self, id: Name, start: Moment, limit: Moment) -> Flow {
  claim identical(@inventory, old @inventory)
  claim result.start == start
    and result.end <= limit
    and (result.end > start or result.end == limit)
  claim every route in result.routes {
    rules.falls_to_during(@inventory, id, route.payer, start, result.end)
  }

  whole = match @latest {
    some((known, flow)) if known == id and flow.start <= start < flow.end => flow
    else => Flow(edit @knots, id, start, max(limit, far_future))
  }

  @latest = (id, whole)
  Flow { ..whole, start, end: min(whole.end, limit) }
}

// The same, worked out afresh.
fn Flow.new(edit knots: Knots, id: Name, start: Moment, limit: Moment) -> Flow {
  claim identical(knots.inventory, old knots.inventory)
  claim result.start == start
    and result.end <= limit
    and (result.end > start or result.end == limit)
  claim every route in result.routes {
    rules.falls_to_during(knots.inventory, id, route.payer, start, result.end)
  }

  (found, end) = explore(edit knots, id, start, limit)
  stops = in_order(found, id, knots.inventory, start)
  (forks, payers) = forks_for(stops)
  Flow { start, end, routes: Frozen.of(routes_to(payers, stops, forks)), forks: Frozen.of(forks) }
}

// Returns a fork for each stop, and the payers in the order in which the forks number them.
fn forks_for(stops: [Stop]) -> (List<Fork>, List<Payer>) {
  claim result.0.size == stops.size
    and every at, stop in stops { result.0[at].weights == stop.hops.map(hop => hop.weight) }
  claim every payer in result.1 { goes_to(stops, :payer(payer)) }
  claim result.1.all_distinct(payer => payer)

  var stop_numbers = Map<Str, Size>()
  for at, stop in stops { stop_numbers[stop.id] = at }

  var forks = List<Fork>(), payers = List<Payer>(), positions = Map<Payer, Size>()
  for stop in stops {
    invariant every at, payer in payers { positions.get(abridged(payer)) == at }

    var targets = List<Size>()
    for hop in stop.hops {
      match hop.to {
        :resource(id) => targets.push(stop_numbers[id])
        :payer(payer) => {
          position = positions.get_or_insert(abridged(payer), payers.size)
          if position == payers.size { payers.push(payer) }
          targets.push(stops.size + position)
        }
      }
    }

    forks.push(Fork { targets, weights: stop.hops.map(hop => hop.weight) })
  }

  (forks, payers)
}

// Thousands of hops may go into a circle of thousands. No resource is in two of a flow's circles,
// so one name is enough to tell them apart.
fn abridged(payer: Payer) -> Payer {
  :nobody(:circle(ids)) = payer else return payer
  :nobody(:circle(Frozen.of(copy ids.first_items(1))))
}

// Returns the part of the amount that ends up at each route.
pub fn Flow.divide(self, amount: Fine) -> List<Fine> {
  claim result.size == @routes.size
  claim result.sum() == amount

  var held = List.filled(@forks.size + @routes.size, Fine(0))
  held[0] = amount
  for at, fork in @forks {
    invariant held.sum() == amount

    // A fork that has been emptied stays empty, so in the end the routes hold everything.
    invariant every done in 0..at { held[done] == 0 }

    parts = money.split(held[at], fork.weights)
    held[at] = 0
    for index, part in parts {
      invariant held.sum() + parts[index..].sum() == amount
      invariant every done in 0..at + 1 { held[done] == 0 }

      held[fork.targets[index]] += part
    }
  }

  held.split_off(@forks.size)
}

// Returns the resources that the costs of `first` pass through at `start`, and the time until which
// neither they nor their circles change.
fn explore(
  edit knots: Knots,
  first: Name,
  start: Moment,
  limit: Moment,
) -> (Map<Name, Stop>, Moment) {
  claim identical(knots.inventory, old knots.inventory)
  claim result.1 <= limit and (result.1 > start or result.1 == limit)
  claim every _, stop in result.0 {
    every hop in stop.hops {
      gets_to_during(knots.inventory, first, hop.to, start, result.1)
    }
  }

  proof begins(knots.inventory, first, start, limit)
  var found = Map<Name, Stop>(), waiting: List<Name> = [first], end = limit
  while waiting.pop() is some(id) {
    invariant every it in waiting {
      gets_to_during(knots.inventory, first, :resource(it), start, end)
    }

    invariant every _, stop in found {
      every hop in stop.hops { gets_to_during(knots.inventory, first, hop.to, start, end) }
    }

    if found.has(id) { continue }
    circle = knots.circle(id, start)
    handoffs = knots.inventory.handoffs(id, start)
    hops = hops_from(id, handoffs, circle)
    end = knots.inventory.next_change(id, start, min(end, circle.end))
    proof goes_on(knots.inventory, first, id, handoffs, circle, hops, start, end)
    waiting.append(resources_in(hops))
    found[id] = Stop { id, circle: circle.names, hops }
  }

  (found, end)
}

fn resources_in(hops: [Hop]) -> List<Name> {
  claim every id in result { hops.any(hop => hop.to == :resource(id)) }

  hops.filter_map(hop => if hop.to is :resource(id) { id } else { none })
}

// What's handed to a resource in this one's circle would come back, so it's left unassigned.
fn hops_from(id: Name, handoffs: [Handoff], circle: Circle) -> List<Hop> {
  claim are_cut_at(circle.names, handoffs, result)

  whole = handoffs.sum(handoff => i128(handoff.weight))
  handoffs.map(handoff => {
    is_caught = handoff.to is :resource(next) and circle.has(next)
    to: Recipient = if is_caught { :payer(:nobody(:circle(circle.names))) } else { handoff.to }
    Hop { to, weight: handoff.weight, step: trails.step(id, handoff, whole) }
  })
}

spec fn are_cut_at(circle: [Name], handoffs: [Handoff], hops: [Hop]) -> Bool {
  hops.size == handoffs.size and every at, handoff in handoffs {
    hops[at].weight == handoff.weight and is_cut_at(circle, handoff.to, hops[at].to)
  }
}

spec fn is_cut_at(circle: [Name], handed_to: Recipient, to: Recipient) -> Bool {
  if handed_to is :resource(next) and circle.has(next) {
    to is :payer(:nobody(:circle(ids)))
      and every other: Name { ids.has(other) == circle.has(other) }
  } else {
    to == handed_to
  }
}

// A trail lists hops and not paths, since there may be exponentially many paths.
fn routes_to(payers: [Payer], stops: [Stop], forks: [Fork]) -> List<Frozen<Route>> {
  claim result.map(route => route.payer) == payers

  var incoming = List.filled(stops.size + payers.size, List<(Int, Str?)>())
  for from, fork in forks {
    for index, target in fork.targets {
      incoming[target].push((from, stops[from].hops[index].step))
    }
  }

  upstream = graph.Graph.of(incoming, (edges, hops) => for (from, _) in hops { edges.add(from) })
  List.filled_by(payers.size, index => {
    on_the_way = upstream.reachable([stops.size + index]).sorted()
    Frozen.of(Route { payer: payers[index], steps: steps_into(on_the_way, incoming) })
  })
}

// `incoming` has the hops into each stop and each route, by its number.
fn steps_into(numbers: [u32], incoming: [List<(Int, Str?)>]) -> Text {
  var steps = List<Str>()
  for number in numbers {
    for (_, step) in incoming[number] {
      if step is some(text) { steps.push(text) }
    }
  }

  steps.join(trails.step_separator)
}
