// Follows a resource's costs through parents and shared platforms to those who pay for them.
part proofs/flow

import graph
import ./bill { Name }
import ./chains { connects }
import ./circles { Edge }
import ./inventory { Handoff, Inventory, Payer, Recipient }
import ./money { Fine }
import ./rules

// Who pays, and a description of every hop by which the money got to them.
pub data Route { payer: Payer, trail: Text }

// A handoff that's really made. It differs from the inventory's only where that would go in a
// circle.
data Hop { to: Recipient, weight: i128, text: Text }

// A resource that costs pass through.
data Stop { id: Name, hops: List<Hop> }

// The same, with its recipients numbered: first the stops, and then the routes.
data Fork { targets: List<Size>, weights: List<i128> } where targets.size == weights.size

// How the costs of one resource are divided from `start` up to `end`. The first fork is that
// resource's. Money only moves to later forks, so each is visited once however many ways lead to
// it. A trail may be long, so the routes are shared by all the charges that follow them.
pub type Flow {
  pub readonly start: Moment,
  pub readonly end: Moment,
  pub readonly routes: Frozen<List<Frozen<Route>>>,
  forks: Frozen<List<Fork>>,
} where not forks.is_empty(), every at, fork in forks { fork.targets.all(target => target > at) }
  claim @routes.all_distinct(route => route.payer)

// Finds an inventory's flows. A flow may pass through thousands of resources, so the latest is kept
// for as long as it holds. It pays to ask about one resource at a time, in order of time.
pub type Finder { pub readonly inventory: read Inventory, latest: (Name, Flow)? }
  claim if @latest is some((id, flow)) {
    every route in flow.routes {
      rules.falls_to_during(@inventory, id, route.payer, flow.start, flow.end)
    }
  }

pub fn Finder.new(inventory: Inventory) -> Finder { Finder { inventory, latest: none } }

// This is about the last time that a Moment holds.
const far_future = Moment.from_seconds(576_460_752_303)

// Returns the flow that's in force at `start`. It ends when a resource on its way changes, or at
// `limit`.
pub fn Finder.flow(edit self, id: Name, start: Moment, limit: Moment) -> Flow {
  claim identical(@inventory, old @inventory)
  claim result.start == start
    and result.end <= limit
    and (result.end > start or result.end == limit)
  claim every route in result.routes {
    rules.falls_to_during(@inventory, id, route.payer, start, result.end)
  }

  whole = match @latest {
    some((known, flow)) if known == id and flow.start <= start < flow.end => flow
    else => Flow(@inventory, id, start, max(limit, far_future))
  }

  @latest = (id, whole)
  Flow { ..whole, start, end: min(whole.end, limit) }
}

// The same, worked out afresh.
fn Flow.new(inventory: Inventory, id: Name, start: Moment, limit: Moment) -> Flow {
  claim result.start == start
    and result.end <= limit
    and (result.end > start or result.end == limit)
  claim every route in result.routes {
    rules.falls_to_during(inventory, id, route.payer, start, result.end)
  }

  (handoffs, end) = explore(inventory, id, start, limit)
  edges = edges_in(handoffs)
  stops = stops_in_order(id, handoffs, edges)
  (forks, payers) = forks_for(stops)
  prove every payer in payers { rules.falls_to_during(inventory, id, payer, start, end) } by {
    holds_throughout(inventory, start, end, handoffs, edges, id, stops, payer)
  }

  Flow { start, end, routes: Frozen.of(routes_to(payers, stops, forks)), forks: Frozen.of(forks) }
}

// Returns a fork for each stop, and the payers in the order in which the forks number them.
fn forks_for(stops: [Stop]) -> (List<Fork>, List<Payer>) {
  claim result.0.size == stops.size
    and every at, stop in stops { result.0[at].weights == stop.hops.map(hop => hop.weight) }
  claim every payer in result.1 { goes_to(stops, :payer(payer)) }
  claim result.1.all_distinct(payer => payer)

  var stop_numbers = Map<Str, Size>()
  for at, stop in stops { stop_numbers[stop.id] = at }

  var forks = List<Fork>(), payers = List<Payer>(), positions = Map<Payer, Size>()
  for stop in stops {
    invariant every at, payer in payers { positions.get(abridged(payer)) == at }

    var targets = List<Size>()
    for hop in stop.hops {
      invariant every _, at in positions { at < payers.size }

      match hop.to {
        :resource(id) => targets.push(stop_numbers[id])
        :payer(payer) => {
          position = positions.get_or_insert(abridged(payer), payers.size)
          if position == payers.size { payers.push(payer) }
          targets.push(stops.size + position)
        }
      }
    }

    forks.push(Fork { targets, weights: stop.hops.map(hop => hop.weight) })
  }

  (forks, payers)
}

// Thousands of hops may go into a circle of thousands. No resource is in two of a flow's circles,
// so one name is enough to tell them apart.
fn abridged(payer: Payer) -> Payer {
  :nobody(:circle(ids)) = payer else return payer
  :nobody(:circle(Frozen.of(copy ids.first_items(1))))
}

// Returns the part of the amount that ends up at each route.
pub fn Flow.divide(self, amount: Fine) -> List<Fine> {
  claim result.size == @routes.size
  claim result.sum() == amount

  var held = List.filled(@forks.size + @routes.size, Fine(0))
  held[0] = amount
  for at, fork in @forks {
    invariant held.sum() == amount

    // A fork that has been emptied stays empty, so in the end the routes hold everything.
    invariant every done in 0..at { held[done] == 0 }

    parts = money.split(held[at], fork.weights)
    held[at] = 0
    for index, part in parts {
      invariant held.sum() + parts[index..].sum() == amount
      invariant every done in 0..at + 1 { held[done] == 0 }

      held[fork.targets[index]] += part
    }
  }

  held.split_off(@forks.size)
}

// Returns the handoffs at `start` of every resource that the costs of `id` might reach, and the
// time until which none of them changes.
fn explore(
  inventory: Inventory,
  id: Name,
  start: Moment,
  limit: Moment,
) -> (Map<Name, List<Handoff>>, Moment) {
  claim result.1 <= limit and (result.1 > start or result.1 == limit)
  claim every reached, _ in result.0 { inventory.is_steady(reached, start, result.1) }
  claim every reached, outgoing in result.0 { inventory.lists(outgoing, reached, start) }
  claim result.0.has(id) and is_closed(result.0)

  var found = Map<Name, List<Handoff>>(), waiting: List<Name> = [id], end = limit
  while waiting.pop() is some(next) {
    invariant found.has(id) or waiting.has(id)
    invariant every _, outgoing in found {
      every handoff in outgoing {
        if handoff.to is :resource(to) { found.has(to) or waiting.has(to) }
      }
    }

    if found.has(next) { continue }
    handoffs = inventory.handoffs(next, start)
    waiting.append(resources_in(handoffs))
    found[next] = handoffs
    end = inventory.next_change(next, start, end)
  }

  (found, end)
}

fn resources_in(handoffs: [Handoff]) -> List<Name> {
  claim every id: Name { result.has(id) == handoffs.any(it => it.to == :resource(id)) }

  handoffs.filter_map(handoff => if handoff.to is :resource(id) { id } else { none })
}

fn edges_in(handoffs: Map<Name, List<Handoff>>) -> List<Edge> {
  claim are_edges_of(result, handoffs)

  var edges = List<Edge>()
  for id, outgoing in handoffs {
    invariant every a: Name, b: Name {
      edges.has((a, b))
        == (not _rest.has(a)
          and handoffs.get(a) is some(done)
          and done.any(it => it.to == :resource(b)))
    }

    edges.append(resources_in(outgoing).map(to => (id, to)))
  }

  edges
}

// Returns the resources that the costs of `first` really pass through, each before those that it
// hands costs to.
fn stops_in_order(first: Name, handoffs: Map<Name, List<Handoff>>, edges: [Edge]) -> List<Stop> {
  proved require are_edges_of(edges, handoffs)
  claim every stop in result { is_right(stop, first, handoffs, edges) }

  proof chains.no_steps(first, (a, b) => edges.has((a, b)) and not circles.leads(edges, b, a))
  var stops = List<Stop>(), reached = Set.of([first])
  for _, group in reverse circles.groups([first], edges) {
    invariant every id in reached { reaches(edges, first, id) }

    names = Frozen.of(group.sorted())
    circle = Set.of(names.value)
    prove every other: Name { circle.has(other) == group.has(other) }
    for id in group {
      if not reached.has(id) { continue }
      hops = hops_from(id, handoffs[id], circle, names)
      proof goes_on(edges, first, Stop { id, hops }, handoffs, circle)
      for hop in hops {
        if hop.to is :resource(to) { reached.add(to) }
      }

      stops.push(Stop { id, hops })
    }
  }

  stops
}

// `circle` has this resource, and any others that it can both reach and be reached from. What's
// handed to one of those would come back, so it's left unassigned. `names` has the same, in order.
fn hops_from(
  id: Name,
  handoffs: [Handoff],
  circle: Set<Name>,
  names: Frozen<List<Name>>,
) -> List<Hop> {
  proved require every other: Name { names.has(other) == circle.has(other) }
  claim are_cut_at(circle, handoffs, result)

  whole = handoffs.sum(handoff => i128(handoff.weight))
  handoffs.map(handoff => {
    is_caught = handoff.to is :resource(next) and circle.has(next)
    to: Recipient = if is_caught { :payer(:nobody(:circle(names))) } else { handoff.to }
    Hop { to, weight: handoff.weight, text: describe(id, handoff, whole) }
  })
}

spec fn are_cut_at(circle: Set<Name>, handoffs: [Handoff], hops: [Hop]) -> Bool {
  hops.size == handoffs.size and every at, handoff in handoffs {
    hops[at].weight == handoff.weight
      and if handoff.to is :resource(to) and circle.has(to) {
        hops[at].to is :payer(:nobody(:circle(ids)))
          and every other: Name { ids.has(other) == circle.has(other) }
      } else {
        hops[at].to == handoff.to
      }
  }
}

fn describe(id: Name, handoff: Handoff, whole: i128) -> Text {
  to: Text = match handoff.to {
    :resource(next) => next
    :payer(:team(team)) => "team {team}"
    :payer(:nobody(_)) => "nobody"
  }

  match handoff.basis {
    :owner => "{id} > {to} (owner)"
    :parent => "{id} > {to} (parent)"
    :usage => "{id} > {to} (used {handoff.weight} of {whole})"
    :stuck => "{id} > {to}"
  }
}

// A trail lists hops and not paths, since there may be exponentially many paths.
fn routes_to(payers: [Payer], stops: [Stop], forks: [Fork]) -> List<Frozen<Route>> {
  claim result.map(route => route.payer) == payers

  var incoming = List.filled(stops.size + payers.size, List<(Int, Str)>())
  for from, fork in forks {
    for index, target in fork.targets {
      incoming[target].push((from, stops[from].hops[index].text))
    }
  }

  upstream = graph.Graph.of(incoming, (edges, hops) => for (from, _) in hops { edges.add(from) })
  List.filled_by(payers.size, index => {
    on_the_way = upstream.reachable([stops.size + index]).sorted()
    texts = on_the_way.flat_map(number => incoming[number].map(((_, text)) => text))
    Frozen.of(Route { payer: payers[index], trail: texts.join("; ") })
  })
}
