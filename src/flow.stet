// Follows a resource's costs through parents and shared platforms to those who pay for them.
import graph
import ./bill { Name }
import ./circles
import ./inventory { Handoff, Inventory, Payer, Recipient }
import ./money { Fine }

// Who pays, and a description of every hop by which the money got to them.
pub data Route { payer: Payer, trail: Text }

pub fn Route.team(self) -> Name? {
  if @payer is :team(team) { team } else { none }
}

// A handoff that's really made. It differs from the inventory's only where that would go in a
// circle.
data Hop { to: Recipient, weight: Int, text: Text }

// A resource that costs pass through.
data Stop { id: Name, hops: List<Hop> }

// The same, with its recipients numbered: first the stops, and then the routes.
data Fork { targets: List<Size>, weights: List<Int> } where targets.size == weights.size

// How the costs of one resource are divided from `start` up to `end`. The first fork is that
// resource's. Money only moves to later forks, so each is visited once however many ways lead to
// it.
pub type Flow {
  pub readonly start: Moment,
  pub readonly end: Moment,
  pub readonly routes: List<Route>,
  forks: List<Fork>,
} where not forks.is_empty(), every at, fork in forks { fork.targets.all(target => target > at) }

// Returns the flow that's in force at `start`. It ends when a resource on its way changes, or at
// `limit`.
pub fn Flow.new(inventory: Inventory, id: Name, start: Moment, limit: Moment) -> Flow {
  claim result.start == start
    and result.end <= limit
    and (result.end > start or result.end == limit)

  (handoffs, end) = explore(inventory, id, start, limit)
  stops = stops_in_order(id, handoffs)

  var numbers = Map<Recipient, Size>()
  for at, stop in stops { numbers[:resource(stop.id)] = at }

  var forks = List<Fork>()
  for stop in stops {
    var targets = List<Size>()
    for hop in stop.hops { targets.push(numbers.get_or_insert(hop.to, numbers.size)) }
    forks.push(Fork { targets, weights: stop.hops.map(hop => hop.weight) })
  }

  payers = numbers.filter_map((to, _) => if to is :payer(payer) { payer } else { none })
  Flow { start, end, routes: routes_to(payers, stops, forks), forks }
}

// Returns the part of the amount that ends up at each route.
pub fn Flow.divide(self, amount: Fine) -> List<Fine> {
  claim result.size == @routes.size
  claim result.sum() == amount

  var held = List.filled(@forks.size + @routes.size, Fine(0))
  held[0] = amount
  for at, fork in @forks {
    invariant held.sum() == amount

    // A fork that has been emptied stays empty, so in the end the routes hold everything.
    invariant every done in 0..at { held[done] == 0 }

    parts = money.split(held[at], fork.weights)
    held[at] = 0
    for index, part in parts {
      invariant held.sum() + parts[index..].sum() == amount
      invariant every done in 0..at + 1 { held[done] == 0 }

      held[fork.targets[index]] += part
    }
  }

  held.split_off(@forks.size)
}

// Returns the handoffs at `start` of every resource that the costs of `id` might reach, and the
// time until which none of them changes.
fn explore(
  inventory: Inventory,
  id: Name,
  start: Moment,
  limit: Moment,
) -> (Map<Name, List<Handoff>>, Moment) {
  claim result.1 <= limit and (result.1 > start or result.1 == limit)
  claim every reached, _ in result.0 { inventory.is_steady(reached, start, result.1) }

  var found = Map<Name, List<Handoff>>(), waiting: List<Name> = [id], end = limit
  while waiting.pop() is some(next) {
    if found.has(next) { continue }
    handoffs = inventory.handoffs(next, start)
    waiting.append(resources_in(handoffs))
    found[next] = handoffs
    end = inventory.next_change(next, start, end)
  }

  (found, end)
}

fn resources_in(handoffs: [Handoff]) -> List<Name> {
  handoffs.filter_map(handoff => if handoff.to is :resource(id) { id } else { none })
}

// Returns the resources that the costs of `first` really pass through, each before those that it
// hands costs to.
fn stops_in_order(first: Name, handoffs: Map<Name, List<Handoff>>) -> List<Stop> {
  var edges = List<(Name, Name)>()
  for id, outgoing in handoffs {
    for to in resources_in(outgoing) { edges.push((id, to)) }
  }

  var stops = List<Stop>(), reached = Set.of([first])
  for _, group in reverse circles.groups(handoffs.keys(), edges) {
    circle = Set.of(group.sorted())
    for id in group {
      if not reached.has(id) { continue }
      hops = hops_from(id, handoffs[id], circle)
      for hop in hops {
        if hop.to is :resource(to) { reached.add(to) }
      }

      stops.push(Stop { id, hops })
    }
  }

  stops
}

// `circle` has this resource, and any others that it can both reach and be reached from. What's
// handed to one of those would come back, so it's left unassigned.
fn hops_from(id: Name, handoffs: [Handoff], circle: Set<Name>) -> List<Hop> {
  claim result.size == handoffs.size
  claim every at, handoff in handoffs {
    result[at].weight == handoff.weight
      and if handoff.to is :resource(to) and circle.has(to) {
        result[at].to is :payer(:nobody(:circle(_)))
      } else {
        result[at].to == handoff.to
      }
  }

  whole = handoffs.sum(handoff => i128(handoff.weight))
  handoffs.map(handoff => {
    is_caught = handoff.to is :resource(next) and circle.has(next)
    to: Recipient = if is_caught { :payer(:nobody(:circle(circle.keys()))) } else { handoff.to }
    Hop { to, weight: handoff.weight, text: describe(id, handoff, whole) }
  })
}

fn describe(id: Name, handoff: Handoff, whole: i128) -> Text {
  to: Text = match handoff.to {
    :resource(next) => next
    :payer(:team(team)) => "team {team}"
    :payer(:nobody(_)) => "nobody"
  }

  match handoff.basis {
    :owner => "{id} > {to} (owner)"
    :parent => "{id} > {to} (parent)"
    :usage => "{id} > {to} (used {handoff.weight} of {whole})"
    :stuck => "{id} > {to}"
  }
}

// A trail lists hops and not paths, since there may be exponentially many paths.
fn routes_to(payers: [Payer], stops: [Stop], forks: [Fork]) -> List<Route> {
  var incoming = List.filled(stops.size + payers.size, List<(Int, Str)>())
  for from, fork in forks {
    for index, target in fork.targets {
      incoming[target].push((from, stops[from].hops[index].text))
    }
  }

  upstream = graph.Graph.of(incoming, (edges, hops) => for (from, _) in hops { edges.add(from) })
  List.filled_by(payers.size, index => {
    on_the_way = upstream.reachable([stops.size + index]).sorted()
    texts = on_the_way.flat_map(number => incoming[number].map(((_, text)) => text))
    Route { payer: payers[index], trail: texts.join("; ") }
  })
}
