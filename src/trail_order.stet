// Puts a flow's stops in order, with each before those that it hands costs to.
//
// Any such order divides the flow's costs alike. But the choice shows in the order of a trail's
// steps and of a statement's rows, and a bill that's run again has to give the same files. So it's
// fixed as the reverse of the order in which a depth-first search of the handoffs finishes each
// resource, with those in a circle kept together.
//
// That search has to go round the circles too, since it may get to a stop by way of one. If logs is
// used by ci, a and b, and ci by logs and b, then it gets to b before a, though no money does. It
// never goes behind a circle, where there may be thousands of resources.
part of flow

fn in_order(
  take found: Map<Name, Stop>,
  first: Name,
  inventory: Inventory,
  at: Moment,
) -> List<Stop> {
  claim every stop in result {
    any _, it in old found { identical(it, stop) }
  }

  // The circles are known already. The library's search for them is only used for its order.
  groups = graph.strongly_connected_components([first], edges_to_search(found, inventory, at))
  var rest = found, stops = List<Stop>()
  for _, group in reverse groups {
    for id in group {
      if rest.swap_remove(id) is some(stop) { stops.push(stop) }
    }
  }

  stops
}

// Returns the handoffs among the stops and the rest of their circles.
fn edges_to_search(stops: Map<Name, Stop>, inventory: Inventory, at: Moment) -> List<Edge> {
  var in_circles = Set<Name>()
  for id, stop in stops {
    if stop.circle.size > 1 and not in_circles.has(id) { in_circles.extend(stop.circle) }
  }

  var searched = Set.of(stops.keys()), edges = List<Edge>()
  searched.add_all(in_circles)
  for id in searched {
    // A stop's hops leave out what goes into its circle, and the rest of a circle has no hops.
    if in_circles.has(id) {
      for handoff in take inventory.handoffs_among(id, at, searched) {
        if take handoff.to is :resource(to) { edges.push((id, to)) }
      }
    } else {
      for to in take resources_in(stops[id].hops) { edges.push((id, to)) }
    }
  }

  edges
}
