part of flow

// Whether the handoffs have every resource that they name.
spec fn is_closed(handoffs: Map<Name, List<Handoff>>) -> Bool {
  every _, outgoing in handoffs {
    every handoff in outgoing {
      if handoff.to is :resource(to) { handoffs.has(to) }
    }
  }
}

spec fn are_edges_of(edges: [Edge], handoffs: Map<Name, List<Handoff>>) -> Bool {
  every a: Name, b: Name {
    edges.has((a, b))
      == (handoffs.get(a) is some(outgoing) and outgoing.any(it => it.to == :resource(b)))
  }
}

// `rules.reaches`, in terms of the edges.
spec fn reaches(edges: [Edge], from: Name, to: Name) -> Bool {
  connects(from, to, (a, b) => edges.has((a, b)) and not circles.leads(edges, b, a))
}

// `rules.stops_with`, in terms of the edges and the resource's handoffs.
spec fn stops_with(edges: [Edge], id: Name, outgoing: [Handoff], payer: Payer) -> Bool {
  outgoing.any(it => it.to == :payer(payer))
    or (payer is :nobody(:circle(ids))
      and circles.is_circle_of(edges, id, ids)
      and any next in ids { edges.has((id, next)) })
}

spec fn is_right(
  stop: Stop,
  first: Name,
  handoffs: Map<Name, List<Handoff>>,
  edges: [Edge],
) -> Bool {
  reaches(edges, first, stop.id)
    and handoffs.get(stop.id) is some(outgoing)
    and every hop in stop.hops {
      if hop.to is :payer(payer) { stops_with(edges, stop.id, outgoing, payer) }
    }
}

// Whether the edges are the inventory's at that moment, for the resources that are in `handoffs`.
spec fn agree(
  inventory: Inventory,
  at: Moment,
  handoffs: Map<Name, List<Handoff>>,
  edges: [Edge],
) -> Bool {
  every a: Name, b: Name {
    if handoffs.has(a) {
      edges.has((a, b)) == rules.hands(inventory, a, :resource(b), at)
        and (if edges.has((a, b)) { handoffs.has(b) })
    }
  }
}

spec fn goes_to(stops: [Stop], to: Recipient) -> Bool {
  stops.any(stop => stop.hops.any(hop => hop.to == to))
}

// A payer that the handoffs lead to is one that the inventory leads to, for as long as they hold.
proof fn holds_throughout(
  inventory: Inventory,
  start: Moment,
  end: Moment,
  handoffs: Map<Name, List<Handoff>>,
  edges: [Edge],
  first: Name,
  stops: [Stop],
  payer: Payer,
) {
  require handoffs.has(first), is_closed(handoffs), are_edges_of(edges, handoffs)
  require every id, outgoing in handoffs {
    inventory.lists(outgoing, id, start) and inventory.is_steady(id, start, end)
  }

  require goes_to(stops, :payer(payer)),
    every stop in stops { is_right(stop, first, handoffs, edges) }
  claim rules.falls_to_during(inventory, first, payer, start, end)

  if stops.first_where(it => it.hops.any(hop => hop.to == :payer(payer))) is some(stop) {
    prove every at: Moment {
      if at == start or start <= at < end { rules.falls_to(inventory, first, payer, at) }
    } by {
      prove every id, outgoing in handoffs { inventory.lists(outgoing, id, at) } by {
        inventory.stays_listed(outgoing, id, start, end, at)
      }

      is_by_the_rules(inventory, at, handoffs, edges, first, stop, payer)
    }
  }
}

proof fn is_by_the_rules(
  inventory: Inventory,
  at: Moment,
  handoffs: Map<Name, List<Handoff>>,
  edges: [Edge],
  first: Name,
  stop: Stop,
  payer: Payer,
) {
  require handoffs.has(first), is_closed(handoffs), are_edges_of(edges, handoffs)
  require every id, outgoing in handoffs { inventory.lists(outgoing, id, at) }
  require is_right(stop, first, handoffs, edges), stop.hops.any(hop => hop.to == :payer(payer))
  claim rules.falls_to(inventory, first, payer, at)

  prove agree(inventory, at, handoffs, edges)

  reaches_alike(inventory, at, handoffs, edges, first, stop.id)
  prove every other: Name {
    (circles.leads(edges, stop.id, other) and circles.leads(edges, other, stop.id))
      == (rules.leads(inventory, stop.id, other, at) and rules.leads(inventory, other, stop.id, at))
  } by {
    leads_alike(inventory, at, handoffs, edges, stop.id, other)
    if handoffs.has(other) { leads_alike(inventory, at, handoffs, edges, other, stop.id) }
  }

  prove inventory.lists(handoffs[stop.id], stop.id, at)
  if payer is :nobody(:circle(ids)) { prove inventory.weight(stop.id, :payer(payer), at) == 0 }
}

proof fn leads_alike(
  inventory: Inventory,
  at: Moment,
  handoffs: Map<Name, List<Handoff>>,
  edges: [Edge],
  from: Name,
  to: Name,
) {
  require agree(inventory, at, handoffs, edges), handoffs.has(from)
  claim circles.leads(edges, from, to) == rules.leads(inventory, from, to, at)
  claim if circles.leads(edges, from, to) { handoffs.has(to) }

  chains.carry_over(
    from,
    to,
    (a, b) => edges.has((a, b)),
    (a, b) => rules.hands(inventory, a, :resource(b), at),
    id => handoffs.has(id),
  )
  chains.carry_over(
    from,
    to,
    (a, b) => rules.hands(inventory, a, :resource(b), at),
    (a, b) => edges.has((a, b)),
    id => handoffs.has(id),
  )
}

proof fn reaches_alike(
  inventory: Inventory,
  at: Moment,
  handoffs: Map<Name, List<Handoff>>,
  edges: [Edge],
  from: Name,
  to: Name,
) {
  require agree(inventory, at, handoffs, edges), handoffs.has(from), reaches(edges, from, to)
  claim rules.reaches(inventory, from, to, at)

  prove every x: Name, y: Name {
    if handoffs.has(x) {
      circles.leads(edges, x, y) == rules.leads(inventory, x, y, at)
    }
  } by {
    leads_alike(inventory, at, handoffs, edges, x, y)
  }

  chains.carry_over(
    from,
    to,
    (a, b) => edges.has((a, b)) and not circles.leads(edges, b, a),
    (a, b) => rules.hands(inventory, a, :resource(b), at) and not rules.leads(inventory, b, a, at),
    id => handoffs.has(id),
  )
}

// A stop's hops are right if just those into its own circle are cut.
proof fn goes_on(
  edges: [Edge],
  first: Name,
  stop: Stop,
  handoffs: Map<Name, List<Handoff>>,
  circle: Set<Name>,
) {
  require are_edges_of(edges, handoffs), reaches(edges, first, stop.id), handoffs.has(stop.id)
  require every other: Name {
    circle.has(other)
      == (circles.leads(edges, stop.id, other) and circles.leads(edges, other, stop.id))
  }

  require are_cut_at(circle, handoffs[stop.id], stop.hops)
  claim is_right(stop, first, handoffs, edges)
  claim every hop in stop.hops {
    if hop.to is :resource(to) { reaches(edges, first, to) }
  }

  chains.no_steps(stop.id, (a, b) => edges.has((a, b)))
  prove every hop in stop.hops {
    if hop.to is :resource(to) { reaches(edges, first, to) }
  } by {
    if hop.to is :resource(next) {
      chains.step_after(stop.id, stop.id, next, (a, b) => edges.has((a, b)))
      chains.step_after(
        first,
        stop.id,
        next,
        (a, b) => edges.has((a, b)) and not circles.leads(edges, b, a),
      )
    }
  }
}
