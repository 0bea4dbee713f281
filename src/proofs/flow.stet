part of flow

spec fn goes_to(stops: [Stop], to: Recipient) -> Bool {
  stops.any(stop => stop.hops.any(hop => hop.to == to))
}

// Whether the rules take some of the costs of `first` to the recipient at that moment.
spec fn gets_to(inventory: Inventory, first: Name, to: Recipient, at: Moment) -> Bool {
  opaque

  match to {
    :resource(id) => rules.reaches(inventory, first, id, at)
    :payer(payer) => rules.falls_to(inventory, first, payer, at)
  }
}

// The same, for all of the time from `start` up to `end`, and at `start` even if they're equal.
spec fn gets_to_during(
  inventory: Inventory,
  first: Name,
  to: Recipient,
  start: Moment,
  end: Moment,
) -> Bool {
  every at: Moment {
    if at == start or start <= at < end { gets_to(inventory, first, to, at) }
  }
}

proof fn begins(inventory: Inventory, first: Name, start: Moment, end: Moment) {
  claim gets_to_during(inventory, first, :resource(first), start, end)

  prove every at: Moment { gets_to(inventory, first, :resource(first), at) } by {
    chains.no_steps(
      first,
      (a, b) => rules.hands(inventory, a, :resource(b), at)
        and not rules.leads(inventory, b, a, at),
    )
  }
}

// A stop's hops are right for as long as it and its circle hold, if just those into that are cut.
proof fn goes_on(
  inventory: Inventory,
  first: Name,
  id: Name,
  handoffs: [Handoff],
  circle: Circle,
  hops: [Hop],
  start: Moment,
  end: Moment,
) {
  require gets_to_during(inventory, first, :resource(id), start, end)
  require inventory.lists(handoffs, id, start), inventory.is_steady(id, start, end)
  require rules.is_circle_during(inventory, id, circle.names, start, circle.end)
  require start < circle.end, end <= circle.end, are_cut_at(circle.names, handoffs, hops)
  claim every hop in hops { gets_to_during(inventory, first, hop.to, start, end) }

  prove every index in 0..hops.size {
    every at: Moment {
      if at == start or start <= at < end { gets_to(inventory, first, hops[index].to, at) }
    }
  } by {
    inventory.stays_listed(handoffs, id, start, end, at)
    one_hop(inventory, first, id, handoffs[index].to, circle.names, hops[index].to, at)
  }
}

proof fn one_hop(
  inventory: Inventory,
  first: Name,
  id: Name,
  handed_to: Recipient,
  circle: [Name],
  to: Recipient,
  at: Moment,
) {
  require gets_to(inventory, first, :resource(id), at), rules.hands(inventory, id, handed_to, at)
  require rules.is_circle_of(inventory, id, circle, at), is_cut_at(circle, handed_to, to)
  claim gets_to(inventory, first, to, at)

  if handed_to is :resource(next) {
    chains.no_steps(id, (a, b) => rules.hands(inventory, a, :resource(b), at))
    chains.step_after(id, id, next, (a, b) => rules.hands(inventory, a, :resource(b), at))
    chains.step_after(
      first,
      id,
      next,
      (a, b) => rules.hands(inventory, a, :resource(b), at)
        and not rules.leads(inventory, b, a, at),
    )
  }
}
