part of knots

// Whether each link is one of the inventory's handoffs for all of its time.
spec fn are_true(inventory: Inventory, links: [Frozen<Link>]) -> Bool {
  every link in links {
    every at: Moment {
      if link.start <= at < link.end { rules.hands(inventory, link.from, :resource(link.to), at) }
    }
  }
}

spec fn has_link(links: [Frozen<Link>], from: Name, to: Name, at: Moment) -> Bool {
  any link in links {
    link.from == from and link.to == to and link.start <= at < link.end
  }
}

// Whether the links have all that a resource hands to others before `end`.
spec fn have_handoffs(inventory: Inventory, links: [Frozen<Link>], id: Name, end: Moment) -> Bool {
  every to: Name, at: Moment {
    if far_past <= at < end and rules.hands(inventory, id, :resource(to), at) {
      has_link(links, id, to, at)
    }
  }
}

proof fn unknown_is_alone(inventory: Inventory, id: Name, start: Moment, end: Moment) {
  require not inventory.histories.has(id)
  claim rules.is_circle_during(inventory, id, [id], start, end)

  prove every other: Name, at: Moment {
    rules.leads(inventory, id, other, at) == (other == id)
  } by {
    chains.no_steps(id, (a, b) => rules.hands(inventory, a, :resource(b), at))
  }
}

// Whether the links have every step of the resource's circle, from `start` up to `end`.
spec fn have_circle(
  inventory: Inventory,
  links: [Frozen<Link>],
  id: Name,
  start: Moment,
  end: Moment,
) -> Bool {
  every a: Name, b: Name, at: Moment {
    if start <= at < end
        and rules.leads(inventory, id, a, at)
        and rules.hands(inventory, a, :resource(b), at)
        and rules.leads(inventory, b, id, at) {
      has_link(links, a, b, at)
    }
  }
}

// Whether the links are all that's needed to find these resources' circles for that time.
spec fn are_enough(
  inventory: Inventory,
  links: [Frozen<Link>],
  ids: [Name],
  start: Moment,
  end: Moment,
) -> Bool {
  opaque

  are_true(inventory, links)
    and (every link in links { ids.has(link.from) })
    and every id in ids { have_circle(inventory, links, id, start, end) }
}

spec fn is_right(inventory: Inventory, knot: Knot) -> Bool {
  are_enough(inventory, knot.links, knot.names, knot.start, knot.end)
    and (knot.middle is not none or every id in knot.names {
      rules.is_circle_during(inventory, id, knot.names, knot.start, knot.end)
    })
}

spec fn are_edges_of(edges: [Edge], links: [Frozen<Link>]) -> Bool {
  every a: Name, b: Name {
    edges.has((a, b)) == any link in links { link.from == a and link.to == b }
  }
}

spec fn are_within(inner: [Frozen<Link>], links: [Frozen<Link>], group: [Name]) -> Bool {
  (every link in inner {
    links.has(link) and group.has(link.from) and group.has(link.to)
  })
    and every link in links {
      if group.has(link.from) and group.has(link.to) { inner.has(link) }
    }
}

// Whatever is in a resource's circle at some moment is in its circle of all the links together.
proof fn stays_together(
  inventory: Inventory,
  links: [Frozen<Link>],
  edges: [Edge],
  id: Name,
  other: Name,
  at: Moment,
  start: Moment,
  end: Moment,
) {
  require have_circle(inventory, links, id, start, end), are_edges_of(edges, links)
  claim if start <= at < end
      and rules.leads(inventory, id, other, at)
      and rules.leads(inventory, other, id, at) {
    circles.leads(edges, id, other) and circles.leads(edges, other, id)
  }

  if start <= at < end {
    chains.round_trip(
      id,
      other,
      (a, b) => rules.hands(inventory, a, :resource(b), at),
      (a, b) => edges.has((a, b)),
    )
  }
}

// So dropping the links between groups loses no step of any circle.
proof fn keeps_circle(
  inventory: Inventory,
  links: [Frozen<Link>],
  edges: [Edge],
  id: Name,
  group: [Name],
  inner: [Frozen<Link>],
  start: Moment,
  end: Moment,
) {
  require have_circle(inventory, links, id, start, end), are_edges_of(edges, links)
  require circles.is_circle_of(edges, id, group), are_within(inner, links, group)
  claim have_circle(inventory, inner, id, start, end)

  prove every a: Name, b: Name, at: Moment {
    if start <= at < end
        and rules.leads(inventory, id, a, at)
        and rules.hands(inventory, a, :resource(b), at)
        and rules.leads(inventory, b, id, at) {
      group.has(a) and group.has(b)
    }
  } by {
    chains.step_after(id, a, b, (x, y) => rules.hands(inventory, x, :resource(y), at))
    chains.step_before(a, b, id, (x, y) => rules.hands(inventory, x, :resource(y), at))
    stays_together(inventory, links, edges, id, a, at, start, end)
    stays_together(inventory, links, edges, id, b, at, start, end)
  }
}

// If a group's own links all last throughout, it's the true circle of each of its resources.
proof fn is_true_circle(
  inventory: Inventory,
  links: [Frozen<Link>],
  edges: [Edge],
  id: Name,
  group: [Name],
  inner: [Frozen<Link>],
  start: Moment,
  end: Moment,
) {
  require have_circle(inventory, links, id, start, end), are_edges_of(edges, links)
  require circles.is_circle_of(edges, id, group), are_within(inner, links, group)
  require are_true(inventory, inner),
    every link in inner { link.start <= start and end <= link.end }
  claim rules.is_circle_during(inventory, id, group, start, end)

  prove every a: Name, b: Name {
    if circles.leads(edges, id, a) and edges.has((a, b)) and circles.leads(edges, b, id) {
      group.has(a) and group.has(b)
    }
  } by {
    chains.step_after(id, a, b, (x, y) => edges.has((x, y)))
    chains.step_before(a, b, id, (x, y) => edges.has((x, y)))
  }

  prove every other: Name, at: Moment {
    if start <= at < end {
      group.has(other)
        == (rules.leads(inventory, id, other, at) and rules.leads(inventory, other, id, at))
    }
  } by {
    stays_together(inventory, links, edges, id, other, at, start, end)
    chains.round_trip(
      id,
      other,
      (a, b) => edges.has((a, b)),
      (a, b) => rules.hands(inventory, a, :resource(b), at),
    )
  }
}

// A knot that's made of a group and its own links is right, if it has one of the resources.
proof fn is_tied_right(
  inventory: Inventory,
  ids: [Name],
  links: [Frozen<Link>],
  edges: [Edge],
  id: Name,
  knot: Knot,
) {
  require are_enough(inventory, links, ids, knot.start, knot.end), are_edges_of(edges, links)
  require ids.has(id), knot.names.has(id), are_within(knot.links, links, knot.names)
  require every member in knot.names { circles.is_circle_of(edges, member, knot.names) }
  require knot.middle is not none
    or every link in knot.links { link.start <= knot.start and knot.end <= link.end }

  claim is_right(inventory, knot)

  // Any other member leads to `id`, so it has a link, and those are all from `ids`.
  prove every member in knot.names { ids.has(member) } by {
    chains.induction(member, id, (a, b) => edges.has((a, b)), it => it == member or ids.has(member))
  }

  prove every member in knot.names {
    have_circle(inventory, knot.links, member, knot.start, knot.end)
  } by {
    keeps_circle(inventory, links, edges, member, knot.names, knot.links, knot.start, knot.end)
  }

  if knot.middle is none {
    prove every member in knot.names {
      rules.is_circle_during(inventory, member, knot.names, knot.start, knot.end)
    } by {
      is_true_circle(inventory, links, edges, member, knot.names, knot.links, knot.start, knot.end)
    }
  }
}
