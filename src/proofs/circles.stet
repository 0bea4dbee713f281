part of circles

spec fn goes_down(ranks: Map<Str, Int>, from: Name, to: Name) -> Bool {
  ranks.get(from) is some(high) and ranks.get(to) is some(low) and high >= low
}

proof fn never_up(ranks: Map<Str, Int>, edges: [Edge], from: Name, to: Name) {
  require ranks.has(from), every edge in edges { goes_down(ranks, edge.0, edge.1) }
  claim if leads(edges, from, to) { goes_down(ranks, from, to) }

  chains.induction(from, to, (a, b) => edges.has((a, b)), id => goes_down(ranks, from, id))
}

proof fn joined(edges: [Edge], from: Name, via: Name, to: Name) {
  claim if leads(edges, from, via) and leads(edges, via, to) { leads(edges, from, to) }

  prove every x: Name, y: Name {
    if leads(edges, from, x) and edges.has((x, y)) { leads(edges, from, y) }
  } by {
    chains.step_after(from, x, y, (a, b) => edges.has((a, b)))
  }

  if leads(edges, from, via) {
    chains.induction(via, to, (a, b) => edges.has((a, b)), id => leads(edges, from, id))
  }
}

proof fn other_way(index: EdgeIndex, edges: [Edge], from: Name, to: Name) {
  require every a: Name, b: Name {
    if index.has(a, b) { edges.has((b, a)) }
  }

  claim if connects(from, to, (a, b) => index.has(a, b)) { leads(edges, to, from) }

  chains.no_steps(from, (a, b) => edges.has((a, b)))
  prove every x: Name, y: Name {
    if leads(edges, x, from) and edges.has((y, x)) { leads(edges, y, from) }
  } by {
    chains.step_before(y, x, from, (a, b) => edges.has((a, b)))
  }

  chains.induction(from, to, (a, b) => index.has(a, b), id => leads(edges, id, from))
}

// A group that passes both checks is exactly the circle of each of its resources.
proof fn is_circle(
  edges: [Edge],
  ranks: Map<Str, Int>,
  onward: EdgeIndex,
  back: EdgeIndex,
  group: [Name],
) {
  require every edge in edges { goes_down(ranks, edge.0, edge.1) }
  require every id in group {
    ranks.has(id) and every other: Name { group.has(other) == (ranks.get(other) == ranks.get(id)) }
  }

  require every a: Name, b: Name {
    if onward.has(a, b) { edges.has((a, b)) }
  }

  require every a: Name, b: Name {
    if back.has(a, b) { edges.has((b, a)) }
  }

  require group.size <= 1 or every id in group {
    connects(group[0], id, (a, b) => onward.has(a, b))
      and connects(group[0], id, (a, b) => back.has(a, b))
  }

  claim every id in group { is_circle_of(edges, id, group) }

  prove every id in group { leads(edges, group[0], id) and leads(edges, id, group[0]) } by {
    chains.no_steps(id, (a, b) => edges.has((a, b)))
    chains.carry_over(group[0], id, (a, b) => onward.has(a, b), (a, b) => edges.has((a, b)))
    other_way(back, edges, group[0], id)
  }

  prove every id in group { is_circle_of(edges, id, group) } by {
    prove every other: Name {
      group.has(other) == (leads(edges, id, other) and leads(edges, other, id))
    } by {
      joined(edges, id, group[0], other)
      never_up(ranks, edges, id, other)
      if ranks.has(other) { never_up(ranks, edges, other, id) }
    }
  }
}
