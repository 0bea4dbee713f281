// Finds the circles among resources. A library proposes them, and a proved check has to agree.
part proofs/circles

import graph
import ./bill { Name }
import ./chains { connects }

// The first resource hands costs to the second.
pub type Edge = (Name, Name)

pub spec fn leads(edges: [Edge], from: Name, to: Name) -> Bool {
  connects(from, to, (a, b) => edges.has((a, b)))
}

// Whether the group has just those resources that `id` both leads to and is led to from.
pub spec fn is_circle_of(edges: [Edge], id: Name, group: [Name]) -> Bool {
  every other: Name {
    group.has(other) == (leads(edges, id, other) and leads(edges, other, id))
  }
}

// Puts the resources of each circle in a group, and any other resource in one by itself.
pub fn groups(ids: [Name], edges: [Edge]) -> List<List<Name>> {
  claim every group in result {
    every id in group { is_circle_of(edges, id, group) }
  }

  proposed = graph.strongly_connected_components(ids, edges)
  if not are_circles(proposed, edges) { panic("the library finds every circle, and no other") }
  proposed
}

fn are_circles(proposed: [List<Name>], edges: [Edge]) -> Bool {
  claim if result {
    every group in proposed {
      every id in group { is_circle_of(edges, id, group) }
    }
  }

  ranks = ranks_in(proposed) else return false

  // The library puts a group after those that it leads to. If so, nothing that has left a group can
  // come back to it.
  var inner = List<Edge>()
  for (from, to) in edges {
    (some(high), some(low)) = (ranks.get(from), ranks.get(to)) else return false
    if high < low { return false }
    if high == low { inner.push((from, to)) }
  }

  // Within a group, the first resource has to lead to all the others, and they to it.
  onward = EdgeIndex.of(inner)
  back = EdgeIndex.of(inner.map(((from, to)) => (to, from)))
  for group in proposed {
    if group.size > 1 and not (onward.join(group) and back.join(group)) { return false }
    proof is_circle(edges, ranks, onward, back, group)
  }

  true
}

// Returns the position of each resource's group, or none if a resource is listed twice.
pub fn ranks_in(proposed: [List<Name>]) -> Map<Str, Int>? {
  claim if result is some(ranks) {
    (every rank, group in proposed {
      every id in group { ranks.get(id) == rank }
    })
      and every id, rank in ranks {
        0 <= rank < proposed.size and proposed[rank].any(it => it == id)
      }
  }

  var found = Map<Str, Int>()
  for at, members in proposed {
    for member in members {
      if found.put(member, at) is not none { return none }
    }
  }

  found
}

// Edges, arranged by where they start.
type EdgeIndex { targets: Map<Name, List<Name>> }

spec fn EdgeIndex.has(self, from: Name, to: Name) -> Bool {
  @targets.get(from) is some(ids) and ids.has(to)
}

fn EdgeIndex.of(edges: [Edge]) -> EdgeIndex {
  claim every a: Name, b: Name {
    if result.has(a, b) { edges.has((a, b)) }
  }

  var index = EdgeIndex { targets: Map() }
  for (from, to) in edges { index.targets.get_or_insert(from, []).push(to) }
  index
}

// Whether the edges lead from the group's first resource to all of it.
fn EdgeIndex.join(self, group: [Name]) -> Bool {
  require not group.is_empty()
  claim if result {
    every id in group { connects(group[0], id, (a, b) => @has(a, b)) }
  }

  proof chains.no_steps(group[0], (a, b) => @has(a, b))
  var found = Set<Name>(), waiting: List<Name> = [group[0]]
  while waiting.pop() is some(next) {
    invariant every id in found { connects(group[0], id, (a, b) => @has(a, b)) }
    invariant every id in waiting { connects(group[0], id, (a, b) => @has(a, b)) }

    if found.add(next) and @targets.get(next) is some(ids) {
      prove every id in ids { connects(group[0], id, (a, b) => @has(a, b)) } by {
        chains.step_after(group[0], next, id, (a, b) => @has(a, b))
      }

      waiting.extend(ids)
    }
  }

  group.all(id => found.has(id))
}
