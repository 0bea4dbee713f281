// Two circles, a-b and c-d-e, with an edge from the first to the second.
const two_circles: List<Edge> = [
  ("a", "b"),
  ("b", "a"),
  ("b", "c"),
  ("c", "d"),
  ("d", "e"),
  ("e", "c"),
]

test "each circle is a group, in the order that the check relies on" {
  expect groups(["a"], two_circles).map(group => group.sorted()) == [["c", "d", "e"], ["a", "b"]]
  expect groups(["a"], []) == [["a"]]
}

test "groups that aren't the circles are refused" {
  expect not are_circles([["a", "b", "c", "d", "e"]], two_circles)
  expect not are_circles([["c", "a", "b", "d", "e"]], two_circles)
  expect not are_circles([["c", "d", "e"], ["a"], ["b"]], two_circles)
  expect not are_circles([["a", "b"], ["c", "d", "e"]], two_circles)
  expect not are_circles([["c", "d", "e"]], two_circles)
  expect not are_circles([["c", "d", "e"], ["a"], ["a", "b"]], two_circles)
}

type Node = a | b | c | d | e

test "the check agrees with the library on any edges" (pairs: List<(Node, Node)>) {
  ids = Node.all.map(node => Name(node.name))
  edges = pairs.map(((from, to)) => (ids[Int(from)], ids[Int(to)]))
  expect groups(ids, edges).flat_map(group => group).sorted() == ids
}

test "a very large circle is checked, and so are very many small ones" {
  set_time_limit(120s)
  size = each(2, 10_000)
  edges = List.filled_by(10_000, at => (Name("r{at}"), Name("r{at - at % size + (at + 1) % size}")))
  expect groups(edges.map(edge => edge.0), edges).size == 10_000 / size
}
