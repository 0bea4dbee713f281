import ./inventory { Period, Units }
import ./samples { child_of, hour, inventory_of, owned, used_by }

fn flow_of(id: Name, histories: [(Name, List<Period>)], at: Int = 0) -> Flow {
  inventory = inventory_of(histories)
  var knots = Knots(inventory)
  Flow(edit knots, id, hour(at), hour(10))
}

fn Flow.paid(self, amount: Fine) -> List<(Payer, Fine)> {
  parts = @divide(amount)
  List.filled_by(parts.size, at => (@routes[at].payer, parts[at]))
}

fn in_circle(ids: List<Name>) -> Payer { :nobody(:circle(Frozen.of(ids))) }

test "a resource inherits its owner from its parents, until one of them changes" {
  flow = flow_of("vm", [
    ("vm", [child_of("project")]),
    ("project", [child_of("folder")]),
    ("folder", [owned("ads", 0, 6), child_of("company", 6)]),
    ("company", [owned("board", 3)]),
  ])
  expect flow.paid(5) == [(:team("ads"), 5)]
  expect flow.routes[0].trail()
    == "vm > project (parent); project > folder (parent); folder > team ads (owner)"
  expect flow.end == hour(6)
}

test "platforms pass costs on by usage, and two ways to one team make one route" {
  flow = flow_of("logs", [
    ("logs", [used_by([("ads", 1)], [("ci", 3)])]),
    ("ci", [used_by([("ads", 1), ("search", 2)])]),
  ])
  expect flow.paid(100) == [(:team("ads"), 50), (:team("search"), 50)]
  expect flow.routes.map(route => route.trail()) == [
    "logs > ci (used 3 of 4); logs > team ads (used 1 of 4); ci > team ads (used 1 of 3)",
    "logs > ci (used 3 of 4); ci > team search (used 2 of 3)",
  ]
}

test "only the share that would go round a circle is left unassigned" {
  flow = flow_of("node", [
    ("node", [child_of("logs")]),
    ("logs", [used_by([("ads", 3)], [("ci", 1)])]),
    ("ci", [used_by([("search", 1)], [("logs", 1)])]),
  ])
  expect flow.paid(100) == [(:team("ads"), 75), (in_circle(["ci", "logs"]), 25)]
  expect flow.routes[1].trail() == "node > logs (parent); logs > ci (used 1 of 4)"
}

test "a platform that uses itself is a circle, and so are parents of each other" {
  expect flow_of("a", [("a", [used_by(resources: [("a", 1)])])]).paid(1) == [(in_circle(["a"]), 1)]
  expect flow_of("a", [("a", [child_of("b")]), ("b", [child_of("a")])]).paid(1)
    == [(in_circle(["a", "b"]), 1)]
}

test "two circles are kept apart, and two ways into one make one route" {
  flow = flow_of("db", [
    ("db", [used_by(resources: [("a", 1), ("b", 2), ("c", 4)])]),
    ("a", [child_of("c")]),
    ("b", [child_of("b")]),
    ("c", [child_of("a")]),
  ])
  expect Map.of_pairs(flow.paid(7))
    == Map.of_pairs([(in_circle(["a", "c"]), Fine(5)), (in_circle(["b"]), 2)])
  expect flow.routes.size == 2
}

test "a circle's other users settle the order of a trail, and those behind it don't" {
  (users, last) = each(("logs job b a", "b"), ("logs b x y z a", "b"), ("logs a b job", "a"))
  flow = flow_of("logs", [
    ("logs", [used_by(resources: [("ci", 1), ("a", 1), ("b", 1)])]),
    ("ci", [used_by(resources: users.words().map(id => (Name(id), Units(1))))]),
    ("job", [child_of("a")]),
    ("a", [owned("ads")]),
    ("b", [owned("ads")]),
  ])
  expect flow.routes[1].trail().ends_with("{last} > team ads (owner)")
}

test "a long circle is named in full, and a team that it serves pays just its own share" {
  ids = List.filled_by(40, at => Name("r{at.zero_pad(2)}"))
  var histories = List.filled_by(40, at => (ids[at], List<Period>()))
  for at in 0..40 {
    histories[at].1.push(used_by([("t{at}", 1)], [(ids[(at + 1) % 40], 3)]))
  }

  expect flow_of("r17", histories).paid(100) == [(:team("t17"), 25), (in_circle(ids), 75)]
}

test "each of a thousand users pays for its own usage" {
  usage = List.filled_by(1000, at => (bill.Team("t{at}"), Units(at * at + 1)))
  whole = usage.sum(user => Fine(user.1))
  expect flow_of("db", [("db", [used_by(usage)])]).paid(7 * whole)
    == usage.map(((team, units)) => (Payer.team(team), 7 * Fine(units)))
}

test "rules that point at each other at different times aren't a circle" {
  histories: List<(Name, List<Period>)> = [
    ("a", [used_by(resources: [("b", 1)], end: 5), owned("ads", 5)]),
    ("b", [owned("search", 0, 5), used_by(resources: [("a", 1)], start: 5)]),
  ]
  expect flow_of(each("a", "b"), histories, 0).paid(1) == [(:team("search"), 1)]
  expect flow_of(each("a", "b"), histories, 5).paid(1) == [(:team("ads"), 1)]
}

test "sixty platforms that each serve all the later ones don't take 2^58 steps" {
  var histories: List<(Name, List<Period>)> = [("p59", [owned("ads")])]
  for at in 0..59 {
    users = List.filled_by(59 - at, step => (Name("p{at + step + 1}"), Units(1)))
    histories.push(("p{at}", [used_by(resources: users)]))
  }

  expect flow_of("p0", histories).paid(7) == [(:team("ads"), 7)]
}

test "a very long line of parents is followed to its end" {
  var histories: List<(Name, List<Period>)> = [("r20000", [owned("ads")])]
  for at in 0..20_000 { histories.push(("r{at}", [child_of("r{at + 1}")])) }
  expect flow_of("r0", histories).paid(7) == [(:team("ads"), 7)]
}
