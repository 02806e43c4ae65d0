fn named(system: Str) -> Identifier { Identifier(system, "1") }

fn routes_to(goal: Str, links: [(Str, Str, Str)]) -> Routes {
  var set = LinkSet.new()
  for (one, other, source) in links { set.add(Link(named(one), named(other), source)) }
  Routes.find(set, named(goal))
}

test "a route takes the short way around a loop" {
  routes = routes_to("a", [
    ("a", "b", "s"),
    ("b", "c", "s"),
    ("c", "d", "s"),
    ("d", "e", "s"),
    ("e", "a", "s"),
  ])
  expect "{routes.chain_from(named("d"))}" == "d:1 -[s]- e:1 -[s]- a:1"
  expect "{routes.chain_from(named("c"))}" == "c:1 -[s]- b:1 -[s]- a:1"
}

test "of two links between the same pair, a route takes the older" {
  routes = routes_to("a", [("a", "b", "older"), ("a", "b", "newer")])
  expect "{routes.chain_from(named("b"))}" == "b:1 -[older]- a:1"
}

test "the goal needs no links, and what isn't connected has no route" {
  routes = routes_to("a", [("a", "a", "s"), ("b", "c", "s")])
  expect "{routes.chain_from(named("a"))}" == "a:1"
  expect not routes.reaches(named("b"))
}
