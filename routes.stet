// The shortest chains of links to one identifier, from all that are connected to it.

import ./link_set { LinkSet }
import ./links { Chain, Identifier, Link }

// The first link of an identifier's route, and how many links the whole route has.
type Hop { link: Link, distance: Size }

pub type Routes { pub readonly goal: Identifier, hops: Map<Identifier, Hop> }
  // Every hop gets nearer to the goal.
  claim every identifier, hop in @hops {
    identifier != @goal
      and hop.link.touches(identifier)
      and distance(@goal, @hops, hop.link.other_end(identifier)) == hop.distance - 1
  }

  claim every _, hop in @hops { hop.distance <= @hops.size }

// Searches breadth first. It tries older links first, so that the same links in the same order
// always give the same routes.
pub fn Routes.find(links: LinkSet, goal: Identifier) -> Routes {
  claim result.goal == goal and result.uses_only(links)
  claim every link: Link {
    if links.has(link) { result.reaches(link.first) == result.reaches(link.second) }
  }

  var routes = Routes { goal, hops: Map() }, visited = 0
  routes.visit(links, goal)

  // A map keeps its keys in the order they were added, so `hops` is the queue too.
  while visited < routes.hops.size {
    invariant routes.goal == goal and routes.uses_only(links)
    invariant 0 <= visited <= routes.hops.size and routes.has_visited(links, goal)
    invariant every at in 0..visited { routes.has_visited(links, routes.hops.key_at(at)) }
    decreases links.ends().size - visited

    proof routes_fit(routes, links)
    next = copy routes.hops.key_at(visited)
    routes.visit(links, next)
    visited += 1
  }

  routes
}

// Each hop starts at a different end of the links, so the search runs out of identifiers to visit.
proof fn routes_fit(routes: Routes, links: LinkSet) {
  require routes.uses_only(links)
  claim routes.hops.size <= links.ends().size

  pigeonhole(routes.hops.keys(), identifier => identifier, links.ends())
}

// Gives a route to each neighbor of `here` that doesn't have one yet.
fn Routes.visit(edit self, links: LinkSet, here: Identifier) {
  proved require @reaches(here) and @uses_only(links)
  claim @extends(old self) and @uses_only(links) and @has_visited(links, here)

  so_far = distance(@goal, @hops, here) else panic("only an identifier with a route is visited")
  nearby = links.touching([here])
  for at, link in nearby {
    invariant @extends(old self) and @uses_only(links)
    invariant distance(@goal, @hops, here) == so_far and so_far <= @hops.size
    invariant every done in nearby[..at] { @reaches(done.first) and @reaches(done.second) }

    neighbor = link.other_end(here)
    if not @reaches(neighbor) { @hops[neighbor] = Hop { link, distance: so_far + 1 } }
  }
}

fn distance(goal: Identifier, hops: Map<Identifier, Hop>, from: Identifier) -> Size? {
  if from == goal { 0 } else { hops.get(from)?.distance }
}

pub fn Routes.reaches(self, identifier: Identifier) -> Bool {
  identifier == @goal or @hops.has(identifier)
}

// Returns the chain from `start` to the goal.
pub fn Routes.chain_from(self, start: Identifier) -> Chain {
  proved require @reaches(start)
  claim result.start() == start and result.end() == @goal
  claim every link in result.links { @uses(link) }

  var chain = Chain.starting_at(start)
  while @hops.get(chain.end()) is some(hop) {
    invariant chain.start() == start and @reaches(chain.end())
    decreases distance(@goal, @hops, chain.end()) else 0

    chain.follow(hop.link)
  }

  chain
}

pub spec fn Routes.reached(self) -> SpecSet<Identifier> {
  claim every identifier: Identifier { result.has(identifier) == @reaches(identifier) }

  SpecSet.of(@hops.keys()).with_key(@goal)
}

pub spec fn Routes.uses(self, link: Link) -> Bool {
  any _, hop in @hops { hop.link == link }
}

pub spec fn Routes.uses_only(self, links: LinkSet) -> Bool {
  every _, hop in @hops { links.has(hop.link) }
}

// Whether every neighbor of an identifier has a route.
spec fn Routes.has_visited(self, links: LinkSet, identifier: Identifier) -> Bool {
  every link: Link {
    if links.has(link) and link.touches(identifier) {
      @reaches(link.first) and @reaches(link.second)
    }
  }
}

spec fn Routes.extends(self, earlier: Routes) -> Bool {
  @goal == earlier.goal
    and @hops.size >= earlier.hops.size
    and (every identifier, _ in earlier.hops { @hops.has(identifier) })
    and every at in 0..earlier.hops.size { @hops.key_at(at) == earlier.hops.key_at(at) }
}
