// The shortest chains of links to one identifier, from all that are connected to it.

import ./link_set { LinkSet }
import ./links { Chain, Identifier, Link }

// The first link of an identifier's route, and how many links the whole route has.
type Hop { link: Link, distance: Size }

pub type Routes { pub readonly goal: Identifier, hops: Map<Identifier, Hop> }
  // Every hop gets nearer to the goal.
  claim every identifier, hop in @hops {
    identifier != @goal
      and hop.link.touches(identifier)
      and distance(@goal, @hops, hop.link.other_end(identifier)) == hop.distance - 1
  }

  claim every _, hop in @hops { hop.distance <= @hops.size }

// Searches breadth first. It tries older links first, so that the same links in the same order
// always give the same routes.
pub fn Routes.find(links: LinkSet, goal: Identifier) -> Routes {
  claim result.goal == goal and result.uses_only(links)
  claim every link: Link {
    if links.has(link) { result.reaches(link.first) == result.reaches(link.second) }
  }

  claim result.has_no_shortcut(links)

  var routes = Routes { goal, hops: Map() }
  routes.visit(links, goal)

  // A map keeps its keys in the order they were added, so `hops` is the queue too. The loop has a
  // bound so that an importer's check can see that it ends, which it can't for a `while`.
  for visited in 0..links.end_count() {
    invariant routes.goal == goal and routes.uses_only(links)
    invariant 0 <= visited <= routes.hops.size and routes.has_visited(links, goal)
    invariant every at in 0..visited { routes.has_visited(links, routes.hops.key_at(at)) }
    invariant routes.is_queued_in_order(visited)

    if visited == routes.hops.size { break }
    next = copy routes.hops.key_at(visited)
    routes.visit(links, next)
  }

  proof routes_fit(routes, links)
  routes
}

// Each hop starts at a different end of the links, so the bound never cuts the search short.
proof fn routes_fit(routes: Routes, links: LinkSet) {
  require routes.uses_only(links)
  claim routes.hops.size <= links.end_count()

  pigeonhole(routes.hops.keys(), identifier => identifier, links.ends())
}

// Gives a route to each neighbor of `here` that doesn't have one yet.
fn Routes.visit(edit self, links: LinkSet, here: Identifier) {
  proved require @reaches(here) and @uses_only(links)
  proved require every _, hop in @hops { hop.distance <= @length_from(here) + 1 }
  claim @extends(old self) and @uses_only(links) and @has_visited(links, here)
  claim every at in (old @hops.size)..@hops.size {
    @hops.value_at(at).distance == (old self).length_from(here) + 1
  }

  so_far = distance(@goal, @hops, here) else panic("only an identifier with a route is visited")
  nearby = links.leaders_touching([here])
  for at, link in nearby {
    invariant @extends(old self) and @uses_only(links)
    invariant distance(@goal, @hops, here) == so_far and so_far <= @hops.size
    invariant every _, hop in @hops { hop.distance <= so_far + 1 }
    invariant every added in (old @hops.size)..@hops.size {
      @hops.value_at(added).distance == so_far + 1
    }

    invariant every done in nearby[..at] { @reaches(done.first) and @reaches(done.second) }

    neighbor = link.other_end(here)
    if not @reaches(neighbor) { @hops[neighbor] = Hop { link, distance: so_far + 1 } }
  }
}

fn distance(goal: Identifier, hops: Map<Identifier, Hop>, from: Identifier) -> Size? {
  if from == goal { 0 } else { hops.get(from)?.distance }
}

pub fn Routes.reaches(self, identifier: Identifier) -> Bool {
  identifier == @goal or @hops.has(identifier)
}

// Returns the chain from `start` to the goal.
pub fn Routes.chain_from(self, start: Identifier) -> Chain {
  proved require @reaches(start)
  claim result.start() == start and result.end() == @goal
  claim every link in result.links { @uses(link) }
  claim result.links.size == @length_from(start)

  var chain = Chain.starting_at(start)
  length = @hops.get(start)?.distance else return chain
  for followed in 0..length {
    invariant chain.start() == start and @reaches(chain.end())
    invariant chain.links.size == followed and @length_from(chain.end()) == length - followed

    chain.follow(@hops[chain.end()].link)
  }

  chain
}

pub spec fn Routes.reached(self) -> SpecSet<Identifier> {
  claim every identifier: Identifier { result.has(identifier) == @reaches(identifier) }

  SpecSet.of(@hops.keys()).with_key(@goal)
}

pub spec fn Routes.uses(self, link: Link) -> Bool {
  any _, hop in @hops { hop.link == link }
}

pub spec fn Routes.uses_only(self, links: LinkSet) -> Bool {
  every _, hop in @hops { links.has(hop.link) }
}

// How many links an identifier's route has, if it has a route.
pub spec fn Routes.length_from(self, start: Identifier) -> Int {
  distance(@goal, @hops, start) else 0
}

// Whether no link would shorten a route: its two ends have routes of nearly the same length.
pub spec fn Routes.has_no_shortcut(self, links: LinkSet) -> Bool {
  every link: Link {
    if links.has(link) and (@reaches(link.first) or @reaches(link.second)) {
      @reaches(link.first)
        and @reaches(link.second)
        and -1 <= @length_from(link.first) - @length_from(link.second) <= 1
    }
  }
}

pub proof fn no_chain_is_shorter(routes: Routes, links: LinkSet, chain: Chain) {
  require routes.has_no_shortcut(links), chain.end() == routes.goal
  require every link in chain.links { links.has(link) }
  claim routes.length_from(chain.start()) <= chain.links.size

  no_tail_is_shorter(routes, links, chain, 0)
}

// Walking back along a chain from the goal, each link makes the route at most one link longer.
proof fn no_tail_is_shorter(routes: Routes, links: LinkSet, chain: Chain, at: Int) {
  require routes.has_no_shortcut(links), chain.end() == routes.goal, 0 <= at <= chain.links.size
  require every link in chain.links { links.has(link) }
  claim routes.reaches(chain.identifiers[at])
  claim routes.length_from(chain.identifiers[at]) <= chain.links.size - at
  decreases chain.links.size - at

  if at < chain.links.size { no_tail_is_shorter(routes, links, chain, at + 1) }
}

// Whether the hops are sorted by distance, and those still to visit differ by at most one link.
spec fn Routes.is_queued_in_order(self, visited: Int) -> Bool {
  every later in 0..@hops.size {
    every earlier in 0..later {
      @hops.value_at(earlier).distance <= @hops.value_at(later).distance
        and (earlier < visited
          or @hops.value_at(later).distance <= @hops.value_at(earlier).distance + 1)
    }
  }
}

// Whether every neighbor of an identifier has a route, which is at most one link longer.
spec fn Routes.has_visited(self, links: LinkSet, identifier: Identifier) -> Bool {
  every link: Link {
    if links.has(link) and link.touches(identifier) {
      @reaches(link.first)
        and @reaches(link.second)
        and @length_from(link.first) <= @length_from(identifier) + 1
        and @length_from(link.second) <= @length_from(identifier) + 1
    }
  }
}

spec fn Routes.extends(self, earlier: Routes) -> Bool {
  @goal == earlier.goal
    and @hops.size >= earlier.hops.size
    and (every identifier, hop in earlier.hops { @hops.get(identifier) == hop })
    and every at in 0..earlier.hops.size { @hops.key_at(at) == earlier.hops.key_at(at) }
}
