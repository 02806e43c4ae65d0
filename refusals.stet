// Explains why a link can't be accepted.

import ./assembly { Assembly }
import ./links { Chain, Identifier, Link }
import ./routes { Routes }

// Two identifiers of one system that a link would put in the same row. The chain goes from `first`
// to `second`, by way of the refused link. All its other links are accepted ones.
pub data Clash { first: Identifier, second: Identifier, chain: Chain }

// A refused link, with a clash for each system that has one, sorted by system.
pub data Refusal { link: Link, clashes: List<Clash> }

pub Clash is Shown {
  fn text(self) -> Text {
    claim never panics

    "{@first} clashes with {@second}: {@chain}"
  }
}

pub Refusal is Shown {
  fn text(self) -> Text {
    claim never panics

    var text = "refused {@link}"
    for clash in @clashes { text.add("\n  {clash}") }
    text
  }
}

// Returns none if nothing blocks the link.
internal fn Refusal.of(link: Link, accepted: Assembly) -> Refusal? {
  claim (result is not none) == accepted.partition.would_clash(link.first, link.second)
  claim if result is some(refusal) { refusal.explains(link, accepted) }

  pairs = accepted.partition.clashes(link.first, link.second)
  if pairs.is_empty() { return none }

  to_first = accepted.routes_to(link.first)
  to_second = accepted.routes_to(link.second)
  var clashes = List<Clash>()
  for at, (first, second) in pairs {
    invariant clashes.size == at
    invariant every done, clash in clashes {
      clash.first == pairs[done].0
        and clash.second == pairs[done].1
        and clash.is_connected(link, accepted)
        and is_shortest(clash.chain, link, accepted)
    }

    var chain = to_first.chain_from(first)
    chain.follow(link)
    chain.follow_backward(to_second.chain_from(second))
    proof crossing_once_is_shortest(chain, link, accepted, to_first, to_second)
    clashes.push(Clash { first, second, chain })
  }

  Refusal { link, clashes }
}

// Whether this names all of a link's clashes and no others, once each and sorted by system, and
// shows a shortest chain that connects each.
internal spec fn Refusal.explains(self, link: Link, accepted: Assembly) -> Bool {
  @link == link
    and @clashes.size > 0
    and (every at in 1..@clashes.size { @clashes[at - 1].first.system < @clashes[at].first.system })
    and (every clash in @clashes {
      accepted.partition.is_clash(link.first, link.second, clash.first, clash.second)
        and clash.is_connected(link, accepted)
        and is_shortest(clash.chain, link, accepted)
    })
    and every first: Identifier, second: Identifier {
      if accepted.partition.is_clash(link.first, link.second, first, second) {
        any clash in @clashes { clash.first == first and clash.second == second }
      }
    }
}

spec fn Clash.is_connected(self, refused: Link, accepted: Assembly) -> Bool {
  @chain.start() == @first
    and @chain.end() == @second
    and @chain.links.has(refused)
    and uses_only(@chain, refused, accepted)
}

spec fn uses_only(chain: Chain, refused: Link, accepted: Assembly) -> Bool {
  every link in chain.links { link == refused or accepted.links.has(link) }
}

// A detour would name links that play no part in the clash, which a user might then withdraw.
spec fn is_shortest(chain: Chain, refused: Link, accepted: Assembly) -> Bool {
  opaque

  every other: Chain {
    if other.start() == chain.start()
        and other.end() == chain.end()
        and uses_only(other, refused, accepted) {
      chain.links.size <= other.links.size
    }
  }
}

proof fn crossing_once_is_shortest(
  chain: Chain,
  refused: Link,
  accepted: Assembly,
  to_first: Routes,
  to_second: Routes,
) {
  require are_routes_to_ends(refused, accepted, to_first, to_second)
  require accepted.partition.is_clash(refused.first, refused.second, chain.start(), chain.end())
  require chain.links.size
    == to_first.length_from(chain.start()) + 1 + to_second.length_from(chain.end())
  claim is_shortest(chain, refused, accepted)

  prove every other: Chain {
    if other.start() == chain.start()
        and other.end() == chain.end()
        and uses_only(other, refused, accepted) {
      chain.links.size <= other.links.size
    }
  } by {
    every_tail_must_cross(other, 0, refused, accepted, to_first, to_second)
  }
}

// A chain that ends in the second row can only get there from the first by the refused link, and
// none of its links changes the length of a route by more than one.
proof fn every_tail_must_cross(
  chain: Chain,
  at: Int,
  refused: Link,
  accepted: Assembly,
  to_first: Routes,
  to_second: Routes,
) {
  require are_routes_to_ends(refused, accepted, to_first, to_second)
  require uses_only(chain, refused, accepted), 0 <= at <= chain.links.size
  require accepted.partition.is_together(refused.second, chain.end())

  spec here = chain.identifiers[at]
  spec slack = chain.links.size - at - to_second.length_from(chain.end())

  claim if accepted.partition.is_together(refused.second, here) {
    slack >= -to_second.length_from(here)
  } else {
    accepted.partition.is_together(refused.first, here) and slack >= to_first.length_from(here) + 1
  }

  decreases chain.links.size - at

  if at < chain.links.size {
    every_tail_must_cross(chain, at + 1, refused, accepted, to_first, to_second)
  }
}

// Whether a link's ends are in different rows, and these are the shortest routes within each.
spec fn are_routes_to_ends(
  link: Link,
  accepted: Assembly,
  to_first: Routes,
  to_second: Routes,
) -> Bool {
  not accepted.partition.is_together(link.first, link.second)
    and to_first.goal == link.first
    and to_first.has_no_shortcut(accepted.links)
    and to_second.goal == link.second
    and to_second.has_no_shortcut(accepted.links)
}
