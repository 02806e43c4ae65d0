// Explains why a link can't be accepted.

import ./assembly { Assembly }
import ./links { Chain, Identifier, Link }

// Two identifiers of one system that a link would put in the same row. The chain goes from `first`
// to `second`, by way of the refused link. All its other links are accepted ones.
pub data Clash { first: Identifier, second: Identifier, chain: Chain }

// A refused link, with a clash for each system that has one, sorted by system.
pub data Refusal { link: Link, clashes: List<Clash> }

pub Clash is Shown {
  fn text(self) -> Text { "{@first} clashes with {@second}: {@chain}" }
}

pub Refusal is Shown {
  fn text(self) -> Text {
    var text = "refused {@link}"
    for clash in @clashes { text.add("\n  {clash}") }
    text
  }
}

// Returns none if nothing blocks the link.
internal fn Refusal.of(link: Link, accepted: Assembly) -> Refusal? {
  claim (result is not none) == accepted.partition.would_clash(link.first, link.second)
  claim if result is some(refusal) { refusal.explains(link, accepted) }

  pairs = accepted.partition.clashes(link.first, link.second)
  if pairs.is_empty() { return none }

  to_first = accepted.routes_to(link.first)
  to_second = accepted.routes_to(link.second)
  var clashes = List<Clash>()
  for at, (first, second) in pairs {
    invariant clashes.size == at
    invariant every done, clash in clashes {
      clash.first == pairs[done].0
        and clash.second == pairs[done].1
        and clash.is_connected(link, accepted)
    }

    var chain = to_first.chain_from(first)
    chain.follow(link)
    chain.follow_backward(to_second.chain_from(second))
    clashes.push(Clash { first, second, chain })
  }

  Refusal { link, clashes }
}

// Whether this names all of a link's clashes and no others, once each and sorted by system, and
// shows what connects each.
internal spec fn Refusal.explains(self, link: Link, accepted: Assembly) -> Bool {
  @link == link
    and @clashes.size > 0
    and (every at in 1..@clashes.size { @clashes[at - 1].first.system < @clashes[at].first.system })
    and (every clash in @clashes {
      accepted.partition.is_clash(link.first, link.second, clash.first, clash.second)
        and clash.is_connected(link, accepted)
    })
    and every first: Identifier, second: Identifier {
      if accepted.partition.is_clash(link.first, link.second, first, second) {
        any clash in @clashes { clash.first == first and clash.second == second }
      }
    }
}

spec fn Clash.is_connected(self, refused: Link, accepted: Assembly) -> Bool {
  @chain.start() == @first
    and @chain.end() == @second
    and @chain.links.has(refused)
    and every link in @chain.links { link == refused or accepted.links.has(link) }
}
