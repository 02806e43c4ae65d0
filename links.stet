// The values that a table is made of: identifiers, the links between them, and chains of links.

import bytes { Bytes }
import json { Json }

// One system's name for a thing. Both parts are compared exactly as they're written.
pub data Identifier { system: Text, value: Text }

pub Identifier is Ordered

pub Identifier is Shown {
  fn text(self) -> Text {
    claim never panics

    "{@system}:{@value}"
  }
}

// Formats write the two parts, and not the text, which is ambiguous if a part has a colon.
pub data WrittenIdentifier is Json, Bytes { system: Text, value: Text }

pub Identifier is StandIn {
  fn stand_in(self) -> WrittenIdentifier {
    claim never panics
    claim result.system == @system and result.value == @value

    WrittenIdentifier { system: @system, value: @value }
  }

  fn from_stand_in(take written: WrittenIdentifier) -> Identifier? {
    claim never panics
    claim result == Identifier { system: old written.system, value: old written.value }

    Identifier(written.system, written.value)
  }
}

pub fn Identifier.new(take system: Text, take value: Text) -> Identifier {
  claim never panics
  claim result.system == old system and result.value == old value

  Identifier { system, value }
}

internal fn Identifier.renamed(self, from: Identifier, to: Identifier) -> Identifier {
  if self == from { to } else { self }
}

// A source's word that two identifiers name the same thing. A link has no direction, so its ends
// are kept in sorted order, and it's equal to the link that names them the other way around.
pub type Link {
  pub readonly first: Identifier,
  pub readonly second: Identifier,
  pub readonly source: Text,
}
  claim not (@second < @first)

pub Link is Shown {
  fn text(self) -> Text {
    claim never panics

    "{@first} = {@second} ({@source})"
  }
}

// How a format writes a link. Its ends may be read in either order.
pub data WrittenLink is Json, Bytes { first: Identifier, second: Identifier, source: Text }

pub Link is StandIn {
  fn stand_in(self) -> WrittenLink {
    claim never panics
    claim result.first == @first and result.second == @second and result.source == @source

    WrittenLink { first: @first, second: @second, source: @source }
  }

  fn from_stand_in(take written: WrittenLink) -> Link? {
    claim never panics
    claim result is some(link)
      and link.connects(old written.first, old written.second)
      and link.source == old written.source

    Link(written.first, written.second, written.source)
  }
}

pub fn Link.new(take one: Identifier, take other: Identifier, take source: Text) -> Link {
  claim never panics
  claim result.connects(old one, old other) and result.source == old source

  if other < one {
    Link { first: other, second: one, source }
  } else {
    Link { first: one, second: other, source }
  }
}

pub spec fn Link.connects(self, one: Identifier, other: Identifier) -> Bool {
  (@first == one and @second == other) or (@first == other and @second == one)
}

pub spec fn Link.touches(self, identifier: Identifier) -> Bool {
  @first == identifier or @second == identifier
}

internal fn Link.has_empty_value(self) -> Bool { @first.value == "" or @second.value == "" }

internal fn Link.pair(self) -> (Identifier, Identifier) { (@first, @second) }

internal fn Link.other_end(self, end: Identifier) -> read Identifier {
  claim if @touches(end) { @connects(end, result) }

  if @first == end { @second } else { @first }
}

// Returns the same source's link, with `to` at each end that was `from`.
internal fn Link.renamed(self, from: Identifier, to: Identifier) -> Link {
  claim result.connects(@first.renamed(from, to), @second.renamed(from, to))
  claim result.source == @source
  claim if not @touches(from) { result == self }

  Link(@first.renamed(from, to), @second.renamed(from, to), @source)
}

// A way from one identifier to another. Each link connects the identifier at its own position to
// the next one.
pub type Chain { pub readonly identifiers: List<Identifier>, pub readonly links: List<Link> }
  claim @identifiers.size == @links.size + 1
  claim every at, link in @links { link.connects(@identifiers[at], @identifiers[at + 1]) }

pub Chain is Shown {
  fn text(self) -> Text {
    claim never panics

    var text = "{@start()}"
    for at, link in @links { text.add(" -[{link.source}]- {@identifiers[at + 1]}") }
    text
  }
}

internal fn Chain.starting_at(take start: Identifier) -> Chain {
  Chain { identifiers: [start], links: [] }
}

pub fn Chain.start(self) -> read Identifier {
  claim never panics

  @identifiers[0]
}

pub fn Chain.end(self) -> read Identifier {
  claim never panics

  @identifiers[@links.size]
}

// Makes the chain one link longer.
internal fn Chain.follow(edit self, take link: Link) {
  proved require link.touches(@end())
  claim @start() == (old self).start() and (old link).connects((old self).end(), @end())
  claim @links == old @links + [old link]

  next = copy link.other_end(@end())
  @identifiers.push(next)
  @links.push(link)
}

// Continues along a chain that has the same end as this one, back to that chain's start.
internal fn Chain.follow_backward(edit self, other: Chain) {
  proved require @end() == other.end()
  claim @start() == (old self).start() and @end() == other.start()
  claim @links.size == old @links.size + other.links.size
  claim every link: Link {
    @links.has(link) == ((old @links).has(link) or other.links.has(link))
  }

  for at, next in reverse other.links {
    invariant @start() == (old self).start() and @end() == other.identifiers[at]
    invariant @links.size == old @links.size + other.links.size - at

    @follow(next)
  }
}
