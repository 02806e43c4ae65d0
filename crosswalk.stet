// A table that links each thing's identifiers across many systems, with at most one per system.
//
// Assert links between pairs of identifiers, and the table joins them into rows. A link that would
// put two identifiers of one system in a row is held aside, with an explanation, until a link that
// blocks it is withdrawn.

pub module

must only panic explicitly
must terminate

// This file has the calls that assert or withdraw one link, and those that read the table. These
// parts have the other calls, and the code that they share.
part releases, renames, reports, revisions

// These have the words that the claims use, and the lemmas that prove them.
part proved_lemmas, rename_rules, report_rules, revision_rules, table_rules

import ./assembly { Assembly, fewer_links_join_less, only_links_give_company, only_splits }
import ./counters { next_number }
import ./link_set {
  LinkSet, adding_extends_the_end, are_renamed, keeps_ages, keeps_order,
  missing_links_keep_their_order,
}
import ./links
import ./partition { Partition, is_joined }
import ./refusals
import ./routes { no_chain_is_shorter }
import ./row_copies { RowCopies, are_only_in }
import ./rows { same_members_same_row, sorted_rows }

pub type Identifier = links.Identifier
pub type Link = links.Link
pub type Chain = links.Chain
pub type Row = rows.Row
pub type Clash = refusals.Clash
pub type Refusal = refusals.Refusal

pub type Outcome = accepted | held(Refusal)

// The table has neither accepted this link nor held it.
pub data UnknownLink { link: Link }

pub UnknownLink is Shown {
  fn text(self) -> Text {
    claim never panics

    "can't withdraw {@link}, which isn't in the table"
  }
}

// One of this link's ends has a value with no characters, which identifies nothing.
pub data EmptyValue { link: Link }

pub EmptyValue is Shown {
  fn text(self) -> Text {
    claim never panics

    "can't assert {@link}, which has an empty value"
  }
}

pub type Crosswalk { accepted: Assembly, held: LinkSet }
  // A link is held only for as long as something blocks it.
  claim every link: Link {
    if @held.has(link) { @accepted.partition.would_clash(link.first, link.second) }
  }

  // An empty value identifies nothing, so it would only join things that are unrelated.
  claim every link: Link {
    if @accepted.links.has(link) or @held.has(link) {
      link.first.value != "" and link.second.value != ""
    }
  }

pub fn Crosswalk.new() -> Crosswalk {
  claim never panics
  claim every link: Link { not result.is_accepted(link) and not result.is_held(link) }

  Crosswalk { accepted: Assembly.new(), held: LinkSet.new() }
}

// Accepts a link, and joins the rows of its ends, or else holds it. Asserting a link that the table
// already has changes nothing, and says how that link stands now. It fails if either end has an
// empty value.
pub fn Crosswalk.assert_link(edit self, link: Link) -> Outcome fails EmptyValue {
  spec before = old @accepted
  spec is_blocked = before.partition.would_clash(link.first, link.second)

  claim never panics except [next_number]
  claim fails == (link.first.value == "" or link.second.value == "")
  claim if fails EmptyValue(empty) { empty.link == link }
  claim if succeeds { (result is :held(_)) == is_blocked }
  claim if succeeds {
    if result is :held(refusal) {
      refusal.explains(link, @accepted) and identical(@accepted, before)
    } else {
      is_joined(before.partition, @accepted.partition, link.first, link.second)
    }
  }

  claim if succeeds {
    every other: Link {
      @is_accepted(other) == ((old self).is_accepted(other) or (other == link and not is_blocked))
        and @is_held(other) == ((old self).is_held(other) or (other == link and is_blocked))
    }
  }

  // A new link goes to the back of its list, and no other moves.
  claim keeps_order(old @held, @held) and keeps_order(before.links, @accepted.links)
  claim if fails or (old self).is_accepted(link) or (old self).is_held(link) {
    identical(self, old self)
  } else if is_blocked {
    @held.is_newest(link)
  } else {
    @accepted.links.is_newest(link)
  }

  if link.has_empty_value() { fail EmptyValue { link } }
  if Refusal.of(link, @accepted) is some(refusal) {
    @held.add(link)
    return :held(refusal)
  }

  @accepted.add(link)
  :accepted
}

// Takes a link out of the table, whether it was accepted or held. The held links that it blocked
// are tried again, oldest first. Returns those that are now accepted, in that order.
pub fn Crosswalk.withdraw(edit self, link: Link) -> List<Link> fails UnknownLink {
  spec before = old self

  claim never panics except [next_number]
  claim fails == not (before.is_accepted(link) or before.is_held(link))
  claim if fails UnknownLink(unknown) { unknown.link == link }
  claim if fails { identical(self, before) }

  // The links that are returned move from held to accepted, and no others move or are lost.
  claim if succeeds {
    every other: Link {
      @is_accepted(other) == ((before.is_accepted(other) and other != link) or result.has(other))
        and @is_held(other) == (before.is_held(other) and other != link and not result.has(other))
    }
  }

  claim if succeeds {
    every released in result { before.is_held(released) and released != link }
  }

  claim if succeeds { before.held.is_oldest_first(result) }
  claim keeps_order(before.held, @held) and keeps_order(before.accepted.links, @accepted.links)

  // Those that get in become the newest accepted links, in the order they're returned.
  claim if succeeds { @accepted.links.ends_with(result) }

  // As in any revision, no link stays held because a younger one was let in ahead of it.
  claim if succeeds { @is_revision_of(before, [link], []) }

  // A link is tried again only if it touches the withdrawn link's row.
  claim before Assembly.blocks(_, retried) {
    (old self).share_a_row(link.first, retried.first)
      or (old self).share_a_row(link.first, retried.second)
  }

  if @is_held(link) {
    @held.remove(link)
    return []
  }

  if not @is_accepted(link) { fail UnknownLink { link } }

  var copies = RowCopies.unwanted(@accepted.partition)
  @remove_and_retry([link], edit copies)
}

// Returns what another system calls the same thing, or none if no accepted links say. In its own
// system, an identifier always translates to itself.
pub fn Crosswalk.translate(self, identifier: Identifier, system: Str) -> Identifier? {
  claim never panics
  claim every other: Identifier {
    (result == other) == (other.system == system and @share_a_row(identifier, other))
  }

  @accepted.partition.counterpart(identifier, system)
}

// Returns a shortest chain of accepted links from an identifier to its translation.
pub fn Crosswalk.explain_translation(self, identifier: Identifier, system: Str) -> Chain? {
  claim never panics
  claim (result is none) == (@translate(identifier, system) is none)
  claim if result is some(chain) {
    chain.start() == identifier
      and @translate(identifier, system) == chain.end()
      and every link in chain.links { @is_accepted(link) }
  }

  claim if result is some(chain) {
    every other: Chain {
      if other.start() == identifier
          and other.end() == chain.end()
          and every link in other.links { @is_accepted(link) } {
        chain.links.size <= other.links.size
      }
    }
  }

  translation = try @translate(identifier, system)
  routes = @accepted.routes_to(translation)
  prove every other: Chain {
    if other.end() == translation and every link in other.links { @is_accepted(link) } {
      routes.length_from(other.start()) <= other.links.size
    }
  } by {
    no_chain_is_shorter(routes, @accepted.links, other)
  }

  routes.chain_from(identifier)
}

// Says what blocks a link now, or returns none if it has no clash. The link needn't have been
// asserted, so this is also a way to try one out, though it doesn't look for an empty value.
pub fn Crosswalk.refusal(self, link: Link) -> Refusal? {
  claim never panics
  claim if @is_held(link) { result is not none }
  claim if @is_accepted(link) { result is none }
  claim (result is not none) == @accepted.partition.would_clash(link.first, link.second)
  claim if result is some(refusal) { refusal.explains(link, @accepted) }

  Refusal.of(link, @accepted)
}

// Returns an identifier's row. One that's linked to no other is in a row by itself.
pub fn Crosswalk.row(self, identifier: Identifier) -> Row {
  claim never panics
  claim every other: Identifier {
    result.identifiers.has(other) == @share_a_row(identifier, other)
  }

  Row.of(identifier, @accepted.partition)
}

// Returns the rows of two or more identifiers, sorted by their first.
pub fn Crosswalk.rows(self) -> List<Row> {
  claim never panics

  // No identifier is in two rows.
  claim every at, one in result {
    every other_at, other in result {
      at == other_at
        or every identifier in one.identifiers { not other.identifiers.has(identifier) }
    }
  }

  claim every one: Identifier, other: Identifier {
    if one != other {
      @share_a_row(one, other)
        == any row in result { row.identifiers.has(one) and row.identifiers.has(other) }
    }
  }

  // Each is one whole row of the table.
  claim every row in result {
    row.identifiers.size >= 2 and every member in row.identifiers {
      every other: Identifier { row.identifiers.has(other) == @share_a_row(member, other) }
    }
  }

  claim every at in 1..result.size { result[at - 1].identifiers[0] < result[at].identifiers[0] }

  sorted_rows(@accepted.partition.representatives().map(identifier => @row(identifier)))
}

// Returns the table's columns, which are the systems that appear in `rows`, sorted.
pub fn Crosswalk.systems(self) -> List<Text> {
  claim never panics
  claim every at in 1..result.size { result[at - 1] < result[at] }
  claim every system: Text {
    result.has(system) == any one: Identifier, other: Identifier {
      one.system == system and one != other and @share_a_row(one, other)
    }
  }

  @accepted.partition.systems().keys().sorted()
}

pub fn Crosswalk.share_a_row(self, one: Identifier, other: Identifier) -> Bool {
  claim never panics

  @accepted.partition.is_together(one, other)
}

pub fn Crosswalk.is_accepted(self, link: Link) -> Bool {
  claim never panics

  @accepted.links.has(link)
}

pub fn Crosswalk.is_held(self, link: Link) -> Bool {
  claim never panics

  @held.has(link)
}

// Returns the accepted links, in the order they were accepted.
pub fn Crosswalk.accepted_links(self) -> List<Link> {
  claim never panics
  claim every link: Link { result.has(link) == @is_accepted(link) }
  claim @accepted.links.is_oldest_first(result)

  @accepted.links.all()
}

// Returns the held links, oldest first.
pub fn Crosswalk.held_links(self) -> List<Link> {
  claim never panics
  claim every link: Link { result.has(link) == @is_held(link) }
  claim @held.is_oldest_first(result)

  @held.all()
}

// Returns a source's accepted links in the order they were accepted, and then its held links,
// oldest first.
pub fn Crosswalk.links_from(self, source: Str) -> List<Link> {
  claim never panics
  claim every link: Link { result.has(link) == (@has(link) and link.source == source) }
  claim every later in 0..result.size {
    every earlier in 0..later { @is_ahead(result[earlier], result[later]) }
  }

  @accepted.links.from_source(source) + @held.from_source(source)
}

internal fn Crosswalk.has(self, link: Link) -> Bool { @is_accepted(link) or @is_held(link) }

// Whether an identifier is in use: some link, accepted or held, has it at an end.
internal fn Crosswalk.names(self, identifier: Identifier) -> Bool {
  claim result == any link: Link { @has(link) and link.touches(identifier) }

  @accepted.links.names(identifier) or @held.names(identifier)
}
