// The accepted links, and the rows that they make.

import ./link_set { LinkSet, are_renamed, keeps_ages, keeps_order }
import ./links { Chain, Identifier, Link }
import ./partition { Partition, is_joined }
import ./routes { Routes }

// Together, the first two claims say that identifiers share a row exactly when links connect them.
pub type Assembly { pub readonly links: LinkSet, pub readonly partition: Partition }
  claim every link: Link {
    if @links.has(link) { @partition.is_together(link.first, link.second) }
  }
  claim is_held_together(@partition, @links)
  claim @partition.stores_only_joined()

pub fn Assembly.new() -> Assembly {
  claim every link: Link { not result.links.has(link) }

  Assembly { links: LinkSet.new(), partition: Partition.new() }
}

pub fn Assembly.blocks(self, link: Link) -> Bool {
  claim result == @partition.would_clash(link.first, link.second)

  @partition.has_clash(link.first, link.second)
}

pub fn Assembly.add(edit self, link: Link) {
  proved require not @partition.would_clash(link.first, link.second)
  claim every other: Link {
    @links.has(other) == (other == link or (old @links).has(other))
  }

  claim is_joined(old @partition, @partition, link.first, link.second)
  claim keeps_order(old @links, @links)
  claim if (old @links).has(link) { identical(self, old self) } else { @links.is_newest(link) }

  @links.add(link)
  @partition.join(link.first, link.second)
  proof join_holds_together(old @partition, old @links, @partition, @links, link)
}

// Removes links. Each row where a pair has lost its last source is then rebuilt from the links that
// remain, which may leave it in parts. Returns the identifiers that those rows had, once each.
pub fn Assembly.remove(edit self, removed: [Link]) -> List<Identifier> {
  claim every other: Link {
    @links.has(other) == (not removed.has(other) and (old @links).has(other))
  }

  claim only_splits(old @partition, @partition, result)
  claim every member in result { (old self).may_split(member, removed) }
  claim result.all_distinct(member => member)
  claim keeps_order(old @links, @links)

  var members = List<Identifier>()
  for at, link in removed {
    invariant every other: Link {
      @links.has(other) == (not removed[..at].has(other) and (old @links).has(other))
    }

    invariant only_splits(old @partition, @partition, members)
    invariant every member in members { (old self).may_split(member, removed) }
    invariant every member in members { not @partition.has_company(member) }
    invariant members.all_distinct(member => member)
    invariant is_held_together(@partition, @links)

    if not @links.has(link) { continue }

    // While another source links the same pair, no row comes apart.
    is_spare = @links.has_other_source(link)
    @links.remove(link)
    if is_spare { continue }

    // A row of one has nothing to rebuild. Either this link was from a lone identifier to itself,
    // or an earlier link has had the row listed and dissolved.
    row = @partition.members(link.first)
    if row.size == 1 { continue }
    members.append(row)

    // Dissolving the row now, and not after this loop, is what keeps it from being listed twice.
    @partition.dissolve(link.first)
  }

  remaining = @links.leaders_touching(members)
  for at, kept in remaining {
    invariant only_splits(old @partition, @partition, members)
    invariant is_held_together(@partition, @links) and @partition.stores_only_joined()
    invariant every done in remaining[..at] { @partition.is_together(done.first, done.second) }

    spec before = @partition
    @partition.join(kept.first, kept.second)
    proof join_holds_together(before, @links, @partition, @links, kept)
  }

  members
}

// Puts `to` in place of `from` in every link, and rebuilds the row of `from` from its renamed
// links. That joins it to any row that `to` has already.
pub fn Assembly.rename(edit self, from: Identifier, to: Identifier) {
  spec before = old self

  proved require @partition.is_only_clash(from, to)
  claim are_renamed(before.links, @links, from, to) and keeps_ages(before.links, @links, from, to)
  claim every one: Identifier, other: Identifier {
    @partition.is_together(one, other)
      == before.partition.is_together_after_rename(one, other, from, to)
  }

  claim before LinkSet.touching(_, ends) {
    every end in ends { end == from }
  }

  moved = @links.leaders_touching(@partition.members(from)).map(link => link.renamed(from, to))
  @partition.dissolve(from)
  @links.rename(from, to)
  prove every link in moved {
    @links.has(link)
      and before.partition.is_together_after_rename(link.first, link.second, from, to)
  }

  for at, link in moved {
    invariant every one: Identifier, other: Identifier {
      if @partition.is_together(one, other) {
        before.partition.is_together_after_rename(one, other, from, to)
      } else {
        before.partition.is_together(from, one) or not before.partition.is_together(one, other)
      }
    }

    invariant is_held_together(@partition, @links) and @partition.stores_only_joined()
    invariant every done in moved[..at] { @partition.is_together(done.first, done.second) }

    spec so_far = @partition
    @partition.join(link.first, link.second)
    proof join_holds_together(so_far, @links, @partition, @links, link)
  }

  prove every link: Link {
    if before.links.has(link) {
      @partition.is_together(link.first.renamed(from, to), link.second.renamed(from, to))
    }
  }

  prove every member: Identifier {
    if before.partition.is_together(from, member) {
      @partition.is_together(to, member.renamed(from, to))
    }
  } by {
    follows_the_rename(before, @partition, from, to, member)
  }
}

// Returns the routes to an identifier from the rest of its row.
pub fn Assembly.routes_to(self, goal: Identifier) -> Routes {
  claim result.goal == goal and result.uses_only(@links) and result.has_no_shortcut(@links)
  claim every start: Identifier {
    if @partition.is_together(goal, start) { result.reaches(start) }
  }

  routes = Routes.find(@links, goal)
  spec side = routes.reached()
  prove every start: Identifier {
    if @partition.is_together(goal, start) { side.has(start) }
  }

  routes
}

// Rows come from the links alone, so fewer links can only make smaller rows.
pub proof fn fewer_links_join_less(fewer: Assembly, more: Assembly) {
  require every link: Link {
    if fewer.links.has(link) { more.links.has(link) }
  }

  claim every one: Identifier, other: Identifier {
    if fewer.partition.is_together(one, other) { more.partition.is_together(one, other) }
  } by {
    stays_in_row(fewer, more, one, other)
  }
}

proof fn stays_in_row(fewer: Assembly, more: Assembly, one: Identifier, other: Identifier) {
  require every link: Link {
    if fewer.links.has(link) { more.links.has(link) }
  }

  require fewer.partition.is_together(one, other)
  claim more.partition.is_together(one, other)

  spec side = more.partition.row_set(one)
  prove not is_crossed(fewer.partition, fewer.links, one, side)
}

pub proof fn only_links_give_company(assembly: Assembly, identifier: Identifier) {
  require every link: Link { not (assembly.links.has(link) and link.touches(identifier)) }
  claim not assembly.partition.has_company(identifier)

  spec side = SpecSet<Identifier>().with_key(identifier)
  prove not is_crossed(assembly.partition, assembly.links, identifier, side)
}

proof fn follows_the_rename(
  before: Assembly,
  after: Partition,
  from: Identifier,
  to: Identifier,
  member: Identifier,
) {
  require every link: Link {
    if before.links.has(link) {
      after.is_together(link.first.renamed(from, to), link.second.renamed(from, to))
    }
  }

  require before.partition.is_together(from, member)
  claim after.is_together(to, member.renamed(from, to))

  spec side = after.row_set(to).with_key(from)
  prove not is_crossed(before.partition, before.links, from, side)
}

// Whether an identifier's row has a pair that no source would link, once some links were removed.
pub spec fn Assembly.may_split(self, member: Identifier, removed: [Link]) -> Bool {
  any link: Link {
    @links.has(link) and @partition.is_together(link.first, member) and every other: Link {
      if @links.has(other) and other.pair() == link.pair() { removed.has(other) }
    }
  }
}

// Whether `after` is `before`, except that the rows that `members` make up may have come apart.
pub spec fn only_splits(before: Partition, after: Partition, members: [Identifier]) -> Bool {
  every one: Identifier, other: Identifier {
    if members.has(one) {
      if before.is_together(one, other) {
        members.has(other)
      } else {
        not after.is_together(one, other)
      }
    } else {
      after.is_together(one, other) == before.is_together(one, other)
    }
  }
}

// Whether the links connect each row: however a row is cut in two, one of them crosses the cut.
spec fn is_held_together(partition: Partition, links: LinkSet) -> Bool {
  every side: SpecSet<Identifier>, inside: Identifier, outside: Identifier {
    if partition.is_together(inside, outside) and side.has(inside) and not side.has(outside) {
      is_crossed(partition, links, inside, side)
    }
  }
}

// Whether a link in the row of `member` has just one of its ends in `side`.
spec fn is_crossed(
  partition: Partition,
  links: LinkSet,
  member: Identifier,
  side: SpecSet<Identifier>,
) -> Bool {
  any link: Link {
    links.has(link)
      and partition.is_together(member, link.first)
      and side.has(link.first) != side.has(link.second)
  }
}

proof fn join_holds_together(
  before: Partition,
  old_links: LinkSet,
  after: Partition,
  links: LinkSet,
  link: Link,
) {
  require is_held_together(before, old_links), is_joined(before, after, link.first, link.second)
  require links.has(link),
    every other: Link {
      if old_links.has(other) { links.has(other) }
    }

  claim is_held_together(after, links)
}
