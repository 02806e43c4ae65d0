// What a revision should do, for its claims, and why it does. It puts the links in one order of
// rank, which then decides both which of them are accepted and how they're listed. Withdrawing a
// link is a revision too. None of this is built.

part of crosswalk

// Whether this is the table that a revision should make of `before`. A link is accepted unless the
// accepted links that outrank it block it, and both lists of links are in order of rank.
spec fn Crosswalk.is_revision_of(
  self,
  before: Crosswalk,
  withdrawals: [Link],
  assertions: [Link],
) -> Bool {
  opaque

  before.ranks_in_order(@accepted.links, withdrawals, assertions)
    and before.ranks_in_order(@held, withdrawals, assertions)
    and (every link: Link {
      @has(link) == (before.keeps(link, withdrawals) or assertions.has(link))
        and (@is_accepted(link) or not before.is_accepted(link) or withdrawals.has(link))
    })
    and every waiting: Link {
      if @is_held(waiting) {
        before.is_outranked(waiting, @accepted, withdrawals, assertions)
      }
    }
}

// The links that a revision keeps rank first: the accepted ones, and then the held ones, each
// oldest first. The others rank by where they first appear among its assertions.
spec fn Crosswalk.outranks(
  self,
  one: Link,
  other: Link,
  withdrawals: [Link],
  assertions: [Link],
) -> Bool {
  if @keeps(other, withdrawals) {
    @keeps(one, withdrawals) and @is_ahead(one, other)
  } else {
    @keeps(one, withdrawals)
      or (assertions.find(one) is some(earlier)
        and assertions.find(other) is some(later)
        and earlier < later)
  }
}

spec fn Crosswalk.keeps(self, link: Link, withdrawals: [Link]) -> Bool {
  @has(link) and not withdrawals.has(link)
}

spec fn Crosswalk.ranks_in_order(
  self,
  set: LinkSet,
  withdrawals: [Link],
  assertions: [Link],
) -> Bool {
  opaque

  every one: Link, other: Link {
    if set.is_older(one, other) { @outranks(one, other, withdrawals, assertions) }
  }
}

// Whether some of the links that are accepted `now` are enough to block a link, and all outrank it.
spec fn Crosswalk.is_outranked(
  self,
  waiting: Link,
  now: Assembly,
  withdrawals: [Link],
  assertions: [Link],
) -> Bool {
  any seniors: Assembly {
    seniors.partition.would_clash(waiting.first, waiting.second) and every link: Link {
      if seniors.links.has(link) {
        now.links.has(link) and @outranks(link, waiting, withdrawals, assertions)
      }
    }
  }
}

proof fn higher_ranks_block(
  before: Crosswalk,
  waiting: Link,
  now: Assembly,
  withdrawals: [Link],
  assertions: [Link],
) {
  require now.partition.would_clash(waiting.first, waiting.second)
  require every link: Link {
    if now.links.has(link) { before.outranks(link, waiting, withdrawals, assertions) }
  }

  claim before.is_outranked(waiting, now, withdrawals, assertions)
}

proof fn steps_make_a_revision(
  before: Crosswalk,
  midway: Crosswalk,
  after: Crosswalk,
  withdrawals: [Link],
  assertions: [Link],
) {
  require midway.is_revision_of(before, withdrawals, []),
    after.is_revision_of(midway, [], assertions)
  require every link: Link { after.is_held(link) or not midway.is_held(link) }
  claim after.is_revision_of(before, withdrawals, assertions)

  prove every one: Link, other: Link {
    if after.has(one) and after.has(other) and midway.outranks(one, other, [], assertions) {
      before.outranks(one, other, withdrawals, assertions)
        or (midway.is_accepted(one) and midway.is_held(other))
    }
  }

  // These steps keep the proof quick.
  no_link_is_in_both_lists(after)
  prove every link: Link {
    if after.is_held(link) { not midway.is_accepted(link) }
  }

  prove before.ranks_in_order(after.held, withdrawals, assertions)
}

proof fn kept_links_rank_in_order(before: Crosswalk, held: LinkSet, withdrawals: [Link]) {
  require keeps_order(before.held, held)
  require every link: Link {
    if held.has(link) { before.is_held(link) and not withdrawals.has(link) }
  }

  claim before.ranks_in_order(held, withdrawals, [])
}

proof fn released_links_rank_in_order(
  before: Crosswalk,
  accepted: LinkSet,
  released: [Link],
  withdrawals: [Link],
) {
  require keeps_order(before.accepted.links, accepted), accepted.ends_with(released)
  require before.held.is_oldest_first(released)
  require every link in released { before.is_held(link) and not withdrawals.has(link) }
  require every link: Link {
    accepted.has(link)
      == ((before.is_accepted(link) and not withdrawals.has(link)) or released.has(link))
  }

  claim before.ranks_in_order(accepted, withdrawals, [])
}

// Taking out the held withdrawals beforehand changes the rank of no link that's kept.
proof fn held_links_can_go_first(
  before: Crosswalk,
  midway: Crosswalk,
  after: Crosswalk,
  withdrawals: [Link],
  leaving: [Link],
) {
  require identical(midway.accepted, before.accepted), keeps_order(before.held, midway.held)
  require every link: Link {
    midway.is_held(link) == (before.is_held(link) and not withdrawals.has(link))
      and leaving.has(link) == (before.is_accepted(link) and withdrawals.has(link))
  }

  require after.is_revision_of(midway, leaving, [])
  claim after.is_revision_of(before, withdrawals, [])

  no_link_is_in_both_lists(before)
  prove every link: Link {
    midway.keeps(link, leaving) == before.keeps(link, withdrawals)
  }

  prove every one: Link, other: Link {
    if midway.outranks(one, other, leaving, []) { before.outranks(one, other, withdrawals, []) }
  }
}

proof fn nothing_new_changes_nothing(
  before: Crosswalk,
  after: Crosswalk,
  withdrawals: [Link],
  assertions: [Link],
) {
  require after.is_revision_of(before, withdrawals, assertions)
  claim if withdrawals.is_empty() and every link in assertions { before.has(link) } {
    after.is_part_of(before) and before.is_part_of(after)
  } by {
    rows_follow_links(before, after)
    prove every link: Link { after.is_held(link) or not before.is_held(link) }
    no_link_is_in_both_lists(before)
    no_link_is_in_both_lists(after)
  }
}
