// What a rename should do, for its claims, and why it does. None of this is built.

part of crosswalk

// Whether this is the table that renaming `from` to another identifier should make of `before`.
internal spec fn Crosswalk.is_rename_of(
  self,
  before: Crosswalk,
  from: Identifier,
  to: Identifier,
) -> Bool {
  opaque

  (every link: Link {
    @has(link) == any origin: Link { before.has(origin) and origin.renamed(from, to) == link }
  })
    and (every link: Link {
      if before.has(link) {
        @is_accepted(link.renamed(from, to))
          == (before.is_accepted(link) or before.is_between_rows(link, from, to))
      }
    })
    and (every one: Identifier, other: Identifier {
      @share_a_row(one, other)
        == before.accepted.partition.is_together_after_rename(one, other, from, to)
    })
    and @keeps_places(before, from, to)
}

// Whether a link has one end in the row of `one`, and its other end in the row of `other`.
internal spec fn Crosswalk.is_between_rows(
  self,
  link: Link,
  one: Identifier,
  other: Identifier,
) -> Bool {
  (@share_a_row(one, link.first) and @share_a_row(other, link.second))
    or (@share_a_row(other, link.first) and @share_a_row(one, link.second))
}

// Whether the accepted links, and the held ones, are each in the order that they had `before`. A
// link that several were renamed to goes by whichever of those was ahead.
spec fn Crosswalk.keeps_places(self, before: Crosswalk, from: Identifier, to: Identifier) -> Bool {
  opaque

  every one: Link, link: Link {
    if before.has(one) and @has(link) and (@is_held(link) or @is_accepted(one.renamed(from, to))) {
      @is_ahead(one.renamed(from, to), link) or any origin: Link {
        before.has(origin) and origin.renamed(from, to) == link and not before.is_ahead(one, origin)
      }
    }
  }
}

// Whether some held links have become accepted, and `released` lists those that are new there. They
// go last, oldest first, and no other link moves.
spec fn are_released(
  released: [Link],
  old_accepted: LinkSet,
  old_held: LinkSet,
  accepted: LinkSet,
  held: LinkSet,
) -> Bool {
  keeps_order(old_accepted, accepted)
    and keeps_order(old_held, held)
    and accepted.ends_with(released)
    and old_held.is_oldest_first(released)
    and every link: Link {
      accepted.has(link) == (old_accepted.has(link) or released.has(link))
        and released.has(link)
          == (old_held.has(link) and not held.has(link) and not old_accepted.has(link))
        and (old_held.has(link) or not held.has(link))
    }
}

// A clash is still a clash after a rename, unless it was between `from` and `to`.
proof fn held_links_stay_blocked(
  before: Crosswalk,
  after: Partition,
  from: Identifier,
  to: Identifier,
) {
  require before.accepted.partition.is_only_clash(from, to)
  require every one: Identifier, other: Identifier {
    after.is_together(one, other)
      == before.accepted.partition.is_together_after_rename(one, other, from, to)
  }

  claim every link: Link {
    if before.is_held(link) and not before.is_between_rows(link, from, to) {
      after.would_clash(link.renamed(from, to).first, link.renamed(from, to).second)
    }
  } by {
    prove every left: Identifier, right: Identifier {
      if before.accepted.partition.is_clash(link.first, link.second, left, right) {
        after.is_clash(
          link.first.renamed(from, to),
          link.second.renamed(from, to),
          left.renamed(from, to),
          right.renamed(from, to),
        )
      }
    }
  }
}

proof fn steps_make_a_rename(
  before: Crosswalk,
  accepted: LinkSet,
  held: LinkSet,
  after: Crosswalk,
  released: [Link],
  from: Identifier,
  to: Identifier,
) {
  require are_renamed(before.accepted.links, accepted, from, to),
    keeps_ages(before.accepted.links, accepted, from, to)
  require are_renamed(before.held, held, from, to), keeps_ages(before.held, held, from, to)
  require are_released(released, accepted, held, after.accepted.links, after.held)
  require before.accepted.partition.is_only_clash(from, to)
  require every one: Identifier, other: Identifier {
    after.accepted.partition.is_together(one, other)
      == before.accepted.partition.is_together_after_rename(one, other, from, to)
  }

  claim after.is_rename_of(before, from, to)

  no_link_is_in_both_lists(before)
  no_link_is_in_both_lists(after)
  prove after.keeps_places(before, from, to)
  prove every link: Link { after.has(link) == (accepted.has(link) or held.has(link)) }
  prove every link: Link {
    if before.is_held(link) {
      after.is_accepted(link.renamed(from, to)) == before.is_between_rows(link, from, to)
    }
  } by {
    spec renamed = link.renamed(from, to)
    prove after.has(renamed) and not before.share_a_row(link.first, link.second)
    prove after.is_accepted(renamed) == after.share_a_row(renamed.first, renamed.second)
  }
}

proof fn only_its_links_change(
  before: Crosswalk,
  after: Crosswalk,
  from: Identifier,
  to: Identifier,
) {
  require from != to, after.is_rename_of(before, from, to)
  claim every link: Link {
    if before.is_accepted(link) {
      after.is_accepted(link) != link.touches(from) and after.is_accepted(link.renamed(from, to))
    }
  }

  claim every link: Link {
    if after.is_held(link) and not before.is_held(link) {
      any origin: Link {
        before.is_held(origin) and origin.touches(from) and origin.renamed(from, to) == link
      }
    }
  }

  claim every one: Identifier, other: Identifier {
    before.share_a_row(from, one)
      or before.share_a_row(to, one)
      or after.share_a_row(one, other) == before.share_a_row(one, other)
  }

  no_link_is_in_both_lists(after)
}

// With an unused value, renaming pairs each link with one that stands the same way, in its place.
internal proof fn links_correspond(
  before: Crosswalk,
  after: Crosswalk,
  from: Identifier,
  to: Identifier,
) {
  require from != to, not before.names(to), after.is_rename_of(before, from, to)
  claim every link: Link {
    if before.has(link) {
      link.renamed(from, to).renamed(to, from) == link
        and after.is_accepted(link.renamed(from, to)) == before.is_accepted(link)
        and after.is_held(link.renamed(from, to)) == before.is_held(link)
    }
  }

  claim every link: Link {
    if after.has(link) {
      before.has(link.renamed(to, from)) and link.renamed(to, from).renamed(from, to) == link
    }
  }

  claim every one: Link, other: Link {
    if before.is_ahead(one, other) {
      after.is_ahead(one.renamed(from, to), other.renamed(from, to))
    }
  }

  claim not after.names(from) and after.names(to) == before.names(from)

  an_unnamed_identifier_is_alone(before, to)
  no_link_is_in_both_lists(before)
  no_link_is_in_both_lists(after)
  prove every link: Link {
    if before.has(link) {
      not link.touches(to) and link.renamed(from, to).renamed(to, from) == link
    }
  }

  prove every link: Link {
    if before.has(link) {
      after.has(link.renamed(from, to))
        and after.is_accepted(link.renamed(from, to)) == before.is_accepted(link)
    }
  }
}

internal proof fn two_renames_cancel(
  before: Crosswalk,
  midway: Crosswalk,
  after: Crosswalk,
  from: Identifier,
  to: Identifier,
) {
  require from != to, not before.names(to)
  require midway.is_rename_of(before, from, to), after.is_rename_of(midway, to, from)
  claim after.is_part_of(before) and before.is_part_of(after)
  claim every one: Identifier, other: Identifier {
    after.share_a_row(one, other) == before.share_a_row(one, other)
  }

  links_correspond(before, midway, from, to)
  links_correspond(midway, after, to, from)
  no_link_is_in_both_lists(before)
  prove every link: Link {
    after.is_accepted(link) == before.is_accepted(link)
      and after.is_held(link) == before.is_held(link)
  }

  prove every one: Link, other: Link {
    if before.is_ahead(one, other) { after.is_ahead(one, other) }
  }

  rows_follow_links(before, after)
  rows_follow_links(after, before)
}
