// The words and lemmas about a whole table that the other rules share. None of this is built.

part of crosswalk

// Whether `one` comes before `other` in the accepted links followed by the held ones.
internal spec fn Crosswalk.is_ahead(self, one: Link, other: Link) -> Bool {
  @accepted.links.is_older(one, other)
    or (@is_accepted(one) and @is_held(other))
    or @held.is_older(one, other)
}

// Whether each link of this table stands the same way in `whole`, and they're in the same order.
internal spec fn Crosswalk.is_part_of(self, whole: Crosswalk) -> Bool {
  keeps_order(@accepted.links, whole.accepted.links)
    and keeps_order(@held, whole.held)
    and every link: Link {
      (whole.is_accepted(link) or not @is_accepted(link))
        and (whole.is_held(link) or not @is_held(link))
    }
}

proof fn no_link_is_in_both_lists(table: Crosswalk) {
  claim every link: Link { not (table.is_accepted(link) and table.is_held(link)) }
}

internal proof fn rows_follow_links(fewer: Crosswalk, more: Crosswalk) {
  require every link: Link {
    if fewer.is_accepted(link) { more.is_accepted(link) }
  }

  claim every one: Identifier, other: Identifier {
    if fewer.share_a_row(one, other) { more.share_a_row(one, other) }
  }

  fewer_links_join_less(fewer.accepted, more.accepted)
}

internal proof fn an_unnamed_identifier_is_alone(table: Crosswalk, identifier: Identifier) {
  require every link: Link { not (table.is_accepted(link) and link.touches(identifier)) }
  claim every other: Identifier {
    table.share_a_row(identifier, other) == (other == identifier)
  }

  only_links_give_company(table.accepted, identifier)
}
