// Lemmas that only proved.stet uses. They can't be in that file, since they read a table's private
// fields. None of this is built.

part of crosswalk

internal proof fn the_same_links_block(table: Crosswalk, other: Crosswalk, held: Link) {
  require table.is_held(held)
  require every link: Link { other.is_accepted(link) == table.is_accepted(link) }
  claim other.accepted.partition.would_clash(held.first, held.second)
  claim not other.is_accepted(held) and not held.has_empty_value()

  rows_follow_links(table, other)
}

// Part of a table is still part of it once it holds the next of that table's held links.
internal proof fn holding_the_next_link(
  fewer: Crosswalk,
  grown: Crosswalk,
  whole: Crosswalk,
  link: Link,
) {
  require fewer.is_part_of(whole), whole.is_held(link), identical(grown.accepted, fewer.accepted)
  require keeps_order(fewer.held, grown.held), grown.held.is_newest(link)
  require every other: Link {
    grown.is_held(other) == (other == link or fewer.is_held(other))
  }

  require every other: Link {
    if fewer.is_held(other) { whole.is_ahead(other, link) }
  }

  claim grown.is_part_of(whole)

  no_link_is_in_both_lists(whole)
}

// Says what `rows` lists in the words that a report's claims use.
internal proof fn rows_are_the_whole_rows(table: Crosswalk, row: Row) {
  claim table.rows().has(row) == row.is_in(table.accepted.partition)

  if row.is_in(table.accepted.partition) {
    prove row.identifiers[0] != row.identifiers[1]
      and table.share_a_row(row.identifiers[0], row.identifiers[1])
    prove every listed in table.rows() {
      if listed.identifiers.has(row.identifiers[0]) { listed == row }
    } by {
      same_members_same_row(listed, row)
    }
  }
}
