// The spec's rules, in terms of the package's public calls. Each is proved for every table.

import bytes
import json
import ./crosswalk {
  Crosswalk, Identifier, Link, Report, Row, an_unnamed_identifier_is_alone, is_report_of,
  holding_the_next_link, links_correspond, rows_are_the_whole_rows, rows_follow_links,
  the_same_links_block, two_renames_cancel,
}

pub proof fn a_row_has_one_identifier_per_system(
  table: Crosswalk,
  one: Identifier,
  other: Identifier,
) {
  claim if table.share_a_row(one, other) and one.system == other.system { one == other }
}

// If two rows had an identifier in common, they would be the same row.
pub proof fn rows_never_overlap(
  table: Crosswalk,
  common: Identifier,
  one: Identifier,
  other: Identifier,
) {
  claim if table.share_a_row(common, one) and table.share_a_row(common, other) {
    table.share_a_row(one, other)
  }
}

pub proof fn there_and_back(table: Crosswalk, start: Identifier, system: Str) {
  claim if table.translate(start, system) is some(there) {
    table.translate(there, start.system) == start
  }
}

pub proof fn an_accepted_link_translates(table: Crosswalk, link: Link) {
  claim if table.is_accepted(link) {
    table.translate(link.first, link.second.system) == link.second and not table.is_held(link)
  }
}

// Nothing is trimmed, folded or run together, so only the same parts give the same identifier.
pub proof fn identifiers_are_compared_exactly(
  system: Text,
  value: Text,
  other_system: Text,
  other_value: Text,
) {
  claim (Identifier(system, value) == Identifier(other_system, other_value))
    == (system == other_system and value == other_value)
}

pub proof fn a_link_has_no_direction(one: Identifier, other: Identifier, source: Text) {
  claim Link(one, other, source) == Link(other, one, source)
}

pub proof fn each_source_has_its_own_link(
  one: Identifier,
  other: Identifier,
  source: Text,
  other_source: Text,
) {
  claim (Link(one, other, source) == Link(one, other, other_source)) == (source == other_source)
}

// `revise`, `reload`, `give_way` and `rename` each claim `is_report_of`. So taking the old rows out
// of a copy of the rows and putting the new rows in gives the table's rows, and no row is in both
// lists.
pub proof fn a_report_updates_a_copy_of_the_rows(
  report: Report,
  before: Crosswalk,
  after: Crosswalk,
  row: Row,
) {
  require is_report_of(report, before, after)
  claim report.old_rows.has(row) == (before.rows().has(row) and not after.rows().has(row))
  claim report.new_rows.has(row) == (after.rows().has(row) and not before.rows().has(row))
  claim after.rows().has(row)
    == ((before.rows().has(row) and not report.old_rows.has(row)) or report.new_rows.has(row))
  claim not (report.old_rows.has(row) and report.new_rows.has(row))

  // A report compares whole rows, and those are what the earlier table lists.
  rows_are_the_whole_rows(before, row)
  rows_are_the_whole_rows(after, row)  // The same goes for the later table.
}

// Repeating a reload succeeds, even with a limit of 0, and leaves every link as it was.
pub fn repeating_a_reload_changes_nothing(
  take table: Crosswalk,
  source: Str,
  feed: [Link],
) -> ProofOnly<Bool> {
  claim result

  _ = table.reload(source, feed) catch _ { return proof_only(true) }
  spec once = table
  _ = table.reload(source, feed, limit: 0) catch _ { return proof_only(false) }
  proof_only(table.is_part_of(once) and once.is_part_of(table))
}

// A rename to another value leaves no link or row with the old identifier, and keeps each of its
// links, from the same source. It pushes out no accepted link, and drops no other.
pub fn a_rename_loses_no_link(
  take table: Crosswalk,
  identifier: Identifier,
  value: Text,
  merge: Bool,
) -> ProofOnly<Bool> {
  claim result

  spec before = table
  _ = table.rename(identifier, value, merge) catch _ { return proof_only(true) }
  target = Identifier(identifier.system, value)
  proof_only(
    target == identifier
      or ((every link: Link { not (table.has(link) and link.touches(identifier)) })
        and (every other: Identifier {
          other == identifier or not table.share_a_row(identifier, other)
        })
        and (every link: Link {
          link.touches(identifier) or is_kept_as(link, before, link, table)
        })
        and every other: Identifier, source: Text {
          is_kept_as(
            Link(identifier, other, source),
            before,
            Link(target, if other == identifier { target } else { other }, source),
            table,
          )
        })
  )
}

spec fn is_kept_as(link: Link, before: Crosswalk, renamed: Link, after: Crosswalk) -> Bool {
  (after.has(renamed) or not before.has(link))
    and (after.is_accepted(renamed) or not before.is_accepted(link))
}

// Unless it's a merge, a rename joins no rows, makes no two links one, and lets no held link in.
pub fn a_rename_only_changes_a_name(
  take table: Crosswalk,
  identifier: Identifier,
  value: Text,
) -> ProofOnly<Bool> {
  claim result

  spec before = table
  _ = table.rename(identifier, value) catch _ { return proof_only(true) }
  target = Identifier(identifier.system, value)
  if target == identifier { return proof_only(identical(table, before)) }
  proof an_unnamed_identifier_is_alone(before, target)
  proof links_correspond(before, table, identifier, target)
  proof_only(
    (every one: Identifier, other: Identifier {
      if before.names(one) and before.names(other) {
        table.share_a_row(one.renamed(identifier, target), other.renamed(identifier, target))
          == before.share_a_row(one, other)
      }
    })
      and (every one: Link, other: Link {
        if before.has(one) and before.has(other) and one != other {
          one.renamed(identifier, target) != other.renamed(identifier, target)
        }
      })
      and every link: Link {
        if before.is_held(link) { table.is_held(link.renamed(identifier, target)) }
      }
  )
}

// A rename that isn't a merge can be undone, which leaves the same links in the same order, and the
// same rows.
pub fn renaming_back_restores_the_table(
  take table: Crosswalk,
  identifier: Identifier,
  value: Text,
) -> ProofOnly<Bool> {
  claim result

  spec before = table
  _ = table.rename(identifier, value) catch _ { return proof_only(true) }
  target = Identifier(identifier.system, value)
  spec midway = table
  proof if target != identifier {
    links_correspond(before, midway, identifier, target)
    an_unnamed_identifier_is_alone(midway, identifier)
  }

  _ = table.rename(target, identifier.value) catch _ { return proof_only(false) }
  proof if target != identifier {
    two_renames_cancel(before, midway, table, identifier, target)
  }

  proof_only(
    table.is_part_of(before)
      and before.is_part_of(table)
      and every one: Identifier,
    other: Identifier {
      table.share_a_row(one, other) == before.share_a_row(one, other)
    },
  )
}

// A rename to an unused value that isn't empty succeeds, even as a merge, and no waiting link slips
// in.
pub fn an_unused_value_lets_no_link_in(
  take table: Crosswalk,
  identifier: Identifier,
  value: Text,
  merge: Bool,
) -> ProofOnly<Bool> {
  proved require any link: Link { table.has(link) and link.touches(identifier) }
  proved require value != ""
  proved require every link: Link {
    not (table.has(link) and link.touches(Identifier(identifier.system, value)))
  }

  claim result

  spec before = table
  target = Identifier(identifier.system, value)
  proof an_unnamed_identifier_is_alone(before, target)
  _ = table.rename(identifier, value, merge) catch _ { return proof_only(false) }
  proof_only(
    every link: Link {
      if before.is_held(link) { table.is_held(link.renamed(identifier, target)) }
    }
  )
}

// A format writes a value's stand-in, and makes the value from that again when it's read.
pub proof fn what_is_saved_reads_back(identifier: Identifier, link: Link) {
  claim Identifier.from_stand_in(identifier.stand_in()) == identifier
  claim Link.from_stand_in(link.stand_in()) == link
}

pub proof fn saved_links_read_back(links: List<Link>) {
  claim json.try_decode<List<Link>>(json.encode(links)) == links
  claim bytes.try_decode<List<Link>>(bytes.encode(links)) == links
}

// Restores a table as README.md says to. It gets the same links, in the same order, and the same
// rows.
pub fn restored(saved: Crosswalk) -> Crosswalk {
  claim result.is_part_of(saved)
  claim every link: Link {
    result.is_accepted(link) == saved.is_accepted(link)
      and result.is_held(link) == saved.is_held(link)
  }

  claim every one: Identifier, other: Identifier {
    result.share_a_row(one, other) == saved.share_a_row(one, other)
  }

  var table = Crosswalk.new()
  accepted = saved.accepted_links()
  for at, link in accepted {
    invariant table.is_part_of(saved)
    invariant every other: Link {
      table.is_accepted(other) == accepted[..at].has(other) and not table.is_held(other)
    }

    proof rows_follow_links(table, saved)
    _ = table.assert_link(link) catch _ { continue }
  }

  held = saved.held_links()
  for at, link in held {
    invariant table.is_part_of(saved)
    invariant every other: Link {
      table.is_accepted(other) == saved.is_accepted(other)
        and table.is_held(other) == held[..at].has(other)
    }

    proof the_same_links_block(saved, table, link)
    prove not held[..at].has(link)
    prove every other in held[..at] { saved.is_ahead(other, link) }
    spec so_far = table
    _ = table.assert_link(link) catch _ { continue }
    prove table.is_held(link)
    proof holding_the_next_link(so_far, table, saved, link)
  }

  proof rows_follow_links(table, saved)
  proof rows_follow_links(saved, table)
  table
}
