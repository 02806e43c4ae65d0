// The spec's rules, in terms of the package's public calls. Each is proved for every table.

import ./crosswalk { Crosswalk, Identifier, Link }

pub proof fn a_row_has_one_identifier_per_system(
  table: Crosswalk,
  one: Identifier,
  other: Identifier,
) {
  claim if table.share_a_row(one, other) and one.system == other.system { one == other }
}

// If two rows had an identifier in common, they would be the same row.
pub proof fn rows_never_overlap(
  table: Crosswalk,
  common: Identifier,
  one: Identifier,
  other: Identifier,
) {
  claim if table.share_a_row(common, one) and table.share_a_row(common, other) {
    table.share_a_row(one, other)
  }
}

pub proof fn there_and_back(table: Crosswalk, start: Identifier, system: Str) {
  claim if table.translate(start, system) is some(there) {
    table.translate(there, start.system) == start
  }
}

pub proof fn an_accepted_link_translates(table: Crosswalk, link: Link) {
  claim if table.is_accepted(link) {
    table.translate(link.first, link.second.system) == link.second and not table.is_held(link)
  }
}
