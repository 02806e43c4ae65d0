// Short ways to write identifiers, links, tables and reports, and to check that nothing changed.

import crosswalk { Crosswalk, Identifier, Link, Refusal, Report }

// Reads "system:value".
pub fn id(text: Str) -> Identifier {
  (system, value) = text.cut(':')
  Identifier(system, value else panic("write system:value"))
}

pub fn link(one: Str, other: Str, source: Str = "feed") -> Link { Link(id(one), id(other), source) }

pub fn table_of(links: [Link]) -> Crosswalk {
  var table = Crosswalk.new()
  for each_link in links { _ = table.assert_link(each_link) }
  table
}

// Expects a table to be as it was when `table_of` made it of these links: it has just those, in
// that order, and the same rows and columns.
pub fn expect_unchanged(table: Crosswalk, accepted: [Link], held: [Link] = []) {
  expect table.accepted_links() == accepted and table.held_links() == held
  original = table_of(accepted + held)
  expect table.rows() == original.rows() and table.systems() == original.systems()
}

pub fn printed_rows(table: Crosswalk) -> List<Text> { table.rows().map(row => "{row}") }

pub fn clashing_pairs(refusal: Refusal) -> List<Text> {
  refusal.clashes.map(clash => "{clash.first} with {clash.second}")
}

// A report with its rows as they're printed, and each newly held link with its clashing pairs.
pub data Summary {
  gained: List<Link> = [],
  lost: List<Link> = [],
  newly_held: List<(Link, List<Text>)> = [],
  old_rows: List<Text> = [],
  new_rows: List<Text> = [],
}

pub fn summary(report: Report) -> Summary {
  Summary {
    gained: report.gained,
    lost: report.lost,
    newly_held: report.newly_held.map(refusal => (refusal.link, clashing_pairs(refusal))),
    old_rows: report.old_rows.map(row => "{row}"),
    new_rows: report.new_rows.map(row => "{row}"),
  }
}
