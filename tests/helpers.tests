// Short ways to write identifiers, links and tables.

import crosswalk { Crosswalk, Identifier, Link }

// Reads "system:value".
pub fn id(text: Str) -> Identifier {
  (system, value) = text.cut(':')
  Identifier(system, value else panic("write system:value"))
}

pub fn link(one: Str, other: Str, source: Str = "feed") -> Link { Link(id(one), id(other), source) }

pub fn table_of(links: [Link]) -> Crosswalk {
  var table = Crosswalk.new()
  for each_link in links { _ = table.assert_link(each_link) }
  table
}
