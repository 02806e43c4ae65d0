// A row as the package's users see it.

import ./links { Identifier }
import ./partition { Partition }

// One thing's identifiers, sorted by system. It's a copy, which doesn't change with the table.
pub type Row { pub readonly identifiers: List<Identifier> }
  claim @identifiers.size > 0
  claim every one in @identifiers {
    every other in @identifiers { one == other or one.system != other.system }
  }

  claim every at in 1..@identifiers.size { @identifiers[at - 1].system < @identifiers[at].system }

pub Row is Shown {
  fn text(self) -> Text {
    claim never panics

    @identifiers.map(identifier => "{identifier}").join(", ")
  }
}

internal fn Row.of(identifier: Identifier, partition: Partition) -> Row {
  claim every other: Identifier {
    result.identifiers.has(other) == partition.is_together(identifier, other)
  }

  var identifiers = partition.members(identifier)
  identifiers.sort()
  Row { identifiers }
}

// Sorts rows by their first identifiers.
internal fn sorted_rows(take rows: List<Row>) -> List<Row> {
  rows.sort_by(row => (row.identifiers[0].system[..], row.identifiers[0].value[..]))
  rows
}

// Returns the value in a system's column, or none if it's blank.
pub fn Row.get(self, system: Str) -> Str? {
  claim never panics
  claim every identifier in @identifiers {
    if identifier.system == system { result == identifier.value }
  }

  claim (result is none) == every identifier in @identifiers { identifier.system != system }

  (try @identifiers.first_where(identifier => identifier.system == system)).value
}
