// A row as the package's users see it.

import ./links { Identifier }
import ./partition { Partition }

// One thing's identifiers, sorted by system. It's a copy, which doesn't change with the table.
pub type Row { pub readonly identifiers: List<Identifier> }
  claim @identifiers.size > 0
  claim every one in @identifiers {
    every other in @identifiers { one == other or one.system != other.system }
  }

  claim every at in 1..@identifiers.size { @identifiers[at - 1].system < @identifiers[at].system }

pub Row is Shown {
  fn text(self) -> Text {
    claim never panics

    @identifiers.map(identifier => "{identifier}").join(", ")
  }
}

internal fn Row.of(identifier: Identifier, partition: Partition) -> Row {
  claim every other: Identifier {
    result.identifiers.has(other) == partition.is_together(identifier, other)
  }

  var identifiers = partition.members(identifier)
  identifiers.sort()
  Row { identifiers }
}

// Sorts rows by their first identifiers.
internal fn sorted_rows(take rows: List<Row>) -> List<Row> {
  claim is_permutation(result, old rows)
  claim if (old rows).all_distinct(row => row.identifiers[0]) { are_sorted(result) }

  rows.sort_by(row => (row.identifiers[0].system[..], row.identifiers[0].value[..]))
  rows
}

// Whether this is the whole of one of a partition's rows of two or more identifiers.
internal spec fn Row.is_in(self, partition: Partition) -> Bool {
  @identifiers.size >= 2 and every other: Identifier {
    @identifiers.has(other) == partition.is_together(@identifiers[0], other)
  }
}

// Whether the rows are sorted by their first identifiers, and none is repeated.
internal spec fn are_sorted(rows: [Row]) -> Bool {
  every at in 1..rows.size { rows[at - 1].identifiers[0] < rows[at].identifiers[0] }
}

internal proof fn same_members_same_row(one: Row, other: Row) {
  require every identifier: Identifier {
    one.identifiers.has(identifier) == other.identifiers.has(identifier)
  }

  claim one == other

  same_members_sorted(
    one.identifiers,
    other.identifiers,
    (left, right) => left.system < right.system,
  )
}

internal proof fn rows_start_differently(rows: [Row], partition: Partition) {
  require rows.all_distinct(row => row), every row in rows { row.is_in(partition) }
  claim rows.all_distinct(row => row.identifiers[0])

  prove every one in rows {
    every other in rows {
      if one.identifiers[0] == other.identifiers[0] { one == other }
    }
  } by {
    same_members_same_row(one, other)
  }
}

// Returns the value in a system's column, or none if it's blank.
pub fn Row.get(self, system: Str) -> Str? {
  claim never panics
  claim every identifier in @identifiers {
    if identifier.system == system { result == identifier.value }
  }

  claim (result is none) == every identifier in @identifiers { identifier.system != system }

  (try @identifiers.first_where(identifier => identifier.system == system)).value
}
