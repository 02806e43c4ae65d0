// Finds the rows that a call changed.

import ./links { Identifier }
import ./partition { Partition }
import ./rows { Row, are_sorted, rows_start_differently, same_members_same_row, sorted_rows }

// Copies of some rows, as they were when a call began. A revision or a rename adds each row before
// it first changes it, so that it can compare two tables without copying or reading the rest.
internal type RowCopies {
  identifiers: Set<Identifier>,
  rows: Set<Row>,  // Only those of two or more identifiers.
  pub readonly is_wanted: Bool,
  pub readonly original: ProofOnly<Partition>,
}
  claim every one: Identifier, other: Identifier {
    if @identifiers.has(one) and @original.is_together(one, other) { @identifiers.has(other) }
  }
  claim every row: Row {
    @rows.has(row) == (row.is_in(@original) and @identifiers.has(row.identifiers[0]))
  }

internal fn RowCopies.new(original: Partition) -> RowCopies {
  claim identical(result.original, original) and result.is_wanted
  claim every identifier: Identifier { not result.has(identifier) }

  RowCopies { identifiers: Set(), rows: Set(), is_wanted: true, original: proof_only(original) }
}

// For a call that makes no report. These copy nothing, and can't be compared.
internal fn RowCopies.unwanted(original: Partition) -> RowCopies {
  claim result.covers(original)

  RowCopies { ..RowCopies.new(original), is_wanted: false }
}

// Copies an identifier's row, unless an earlier copy has that identifier.
internal fn RowCopies.add(edit self, identifier: Identifier, now: Partition) {
  proved require @covers(now)
  claim @keeps_up(old self, now)
  claim if @is_wanted {
    every other: Identifier {
      @has(other) == ((old self).has(other) or now.is_together(identifier, other))
    }
  }

  if not @is_wanted or @identifiers.has(identifier) { return }
  row = Row.of(identifier, now)
  prove every other: Row {
    if other.is_in(@original) and row.identifiers.has(other.identifiers[0]) { other == row }
  } by {
    same_members_same_row(other, row)
  }

  @identifiers.extend(row.identifiers)
  if row.identifiers.size > 1 { @rows.put(row) }
}

// Returns the rows that have gone since they were copied, and those that have come in their place.
internal fn RowCopies.compare(self, now: Partition) -> (List<Row>, List<Row>) {
  proved require @is_wanted and @covers(now)
  claim are_only_in(result.0, @original, now) and are_only_in(result.1, now, @original)

  var current = RowCopies.new(now)
  for identifier in @identifiers {
    invariant identical(current.original, now) and current.is_wanted
    invariant every other: Identifier {
      if @has(other) { current.has(other) or _rest.has(other) } else { not current.has(other) }
    }

    current.add(identifier, now)
  }

  (@rows_not_in(current), current.rows_not_in(self))
}

fn RowCopies.rows_not_in(self, other: RowCopies) -> List<Row> {
  proved require @is_wanted and @covers(other.original)
  proved require every identifier: Identifier { @has(identifier) == other.has(identifier) }
  claim are_only_in(result, @original, other.original)

  gone = @rows.difference(other.rows).into_list()
  prove every row: Row {
    gone.has(row) == (@rows.has(row) and not other.rows.has(row))
  }

  proof rows_start_differently(gone, @original)
  sorted_rows(gone)
}

internal spec fn RowCopies.has(self, identifier: Identifier) -> Bool {
  @identifiers.has(identifier)
}

// Whether every row that has changed since the original was copied first, if copies are wanted.
internal spec fn RowCopies.covers(self, now: Partition) -> Bool {
  not @is_wanted or every one: Identifier, other: Identifier {
    @has(one) or now.is_together(one, other) == @original.is_together(one, other)
  }
}

// Whether these are still copies of the same original as `earlier`, and have missed no change.
internal spec fn RowCopies.keeps_up(self, earlier: RowCopies, now: Partition) -> Bool {
  @covers(now) and identical(@original, earlier.original) and @is_wanted == earlier.is_wanted
}

// Whether these are the rows that `one` has and `other` doesn't, sorted.
internal spec fn are_only_in(rows: [Row], one: Partition, other: Partition) -> Bool {
  opaque

  are_sorted(rows) and every row: Row { rows.has(row) == (row.is_in(one) and not row.is_in(other)) }
}
