// What a revision changed.

import ./links { Identifier, Link }
import ./partition { Partition }
import ./refusals { Refusal }
import ./rows { Row, sorted_rows }

// Compares the table before a call with the table after it, and says nothing of the steps between.
pub data Report {
  gained: List<Link>,         // Accepted after but not before, in the order they were accepted.
  lost: List<Link>,           // Accepted before but not after, in their former order.
  newly_held: List<Refusal>,  // Held after but not before, oldest first, and what blocks each now.
  old_rows: List<Row>,        // The rows of two or more identifiers that exist only before, sorted.
  new_rows: List<Row>,        // Those that exist only after.
}

// Copies of some rows. A revision adds each row just before it first changes it, so that it can
// compare two tables without copying or reading the rest.
internal type RowCopies {
  identifiers: Set<Identifier>,
  rows: Set<Row>,  // Only those of two or more identifiers.
}

internal fn RowCopies.new() -> RowCopies { RowCopies { identifiers: Set(), rows: Set() } }

// Copies an identifier's row, unless an earlier copy has that identifier.
internal fn RowCopies.add(edit self, identifier: Identifier, partition: Partition) {
  if @identifiers.has(identifier) { return }
  row = Row.of(identifier, partition)
  @identifiers.extend(row.identifiers)
  if row.identifiers.size > 1 { @rows.put(row) }
}

// Returns the rows that have gone since they were copied, and those that have come in their place.
internal fn RowCopies.compare(self, now: Partition) -> (List<Row>, List<Row>) {
  var current = RowCopies.new()
  for identifier in @identifiers { current.add(identifier, now) }
  (@rows_not_in(current), current.rows_not_in(self))
}

fn RowCopies.rows_not_in(self, other: RowCopies) -> List<Row> {
  sorted_rows(@rows.difference(other.rows).into_list())
}
