// Gives an identifier a new value, without sending its links to the back.

part of crosswalk

// No link in the table, accepted or held, names this identifier.
pub data UnknownIdentifier { identifier: Identifier }

pub UnknownIdentifier is Shown {
  fn text(self) -> Text {
    claim never panics

    "can't rename {@identifier}, which no link names"
  }
}

// The new value is in use, and its row can't be joined to the identifier's. They have another
// system in common, where the identifier's row has `first` and the new value's has `second`.
pub data RenameClash { identifier: Identifier, value: Text, first: Identifier, second: Identifier }

pub RenameClash is Shown {
  fn text(self) -> Text {
    claim never panics

    "can't rename {@identifier} to {@value}, since {@first} would clash with {@second}"
  }
}

// Gives an identifier a new value in its system, in every link that names it. Each link keeps its
// source and its age. It fails if no link names the identifier.
//
// If the new value is in use, the two identifiers become one and their rows are joined. It fails if
// that would put two identifiers of one system in a row.
pub fn Crosswalk.rename(edit self, identifier: Identifier, value: Str) -> Report
    fails UnknownIdentifier | RenameClash {
  if not (@accepted.links.names(identifier) or @held.names(identifier)) {
    fail UnknownIdentifier { identifier }
  }

  if value == identifier.value {
    return Report { gained: [], lost: [], newly_held: [], old_rows: [], new_rows: [] }
  }

  target = Identifier(identifier.system, value)
  clashes = @accepted.partition.clashes(identifier, target)
  if clashes.first_where(pair => pair.0 != identifier) is some((first, second)) {
    fail RenameClash { identifier, value, first, second }
  }

  @apply_rename(identifier, target)
}

// Makes a rename that its caller has checked.
fn Crosswalk.apply_rename(edit self, from: Identifier, to: Identifier) -> Report {
  lost = @accepted.links.touching([from])
  were_not_accepted = @accepted.links.missing(lost.map(link => link.renamed(from, to)))
  were_not_held = @held.missing(@held.touching([from]).map(link => link.renamed(from, to)))

  var copies = RowCopies.new(@accepted.partition)
  copies.add(from, @accepted.partition)
  copies.add(to, @accepted.partition)

  @accepted.rename(from, to)
  @held.rename(from, to)
  released = release_within_row(edit @accepted, edit @held, to)

  gained = @accepted.links.among(were_not_accepted + released)
  (old_rows, new_rows) = copies.compare(@accepted.partition)
  Report { gained, lost, newly_held: @explain_held(were_not_held), old_rows, new_rows }
}

// Lets in the held links that have both ends in one row, oldest first, which changes no row. A
// rename unblocks no others. Returns those that weren't accepted already.
fn release_within_row(
  edit accepted: Assembly,
  edit held: LinkSet,
  member: Identifier,
) -> List<Link> {
  unblocked = held.touching(accepted.partition.members(member))
    .filter(link => accepted.partition.is_together(link.first, link.second))

  released = accepted.links.missing(unblocked)
  for link in unblocked {
    held.remove(link)
    accepted.add(link)
  }

  released
}
