// Gives an identifier a new value, without sending its links to the back.

part of crosswalk

// No link in the table, accepted or held, names this identifier.
pub data UnknownIdentifier { identifier: Identifier }

pub UnknownIdentifier is Shown {
  fn text(self) -> Text {
    claim never panics

    "can't rename {@identifier}, which no link names"
  }
}

// A rename would leave this identifier with an empty value, which identifies nothing.
pub data EmptyNewValue { identifier: Identifier }

pub EmptyNewValue is Shown {
  fn text(self) -> Text {
    claim never panics

    "can't rename {@identifier} to an empty value"
  }
}

// A rename that isn't a merge would give an identifier this one's value, which a link names
// already.
pub data IdentifierInUse { identifier: Identifier }

pub IdentifierInUse is Shown {
  fn text(self) -> Text {
    claim never panics

    "can't rename to {@identifier}, which is in use"
  }
}

// A merge can't join the new value's row to the identifier's. They have another system in common,
// where the identifier's row has `first` and the new value's has `second`.
pub data RenameClash { identifier: Identifier, value: Text, first: Identifier, second: Identifier }

pub RenameClash is Shown {
  fn text(self) -> Text {
    claim never panics

    "can't rename {@identifier} to {@value}, since {@first} would clash with {@second}"
  }
}

// Gives an identifier a new value in its system, in every link that names it. Each link keeps its
// source and its age. It fails if no link names the identifier, or else if the new value is empty
// or in use.
//
// With `merge`, the new value may be in use. The two identifiers then become one for good, and
// their rows are joined. It fails if that would put two identifiers of one system in a row.
pub fn Crosswalk.rename(
  edit self,
  identifier: Identifier,
  value: Str,
  merge: Bool = false,
) -> Report fails UnknownIdentifier | EmptyNewValue | IdentifierInUse | RenameClash {
  spec before = old self
  spec partition = before.accepted.partition
  spec to = Identifier { system: identifier.system, value }
  spec is_named = before.names(identifier)
  spec is_taken = before.names(to) and not merge

  claim never panics except [next_number]
  claim fails
    == (not is_named
      or value == ""
      or (to != identifier and (is_taken or not partition.is_only_clash(identifier, to))))
  claim if fails UnknownIdentifier(unknown) { not is_named and unknown.identifier == identifier }
  claim if fails EmptyNewValue(empty) {
    is_named and value == "" and empty.identifier == identifier
  }

  claim if fails IdentifierInUse(taken) { is_named and is_taken and taken.identifier == to }
  claim if fails RenameClash(clash) {
    is_named
      and value != ""
      and not is_taken
      and clash.identifier == identifier
      and clash.value == value
      and clash.first != identifier
      and partition.is_clash(identifier, to, clash.first, clash.second)
  }

  claim if fails or to == identifier { identical(self, before) }
  claim if succeeds and to != identifier { @is_rename_of(before, identifier, to) }
  claim if succeeds { is_report_of(result, before, self) }

  // The only links that are looked up by their ends are those that touch the old identifier's row.
  claim before LinkSet.touching(_, ends) {
    every end in ends { (old self).share_a_row(identifier, end) }
  }

  if not @names(identifier) { fail UnknownIdentifier { identifier } }

  if value == "" { fail EmptyNewValue { identifier } }
  if value == identifier.value {
    return Report { gained: [], lost: [], newly_held: [], old_rows: [], new_rows: [] }
  }

  target = Identifier(identifier.system, value)
  if not merge and @names(target) { fail IdentifierInUse { identifier: target } }
  clashes = @accepted.partition.clashes(identifier, target)
  if clashes.first_where(pair => pair.0 != identifier) is some((first, second)) {
    fail RenameClash { identifier, value, first, second }
  }

  @rename_and_report(identifier, target)
}

// Makes a rename that its caller has checked.
fn Crosswalk.rename_and_report(edit self, from: Identifier, to: Identifier) -> Report {
  spec before = old self

  proved require @accepted.partition.is_only_clash(from, to) and to.value != ""
  claim never panics except [next_number]
  claim @is_rename_of(before, from, to)
  claim is_report_of(result, before, self)
  claim before LinkSet.touching(_, ends) {
    every end in ends { (old self).share_a_row(from, end) }
  }

  lost = @accepted.links.touching([from])
  were_not_accepted = @accepted.links.missing(lost.map(link => link.renamed(from, to)))
  were_not_held = @held.missing(@held.touching([from]).map(link => link.renamed(from, to)))
  prove every link: Link {
    if @is_held(link) and link.touches(from) {
      were_not_held.has(link.renamed(from, to)) or @is_held(link.renamed(from, to))
    }
  }

  var copies = RowCopies.new(@accepted.partition)
  copies.add(from, @accepted.partition)
  copies.add(to, @accepted.partition)

  released = @rename_links(from, to)
  proof only_its_links_change(before, self, from, to)
  prove every link: Link {
    if before.accepted.links.has_origin_of(link, from, to) {
      were_not_accepted.has(link) or before.is_accepted(link)
    }
  }

  prove every link: Link {
    if @is_accepted(link) {
      (were_not_accepted.has(link) or released.has(link)) == not before.is_accepted(link)
    }
  }

  prove every link: Link {
    if @is_held(link) { were_not_held.has(link) == not before.is_held(link) }
  }

  @report_since(proof_only(before), lost, were_not_accepted + released, were_not_held, copies)
}

// Returns the held links that get in as a result.
fn Crosswalk.rename_links(edit self, from: Identifier, to: Identifier) -> List<Link> {
  spec before = old self

  proved require @accepted.partition.is_only_clash(from, to) and to.value != ""
  claim @is_rename_of(before, from, to)
  claim every link: Link {
    result.has(link)
      == (@is_accepted(link) and not before.accepted.links.has_origin_of(link, from, to))
  }

  // Only a link between the two rows can get in, so there's no need to read the links of `to`.
  between = @held.touching(@accepted.partition.members(from))
    .filter(link => @share_a_row(to, link.first) or @share_a_row(to, link.second))
    .map(link => link.renamed(from, to))

  prove every link: Link {
    if before.is_held(link) and before.is_between_rows(link, from, to) {
      between.has(link.renamed(from, to))
    }
  }

  @accepted.rename(from, to)
  @held.rename(from, to)
  spec renamed = @accepted
  spec waiting = @held
  proof held_links_stay_blocked(before, renamed.partition, from, to)
  prove every link: Link {
    if waiting.has(link) and not between.has(link) {
      renamed.partition.would_clash(link.first, link.second)
    }
  }

  released = release_within_row(edit @accepted, edit @held, between)
  prove every one: Identifier, other: Identifier {
    @accepted.partition.is_together(one, other)
      == before.accepted.partition.is_together_after_rename(one, other, from, to)
  }

  proof steps_make_a_rename(before, renamed.links, waiting, self, released, from, to)
  released
}
