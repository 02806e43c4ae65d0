// What a revision or a rename changed.

part of crosswalk

// Compares the table before a call with the table after it, and says nothing of the steps between.
pub data Report {
  gained: List<Link>,         // Accepted after but not before, in the order they were accepted.
  lost: List<Link>,           // Accepted before but not after, in their former order.
  newly_held: List<Refusal>,  // Held after but not before, oldest first, and what blocks each now.
  old_rows: List<Row>,        // The rows of two or more identifiers that exist only before, sorted.
  new_rows: List<Row>,        // Those that exist only after.
}

// Makes the report of a call that has changed the table from `before`. So as not to read the whole
// table, it looks only at some links that weren't accepted then and some that weren't held, which
// have to include all that are now.
fn Crosswalk.report_since(
  self,
  before: ProofOnly<Crosswalk>,
  take lost: List<Link>,
  were_not_accepted: [Link],
  were_not_held: [Link],
  copies: RowCopies,
) -> Report {
  proved require before.alone_accepts(lost, self)
  proved require every link: Link {
    if @is_accepted(link) { were_not_accepted.has(link) == not before.is_accepted(link) }
  }

  proved require every link: Link {
    if @is_held(link) { were_not_held.has(link) == not before.is_held(link) }
  }

  proved require copies.is_wanted and copies.covers(@accepted.partition)
  proved require identical(copies.original, before.accepted.partition)
  claim is_report_of(result, before, self)

  gained = @accepted.links.among(were_not_accepted)
  (old_rows, new_rows) = copies.compare(@accepted.partition)
  Report { gained, lost, newly_held: @explain_held(were_not_held), old_rows, new_rows }
}

// Returns a refusal for each of these links that's held, oldest first.
fn Crosswalk.explain_held(self, given: [Link]) -> List<Refusal> {
  claim every link: Link {
    (any refusal in result { refusal.link == link }) == (@is_held(link) and given.has(link))
  }

  claim @are_current_refusals(result)

  @held.among(given).map(link => @refusal(link) else panic("a held link is blocked"))
}
