# Notes

## Open questions about the spec
None.

## Rules that must always hold
1. No row holds two identifiers from one system, and no identifier is in two rows.
2. Translating there and back returns the identifier that I started with.
3. Two identifiers share a row exactly when accepted links connect them, and a translation shows
   those links.
4. A link is refused only for a real clash, and the refusal names the clashing identifiers and the
   links that connect them.
5. Unless the call failed, a link that I asserted is either accepted or held until I withdraw it, by
   name or by reloading its source without it. A rename only changes what it's called.
6. No link stays held once nothing blocks it, and held links are retried oldest first.
7. A table that I save and restore has the same links, spelled the same way and in the same order.
8. If I take a report's old rows out of my copy of the rows and put its new rows in, I have exactly
   the table's rows. No row is in both lists.
9. A call that fails changes nothing.
10. After a reload that succeeds, the source's links are exactly the feed, other sources have lost
    none, and repeating it changes nothing.
11. After a rename to another value succeeds, no link names the old identifier, and every link that
    did is in the table under the new one, from the same source.
12. Unless I ask for a merge, a rename never joins two rows, drops a link or lets a held link in, and
    renaming back restores the table.
13. No link in a table, accepted or held, has an empty value.

## Other rules
- A link between two identifiers of one system is held until it's withdrawn, though it can never be
  accepted.
- Each source has its own link, so a pair stays joined until every source's link is withdrawn.
- A held link never displaces an accepted one that wasn't withdrawn, however much older it is.
- A refusal shows one shortest chain for each clash. Another source or path only shows once a link
  of that chain is withdrawn.
- Printed forms aren't quoted, so they're for reading and not for parsing.
- Only identifiers and links have a saved form.
- Revising is the way to withdraw many links. It withdraws them all, then retries the held links
  oldest first, and then makes its assertions in order. A repeat in a list counts once, where it
  first appears, and a link in both lists is asserted anew. It fails on the first link to withdraw
  that the table lacks, or else on the first to assert that has an empty value.
- A source's links are listed with the accepted ones first, in the order accepted, and then the held
  ones, oldest first.
- A reload withdraws the source's links that the feed lacks, and asserts the feed, so links in both
  keep their age. It fails on the first link of another source, or else on the first with an empty
  value, or else if it would withdraw more links than the caller's limit.
- Giving way withdraws a source's listed links and asserts them again. Nothing is remembered.
- A report compares only the table before the call with the table after it.
- Those calls take time for the links named or belonging to the source, their rows and the held
  links that touch those rows, and not for the rest of the table. They spend no time on a row's held
  links if, once all the withdrawals have gone, another source still links each pair withdrawn from
  that row.
- A rename gives an identifier a new value in its own system, in every link that names it. Each link
  keeps its age, and nothing is remembered. It returns a revision's report, and takes time for the
  old identifier's links and row, the held links that touch that row, and the rows that it joins or
  explains, but not for other links held against the new value.
- A rename fails if no link names the identifier. Otherwise, renaming it to its own value changes
  nothing, renaming it to an empty value fails, and renaming it to one that's in use fails unless
  the caller asks for a merge. An identifier is in use if any link names it, accepted or held.
- A merge fails if the two rows share another system (rule 1), and names the first such pair by
  system. Otherwise it joins them, and the held links between them get in, oldest first, as the
  newest accepted links (rule 6). Links that become the same link count once, in the place of
  whichever was ahead: the accepted one, or else the older.
- An identifier that no accepted link joins to another is in a row by itself, which `rows()` leaves
  out. In its own system any identifier translates to itself, by a chain with no links.
- A link from an identifier to itself is accepted, and changes no row.
- A held link that's withdrawn and asserted again goes to the back of the queue.
- Where chains tie for shortest, the search tries links in the order they were accepted. It starts
  from the translation, or from each end of a refused link, so the chain back may use other links.
- A system or a source may be any text, even an empty one. A value in a table may be any text that
  has a character, even a space. A link with an empty value can still be made, saved, read and
  looked up, but asserting it fails.
