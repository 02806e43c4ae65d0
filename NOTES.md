# Notes

## Open questions about the spec
None.

## Rules that must always hold
1. No row holds two identifiers from one system, and no identifier is in two rows.
2. Two identifiers share a row exactly when accepted links connect them. A translation shows those
   links, and translating there and back returns the identifier that I started with.
3. A link is refused only for a real clash, and the refusal names the clashing identifiers and the
   links that connect them.
4. No link stays held once nothing blocks it, and held links are retried oldest first.
5. A link that I've asserted is either accepted or held until I withdraw it, by name or by reloading
   its source without it. After a rename to another value, no link names the old identifier, and every
   link that did is in the table under the new one, from the same source.
6. Unless I ask for a merge, a rename never joins two rows, drops a link or lets a held link in, and
   renaming back restores the table.
7. After a reload, the source's links are exactly the feed, other sources have lost none, and
   repeating it changes nothing.
8. If I take a report's old rows out of my copy of the rows and put its new rows in, I have exactly
   the table's rows. No row is in both lists.
9. A call that fails changes nothing, so rules 5 and 7 speak of calls that succeed.
10. No link in a table, accepted or held, has an empty value.
11. A table that I save and restore has the same links, spelled the same way and in the same order.

## Other rules
SPEC.md and README.md give the rest.
- An identifier that no accepted link joins to another is in a row by itself. In its own system any
  identifier translates to itself, by a chain with no links.
- A link from an identifier to itself is accepted, and changes no row. A link between two identifiers
  of one system can never be accepted, but it's held like any other.
- A held link that's withdrawn and asserted again goes to the back of the queue.
- A translation or a clash shows just one shortest chain, so another source or path only shows once a
  link of that chain is withdrawn. Where chains tie, the search tries links in the order they were
  accepted. It starts from the translation, or from each end of a refused link, so the chain back may
  use other links.
- A link with an empty value can be looked up, like any link that the table doesn't have.
