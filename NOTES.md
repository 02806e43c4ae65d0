# Notes

## Open questions about the spec
- **Is a link between two identifiers of one system held, though it can never be accepted?** The
  spec says that refused links are held, so it is. It stays held until it's withdrawn.
- **Does withdrawing a link withdraw it for every source?** No. The same pair from two sources is
  two links, and the pair stays joined until both are withdrawn.
- **Does an old held link outrank a newer accepted one?** No. An accepted link stays accepted until
  it's withdrawn. Age only orders the held links among themselves.

## Rules that must always hold
1. No row holds two identifiers from one system, and no identifier is in two rows.
2. Translating there and back returns the identifier that I started with.
3. Two identifiers share a row exactly when accepted links connect them, and a translation shows
   those links.
4. A link is refused only for a real clash, and the refusal names the clashing identifiers and the
   links that connect them.
5. A link that I asserted is either accepted or held until I withdraw it.
6. No link stays held once nothing blocks it, and held links are retried oldest first.
7. A table that I save and restore has the same links, spelled the same way and in the same order.

## Other rules
- An identifier that no accepted link joins to another is in a row by itself, which `rows()` leaves
  out. In its own system any identifier translates to itself, by a chain with no links.
- A link from an identifier to itself is accepted, and changes no row.
- A held link that's withdrawn and asserted again goes to the back of the queue.
- Where chains tie for shortest, the search tries links in the order they were accepted.
- A system, a value or a source may be any text, even an empty one.
