# Notes

## Open questions about the spec
- **Is a link between two identifiers of one system held, though it can never be accepted?** The
  spec says that refused links are held, so it is. It stays held until it's withdrawn. The
  alternative is to reject it outright.
- **Does withdrawing a link withdraw it for every source?** No. The same pair from two sources is
  two links, and the pair stays joined until both are withdrawn. The alternative is a call that
  withdraws a pair.
- **Does an old held link outrank a newer accepted one?** No. An accepted link stays accepted until
  it's withdrawn. Age only orders the held links among themselves. So a held link can stay held
  after its first blocker has gone, because of a link that came later. The alternative is to push
  that one out.
- **Should a refusal name every link that connects a clash, or one chain?** It names one shortest
  chain. If another source or another path connects the same identifiers, I only learn of it after
  withdrawing a link that was named. The alternative is to list them all, which may be thousands.
- **Should printed forms quote odd text?** They print each part as it is. So system `a:b` with value
  `c` looks like system `a` with value `b:c`, and a source with a line break can add what looks like
  a clash to a printed refusal. Fields and saved links are exact. The alternative is to quote such parts.
- **Should many links be withdrawn in one call?** Each withdrawal retries the links that it blocked,
  as the spec says. So withdrawing 8,000 links that compete for one identifier, oldest first, makes
  32 million retries. A call that removed them all and then retried once would be fast.
- **Should a refusal, a chain or a row be writable as JSON?** Only identifiers and links are, so a
  caller copies the others' fields to its own record. Giving them a format would fix their layout.

## Rules that must always hold
1. No row holds two identifiers from one system, and no identifier is in two rows.
2. Translating there and back returns the identifier that I started with.
3. Two identifiers share a row exactly when accepted links connect them, and a translation shows
   those links.
4. A link is refused only for a real clash, and the refusal names the clashing identifiers and the
   links that connect them.
5. A link that I asserted is either accepted or held until I withdraw it.
6. No link stays held once nothing blocks it, and held links are retried oldest first.
7. A table that I save and restore has the same links, spelled the same way and in the same order.

## Other rules
- An identifier that no accepted link joins to another is in a row by itself, which `rows()` leaves
  out. In its own system any identifier translates to itself, by a chain with no links.
- A link from an identifier to itself is accepted, and changes no row.
- A held link that's withdrawn and asserted again goes to the back of the queue.
- Where chains tie for shortest, the search tries links in the order they were accepted. It starts
  from the translation, or from each end of a refused link, so the chain back may use other links.
- A system, a value or a source may be any text, even an empty one.
