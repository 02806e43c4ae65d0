# Reviews

## 2027-01-08, at c4c2b57
**No bug found.**

### What I tried
All of it ran from a separate project that imports the package.
- 60,000 random calls against a Python model written from SPEC.md and the tickets. After each I
  compared the report or failure, both lists of links, the rows, the refusals and the chains. The
  text was odd (empty, colons, NUL, line breaks, two spellings of é), with repeats, ties, self-links,
  limits at their edge, renames to values in use, and a save and restore between calls.
- Saving 1,000,000 links, and a 40 MB value, as JSON and as bytes. Both read back. A small save cut
  short at any byte is refused.
- Shifting 100,000 bins up by one, with a held link each, against the known answer (2.3 s).
- Timing tables of 10,000 and 100,000 with placeholders, many sources for one pair, repeats, long
  shared prefixes and rows that are linked in every pair. The slow ones are in 3 below.
- README.md's three examples, which print what it shows.

### For the owner to decide
README.md or NOTES.md names each of these, so none counts as a bug, but each could hurt a user.

1. **Should a rename to a value in use fail?** (Also the open question in NOTES.md.) Given
   shop:KETTLE = wh:1 (feed) and supplier:TOASTER = wh:2 (audit), renaming wh:1 to 2 succeeds, and the
   kettle then translates to the toaster. Only the report's rows show it. Renaming wh:2 back to 1
   moves both links, and leaves them joined. A typo does this, and so does swapping or shifting
   numbers in the wrong order. A merge can also leave no trace: given shop:A = wh:1 (feed) and the
   held shop:A = wh:2 (feed), renaming wh:2 to 1 leaves one link, and the report is empty.
2. **Should anything guard against a stale feed after a rename?** Given shop:A = wh:1 (feed),
   shop:A = wh:2 (scrape) and gtin:G = wh:1 (audit), rename wh:1 to 9. Then reload feed with its old
   shop:A = wh:1. The scrape's waiting link takes the row, which splits into [shop:A, wh:2] and
   [gtin:G, wh:9]. That follows from "nothing is remembered", but it's the harm that the ticket set
   out to stop, so every feed has to switch to the new number before its next reload.
3. **Are these costs acceptable?** Each is within what README.md says under "Speed".
   - A rename to a value in use takes time for all of that value's links. With 100,000 links held on
     the placeholder gtin:0, renaming 200 identifiers of one held link each to it took 76 s. The
     ticket and NOTES.md speak only of the renamed identifier's links.
   - A reload retries a row's held links even if another source still links the pair, which
     `withdraw` doesn't. With 8,000 sources for one pair and 8,000 links held behind it, dropping
     the sources by one empty reload each took 16 s, and four times as long for twice as many.
     Withdrawing the same links took 25 ms.
   - Each newly held link in a report reads its rows again. A reload that holds 100,000 links
     against a row of 30 systems, linked in every pair, took 17 s.
4. **Should an empty value be refused?** shop:KETTLE and supplier:TOASTER, each linked to a blank
   gtin, make one row with no refusal. Any placeholder does the same, but blank cells are common in
   feeds, and only NOTES.md says that an empty value counts as an identifier.
