# Reviews
The owner has settled all nine questions below. A rename to a value in use (1) and an empty value (4)
now fail, and the first two costs in 3 are gone. The rest stay as they were built.

## 2027-01-08, at c4c2b57
**No bug found.**

### What I tried
All of it ran from a separate project that imports the package.
- 60,000 random calls against a Python model written from SPEC.md and the tickets. After each I
  compared the report or failure, both lists of links, the rows, the refusals and the chains. The
  text was odd (empty, colons, NUL, line breaks, two spellings of é), with repeats, ties, self-links,
  limits at their edge, renames to values in use, and a save and restore between calls.
- Saving 1,000,000 links, and a 40 MB value, as JSON and as bytes. Both read back. A small save cut
  short at any byte is refused.
- Shifting 100,000 bins up by one, with a held link each, against the known answer (2.3 s).
- Timing tables of 10,000 and 100,000 with placeholders, many sources for one pair, repeats, long
  shared prefixes and rows that are linked in every pair. The slow ones are in 3 below.
- README.md's three examples, which print what it shows.

### For the owner to decide
README.md or NOTES.md names each of these, so none counts as a bug, but each could hurt a user.

1. **Should a rename to a value in use fail?** (Also the open question in NOTES.md.) Given
   shop:KETTLE = wh:1 (feed) and supplier:TOASTER = wh:2 (audit), renaming wh:1 to 2 succeeds, and the
   kettle then translates to the toaster. Only the report's rows show it. Renaming wh:2 back to 1
   moves both links, and leaves them joined. A typo does this, and so does swapping or shifting
   numbers in the wrong order. A merge can also leave no trace: given shop:A = wh:1 (feed) and the
   held shop:A = wh:2 (feed), renaming wh:2 to 1 leaves one link, and the report is empty.
2. **Should anything guard against a stale feed after a rename?** Given shop:A = wh:1 (feed),
   shop:A = wh:2 (scrape) and gtin:G = wh:1 (audit), rename wh:1 to 9. Then reload feed with its old
   shop:A = wh:1. The scrape's waiting link takes the row, which splits into [shop:A, wh:2] and
   [gtin:G, wh:9]. That follows from "nothing is remembered", but it's the harm that the ticket set
   out to stop, so every feed has to switch to the new number before its next reload.
3. **Are these costs acceptable?** Each is within what README.md says under "Speed".
   - A rename to a value in use takes time for all of that value's links. With 100,000 links held on
     the placeholder gtin:0, renaming 200 identifiers of one held link each to it took 76 s. The
     ticket and NOTES.md speak only of the renamed identifier's links.
   - A reload retries a row's held links even if another source still links the pair, which
     `withdraw` doesn't. With 8,000 sources for one pair and 8,000 links held behind it, dropping
     the sources by one empty reload each took 16 s, and four times as long for twice as many.
     Withdrawing the same links took 25 ms.
   - Each newly held link in a report reads its rows again. A reload that holds 100,000 links
     against a row of 30 systems, linked in every pair, took 17 s.
4. **Should an empty value be refused?** shop:KETTLE and supplier:TOASTER, each linked to a blank
   gtin, make one row with no refusal. Any placeholder does the same, but blank cells are common in
   feeds, and only NOTES.md says that an empty value counts as an identifier.

## 2027-01-08, a second review, at dbc1633
**No bug found.** The code is the same as above, so I looked where that review didn't.

### What I tried
All of it ran from separate projects that import the package.
- A known answer: 100,000 things in 6 systems, behind 100,000 random links from a bad source. Giving
  way and withdrawing those one at a time each gave the true rows. A table restored from JSON gave
  the same report as the original.
- Long use: 800 nights of reloading, renaming, withdrawing and giving way, with new names each night.
  Time per night stayed level, and memory stayed at 26 MB. Listing and giving way are still quick
  after a table shrinks from 1,000,000 links to 2.
- Ten patterns of links that could upset a hash or a queue, such as self-links, mirrored parts and
  zigzags. Each took 8 to 11 times as long for 200,000 links as for 25,000.
- Saves that the package didn't write: JSON with swapped ends, numbers, nulls and repeated fields, and
  every one-byte change to a small binary save. None panicked. A JSON save of over 1 GiB read back,
  as did a Set of links and a Map with identifiers as keys.
- The package inside a program: a copy kept as a snapshot, eight tasks reloading one shared table,
  and a release under `must only panic explicitly`. Forging or editing a link, a row or a chain
  doesn't compile.
- README.md's figures for memory. The 430 MB is right for 100,000 rows of four identifiers. The same
  300,000 links in rows of two peak at 540 MB.

I tried only native builds, and no format but JSON and bytes.

### For the owner to decide
Each follows from the tickets or README.md, so none counts as a bug. The four above are still open.

5. **Should a reload have to give a limit?** Without one, a cut-off feed does harm that the next
   whole feed doesn't undo. Given shop:A = wh:1 (feed), shop:B = wh:2 (feed) and the held
   shop:B = wh:7 (scrape), reload feed with only A's link, and then with both. B stays in wh:7, and
   the feed's link is held until the scrape gives way. A cut within the limit would do the same.
6. **Should several sources be able to give way together?** Given shop:A = wh:1 (scrape),
   shop:A = wh:1 (mirror) and the held shop:A = wh:2 (audit), having scrape and mirror give way in
   turn never lets the audit in. Each holds the row for the other, and each report is empty. One
   `revise` with both sources' links as both lists works, but README.md doesn't suggest it.
7. **Should a source that gave way get the row back when the better one makes a correction?** Given
   shop:A = wh:1 (scrape) and shop:A = wh:2 (audit), the scrape gives way. Reloading audit with
   shop:A = wh:3 then puts A back in wh:1, and holds the audit's link. The report shows it, but the
   scrape has to give way again after every such reload.
8. **Are rows of a thousand systems expected?** "Speed" allows both of these, but they take long.
   - With 1,000 sellers, each a system and a source for the same 100 products, loading them by one
     `reload` each took 48 s, since each report copies 100 whole rows. Asserting the same links took
     0.7 s, and reloading them unchanged 0.1 s.
   - Restoring a table as README.md says builds a refusal for each held link. With 4,000 links held
     against one row of 4,000 systems, that took 13 s, and four times as long for twice as many.
9. **Should README.md name a stricter way to read a save?** `json.decode` reads half a surrogate pair
   as U+FFFD. So in a file from another program, `"x\ud83d"` and `"x\ud83e"` become one value, which
   joined two unrelated things. Stet's own saves never have those. Nor does a save have a checksum:
   4,699 of the 26,520 one-byte changes above were read as different links, with no warning.
