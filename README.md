# crosswalk
The same product may have one number in the warehouse, another in the shop and a third at the supplier.
This Stet package keeps a table of which identifiers name the same thing, and translates between them.

You assert a *link* between two identifiers, and name the *source* that says so. The table joins linked
identifiers into *rows*, with at most one identifier from each system. If a link would put two
identifiers of one system in a row, they *clash*. The table then explains why, and *holds* the link
aside. It tries its held links again, oldest first, when a link that blocks them is withdrawn.

## Getting started
Add the package to your project with `stet add PATH_TO_THIS_FOLDER local/crosswalk`. It needs no
permissions. In this program, a feed puts a kettle in the wrong bin, and an audit's link waits until
that mistake is withdrawn. Save it as src/main.stet, and run it with `stet run src/main.stet`.

```stet
import local/crosswalk { Crosswalk, Identifier, Link }

fn main() {
  listing = Identifier("shop", "KETTLE")
  mistake = Link(listing, Identifier("warehouse", "W-71"), "feed")
  correction = Link(listing, Identifier("warehouse", "W-17"), "audit")

  var table = Crosswalk.new()
  for link in [mistake, correction] {
    match table.assert_link(link) {
      :accepted => Console.print("accepted {link}")
      :held(refusal) => Console.print("{refusal}")
    }
  }

  for link in table.withdraw(mistake) { Console.print("now accepted {link}") }
  if table.translate(listing, "warehouse") is some(bin) { Console.print("it's in {bin.value}") }
}
```
```text
accepted shop:KETTLE = warehouse:W-71 (feed)
refused shop:KETTLE = warehouse:W-17 (audit)
  warehouse:W-71 clashes with warehouse:W-17: warehouse:W-71 -[feed]- shop:KETTLE -[audit]- warehouse:W-17
now accepted shop:KETTLE = warehouse:W-17 (audit)
it's in W-17
```
To see a longer program, which prints the table too, run `stet run demo/main.stet` in this folder.

## Basic calls
`Crosswalk.new()` makes an empty table, which has these methods. A call that fails changes nothing.

| Call | What it does |
|-|-|
| `assert_link(link)` | It adds a link, and returns `:accepted` or `:held(refusal)`. Asserting a link again changes nothing. It fails with `EmptyValue` if either end has an empty value. |
| `withdraw(link)` | It removes an accepted or a held link, and returns the held links that get in as a result, oldest first. It fails with `UnknownLink` if the table doesn't have the link. |
| `translate(identifier, system)` | It returns that system's identifier for the same thing, or none. |
| `explain_translation(identifier, system)` | It returns a shortest `Chain` of links to it, or none. |
| `refusal(link)` | It says what blocks a link now, or returns none. It needn't have been asserted. This looks only for clashes, and not for an empty value. |
| `row(identifier)` | It returns the identifier's `Row`, and `row.get(system)` reads a column of that. |
| `share_a_row(one, other)` | It says whether two identifiers are in the same row. |
| `rows()`, `systems()` | They list the rows of two or more identifiers, and their columns, both sorted. |
| `accepted_links()`, `held_links()` | They list the links, in the order they were accepted or held. |
| `links_from(source)` | It lists a source's accepted links, and then its held ones, each in that order. |
| `is_accepted(link)`, `is_held(link)` | They say how one link stands. |

A `Refusal` has the `link`, and in `clashes` a `Clash` for each system that has one. A `Clash` has the two
identifiers, `first` and `second`, and the `chain` that connects them through the refused link. A
`Chain` has `identifiers`, and the `links` between them.

- Systems needn't be declared. Systems, values and sources are compared exactly, so trim them or fold
  their case first if you need to.
- A link has no direction, but the same pair from another source is another link. So a pair stays
  joined until every source's link is withdrawn.
- A held link never pushes out an accepted one, however much older it is. If it's refused again, it
  keeps its place in the queue.
- Printed forms are for reading and not for parsing. Nothing in them is quoted, so a colon or a line
  break in a system, a value or a source makes them ambiguous. Read the fields instead.

## Blank cells and placeholders
An empty value identifies nothing, so a call that would assert a link with one fails with `EmptyValue`,
which names the `link`. Such a link can still be made, saved and read. To skip it, as when you restore
an old save, write `_ = table.assert_link(link) catch EmptyValue(_) { continue }`.

**Only a value with no characters is empty. Spaces, and placeholders such as `N/A` or `0`, are ordinary
values, which you must leave out yourself.** Otherwise they can join unrelated things that share one.
Systems and sources may be empty.

## Reloading a feed, and other revisions
When a source resends its whole feed, `reload` makes the change in one step and reports what it did.

```stet
import local/crosswalk { Crosswalk, Identifier, Link }

fn stocked(product: Text, bin: Text, source: Text) -> Link {
  Link(Identifier("shop", product), Identifier("wh", bin), source)
}

fn main() {
  var table = Crosswalk.new()
  _ = table.reload("feed", [stocked("A", "1", "feed"), stocked("B", "2", "feed")])
  _ = table.reload("audit", [stocked("A", "3", "audit")])

  // If the feed has been cut off, and lacks more than 100 links, this fails and changes nothing.
  tonight = [stocked("A", "4", "feed"), stocked("B", "2", "feed")]
  report = table.reload("feed", tonight, limit: 100)

  for link in report.gained { Console.print("gained {link}") }
  for link in report.lost { Console.print("lost {link}") }
  for refusal in report.newly_held { Console.print("{refusal}") }
  for row in report.old_rows { Console.print("old row {row}") }
  for row in report.new_rows { Console.print("new row {row}") }
}
```
```text
gained shop:A = wh:3 (audit)
lost shop:A = wh:1 (feed)
refused shop:A = wh:4 (feed)
  wh:3 clashes with wh:4: wh:3 -[audit]- shop:A -[feed]- wh:4
old row shop:A, wh:1
new row shop:A, wh:3
```
The audit's link was already waiting, so it got in ahead of the feed's new one. B's link was in both
feeds, so it keeps its age and isn't reported.

A reload is one of three calls that change many links at once.

| Call | What it does |
|-|-|
| `revise(withdrawals, assertions)` | It removes all the withdrawals, then retries the held links, oldest first, and then makes the assertions in order. A repeat in a list counts once, where it first appears, and a link in both lists is asserted anew. It fails with `UnknownLink` for the first withdrawal that the table doesn't have, or else with `EmptyValue` for the first assertion that has one. |
| `reload(source, feed, limit)` | It revises the table by withdrawing the source's links that the feed lacks, and asserting the feed. An empty feed drops the source. It fails with `WrongSource` for the first link from another source, or else with `EmptyValue` for the first that has one, or else with `TooManyWithdrawals` if it would withdraw more links, accepted or held, than the optional `limit`. |
| `give_way(source)` | It lets others' held links in ahead of a source, by a revision with its links as both lists. Nothing is remembered for later calls. |

None of them ranks one source above another, so take care in these cases.
- **Give every reload a limit.** A feed that's cut off lets waiting links take its rows, and reloading
  the whole feed afterward doesn't undo that.
- Sources that vouch for one pair hold its row for each other, so it's no use having them give way in
  turn. Have them give way together, by one `revise` with all their links as both lists.
- A source that gave way can get a row back when a better source is reloaded with a correction. It then
  has to give way again.

### Reports
`revise`, `reload`, `give_way` and `rename` each return a `Report`, which compares only the table before
the call with the table after it.

| Field | What it holds |
|-|-|
| `gained` | It lists the links that are accepted after but not before, in the order they were accepted. |
| `lost` | It lists the links that are accepted before but not after, in their former order. |
| `newly_held` | It has a `Refusal` for each link that's held after but not before, oldest first, as things stand after the call. |
| `old_rows`, `new_rows` | They list the rows of two or more identifiers that exist only before, and only after, sorted as in `rows()`. |

To keep a copy of the rows up to date, take the old rows out of it and put the new rows in.

## Renaming an identifier
When a system renumbers a thing, `rename(identifier, value)` gives it the new value in every link that
names it, accepted or held. Each link keeps its source and its age, so one that was waiting can't take
the row.

```stet
import local/crosswalk { Crosswalk, Identifier, Link }

fn main() {
  product = Identifier("shop", "A")
  var table = Crosswalk.new()
  _ = table.assert_link(Link(product, Identifier("wh", "1"), "audit"))
  _ = table.assert_link(Link(product, Identifier("wh", "2"), "scrape"))

  report = table.rename(Identifier("wh", "1"), "9")
  for link in report.lost { Console.print("lost {link}") }
  for link in report.gained { Console.print("gained {link}") }
  for link in table.held_links() { Console.print("still held {link}") }
}
```
```text
lost shop:A = wh:1 (audit)
gained shop:A = wh:9 (audit)
still held shop:A = wh:2 (scrape)
```
A renamed held link is reported as newly held. Nothing is remembered, so the old value is free for
something else. **Switch every feed to the new value before its next reload.** A feed that still uses
the old one is taken at its word, which can let a waiting link take the row.

A rename fails with `UnknownIdentifier` if no link names the identifier. Otherwise, renaming it to its
own value changes nothing, and renaming it to an empty value fails with `EmptyNewValue`.

If any link, accepted or held, already names the new value in that system, the call fails with
`IdentifierInUse`. So a slip can't join two things, and renaming back restores the table. To swap or
shift numbers, go by way of values that aren't in use.

To merge duplicates, ask for it, as in `table.rename(duplicate, "9", merge: true)`. **The two
identifiers then become one, and renaming back doesn't part them.**
- If their rows have another system in common, the call fails with `RenameClash`. Its `first` and
  `second` are what the two rows hold for the first such system.
- Otherwise the rows are joined. The held links between them get in, oldest first, as the newest
  accepted links.
- Links that become the same link count once, in the place of the accepted one, or else the older.

## Saving a table
To save a table, pass `accepted_links() + held_links()` to `json.encode` or `bytes.encode`. To restore
it, read them back as a `List<Link>`, and assert them in that order in a new table. A save has no
checksum, so checking a file for damage is up to you.

Only identifiers and links have a saved form. To store a row, a refusal or a report, copy its fields to
a record of your own. A link is a nested record, so for a flat format such as CSV, do the same with its
five parts.

## Speed
`translate` takes constant time. Joining two rows takes time for the shorter one. An explanation or a
refusal reads one link for each linked pair in the rows involved, however many sources the pair has,
and a refusal then builds a chain for each clash. That's slow only for very wide rows: two chains of
1,000 systems that clash in each take about half a second and 300 MB.

Withdrawing a link takes nearly constant time on average if it's held, or if another source links the
same pair. Withdrawing any other reads the pairs of its row, and retries each held link that touches
the row. So use `revise` to withdraw many links. One at a time, in the order they were asserted, 8,000
links that compete for one identifier take several seconds, and twice as many take four times as long.

`revise`, `reload`, `give_way` and `links_from` take time for the links that are named or belong to the
source, their rows, and the held links that touch those rows, and not for the rest of the table. Each
newly held link in a report costs one refusal. Dropping 100,000 links that compete for one identifier
takes about 0.3 s, which is less than asserting them did. A revision or a reload spends no time on a
row's held links if another source still links every pair that it withdraws from that row. So dropping
8,000 sources of one pair by a reload each, with 8,000 links held behind it, takes about 0.05 s.

A report copies whole rows, so reloads are slow where rows have a thousand systems.

`rename` takes time for the old identifier's links and row, the held links that touch that row, and the
rows that it joins or explains. Each renamed held link costs one refusal. Renaming 100,000 bins one at
a time, each with an accepted and a held link, takes 2 to 3 s. A merge takes no time for other links
held against the new value, so 200 merges into a placeholder with 100,000 held links take a few
milliseconds.

A table of 300,000 links between short identifiers takes about 450 MB if they make rows of four. In rows
of two, they take about a quarter more.

## What's proved
Stet's prover has checked the statements in this section for every table and every input.

### Rows and translations
- No row holds two identifiers from one system, and no identifier is in two rows.
- Translating there and back returns the starting identifier.
- Two identifiers share a row exactly when accepted links connect them. A translation's chain runs
  from the identifier to its translation, has only accepted links, and is as short as any that does.
- No link in a table, accepted or held, has an empty value.
- When a link joins two rows, only the shorter row's identifiers are moved.

### Asserting and withdrawing
- A link is refused exactly when it would cause a clash. The refusal names every clashing pair once
  and no other, sorted by system. Each pair has a shortest unbroken chain, made of accepted links and
  the refused one.
- Unless the call fails, an asserted link is either accepted or held until it's withdrawn or renamed.
  Asserting it again changes nothing.
- An accepted link stays accepted until it's withdrawn. `give_way` withdraws its source's links before
  it asserts them again, so they can end up held.
- Every held link is blocked right now.
- Within one call, held links get in oldest first, and none stays held because that call let a
  younger one in. A younger link that got in during an earlier call can still block an older one.

### Revising, reloading and giving way
- The table is left with just the links that weren't withdrawn and those that were asserted.
- Links take their turns in this order: those that stayed accepted, then the waiting ones, oldest
  first, and then the assertions. A link ends up held only if links with earlier turns block it. The
  accepted and the held links are each listed in that order.
- After a reload, the source's links are exactly the feed. Other sources keep all their links, and
  their accepted ones stay accepted. Repeating it succeeds, and leaves the same links in the same order.

### Renaming to another value
- No link or row has the old identifier afterward. The table has just the links that it had, from the
  same sources, under their new names. Links that become the same count once.
- Accepted links stay accepted, and links are listed as "Renaming an identifier" says.
- Only the rows of the old and the new identifier change, and only the held links between those two
  rows get in.
- If a link names the old identifier, and the new value is neither empty nor in use, the rename
  succeeds, and lets no held link in.
- Unless it's a merge, a rename joins no rows, drops no link and lets no held link in. Renaming back
  succeeds, and gives the same links, order and rows as before.

### Lists, reports and failures
- The lists of rows, columns, accepted links, held links and a source's links have just what
  "Basic calls" says, in the order that it gives.
- A report has just the links and rows that differ, in the orders given above, and its refusals are
  right for the table after the call. Taking its old rows out of the earlier `rows()` and putting its
  new rows in gives the later `rows()`, and no row is in both lists.
- A call fails just when the sections above say, and names the right link, identifier or numbers. A
  `RenameClash` names one pair that really clashes, though there may be more.
- A call that fails changes nothing, and nor does renaming an identifier to its own value.
- Every call ends, and none panics until a table runs out of numbers, as described below.

### Text and saving
- Systems, values and sources are kept and compared exactly, and a link has no direction.
- A list of links that's written as JSON or as bytes reads back unchanged. Asserting a table's
  accepted and then its held links in a new table gives the same links, order and rows.

The proofs assume that Stet's standard library is right, and that memory doesn't run out.

## What's only tested
- Tests check which of two equally short chains is shown.
- They check that a `RenameClash` names the first clash by system, when there are several.
- They check the printed forms, including the text of each failure.
- They check that files saved by an earlier version are still read. No format but JSON and bytes is
  tested.
- Only timings show that a withdrawal spends no time on held links that don't touch its row. Its retry
  loop is proved to leave them alone, but no claim stops other code from reading them.
- Only timings show that a merge spends no time on other links held against the new value, nor a
  revision on the held links of a row whose pairs all stay linked. They're proved not to look those up
  by their ends, but no claim stops them from being read another way.
- How long calls take is tested by three scripts.
  - test/costs.stet times translating, joining, explaining, refusing, withdrawing, listing a source,
    revising, reloading, giving way, renaming and merging in a small table and in one 200 times its
    size. It fails if a call is ten times slower than the costs above allow, so it won't notice a small
    slowdown, or one that's the same at each size.
  - test/large_tables.stet fails if dropping the 100,000 competing links takes five times as long as
    asserting them.
  - test/long_queues.stet fails if the 200 merges take as long as asserting their table did, or dropping
    the 8,000 sources ten times that.

The tests also compare the package with a slow model of the spec, over random steps. Memory was
measured by hand, and nothing checks it.

## What's checked at run time
`stet add` says that the package has 5 calls of `panic`. Four are internal checks, which are proved
never to fail. The fifth stops a table that has used up its 2^63 numbers for links or for rows,
which would take centuries of nonstop calls.
