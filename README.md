# crosswalk
A Stet package that links each thing's identifiers across many systems, with at most one per system.
You assert links between pairs of identifiers, each with a source, and the table joins them into
rows. A link that would put two identifiers of one system in a row is held aside with an explanation,
and is tried again when a link that blocks it is withdrawn.

Add it to your project with `stet add PATH_TO_THIS_FOLDER local/crosswalk`. It needs no permissions.

```stet
import local/crosswalk { Crosswalk, Identifier, Link }

fn main() {
  listing = Identifier("shop", "KETTLE")
  mistake = Link(listing, Identifier("warehouse", "W-71"), "feed")
  correction = Link(listing, Identifier("warehouse", "W-17"), "audit")

  var table = Crosswalk.new()
  for link in [mistake, correction] {
    match table.assert_link(link) {
      :accepted => Console.print("accepted {link}")
      :held(refusal) => Console.print("{refusal}")
    }
  }

  for link in table.withdraw(mistake) { Console.print("now accepted {link}") }
  if table.translate(listing, "warehouse") is some(bin) { Console.print("it's in {bin.value}") }
}
```
```text
accepted shop:KETTLE = warehouse:W-71 (feed)
refused shop:KETTLE = warehouse:W-17 (audit)
  warehouse:W-71 clashes with warehouse:W-17: warehouse:W-71 -[feed]- shop:KETTLE -[audit]- warehouse:W-17
now accepted shop:KETTLE = warehouse:W-17 (audit)
it's in W-17
```
demo/main.stet is a longer program, which prints the table too.

## Calls
| Call | What it does |
|-|-|
| `assert_link(link)` | Returns `:accepted` or `:held(refusal)`. Asserting a link again changes nothing. |
| `withdraw(link)` | Removes an accepted or a held link, and returns the held links that get in as a result, oldest first. It fails with `UnknownLink` if the table doesn't have the link. |
| `translate(identifier, system)` | Returns that system's identifier for the same thing, or none. |
| `explain_translation(identifier, system)` | Returns a shortest `Chain` of links to it, or none. |
| `refusal(link)` | Says what blocks a link now, or returns none. It needn't have been asserted. |
| `row(identifier)`, `share_a_row(one, other)` | Returns one `Row`, or tests a pair. `row.get(system)` reads a column. |
| `rows()`, `systems()` | List the rows of two or more identifiers, and their columns, both sorted. |
| `accepted_links()`, `held_links()` | List the links, in the order they were accepted or held. |
| `is_accepted(link)`, `is_held(link)` | Say how one link stands. |

A `Refusal` has the `link`, and in `clashes` a `Clash` for each system that has one. A `Clash` has the two
identifiers, `first` and `second`, and the `chain` that connects them through the refused link. A
`Chain` has `identifiers`, and the `links` between them.

- Systems needn't be declared. Systems, values and sources are compared exactly, so trim them or fold
  their case first if you need to.
- A link has no direction, but the same pair from another source is another link.
- A held link that's refused again keeps its place in the queue.
- To save a table, write `accepted_links() + held_links()` in any format, such as JSON. To restore
  it, assert those links in that order in a new table.

## Speed
`translate` takes constant time. Joining two rows takes time for the shorter one. An explanation or a
refusal reads all the accepted links of the rows involved. Withdrawing an accepted link reads those
of its row, and retries each held link that touches the row, so to clear out many links of one
identifier, withdraw the held ones first. A table of 300,000 links takes about 400 MB.

## What's proved
- No row holds two identifiers from one system, and no identifier is in two rows.
- Translating there and back returns the starting identifier.
- Two identifiers share a row exactly when accepted links connect them. A translation's chain runs
  from the identifier to its translation, and has only accepted links.
- A link is refused exactly when it would cause a clash. The refusal names every clashing pair and no
  other, each with an unbroken chain of accepted links and the refused one.
- An asserted link is either accepted or held until it's withdrawn, and an accepted one is never
  pushed out.
- Every held link is blocked right now. Held links get in oldest first, and none stays held because
  a younger one was let in ahead of it.

The proofs cover the calls that return. That the search for chains ends, and that three internal
checks which would panic never fail, are only tested. So are that chains are the shortest, the order
of rows, columns, clashes and accepted links, which columns are listed, the printed forms, and saving
and restoring. The tests compare the package with a slow model of the spec, over random steps.
