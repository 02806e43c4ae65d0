// Checks the costs that README.md gives. Each case does the same amount of work in a small table
// and in one that's at least a hundred times larger, where it mustn't take much longer. Comparing
// the two keeps the check from depending on how fast the machine is.
//
// Each shape below has a function that adds it to a table, followed by the cases that use it.

import crosswalk { Crosswalk, Identifier, Link, Report }
import ./checks { check, check_time, time_of }

const small = 100
const large = 20_000

// A cache miss can make the large table a few times slower. Work that grows with it makes it tens
// or hundreds of times slower.
const allowed_slowdown = 10

// Only the fastest round counts, so a busy machine or a map that has to grow doesn't matter.
const rounds = 7

// The cases whose work doesn't depend on the table's size repeat it this many times in a round.
const repeats = 200

fn main() {
  tables = Tables { small: with_every_shape(small), large: with_every_shape(large) }
  time_short_rows(tables)
  time_wide_row(tables)
  time_long_queue(tables)
  time_rival_invoices(tables)
  time_vouched_row(tables)
  time_small_source(tables)
  time_across_shapes(tables)
}

// The shapes share one table, so a case also fails if it takes time for one that it doesn't use.
fn with_every_shape(size: Int) -> Crosswalk {
  var table = Crosswalk.new()
  add_short_rows(edit table, size)
  add_wide_row(edit table, size)
  add_long_queue(edit table, size)
  add_rival_invoices(edit table, size)
  add_vouched_row(edit table, size)
  add_small_source(edit table)
  table
}

type Tables { small: Crosswalk, large: Crosswalk }

// A linear case reads all of a row or a queue, so it's repeated less often where that's longer.
type Cost = constant | linear

// A case gets a new serial number for each call. It returns true if the table answered as it
// should, so that it can't pass by doing nothing.
fn Tables.time<E>(self, name: Str, cost: Cost, case: fn(edit Crosswalk, Int) -> Bool fails E) {
  (small_calls, large_calls) = match cost {
    :constant => (repeats, repeats)
    :linear => (large / small, 1)
  }

  in_small = fastest_round(name, copy @small, small_calls, case)
  in_large = fastest_round(name, copy @large, large_calls, case)
  check_time(name, in_large, allowed: in_small * allowed_slowdown)
}

fn fastest_round<E>(
  name: Str,
  take table: Crosswalk,
  calls: Int,
  case: fn(edit Crosswalk, Int) -> Bool fails E,
) -> Duration {
  times = List.filled_by(rounds, round => time_of(() => {
    for call in 0..calls { check(case(edit table, round * calls + call), name) }
  }))

  times.min() else panic("there's at least one round")
}

fn id(system: Str, value: Int) -> Identifier { Identifier(system, "{value}") }

fn link(one: Identifier, other: Identifier) -> Link { Link(one, other, "feed") }

// Returns the report of the rename back.
fn rename_and_back(edit table: Crosswalk, identifier: Identifier) -> Report {
  _ = table.rename(identifier, "renamed")
  table.rename(Identifier(identifier.system, "renamed"), identifier.value)
}

// Links `known` to a duplicate of `original`, merges those two, and withdraws the link again.
fn merge_duplicate(edit table: Crosswalk, original: Identifier, known: Identifier) -> Report {
  duplicate = Identifier(original.system, "duplicate")
  _ = table.assert_link(Link(duplicate, known, "typist"))
  report = table.rename(duplicate, original.value, merge: true)
  _ = table.withdraw(Link(original, known, "typist"))
  report
}

// Many rows of two, all from the feed.
fn add_short_rows(edit table: Crosswalk, size: Int) {
  for n in 0..size {
    _ = table.assert_link(link(id("warehouse", n), id("shop", n)))
  }
}

fn time_short_rows(tables: Tables) {
  tables.time("rename an early link of a large source", :constant, (edit table, _) => {
    rename_and_back(edit table, id("warehouse", 0)).gained.size == 1
  })
}

const hub = Identifier("hub", "0")

// One row of many identifiers, which are each linked to `hub`.
fn add_wide_row(edit table: Crosswalk, size: Int) {
  for n in 0..size { _ = table.assert_link(link(hub, id("spoke {n}", 0))) }
}

fn time_wide_row(tables: Tables) {
  tables.time("translate in a wide row", :constant, (edit table, _) => {
    table.translate(hub, "spoke {small - 1}") is not none
  })

  tables.time("join to a wide row", :constant, (edit table, serial) => {
    // A link's ends are sorted, so these put the wide row at each end in turn.
    table.assert_link(link(id("a {serial}", 0), hub)) == :accepted
      and table.assert_link(link(hub, id("z {serial}", 0))) == :accepted
  })

  tables.time("explain in a wide row", :linear, (edit table, _) => {
    table.explain_translation(hub, "spoke 0") is not none
  })

  tables.time("refuse in a wide row", :linear, (edit table, _) => {
    table.refusal(link(hub, id("spoke 0", 1))) is not none
  })

  tables.time("withdraw from a wide row", :linear, (edit table, _) => {
    spoke = link(hub, id("spoke 0", 0))
    table.withdraw(spoke).is_empty() and table.assert_link(spoke) == :accepted
  })

  tables.time("rename in a wide row", :linear, (edit table, _) => {
    rename_and_back(edit table, hub).gained.size >= small
  })
}

const placeholder = Identifier("shop", "unknown")

// One supplier's number is accepted for `placeholder`, and many others are held.
fn add_long_queue(edit table: Crosswalk, size: Int) {
  _ = table.assert_link(link(placeholder, id("supplier", -1)))
  for n in 0..size { _ = table.assert_link(link(placeholder, id("supplier", n))) }
}

fn time_long_queue(tables: Tables) {
  tables.time("withdraw a held link", :constant, (edit table, serial) => {
    held = link(placeholder, id("supplier", serial % small))
    table.withdraw(held).is_empty() and table.assert_link(held) is :held(_)
  })

  tables.time("rename a held end", :constant, (edit table, _) => {
    rename_and_back(edit table, id("supplier", 0)).newly_held.size == 1
  })

  tables.time("merge beside a long queue", :constant, (edit table, _) => {
    // The queue is on another identifier in the new value's row.
    merge_duplicate(edit table, id("supplier", -1), id("supplier", 0)).newly_held.size == 1
  })

  tables.time("retry a long queue", :linear, (edit table, _) => {
    winner = table.translate(placeholder, "supplier") else return false
    blocker = link(placeholder, winner)
    table.withdraw(blocker).size == 1 and table.assert_link(blocker) is :held(_)
  })

  tables.time("rename a long queue", :linear, (edit table, _) => {
    rename_and_back(edit table, placeholder).newly_held.size >= small
  })
}

const mug = Identifier("warehouse", "mug")

fn invoice(part: Int, number: Int) -> Link { Link(mug, id("maker", part), "invoice {number}") }

// Many invoices give `mug` part number 1, and block as many that give it number 2.
fn add_rival_invoices(edit table: Crosswalk, size: Int) {
  for part in [1, 2] {
    for n in 0..size { _ = table.assert_link(invoice(part, n)) }
  }
}

fn time_rival_invoices(tables: Tables) {
  tables.time("refuse an invoice", :constant, (edit table, serial) => {
    table.assert_link(invoice(2, serial)) is :held(_)
  })

  tables.time("withdraw an invoice", :constant, (edit table, serial) => {
    vouched = invoice(1, serial % small)
    table.withdraw(vouched).is_empty() and table.assert_link(vouched) == :accepted
  })

  tables.time("merge into a pair with many held links", :constant, (edit table, _) => {
    merge_duplicate(edit table, id("maker", 2), mug).newly_held.size == 1
  })
}

const bin = Identifier("warehouse", "kettle")
const listed = Link(bin, Identifier("shop", "kettle"), "feed")
const blocked = Link(bin, Identifier("shop", "toaster"), "feed")

// The row of `bin` is short, and blocks one link. Every invoice vouches for one of its pairs, so no
// call on a short row may take time for each source.
fn add_vouched_row(edit table: Crosswalk, size: Int) {
  _ = table.assert_link(listed)
  _ = table.assert_link(blocked)
  for n in 0..size {
    _ = table.assert_link(Link(bin, id("maker", 0), "invoice {n}"))
  }
}

fn time_vouched_row(tables: Tables) {
  tables.time("explain in a short row", :constant, (edit table, _) => {
    table.explain_translation(bin, "shop") is not none
  })

  tables.time("refuse in a short row", :constant, (edit table, _) => {
    table.assert_link(blocked) is :held(_)
  })

  tables.time("withdraw from a short row", :constant, (edit table, _) => {
    released = table.withdraw(listed)
    _ = table.withdraw(blocked)
    _ = table.assert_link(listed)
    released == [blocked] and table.assert_link(blocked) is :held(_)
  })

  tables.time("revise a short row", :constant, (edit table, _) => {
    table.revise([listed], [listed]).gained == [blocked]
      and table.revise([blocked], [blocked]).gained == [listed]
  })

  tables.time("rename in a short row", :constant, (edit table, _) => {
    rename_and_back(edit table, listed.first).gained == [listed]
  })

  tables.time("merge into a pair with many accepted links", :constant, (edit table, _) => {
    merge_duplicate(edit table, id("maker", 0), bin).gained.size == 1
  })
}

const cup = Identifier("warehouse", "cup")
const audited = Link(cup, Identifier("shop", "cup"), "audit")

// The audit's one link is in the row of `cup`, which has a held link to the wide row that never
// gets in.
fn add_small_source(edit table: Crosswalk) {
  for of_cup in [audited, link(cup, id("hub", 1)), link(cup, hub)] { _ = table.assert_link(of_cup) }
}

fn time_small_source(tables: Tables) {
  tables.time("list a small source", :constant, (edit table, _) => {
    table.links_from("audit") == [audited]
  })

  tables.time("reload a small source", :constant, (edit table, _) => {
    table.reload("audit", []).lost == [audited]
      and table.reload("audit", [audited]).gained == [audited]
  })

  tables.time("give way as a small source", :constant, (edit table, _) => {
    table.give_way("audit").lost.is_empty() and table.is_accepted(audited)
  })
}

// Each of these cases uses several shapes, and says which.
fn time_across_shapes(tables: Tables) {
  tables.time("merge into a long queue", :constant, (edit table, _) => {
    // The duplicate's link is to one of the short rows.
    merge_duplicate(edit table, placeholder, id("shop", 0)).newly_held.size == 1
  })

  tables.time("reload an invoice", :constant, (edit table, serial) => {
    // It has a link accepted for `mug` and one for `bin`, and other invoices vouch for both pairs.
    source = "invoice {serial % small}"
    feed = table.links_from(source)
    table.reload(source, []).lost.size == 2 and table.reload(source, feed).gained.size == 2
  })

  tables.time("give way as an invoice", :constant, (edit table, serial) => {
    // This touches the same two rows.
    table.give_way("invoice {serial % small}").lost.is_empty()
  })

  tables.time("revise invoices and the audit", :constant, (edit table, _) => {
    // Only the row of `cup` comes apart. That of `mug` loses two sources, one of them named twice.
    links = [invoice(1, 1), audited, invoice(1, 2), invoice(1, 1)]
    table.revise(links, []).old_rows.size == 1 and table.revise([], links).gained == links[..3]
  })

  tables.time("reload a large source", :linear, (edit table, _) => {
    // This takes apart the short rows, the wide row and the long queue, and then puts them back.
    feed = table.links_from("feed")
    lost = table.reload("feed", []).lost
    lost.size > 2 * small and table.reload("feed", feed).gained == lost
  })
}
