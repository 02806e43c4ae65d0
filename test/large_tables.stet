// Runs tables of the shapes that are most likely to be slow, checks their answers, and prints how
// long each took. Only `dropped_placeholder` has a time that can fail.

import crosswalk { Crosswalk, Identifier, Link }
import ./checks { check, check_time, print_time, time_of }

const products = 100_000

fn link(one: Identifier, other: Identifier) -> Link { Link(one, other, "feed") }

fn id(system: Int, value: Int) -> Identifier { Identifier("system {system}", "{value}") }

// Many short rows, each built from partial ones.
fn catalog() {
  var table = Crosswalk.new()
  for (one, other) in [(0, 1), (2, 3), (1, 2)] {
    for n in 0..products { _ = table.assert_link(link(id(one, n), id(other, n))) }
  }

  check(table.rows().size == products, "a row for each product")
  for n in 0..products {
    check(table.explain_translation(id(0, n), "system 3")?.links.size == 3, "three links")
    _ = table.withdraw(link(id(1, n), id(2, n)))
  }

  check(table.rows().size == 2 * products, "every row is split")
}

// A feed gives every product the same placeholder, so all its links but one are held.
fn placeholder() {
  var table = Crosswalk.new()
  for n in 0..products { _ = table.assert_link(link(id(0, n), id(1, 0))) }
  check(
    table.withdraw(link(id(0, 0), id(1, 0))) == [link(id(0, 1), id(1, 0))],
    "the oldest gets in",
  )
  for held in table.held_links() { _ = table.withdraw(held) }
  check(table.held_links().is_empty(), "nothing is held")
}

// The feed with the placeholder is dropped, and an audit's link that waited behind it gets in.
fn dropped_placeholder() {
  missing = Identifier("gtin", "NA")
  feed = List.filled_by(products, n => link(missing, Identifier("shop", "{n + 1}")))
  audit = Link(missing, Identifier("shop", "X"), "audit")
  var table = Crosswalk.new()
  asserting = time_of(() => {
    for given in feed + [audit] { _ = table.assert_link(given) }
  })

  dropping = time_of(() => {
    report = table.reload("feed", [])
    check(report.gained == [audit] and report.lost == feed[..1], "the audit replaces the feed")
    check(report.old_rows.map(row => "{row}") == ["gtin:NA, shop:1"], "the feed's row goes")
    check(report.new_rows.map(row => "{row}") == ["gtin:NA, shop:X"], "the audit's row comes")
    check(report.newly_held.is_empty() and table.held_links().is_empty(), "nothing is held")
  })

  // Retrying after each withdrawal would take thousands of times as long.
  check_time("  dropping", dropping, allowed: asserting * 5)
}

// A scrape is off by one for every product, and gives way to an audit that it kept out.
fn sloppy_scrape() {
  var table = Crosswalk.new()
  scrape = List.filled_by(products, n => Link(id(0, n), id(1, n + 1), "scrape"))
  audit = List.filled_by(products, n => Link(id(0, n), id(1, n), "audit"))
  check(table.reload("scrape", scrape).gained == scrape, "the scrape gets in")
  check(table.reload("audit", audit).newly_held.size == products, "the audit is held")

  before = table.rows()
  report = table.give_way("scrape")
  check(report.gained == audit and report.lost == scrape, "the audit replaces the scrape")
  check(report.old_rows == before and report.new_rows == table.rows(), "every row changes")
}

// One row has a link to each of very many systems, and loses every second one.
fn halved_row() {
  var table = Crosswalk.new()
  feed = List.filled_by(products, n => link(id(0, 0), id(n + 1, 0)))
  _ = table.reload("feed", feed)
  report = table.revise(List.filled_by(products / 2, n => feed[2 * n]), [])
  check(report.new_rows.map(row => row.identifiers.size) == [products / 2 + 1], "half is left")
}

// Every bin is renumbered, while a link to another bin waits for each product.
fn renumbered_warehouse() {
  var table = Crosswalk.new()
  for n in 0..products { _ = table.assert_link(link(id(0, n), id(1, n))) }
  for n in 0..products {
    _ = table.assert_link(link(id(0, n), id(1, (n + 1) % products)))
  }

  renaming = time_of(() => {
    for n in 0..products { _ = table.rename(id(1, n), "{products + n}") }
  })

  print_time("  renaming", renaming)
  renamed = List.filled_by(products, n => link(id(0, n), id(1, products + n)))
  check(table.accepted_links() == renamed, "the same links are accepted, in the same order")
  check(table.held_links().size == products, "the others still wait")
}

// Many sources take turns to give a product two wrong bins, which then become one.
fn merged_queues() {
  var table = Crosswalk.new()
  _ = table.assert_link(link(id(0, 0), id(1, 0)))
  for n in 0..products {
    _ = table.assert_link(Link(id(0, 0), id(1, 1 + n % 2), "invoice {n}"))
  }

  check(
    table.rename(id(1, 1), "2", merge: true).newly_held.size == products / 2,
    "half are renamed",
  )

  vouched = List.filled_by(products, n => Link(id(0, 0), id(1, 0), "invoice {n}"))
  check(table.rename(id(1, 2), "0", merge: true).gained == vouched, "they all get in, oldest first")
}

// Many sources vouch for one pair, and then take it back.
fn many_sources() {
  var table = Crosswalk.new()
  links = List.filled_by(100_000, n => Link(id(0, 0), id(1, 0), "invoice {n}"))
  for vouched in links { _ = table.assert_link(vouched) }
  for vouched in links { _ = table.withdraw(vouched) }
  check(table.rows().is_empty(), "no row is left")
}

// Two rows that are each one long chain, and clash in every system.
fn wide_rows() {
  systems = 500
  var table = Crosswalk.new()
  for value in 0..2 {
    for n in 1..systems { _ = table.assert_link(link(id(n - 1, value), id(n, value))) }
  }

  outcome = table.assert_link(link(id(0, 0), id(1, 1)))
  check(outcome is :held(refusal) and refusal.clashes.size == systems, "every system clashes")
}

fn main() {
  print_time("catalog", time_of(catalog))
  print_time("placeholder", time_of(placeholder))
  print_time("dropped placeholder", time_of(dropped_placeholder))
  print_time("sloppy scrape", time_of(sloppy_scrape))
  print_time("halved row", time_of(halved_row))
  print_time("renumbered warehouse", time_of(renumbered_warehouse))
  print_time("merged queues", time_of(merged_queues))
  print_time("many sources", time_of(many_sources))
  print_time("wide rows", time_of(wide_rows))
}
