// Runs calls beside a long queue of held links that they have no need to read. If each did, they
// would take hundreds of times as long as asserting the links, however fast the machine is.

import crosswalk { Crosswalk, Identifier, Link }
import ./checks { WrongAnswer, check, check_time, time_of }

fn shop(value: Str) -> Identifier { Identifier("shop", value) }
fn gtin(value: Str) -> Identifier { Identifier("gtin", value) }

fn merging_into_a_placeholder() {
  var table = Crosswalk.new()
  asserting = time_of(() => {
    for n in 0..=100_000 { _ = table.assert_link(Link(gtin("0"), shop("{n}"), "feed")) }
    for k in 1..=200 {
      _ = table.assert_link(Link(shop("x{k}"), gtin("g{k}"), "audit"))
      _ = table.assert_link(Link(shop("x{k}"), gtin("bad{k}"), "feed"))
    }
  })

  merging = time_of(() => {
    for k in 1..=200 {
      report = table.rename(gtin("bad{k}"), "0", merge: true)
      check(report.gained.is_empty() and report.lost.is_empty(), "no accepted link changes")
      check(report.old_rows.is_empty() and report.new_rows.is_empty(), "no row changes")
      [refusal] = report.newly_held else fail WrongAnswer { expected: "one newly held link" }
      check(refusal.link == Link(gtin("0"), shop("x{k}"), "feed"), "it's the renamed link")
      check(
        refusal.clashes.map(clash => (clash.first, clash.second))
          == [(gtin("0"), gtin("g{k}")), (shop("0"), shop("x{k}"))],
        "it clashes in both systems",
      )
    }
  })

  check_time("merging into a placeholder", merging, allowed: asserting)
}

// Each merged link is older than all the others of its pair, so it has to go to their front.
fn merging_ahead_of_many_sources() {
  var table = Crosswalk.new()
  asserting = time_of(() => {
    _ = table.assert_link(Link(shop("A"), gtin("G"), "audit"))
    for k in reverse 0..200 {
      _ = table.assert_link(Link(shop("A"), gtin("bad{k}"), "till {k}"))
    }

    for n in 0..100_000 {
      _ = table.assert_link(Link(shop("A"), gtin("0"), "invoice {n}"))
    }
  })

  merging = time_of(() => {
    for k in 0..200 { _ = table.rename(gtin("bad{k}"), "0", merge: true) }
  })

  oldest = List.filled_by(200, k => Link(shop("A"), gtin("0"), "till {199 - k}"))
  check(table.held_links()[..200] == oldest, "the merged links keep their ages")
  check_time("merging ahead of many sources", merging, allowed: asserting)
}

fn dropping_many_sources() {
  sources = 8_000
  product = shop("A")
  bin = Identifier("wh", "1")
  var table = Crosswalk.new()
  asserting = time_of(() => {
    for n in 1..=sources { _ = table.assert_link(Link(product, bin, "s{n}")) }
    for n in 1..=sources {
      _ = table.assert_link(Link(product, Identifier("wh", "x{n}"), "scrape"))
    }
  })

  dropping = time_of(() => {
    for n in 1..=sources {
      report = table.reload("s{n}", [])
      check(report.lost == [Link(product, bin, "s{n}")], "the source's link is lost")
      check(report.newly_held.is_empty(), "no link is newly held")
      rows = (report.old_rows.map(row => "{row}"), report.new_rows.map(row => "{row}"))
      if n < sources {
        check(report.gained.is_empty() and rows.0.is_empty() and rows.1.is_empty(), "no more")
      } else {
        check(report.gained == [Link(product, Identifier("wh", "x1"), "scrape")], "one gets in")
        check(rows.0 == ["shop:A, wh:1"] and rows.1 == ["shop:A, wh:x1"], "it takes the row")
      }
    }
  })

  check_time("dropping many sources", dropping, allowed: asserting * 10)
}

fn main() {
  merging_into_a_placeholder()
  merging_ahead_of_many_sources()
  dropping_many_sources()
}
