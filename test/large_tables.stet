// Runs tables of the shapes that are most likely to be slow, checks their answers, and prints how
// long each took.

import crosswalk { Crosswalk, Identifier, Link }

const products = 100_000

data WrongAnswer { expected: Text }

fn check(is_right: Bool, expected: Str) {
  if not is_right { fail WrongAnswer { expected } }
}

fn link(one: Identifier, other: Identifier) -> Link { Link(one, other, "feed") }

fn id(system: Int, value: Int) -> Identifier { Identifier("system {system}", "{value}") }

// Many short rows, each built from partial ones.
fn catalog() {
  var table = Crosswalk.new()
  for (one, other) in [(0, 1), (2, 3), (1, 2)] {
    for n in 0..products { _ = table.assert_link(link(id(one, n), id(other, n))) }
  }

  check(table.rows().size == products, "a row for each product")
  for n in 0..products {
    check(table.explain_translation(id(0, n), "system 3")?.links.size == 3, "three links")
    _ = table.withdraw(link(id(1, n), id(2, n)))
  }

  check(table.rows().size == 2 * products, "every row is split")
}

// A feed gives every product the same placeholder, so all its links but one are held.
fn placeholder() {
  var table = Crosswalk.new()
  for n in 0..products { _ = table.assert_link(link(id(0, n), id(1, 0))) }
  check(
    table.withdraw(link(id(0, 0), id(1, 0))) == [link(id(0, 1), id(1, 0))],
    "the oldest gets in",
  )
  for held in table.held_links() { _ = table.withdraw(held) }
  check(table.held_links().is_empty(), "nothing is held")
}

// Many sources vouch for one pair, and then take it back.
fn many_sources() {
  var table = Crosswalk.new()
  links = List.filled_by(100_000, n => Link(id(0, 0), id(1, 0), "invoice {n}"))
  for vouched in links { _ = table.assert_link(vouched) }
  for vouched in links { _ = table.withdraw(vouched) }
  check(table.rows().is_empty(), "no row is left")
}

// Two rows that are each one long chain, and clash in every system.
fn wide_rows() {
  systems = 500
  var table = Crosswalk.new()
  for value in 0..2 {
    for n in 1..systems { _ = table.assert_link(link(id(n - 1, value), id(n, value))) }
  }

  outcome = table.assert_link(link(id(0, 0), id(1, 1)))
  check(outcome is :held(refusal) and refusal.clashes.size == systems, "every system clashes")
}

fn timed<E>(name: Str, run: fn() fails E) fails E {
  start = Clock.monotonic()
  run()
  Console.print("{name}: {(Clock.monotonic() - start).ms()} ms")
}

fn main() {
  timed("catalog", catalog)
  timed("placeholder", placeholder)
  timed("many sources", many_sources)
  timed("wide rows", wide_rows)
}
