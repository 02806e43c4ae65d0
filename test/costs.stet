// Checks the costs that README.md gives. Each case does the same amount of work in a small table
// and in one that's at least a hundred times larger, where it mustn't take much longer. Comparing
// the two keeps the check from depending on how fast the machine is.

import crosswalk { Crosswalk, Identifier, Link, Report }
import ./checks { check, check_time, time_of }

const small = 100
const large = 20_000

// A cache miss can make the large table a few times slower. Work that grows with it makes it tens
// or hundreds of times slower.
const allowed_slowdown = 10

// Only the fastest round counts, so a busy machine or a map that has to grow doesn't matter.
const rounds = 7

fn id(system: Str, value: Int) -> Identifier { Identifier(system, "{value}") }

fn link(one: Identifier, other: Identifier) -> Link { Link(one, other, "feed") }

const hub = Identifier("hub", "0")
const placeholder = Identifier("shop", "unknown")
const bin = Identifier("warehouse", "kettle")
const listed = Link(bin, Identifier("shop", "kettle"), "feed")
const blocked = Link(bin, Identifier("shop", "toaster"), "feed")
const mug = Identifier("warehouse", "mug")
const cup = Identifier("warehouse", "cup")
const audited = Link(cup, Identifier("shop", "cup"), "audit")

fn invoice(part: Int, number: Int) -> Link { Link(mug, id("maker", part), "invoice {number}") }

// Returns a table with `size` short rows, a row of `size` identifiers around `hub`, and `size` held
// links to `placeholder`. `size` invoices give `mug` one part number, and block as many that give
// it another. Apart from all those is the row of `bin`, which blocks one link. It's short, but
// one of its pairs has `size` sources, so no call on a short row may take time for each source. The
// audit's one link is in the row of `cup`, which has a held link to the wide row that never gets
// in.
fn crowded(size: Int) -> Crosswalk {
  var table = Crosswalk.new()
  _ = table.assert_link(link(placeholder, id("supplier", -1)))
  _ = table.assert_link(invoice(1, 0))
  for n in 0..size {
    _ = table.assert_link(link(id("warehouse", n), id("shop", n)))
    _ = table.assert_link(link(hub, id("spoke {n}", 0)))
    _ = table.assert_link(link(placeholder, id("supplier", n)))
    _ = table.assert_link(invoice(2, n))
  }

  for n in 0..size { _ = table.assert_link(invoice(1, n)) }
  _ = table.assert_link(listed)
  _ = table.assert_link(blocked)
  for n in 0..size {
    _ = table.assert_link(Link(bin, id("maker", 0), "invoice {n}"))
  }

  for of_cup in [audited, link(cup, id("hub", 1)), link(cup, hub)] { _ = table.assert_link(of_cup) }
  table
}

// The cases whose work doesn't depend on the table's size repeat it this many times in a round.
const repeats = 200

// A linear case reads all of a row or a queue, so it's repeated less often where that's longer.
table Case                   | is_linear: Bool {
  translate_in_a_wide_row    | false
  join_to_a_wide_row         | false
  explain_in_a_short_row     | false
  refuse_in_a_short_row      | false
  withdraw_from_a_short_row  | false
  withdraw_a_held_link       | false
  refuse_an_invoice          | false
  withdraw_an_invoice        | false
  revise_a_short_row         | false
  list_a_small_source        | false
  reload_a_small_source      | false
  give_way_as_a_small_source | false
  reload_an_invoice          | false
  give_way_as_an_invoice     | false
  revise_invoices_and_audit  | false
  rename_in_a_short_row      | false
  rename_a_held_end          | false
  merge_into_a_long_queue    | false
  merge_into_a_crowded_pair  | false
  merge_beside_a_long_queue  | false
  explain_in_a_wide_row      | true
  refuse_in_a_wide_row       | true
  withdraw_from_a_wide_row   | true
  retry_a_long_queue         | true
  reload_a_large_source      | true
  rename_in_a_wide_row       | true
  rename_a_long_queue        | true
}

// Returns the report of the rename back.
fn rename_and_back(edit table: Crosswalk, identifier: Identifier) -> Report {
  _ = table.rename(identifier, "renamed")
  table.rename(Identifier(identifier.system, "renamed"), identifier.value)
}

// Links `known` to a duplicate of `original`, merges those two, and withdraws the link again.
fn merge_duplicate(edit table: Crosswalk, original: Identifier, known: Identifier) -> Report {
  duplicate = Identifier(original.system, "duplicate")
  _ = table.assert_link(Link(duplicate, known, "typist"))
  report = table.rename(duplicate, original.value, merge: true)
  _ = table.withdraw(Link(original, known, "typist"))
  report
}

// Returns true if the table answered as it should, so that a case can't pass by doing nothing.
fn Case.run_once(self, edit table: Crosswalk, serial: Int) -> Bool {
  match self {
    :translate_in_a_wide_row => table.translate(hub, "spoke {small - 1}") is not none
    :join_to_a_wide_row => {
      // A link's ends are sorted, so these put the wide row at each end in turn.
      table.assert_link(link(id("a {serial}", 0), hub)) == :accepted
        and table.assert_link(link(hub, id("z {serial}", 0))) == :accepted
    }
    :explain_in_a_short_row => table.explain_translation(bin, "shop") is not none
    :refuse_in_a_short_row => table.assert_link(blocked) is :held(_)
    :withdraw_from_a_short_row => {
      released = table.withdraw(listed)
      _ = table.withdraw(blocked)
      _ = table.assert_link(listed)
      released == [blocked] and table.assert_link(blocked) is :held(_)
    }
    :withdraw_a_held_link => {
      held = link(placeholder, id("supplier", serial % small))
      table.withdraw(held).is_empty() and table.assert_link(held) is :held(_)
    }
    :refuse_an_invoice => table.assert_link(invoice(2, serial)) is :held(_)
    :withdraw_an_invoice => {
      vouched = invoice(1, serial % small)
      table.withdraw(vouched).is_empty() and table.assert_link(vouched) == :accepted
    }
    :revise_a_short_row => {
      table.revise([listed], [listed]).gained == [blocked]
        and table.revise([blocked], [blocked]).gained == [listed]
    }
    :list_a_small_source => table.links_from("audit") == [audited]
    :reload_a_small_source => {
      table.reload("audit", []).lost == [audited]
        and table.reload("audit", [audited]).gained == [audited]
    }
    :give_way_as_a_small_source => {
      table.give_way("audit").lost.is_empty() and table.is_accepted(audited)
    }
    :reload_an_invoice => {
      // Other invoices vouch for both of the pairs that this one has had accepted.
      source = "invoice {serial % small}"
      feed = table.links_from(source)
      table.reload(source, []).lost.size == 2 and table.reload(source, feed).gained.size == 2
    }
    :give_way_as_an_invoice => table.give_way("invoice {serial % small}").lost.is_empty()
    :revise_invoices_and_audit => {
      // Only the audit's row comes apart. The other loses two sources, one of them named twice.
      links = [invoice(1, 1), audited, invoice(1, 2), invoice(1, 1)]
      table.revise(links, []).old_rows.size == 1 and table.revise([], links).gained == links[..3]
    }
    :rename_in_a_short_row => {
      // One is an early link of a large source, and the other is in the row with many sources.
      rename_and_back(edit table, id("warehouse", 0)).gained.size == 1
        and rename_and_back(edit table, listed.first).gained == [listed]
    }
    :rename_a_held_end => rename_and_back(edit table, id("supplier", 0)).newly_held.size == 1
    :merge_into_a_long_queue => {
      merge_duplicate(edit table, placeholder, id("shop", 0)).newly_held.size == 1
    }
    :merge_into_a_crowded_pair => {
      // The first pair's many links are held, and the second's are accepted.
      merge_duplicate(edit table, id("maker", 2), mug).newly_held.size == 1
        and merge_duplicate(edit table, id("maker", 0), bin).gained.size == 1
    }
    :merge_beside_a_long_queue => {
      // The queue is on another identifier in the new value's row.
      merge_duplicate(edit table, id("supplier", -1), id("supplier", 0)).newly_held.size == 1
    }
    :explain_in_a_wide_row => table.explain_translation(hub, "spoke 0") is not none
    :refuse_in_a_wide_row => table.refusal(link(hub, id("spoke 0", 1))) is not none
    :withdraw_from_a_wide_row => {
      spoke = link(hub, id("spoke 0", 0))
      table.withdraw(spoke).is_empty() and table.assert_link(spoke) == :accepted
    }
    :retry_a_long_queue => {
      winner = table.translate(placeholder, "supplier") else return false
      blocker = link(placeholder, winner)
      table.withdraw(blocker).size == 1 and table.assert_link(blocker) is :held(_)
    }
    :reload_a_large_source => {
      // This takes apart the short rows, the wide row and the long queue, and then puts them back.
      feed = table.links_from("feed")
      lost = table.reload("feed", []).lost
      lost.size > 2 * small and table.reload("feed", feed).gained == lost
    }
    :rename_in_a_wide_row => rename_and_back(edit table, hub).gained.size >= small
    :rename_a_long_queue => rename_and_back(edit table, placeholder).newly_held.size >= small
  }
}

fn Case.calls_per_round(self, size: Int) -> Int {
  if @is_linear { large / size } else { repeats }
}

fn Case.fastest_round(self, take table: Crosswalk, size: Int) -> Duration {
  calls = @calls_per_round(size)
  times = List.filled_by(rounds, round => time_of(() => {
    for call in 0..calls { check(@run_once(edit table, round * calls + call), @name) }
  }))

  times.min() else panic("there's at least one round")
}

fn main() {
  small_table = crowded(small)
  large_table = crowded(large)
  for case in Case.all {
    in_small = case.fastest_round(copy small_table, small)
    in_large = case.fastest_round(copy large_table, large)
    check_time(case.name, in_large, allowed: in_small * allowed_slowdown)
  }
}
