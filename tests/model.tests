// Compares the table with a slow one that's written from the spec's words. The model keeps nothing
// but two lists of links, and retries every held link after every withdrawal.

import crosswalk {
  Chain, Crosswalk, EmptyNewValue, EmptyValue, Identifier, IdentifierInUse, Link, Refusal,
  RenameClash, Report, TooManyWithdrawals, UnknownIdentifier, UnknownLink, WrongSource,
}
import random
import ./helpers { Summary, summary, table_of }

type Model { accepted: List<Link> = [], held: List<Link> = [] }

// Returns how many links it takes to get from `start` to each identifier that's connected to it.
fn distances(links: [Link], start: Identifier) -> Map<Identifier, Int> {
  var found = Map.of_pairs([(start, 0)]), distance = 0
  while found.any((_, so_far) => so_far == distance) {
    for link in links {
      for (from, to) in [(link.first, link.second), (link.second, link.first)] {
        if found.get(from) == distance and not found.has(to) { found[to] = distance + 1 }
      }
    }

    distance += 1
  }

  found
}

fn Model.row(self, identifier: Identifier) -> List<Identifier> {
  distances(@accepted, identifier).keys().sorted()
}

fn Model.rows(self) -> List<List<Identifier>> {
  Set.of(@accepted.map(link => @row(link.first))).keys().filter(row => row.size > 1).sorted()
}

// Returns the identifiers that would share both a row and a system if the link were accepted.
fn Model.clashing(self, link: Link) -> List<Identifier> {
  row = distances(@accepted + [link], link.first).keys().sorted()
  row.filter(one => row.count(other => other.system == one.system) > 1)
}

fn Model.assert_link(edit self, link: Link) {
  if @accepted.has(link) or @held.has(link) { return }
  if @clashing(link).is_empty() { @accepted.push(link) } else { @held.push(link) }
}

fn Model.withdraw(edit self, link: Link) -> List<Link> {
  @accepted.retain(other => other != link)
  waiting = replace(edit @held, []).filter(other => other != link)
  for other in waiting { @assert_link(other) }
  waiting.filter(other => @accepted.has(other))
}

fn Model.revise(edit self, withdrawals: [Link], assertions: [Link]) {
  @accepted.retain(link => not withdrawals.has(link))
  waiting = replace(edit @held, []).filter(link => not withdrawals.has(link))
  for link in waiting + assertions { @assert_link(link) }
}

// Asserts every link again, in order, under its new name.
fn Model.rename(edit self, from: Identifier, to: Identifier) {
  for link in replace(edit @accepted, []) + replace(edit @held, []) {
    ends = [link.first, link.second].map(end => if end == from { to } else { end })
    @assert_link(Link(ends[0], ends[1], link.source))
  }
}

fn Model.is_in_use(self, identifier: Identifier) -> Bool {
  (@accepted + @held).any(link => link.first == identifier or link.second == identifier)
}

fn Model.links_from(self, source: Str) -> List<Link> {
  (@accepted + @held).filter(link => link.source == source)
}

fn is_blank(link: Link) -> Bool { [link.first, link.second].any(end => end.value.size == 0) }

fn expect_chain(chain: Chain, start: Identifier, end: Identifier, links: [Link]) {
  expect chain.identifiers.first() == start and chain.identifiers.last() == end
  expect chain.links.size == distances(links, start)[end]
  for at, link in chain.links {
    expect links.has(link) and chain.identifiers[at..at + 2].sorted() == [link.first, link.second]
  }
}

fn expect_refusal(refusal: Refusal, link: Link, model: Model) {
  expect refusal.link == link and refusal.clashes.map(clash => clash.first.system).is_sorted()
  named = refusal.clashes.flat_map(clash => [clash.first, clash.second])
  expect named.sorted() == model.clashing(link)
  for clash in refusal.clashes {
    expect clash.first.system == clash.second.system
    expect_chain(clash.chain, clash.first, clash.second, model.accepted + [link])
  }
}

fn expect_report(report: Report, before: Model, after: Model) {
  expect report.gained == after.accepted.filter(link => not before.accepted.has(link))
  expect report.lost == before.accepted.filter(link => not after.accepted.has(link))
  expect report.newly_held.map(refusal => refusal.link)
    == after.held.filter(link => not before.held.has(link))
  for refusal in report.newly_held { expect_refusal(refusal, refusal.link, after) }

  old_rows = before.rows()
  new_rows = after.rows()
  expect report.old_rows.map(row => row.identifiers)
    == old_rows.filter(row => not new_rows.has(row))
  expect report.new_rows.map(row => row.identifiers)
    == new_rows.filter(row => not old_rows.has(row))
}

// Compares all that a caller can read.
fn expect_same(table: Crosswalk, model: Model) {
  expect table.accepted_links() == model.accepted and table.held_links() == model.held
  for link in model.held {
    expect_refusal(table.refusal(link) else panic("a held link has a refusal"), link, model)
  }

  for source in Source.all {
    expect table.links_from(source.name) == model.links_from(source.name)
  }

  var rows = Set<List<Identifier>>(), systems = Set<Text>()
  for system in 0..system_count {
    for value in 0..value_count {
      start = identifier(system, value)
      row = model.row(start)
      expect table.row(start).identifiers == row
      if row.size > 1 {
        rows.add(row)
        systems.add(start.system)
      }

      expect_translations(table, model, start, row)
    }
  }

  expect table.rows().map(row => row.identifiers) == rows.keys().sorted()
  expect table.systems() == systems.keys().sorted()
}

fn expect_translations(table: Crosswalk, model: Model, start: Identifier, row: [Identifier]) {
  for number in 0..system_count {
    system = "s{number}"
    if row.first_where(other => other.system == system) is some(end) {
      expect table.translate(start, system) == end
      chain = table.explain_translation(start, system) else panic("a translation has a chain")
      expect_chain(chain, start, end, model.accepted)
    } else {
      expect table.translate(start, system) is none
      expect table.explain_translation(start, system) is none
    }
  }
}

// There are so few identifiers that links often meet.
const system_count = 5
const value_count = 3

fn identifier(system: Int, value: Int) -> Identifier { Identifier("s{system}", "{value}") }

// Of the 256 numbers that can be drawn, this many of the highest stand for an empty value. They're
// rarer at a link's ends, since one blank among a revision's many ends makes it fail.
const blank_ends = 5
const blank_new_values = 15

fn stands_for_blank(number: u8, blanks: Int) -> Bool { Int(number) >= 256 - blanks }

fn numbered(number: u8) -> Identifier {
  system = Int(number) % system_count
  if stands_for_blank(number, blank_ends) { return Identifier("s{system}", "") }
  identifier(system, Int(number) / system_count % value_count)
}

fn new_value(number: u8) -> Text {
  if stands_for_blank(number, blank_new_values) { "" } else { "{Int(number) % value_count}" }
}

type Source = feed | audit | invoice | catalog

// A link for a list. A known one's number picks one of the links in the table.
type Choice = known(u8) | made_up(u8, u8, Source)

fn chosen(choices: [Choice], known: [Link]) -> List<Link> {
  choices.filter_map(choice => match choice {
    :known(pick) => if known.is_empty() { none } else { known[Int(pick) % known.size] }
    :made_up(one, other, source) => Link(numbered(one), numbered(other), source.name)
  })
}

// A withdrawal's number picks one of the links in the table. A rename's Bool asks for a merge.
type Step =
  | assert_link(u8, u8, Source)
  | withdraw(u8)
  | revise(List<Choice>, List<Choice>)
  | reload(Source, List<Choice>, u8?)
  | give_way(Source)
  | rename(u8, u8, Bool)

fn run_assertion(edit table: Crosswalk, edit model: Model, link: Link) {
  if is_blank(link) {
    expect table.assert_link(link) fails EmptyValue { link }
    return
  }

  model.assert_link(link)
  match table.assert_link(link) {
    :accepted => expect model.accepted.has(link)
    :held(refusal) => expect_refusal(refusal, link, model)
  }
}

fn run_revision(edit table: Crosswalk, edit model: Model, withdrawals: [Link], assertions: [Link]) {
  before = copy model
  if withdrawals.first_where(link => not (before.accepted + before.held).has(link)) is some(link) {
    expect table.revise(withdrawals, assertions) fails UnknownLink { link }
    return
  }

  if assertions.first_where(is_blank) is some(link) {
    expect table.revise(withdrawals, assertions) fails EmptyValue { link }
    return
  }

  model.revise(withdrawals, assertions)
  expect_report(table.revise(withdrawals, assertions), before, model)
}

fn run_reload(edit table: Crosswalk, edit model: Model, source: Text, feed: [Link], limit: Size?) {
  if feed.first_where(link => link.source != source) is some(link) {
    expect table.reload(source, feed, limit) fails WrongSource { link, source }
    return
  }

  if feed.first_where(is_blank) is some(link) {
    expect table.reload(source, feed, limit) fails EmptyValue { link }
    return
  }

  withdrawals = model.links_from(source).filter(link => not feed.has(link))
  count = withdrawals.size
  if limit is some(most) and count > most {
    expect table.reload(source, feed, limit) fails TooManyWithdrawals { count, limit: most }
    return
  }

  before = copy model
  model.revise(withdrawals, feed)
  report = table.reload(source, feed, limit)
  expect_report(report, before, model)
  expect Set.of(table.links_from(source)) == Set.of(feed)
  expect report.lost.all(link => link.source == source)

  // The model isn't told of this repeat, so the next comparison shows any change that it makes.
  expect summary(table.reload(source, feed, limit: 0)) == Summary {}
}

fn run_rename(
  edit table: Crosswalk,
  edit model: Model,
  from: Identifier,
  to: Identifier,
  merge: Bool,
) {
  value = to.value
  if not model.is_in_use(from) {
    expect table.rename(from, value, merge) fails UnknownIdentifier { identifier: from }
    return
  }

  if value.size == 0 {
    expect table.rename(from, value, merge) fails EmptyNewValue { identifier: from }
    return
  }

  if to != from and model.is_in_use(to) and not merge {
    expect table.rename(from, value) fails IdentifierInUse { identifier: to }
    return
  }

  for first in model.row(from) {
    for second in model.row(to) {
      if first.system == second.system and first != second and first != from {
        expect table.rename(from, value, merge) fails RenameClash {
          identifier: from,
          value,
          first,
          second,
        }

        return
      }
    }
  }

  before = copy model
  model.rename(from, to)
  report = table.rename(from, value, merge)
  expect_report(report, before, model)
  expect report.lost.all(link => link.first == from or link.second == from)
}

fn run(steps: [Step]) {
  var table = Crosswalk.new(), model = Model {}
  for step in steps {
    match step {
      :assert_link(one, other, source) => {
        link = Link(numbered(one), numbered(other), source.name)
        run_assertion(edit table, edit model, link)
      }
      :withdraw(pick) => {
        links = model.accepted + model.held
        if links.is_empty() { continue }
        link = links[Int(pick) % links.size]
        expect table.withdraw(link) == model.withdraw(link)
      }
      :revise(withdrawals, assertions) => {
        links = model.accepted + model.held
        run_revision(edit table, edit model, chosen(withdrawals, links), chosen(assertions, links))
      }
      :reload(source, choices, limit) => {
        feed = chosen(choices, model.links_from(source.name))
        run_reload(edit table, edit model, source.name, feed, limit.map(most => Size(most)))
      }
      :give_way(source) => {
        before = copy model
        links = before.links_from(source.name)
        model.revise(links, links)
        expect_report(table.give_way(source.name), before, model)
      }
      :rename(number, value, merge) => {
        from = numbered(number)
        to = Identifier(from.system, new_value(value))
        run_rename(edit table, edit model, from, to, merge)
      }
    }

    expect_same(table, model)
  }

  // This is how README.md says to save and restore a table.
  expect_same(table_of(table.accepted_links() + table.held_links()), model)
}

test "the table agrees with the model" (steps: List<Step>) {
  set_time_limit(120s)
  run(steps)
}

// Generated lists are short, so these runs reach fuller rows and longer queues.
test "the table agrees with the model over long runs" {
  var rng = random.new(each(0..10))
  run(List.filled_by(150, _ => {
    if rng.below(5) < 2 { return Step.withdraw(u8(rng.below(256))) }
    Step.assert_link(u8(rng.below(256)), u8(rng.below(256)), Source.all[rng.below(2)])
  }))
}

// These use only six identifiers, so that a pair often has several sources.
test "the table agrees with the model when sources repeat each other" {
  var rng = random.new(each(0..10))
  run(List.filled_by(150, _ => {
    if rng.below(3) == 0 { return Step.withdraw(u8(rng.below(256))) }
    Step.assert_link(u8(rng.below(6)), u8(rng.below(6)), Source.all[rng.below(4)])
  }))
}

// Draws up to seven links, of which about `made_up` in 20 are made up from the first `ends`
// numbers. Nearly all of those are from `usual`.
fn random_choices(edit rng: random.Rng, made_up: Int, ends: Int, usual: Source) -> List<Choice> {
  List.filled_by(rng.below(8), _ => {
    if rng.below(20) >= made_up { return Choice.known(u8(rng.below(256))) }
    source = if rng.below(10) == 0 { Source.all[rng.below(4)] } else { usual }
    Choice.made_up(u8(rng.below(ends)), u8(rng.below(ends)), source)
  })
}

test "the table agrees with the model over long runs of revisions" {
  var rng = random.new(each(0..6))
  ends = each(7, 256)
  run(List.filled_by(60, _ => {
    source = Source.all[rng.below(3)]
    links = random_choices(edit rng, 14, ends, source)
    match rng.below(5) {
      0 => Step.reload(source, links, none)
      1 => Step.reload(source, links, u8(rng.below(6)))
      2 => Step.give_way(source)
      else => Step.revise(random_choices(edit rng, 1, ends, source), links)
    }
  }))
}

fn random_end(edit rng: random.Rng, systems: Int) -> u8 {
  u8(rng.below(systems) + system_count * rng.below(value_count))
}

// With two systems a merge often makes two links the same, and with five it often joins two rows.
test "the table agrees with the model over long runs of renames" {
  var rng = random.new(each(0..6))
  systems = each(2, 3, 5)
  run(List.filled_by(95, _ => {
    one = random_end(edit rng, systems)
    match rng.below(7) {
      0 => Step.withdraw(u8(rng.below(256)))
      1 | 2 => Step.rename(one, u8(rng.below(value_count)), true)
      3 => Step.rename(one, u8(rng.below(256)), false)
      else => Step.assert_link(one, random_end(edit rng, systems), Source.all[rng.below(2)])
    }
  }))
}
