import crosswalk { Identifier, Link }
import ./helpers { id, link, table_of }

test "two partial rows are joined by a link between them" {
  var table = table_of([link("warehouse:W1", "shop:S1"), link("supplier:P1", "maker:M1")])
  expect table.translate(id("warehouse:W1"), "maker") is none
  expect table.explain_translation(id("warehouse:W1"), "maker") is none

  expect table.assert_link(link("supplier:P1", "shop:S1", "invoice")) == :accepted
  expect table.translate(id("warehouse:W1"), "maker") == id("maker:M1")
  expect table.translate(id("maker:M1"), "warehouse") == id("warehouse:W1")
  chain = table.explain_translation(id("warehouse:W1"), "maker") else panic("it translates")
  expect "{chain}" == "warehouse:W1 -[feed]- shop:S1 -[invoice]- supplier:P1 -[feed]- maker:M1"
}

test "a refused link is held, and changes no translation" {
  first = link("warehouse:W1", "shop:S1")
  second = link("warehouse:W2", "shop:S1", "audit")
  var table = table_of([first])
  :held(refusal) = table.assert_link(second) else panic("S1 already has a warehouse number")
  [clash] = refusal.clashes else panic("only the warehouse clashes")
  expect clash.first == id("warehouse:W1") and clash.second == id("warehouse:W2")
  expect clash.chain.links == [first, second]

  expect table.accepted_links() == [first] and table.held_links() == [second]
  expect table.translate(id("shop:S1"), "warehouse") == id("warehouse:W1")
  expect table.translate(id("warehouse:W2"), "shop") is none
}

test "asserting a link again, either way around, keeps its place" {
  links = [link("a:1", "b:1"), link("a:1", "c:1"), link("a:1", "b:2"), link("a:1", "b:3")]
  var table = table_of(links)
  expect table.assert_link(link("b:1", "a:1")) == :accepted
  expect table.assert_link(link("b:2", "a:1")) is :held(_)
  expect table.accepted_links() + table.held_links() == links
}

test "a link can be tried out without being asserted" {
  table = table_of([link("a:1", "b:1")])
  expect table.refusal(link("a:1", "b:2")) is not none and table.refusal(link("a:1", "c:2")) is none
  expect table.held_links().is_empty()
}

test "an identifier is itself in its own system, and is never linked to another there" {
  var table = table_of([])
  expect table.translate(id("a:1"), "a") == id("a:1")
  expect table.assert_link(link("a:1", "a:1")) == :accepted
  expect table.assert_link(link("a:1", "a:2")) is :held(_)
}

test "identifiers are compared exactly, part by part" {
  table = table_of([Link(Identifier("a:b", "c"), Identifier("", "d"), "")])
  expect table.translate(Identifier("a:b", "c"), "") == Identifier("", "d")
  expect table.translate(each(Identifier("a", "b:c"), Identifier("a:b", "C")), "") is none
}

test "a system, a value or a source that's spelled another way is another one" {
  spelling = each(" ab", "ab ", "ab\n", "AB", "Ab", "a b", "0ab")
  known = Identifier("ab", "ab")
  table = table_of([Link(known, id("shop:S1"), "ab")])
  expect table.translate(known, "shop") == id("shop:S1")
  expect table.translate(Identifier(spelling, "ab"), "shop") is none
  expect table.translate(Identifier("ab", spelling), "shop") is none
  expect table.translate(id("shop:S1"), spelling) is none
  expect table.row(known).get(spelling) is none
  expect not table.is_accepted(Link(known, id("shop:S1"), spelling))
}

test "of two chains that are as short, the one by the older links is shown" {
  (older, newer) = each(("b:1", "c:1"), ("c:1", "b:1"))
  older_way = [link("a:1", older), link(older, "d:1")]
  table = table_of(older_way + [link("a:1", newer), link(newer, "d:1")])
  expect table.explain_translation(id("a:1"), "d")?.links == older_way
  expect table.explain_translation(id("d:1"), "a")?.links == older_way.reversed()
}
