import crosswalk { UnknownLink }
import ./helpers { expect_unchanged, id, link, printed_rows, table_of }

test "withdrawing a link splits its row" {
  middle = link("b:1", "c:1")
  var table = table_of([link("a:1", "b:1"), middle, link("c:1", "d:1")])
  expect table.withdraw(link("c:1", "b:1")).is_empty()
  expect not table.is_accepted(middle) and table.translate(id("a:1"), "d") is none
  expect table.translate(id("a:1"), "b") == id("b:1")
    and table.translate(id("c:1"), "d") == id("d:1")
}

test "the oldest held link gets in, and then blocks the next" {
  wrong = link("shop:S1", "warehouse:W5")
  older = link("shop:S1", "warehouse:W9")
  newer = link("shop:S1", "warehouse:W1")
  var table = table_of([wrong, older, newer])
  expect table.withdraw(wrong) == [older]
  refusal = table.refusal(newer) else panic("it's still held")
  expect refusal.clashes.map(clash => clash.chain.links) == [[older, newer]]
  expect table.withdraw(older) == [newer]
}

test "a link that's refused again keeps its place in the queue" {
  first = link("a:1", "b:1")
  second = link("a:1", "b:1", "audit")
  older = link("a:1", "b:2")
  newer = link("a:1", "b:3")
  var table = table_of([first, second, older, newer])

  // The other source still vouches for the pair.
  expect table.withdraw(first).is_empty() and table.held_links() == [older, newer]
  expect table.withdraw(second) == [older]
}

test "a held link is retried when a link far along its chain is withdrawn" {
  far = link("a:1", "b:1")
  waiting = link("d:1", "e:2")
  var table = table_of([far, link("b:1", "c:1"), link("c:1", "d:1"), link("e:2", "a:2"), waiting])
  expect table.withdraw(far) == [waiting]
  expect table.translate(id("b:1"), "a") == id("a:2")
}

test "one withdrawal can release a link on each side" {
  wrong = link("a:1", "b:1")
  var table = table_of([wrong, link("a:2", "b:1"), link("a:1", "b:2")])
  expect table.withdraw(wrong) == [link("a:2", "b:1"), link("a:1", "b:2")]
}

test "a link stays held until its last clash is gone" {
  waiting = link("a:1", "b:2")
  var table = table_of([link("a:1", "b:1"), link("a:2", "b:2"), waiting])
  expect table.withdraw(link("a:1", "b:1")).is_empty()
  expect table.withdraw(link("a:2", "b:2")) == [waiting]
}

test "a held link that's withdrawn isn't retried, and starts again at the back" {
  blocker = link("a:1", "b:1")
  older = link("a:1", "b:2")
  newer = link("a:1", "b:3")
  var table = table_of([blocker, older, newer])
  expect table.withdraw(older).is_empty() and table.held_links() == [newer]
  _ = table.assert_link(older)
  expect table.withdraw(blocker) == [newer]
}

test "one source can't withdraw another's link" {
  given = [link("a:1", "b:1", "feed")]
  var table = table_of(given)
  expect table.withdraw(link("a:1", "b:1", "audit")) fails UnknownLink { .. }
  expect_unchanged(table, given)
  expect table.translate(id("a:1"), "b") == id("b:1")
}

test "a younger link that got in earlier stays, and blocks an older one" {
  feed = [link("shop:A", "wh:1"), link("shop:B", "wh:2")]
  audit = link("shop:A", "wh:2", "audit")
  till = link("shop:A", "wh:3", "till")
  var table = table_of(feed[..] + [audit, till])
  expect table.withdraw(feed[0]) == [till]
  expect table.withdraw(feed[1]).is_empty() and table.held_links() == [audit]
  refusal = table.refusal(audit) else panic("it's held")
  expect refusal.clashes.map(clash => "{clash.chain}") == ["wh:3 -[till]- shop:A -[audit]- wh:2"]
}

test "a loop keeps a row together until a second link goes" {
  direct = link("shop:A", "wh:1")
  audit = link("gtin:G", "wh:1", "audit")
  scraped = link("shop:A", "wh:2", "scrape")
  var table = table_of([link("gtin:G", "shop:A"), direct, audit, scraped])
  expect table.withdraw(direct).is_empty() and table.translate(id("shop:A"), "wh") == id("wh:1")
  chain = table.explain_translation(id("shop:A"), "wh") else panic("it translates")
  expect "{chain}" == "shop:A -[feed]- gtin:G -[audit]- wh:1"

  expect table.withdraw(audit) == [scraped]
  expect printed_rows(table) == ["gtin:G, shop:A, wh:2"]
}
