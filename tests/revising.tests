import crosswalk { UnknownLink }
import ./helpers { Summary, expect_unchanged, link, summary, table_of }

test "no held link is retried between a revision's withdrawals" {
  first = link("shop:A", "wh:1")
  second = link("shop:B", "wh:2")
  audit = link("shop:A", "wh:2", "audit")
  till = link("shop:A", "wh:3", "till")
  var table = table_of([first, second, audit, till])
  expect summary(table.revise([first, second, link("wh:1", "shop:A")], [])) == Summary {
    gained: [audit],
    lost: [first, second],
    old_rows: ["shop:A, wh:1", "shop:B, wh:2"],
    new_rows: ["shop:A, wh:2"],
  }

  expect table.held_links() == [till]

  var one_by_one = table_of([first, second, audit, till])
  expect one_by_one.withdraw(first) == [till]
}

test "a source that a revision asserts comes too late to vouch for a pair that it withdraws" {
  withdrawn = link("shop:A", "wh:1")
  waiting = link("shop:A", "wh:2", "scrape")
  late = link("shop:A", "wh:1", "audit")
  var table = table_of([withdrawn, waiting])
  expect table.revise([withdrawn], [late]).gained == [waiting] and table.held_links() == [late]
}

test "a revision names the first link that it can't withdraw, and changes nothing" {
  given = [link("shop:A", "wh:1"), link("shop:B", "wh:2"), link("shop:A", "wh:3")]
  var table = table_of(given)
  audit = link("shop:A", "wh:1", "audit")
  expect table.revise(
    [given[0], audit, link("shop:Z", "wh:9")],
    [link("shop:C", "wh:4")],
  ) fails UnknownLink { link: audit }
  expect_unchanged(table, given[..2], held: given[2..])
}

test "a link in both lists goes to the back, and isn't reported if it stands as it did" {
  first = link("a:1", "b:1")
  second = link("a:2", "b:2")
  older = link("a:2", "b:3")
  newer = link("a:2", "b:4")
  var table = table_of([first, second, older, newer])
  expect summary(table.revise([older, first], [first, older])) == Summary {}
  expect table.accepted_links() == [second, first] and table.held_links() == [newer, older]
}

test "a repeated assertion counts once, where it first appears" {
  links = [link("a:1", "b:1"), link("a:2", "b:2"), link("a:1", "b:3"), link("a:1", "b:4")]
  var table = table_of([])
  report = table.revise([], links + links.reversed())
  expect report.gained == links[..2]
  expect report.newly_held.map(refusal => refusal.link) == links[2..]
}

test "a row that a released link joins is reported, though no link of it was named" {
  blocker = link("a:1", "b:1")
  waiting = link("a:1", "c:2", "audit")
  var table = table_of([blocker, link("b:2", "c:2", "till"), waiting])
  expect summary(table.revise([blocker], [])) == Summary {
    gained: [waiting],
    lost: [blocker],
    old_rows: ["a:1, b:1", "b:2, c:2"],
    new_rows: ["a:1, b:2, c:2"],
  }
}

test "a row that other links put back together isn't reported" {
  withdrawn = link("a:1", "b:1")
  asserted = link("a:1", "c:1")
  var table = table_of([withdrawn, link("b:1", "c:1")])
  expect summary(table.revise([withdrawn], [asserted]))
    == Summary { gained: [asserted], lost: [withdrawn] }
}
