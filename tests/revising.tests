import crosswalk { Report, UnknownLink }
import ./helpers { link, table_of }

const no_change = Report { gained: [], lost: [], newly_held: [] }

test "no held link is retried between a revision's withdrawals" {
  first = link("shop:A", "wh:1")
  second = link("shop:B", "wh:2")
  audit = link("shop:A", "wh:2", "audit")
  till = link("shop:A", "wh:3", "till")
  var table = table_of([first, second, audit, till])
  report = table.revise([first, second, link("wh:1", "shop:A")], [])
  expect report.gained == [audit] and report.lost == [first, second]
  expect report.newly_held.is_empty() and table.held_links() == [till]

  var one_by_one = table_of([first, second, audit, till])
  expect one_by_one.withdraw(first) == [till]
}

test "a revision names the first link that it can't withdraw, and changes nothing" {
  given = [link("shop:A", "wh:1"), link("shop:B", "wh:2"), link("shop:A", "wh:3")]
  var table = table_of(given)
  audit = link("shop:A", "wh:1", "audit")
  expect table.revise(
    [given[0], audit, link("shop:Z", "wh:9")],
    [link("shop:C", "wh:4")],
  ) fails UnknownLink { link: audit }
  expect table.accepted_links() == given[..2] and table.held_links() == given[2..]
}

test "a link in both lists goes to the back, and isn't reported if it stands as it did" {
  first = link("a:1", "b:1")
  second = link("a:2", "b:2")
  older = link("a:2", "b:3")
  newer = link("a:2", "b:4")
  var table = table_of([first, second, older, newer])
  expect table.revise([older, first], [first, older]) == no_change
  expect table.accepted_links() == [second, first] and table.held_links() == [newer, older]
}

test "a repeated assertion counts once, where it first appears" {
  links = [link("a:1", "b:1"), link("a:2", "b:2"), link("a:1", "b:3"), link("a:1", "b:4")]
  var table = table_of([])
  report = table.revise([], links + links.reversed())
  expect report.gained == links[..2]
  expect report.newly_held.map(refusal => refusal.link) == links[2..]
}
