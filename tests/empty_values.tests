import crosswalk { EmptyValue, Identifier, Link, UnknownLink, WrongSource }
import ./helpers { expect_unchanged, id, link, printed_rows, table_of }

test "blank cells don't join two things, or keep a real value out" {
  var table = table_of([])
  for blank in [
    link("shop:KETTLE", "gtin:"),
    link("supplier:TOASTER", "gtin:", "audit"),
    link("shop:KETTLE", "wh:"),
  ] {
    expect table.assert_link(blank) fails EmptyValue { link: blank }
    expect table.reload(blank.source, [blank]) fails EmptyValue { link: blank }
  }

  expect_unchanged(table, [])
  expect table.translate(id("shop:KETTLE"), "supplier") is none
  expect table.assert_link(link("shop:KETTLE", "gtin:G", "audit")) == :accepted

  // Only a value counts, and only if it has no characters.
  expect table.assert_link(link("shop:KETTLE", "wh: ")) == :accepted
  expect table.assert_link(Link(id("shop:KETTLE"), Identifier("", "1"), "")) == :accepted
}

test "a blank cell is reported after a wrong link, and before a reload's limit" {
  given = [link("shop:A", "wh:1"), link("shop:B", "wh:2")]
  blank = link("shop:D", "wh:")
  var table = table_of(given)
  expect printed_rows(table) == ["shop:A, wh:1", "shop:B, wh:2"]

  feed = [given[0], blank, link("shop:C", "wh:")]
  foreign = link("shop:E", "wh:5", "audit")
  expect table.reload("feed", feed, limit: 0) fails EmptyValue { link: blank }
  expect table.reload("feed", feed[..] + [foreign], limit: 0) fails WrongSource {
    link: foreign,
    source: "feed",
  }

  assertions = [link("shop:C", "wh:3"), blank]
  unknown = link("shop:Z", "wh:9")
  expect table.revise([given[0]], assertions) fails EmptyValue { link: blank }
  expect table.revise([given[0], unknown], assertions) fails UnknownLink { link: unknown }

  expect_unchanged(table, given)
}

test "a link with an empty value can be looked up, but isn't held even if it clashes" {
  clashing = link("shop:A", "wh:")
  given = [link("shop:A", "wh:1")]
  var table = table_of(given)
  expect table.refusal(link("shop:A", "gtin:")) is none
  expect table.refusal(clashing)?.clashes.map(clash => clash.second) == [id("wh:")]
  expect table.translate(id("wh:"), "wh") == id("wh:")

  expect table.assert_link(clashing) fails EmptyValue { link: clashing }
  expect table.withdraw(clashing) fails UnknownLink { link: clashing }
  expect_unchanged(table, given)
}
