import ./helpers { id, link, printed_rows, table_of }

test "rows and columns are sorted, whatever order the links came in" {
  table = table_of([link("c:2", "a:2"), link("c:1", "b:1"), link("b:1", "a:1")])
  expect table.systems() == ["a", "b", "c"]
  expect printed_rows(table) == ["a:1, b:1, c:1", "a:2, c:2"]

  row = table.row(id("c:2"))
  expect row.get("a") == "2" and row.get("b") is none
}

test "an identifier that no accepted link joins to another isn't listed" {
  var table =
    table_of([link("a:1", "b:1"), link("b:1", "c:1"), link("d:1", "d:2"), link("e:1", "e:1")])
  _ = table.withdraw(link("b:1", "c:1"))
  expect table.systems() == ["a", "b"] and table.rows() == [table.row(id("a:1"))]
  expect table.row(id("c:1")).identifiers == [id("c:1")]
}

test "a source's links are listed with the accepted ones first, each kind in its order" {
  blocker = link("a:1", "b:1", "audit")
  released = link("a:1", "b:2")
  older = link("a:1", "b:4")
  newer = link("a:1", "b:3")
  accepted = link("a:5", "b:5")
  var table = table_of([blocker, released, older, newer, accepted])
  _ = table.withdraw(blocker)
  expect table.links_from("feed") == [accepted, released, older, newer]
  expect table.links_from(each("audit", "Feed", "")).is_empty()
}
