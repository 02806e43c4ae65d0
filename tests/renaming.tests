import crosswalk { EmptyNewValue, IdentifierInUse, RenameClash, UnknownIdentifier }
import ./helpers {
  Summary, clashing_pairs, expect_unchanged, id, link, printed_rows, summary, table_of,
}

test "a bin is renumbered" {
  given = [link("shop:A", "wh:1"), link("shop:B", "wh:2"), link("gtin:G", "wh:1", "audit")]
  renamed = [link("shop:A", "wh:9"), link("gtin:G", "wh:9", "audit")]
  var table = table_of(given)
  expect summary(table.rename(id("wh:1"), "9")) == Summary {
    gained: renamed,
    lost: [given[0], given[2]],
    old_rows: ["gtin:G, shop:A, wh:1"],
    new_rows: ["gtin:G, shop:A, wh:9"],
  }

  expect table.accepted_links() == [renamed[0], given[1], renamed[1]]
  expect table.explain_translation(id("gtin:G"), "shop")?.identifiers
    == [id("gtin:G"), id("wh:9"), id("shop:A")]
  expect table.translate(id("wh:1"), "shop") is none
}

test "a waiting link doesn't slip in" {
  audit = link("shop:A", "wh:1", "audit")
  scraped = link("shop:A", "wh:2", "scrape")
  var table = table_of([audit, scraped])
  expect summary(table.rename(id("wh:1"), "9")) == Summary {
    gained: [link("shop:A", "wh:9", "audit")],
    lost: [audit],
    old_rows: ["shop:A, wh:1"],
    new_rows: ["shop:A, wh:9"],
  }

  expect table.held_links() == [scraped]
  refusal = table.refusal(scraped) else panic("it's held")
  expect refusal.clashes.map(clash => (clash.first, clash.second)) == [(id("wh:9"), id("wh:2"))]
}

test "a held link keeps its age" {
  blocker = link("shop:A", "wh:1")
  till = link("shop:A", "wh:3", "till")
  renamed = link("shop:A", "wh:9", "audit")
  var table = table_of([blocker, link("shop:A", "wh:2", "audit"), till])
  expect summary(table.rename(id("wh:2"), "9"))
    == Summary { newly_held: [(renamed, ["wh:1 with wh:9"])] }
  expect table.withdraw(blocker) == [renamed] and table.held_links() == [till]
}

test "a rename reaches every source and both ends, in one system" {
  var table = table_of([
    link("shop:1", "wh:1"),
    link("shop:1", "wh:1", "audit"),
    link("wh:1", "wh:1", "till"),
    link("wh:1", "wh:5", "till"),
  ])

  _ = table.rename(id("wh:1"), "9")
  expect table.accepted_links()
    == [link("shop:1", "wh:9"), link("shop:1", "wh:9", "audit"), link("wh:9", "wh:9", "till")]
  expect table.held_links() == [link("wh:5", "wh:9", "till")]
  expect printed_rows(table) == ["shop:1, wh:9"]
}

test "nothing is remembered of a rename" {
  var table = table_of([link("shop:A", "wh:1"), link("shop:B", "wh:2")])
  _ = table.rename(id("wh:1"), "9")
  feed = [link("shop:A", "wh:9"), link("shop:B", "wh:2")]
  expect table.links_from("feed") == feed
  expect summary(table.reload("feed", feed, limit: 0)) == Summary {}
  expect table.assert_link(link("shop:C", "wh:1")) == :accepted
  expect "{table.row(id("wh:1"))}" == "shop:C, wh:1"
}

test "with nothing to rename, the table stays as it was" {
  given = [link("shop:A", "wh:1")]
  var table = table_of(given)
  expect printed_rows(table) == ["shop:A, wh:1"]
  match each("8", "7", "1") {
    "1" => expect summary(table.rename(id("wh:1"), "1")) == Summary {}
    value => expect table.rename(id("wh:7"), value) fails UnknownIdentifier {
      identifier: id("wh:7"),
    }
  }

  expect_unchanged(table, given)
}

test "a mistyped rename doesn't join two things" {
  given = [link("shop:KETTLE", "wh:1"), link("supplier:TOASTER", "wh:2", "audit")]
  var table = table_of(given)
  expect table.rename(id("wh:1"), "2") fails IdentifierInUse { identifier: id("wh:2") }
  expect table.translate(id("shop:KETTLE"), "supplier") is none
  expect_unchanged(table, given)

  expect summary(table.rename(id("wh:1"), "2", merge: true)) == Summary {
    gained: [link("shop:KETTLE", "wh:2")],
    lost: [given[0]],
    old_rows: ["shop:KETTLE, wh:1", "supplier:TOASTER, wh:2"],
    new_rows: ["shop:KETTLE, supplier:TOASTER, wh:2"],
  }
}

test "a held link puts a value in use, in its own system, until it's withdrawn" {
  accepted = link("shop:A", "wh:1")
  held = link("shop:A", "wh:2")
  var table = table_of([accepted, held])
  expect table.rename(id("wh:1"), "2") fails IdentifierInUse { identifier: id("wh:2") }
  expect table.rename(id("wh:2"), "1") fails IdentifierInUse { identifier: id("wh:1") }
  expect_unchanged(table, [accepted], held: [held])

  _ = table.rename(id("wh:1"), "A")
  _ = table.withdraw(held)
  _ = table.rename(id("wh:A"), "2")
  expect printed_rows(table) == ["shop:A, wh:2"]
}

test "a rename gives the first failure that applies" {
  given = [link("shop:A", "wh:1"), link("shop:B", "wh:2")]
  var table = table_of(given)
  expect table.rename(id("wh:1"), "2") fails IdentifierInUse { identifier: id("wh:2") }
  expect table.rename(id("wh:1"), "2", merge: true) fails RenameClash {
    identifier: id("wh:1"),
    value: "2",
    first: id("shop:A"),
    second: id("shop:B"),
  }

  merge = each(false, true)
  expect table.rename(id("wh:7"), each("2", ""), merge) fails UnknownIdentifier {
    identifier: id("wh:7"),
  }

  expect table.rename(id("wh:1"), "", merge) fails EmptyNewValue { identifier: id("wh:1") }
  expect summary(table.rename(id("wh:1"), "1", merge)) == Summary {}
  expect_unchanged(table, given)
  expect summary(table.rename(id("wh:1"), "9", merge)) == Summary {
    gained: [link("shop:A", "wh:9")],
    lost: [given[0]],
    old_rows: ["shop:A, wh:1"],
    new_rows: ["shop:A, wh:9"],
  }
}

test "a merge fails if the two rows would clash" {
  given = [
    link("shop:A", "wh:1"),
    link("maker:N", "shop:A"),
    link("shop:B", "wh:2"),
    link("maker:M", "wh:2"),
  ]

  var table = table_of(given)
  expect printed_rows(table) == ["maker:M, shop:B, wh:2", "maker:N, shop:A, wh:1"]
  expect table.rename(id("wh:1"), "2", merge: true) fails RenameClash {
    identifier: id("wh:1"),
    value: "2",
    first: id("maker:N"),
    second: id("maker:M"),
  }

  expect_unchanged(table, given)
}

test "a merge joins two rows, and lets in the links between them" {
  between = link("gtin:G", "shop:A", "till")
  alias = link("wh:1", "wh:2", "till")
  barcode = link("gtin:G", "wh:2")
  blocked = link("shop:B", "wh:2")
  var table = table_of([link("shop:A", "wh:1"), barcode, between, alias])
  expect summary(table.rename(id("wh:1"), "2", merge: true)) == Summary {
    gained: [link("shop:A", "wh:2"), between, link("wh:2", "wh:2", "till")],
    lost: [link("shop:A", "wh:1")],
    old_rows: ["gtin:G, wh:2", "shop:A, wh:1"],
    new_rows: ["gtin:G, shop:A, wh:2"],
  }

  expect table.accepted_links()
    == [link("shop:A", "wh:2"), barcode, between, link("wh:2", "wh:2", "till")]
  expect table.held_links().is_empty() and table.assert_link(blocked) is :held(_)
}

test "links that a merge makes the same count once, where the one ahead was" {
  (from, to) = each(("1", "2"), ("2", "1"))
  unrelated = link("shop:C", "wh:3")
  waiting = link("shop:C", "wh:4")
  var table = table_of([
    link("shop:A", "wh:1"),
    unrelated,
    link("shop:A", "wh:2"),
    link("shop:C", "wh:1"),
    waiting,
    link("shop:C", "wh:2"),
  ])

  expect table.rename(id("wh:{from}"), to, merge: true).newly_held.is_empty()
  expect table.accepted_links() == [link("shop:A", "wh:{to}"), unrelated]
  expect table.held_links() == [link("shop:C", "wh:{to}"), waiting]
}

test "a stale feed after a rename lets a waiting link take the row" {
  stale = link("shop:A", "wh:1")
  scraped = link("shop:A", "wh:2", "scrape")
  var table = table_of([stale, scraped, link("gtin:G", "wh:1", "audit")])
  _ = table.rename(id("wh:1"), "9")
  expect summary(table.reload("feed", [stale])) == Summary {
    gained: [scraped],
    lost: [link("shop:A", "wh:9")],
    newly_held: [(stale, ["wh:2 with wh:1"])],
    old_rows: ["gtin:G, shop:A, wh:9"],
    new_rows: ["gtin:G, wh:9", "shop:A, wh:2"],
  }
}

test "two bins swap numbers by way of an unused one" {
  var table =
    table_of([link("shop:A", "wh:1"), link("shop:B", "wh:2"), link("shop:A", "wh:2", "scrape")])
  for (from, to) in [("1", "T"), ("2", "1"), ("T", "2")] { _ = table.rename(id("wh:{from}"), to) }
  scraped = link("shop:A", "wh:1", "scrape")
  expect table.accepted_links() == [link("shop:A", "wh:2"), link("shop:B", "wh:1")]
  expect table.held_links() == [scraped]
  refusal = table.refusal(scraped) else panic("it's held")
  expect clashing_pairs(refusal) == ["shop:A with shop:B", "wh:2 with wh:1"]
}

test "a merge that only drops a held repeat has an empty report" {
  accepted = link("shop:A", "wh:1")
  var table = table_of([accepted, link("shop:A", "wh:2")])
  expect summary(table.rename(id("wh:2"), "1", merge: true)) == Summary {}
  expect table.accepted_links() == [accepted] and table.held_links().is_empty()
}
