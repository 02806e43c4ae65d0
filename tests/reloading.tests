import crosswalk { TooManyWithdrawals, WrongSource }
import ./helpers { Summary, expect_unchanged, link, printed_rows, summary, table_of }

test "a reload swaps two bins, and the link that stays keeps its age" {
  given = [link("shop:A", "wh:1"), link("shop:B", "wh:2"), link("shop:C", "wh:3")]
  feed = [link("shop:A", "wh:2"), link("shop:B", "wh:1"), link("wh:3", "shop:C")]
  var table = table_of(given)
  expect summary(table.reload("feed", feed)) == Summary {
    gained: feed[..2],
    lost: given[..2],
    old_rows: ["shop:A, wh:1", "shop:B, wh:2"],
    new_rows: ["shop:A, wh:2", "shop:B, wh:1"],
  }

  expect table.accepted_links() == [given[2], feed[0], feed[1]]
  expect summary(table.reload("feed", feed.reversed(), limit: 0)) == Summary {}
  expect table.accepted_links() == [given[2], feed[0], feed[1]]
}

test "a waiting link goes before a new one" {
  dropped = link("shop:A", "wh:1")
  audit = link("shop:A", "wh:3", "audit")
  fresh = link("shop:A", "wh:4")
  var table = table_of([dropped, link("shop:A", "wh:2"), audit])
  expect summary(table.reload("feed", [fresh])) == Summary {
    gained: [audit],
    lost: [dropped],
    newly_held: [(fresh, ["wh:3 with wh:4"])],
    old_rows: ["shop:A, wh:1"],
    new_rows: ["shop:A, wh:3"],
  }

  expect table.accepted_links() == [audit] and table.held_links() == [fresh]
}

test "dropping a source changes no row that another source vouches for" {
  dropped = link("shop:A", "wh:1")
  till = link("shop:A", "wh:2", "till")
  var table = table_of([dropped, link("shop:A", "wh:1", "audit"), till])
  expect summary(table.reload("feed", [])) == Summary { lost: [dropped] }
  expect table.held_links() == [till] and table.links_from("feed").is_empty()
}

test "a reload that's over its limit or has another source's link changes nothing" {
  given = [link("shop:A", "wh:1"), link("shop:B", "wh:2"), link("shop:A", "wh:3")]
  audit = link("shop:B", "wh:2", "audit")
  var table = table_of(given)
  expect table.reload("feed", [given[1]], limit: 1) fails TooManyWithdrawals { count: 2, limit: 1 }
  expect table.reload("feed", [audit], limit: 1) fails WrongSource { link: audit, source: "feed" }
  expect_unchanged(table, given[..2], held: given[2..])

  expect summary(table.reload("feed", [given[1]], limit: 2))
    == Summary { lost: [given[0]], old_rows: ["shop:A, wh:1"] }
  expect table.accepted_links() == [given[1]] and table.held_links().is_empty()
}

test "a report's refusals are as things stand at the end" {
  refused = link("gtin:G", "shop:A")
  earlier = [link("shop:A", "wh:1"), link("gtin:G", "wh:2")]
  later = [link("maker:M", "shop:A"), link("gtin:G", "maker:N")]
  var table = table_of([])
  expect summary(table.reload("feed", earlier[..] + [refused] + later)) == Summary {
    gained: earlier[..] + later,
    newly_held: [(refused, ["maker:N with maker:M", "wh:2 with wh:1"])],
    new_rows: ["gtin:G, maker:N, wh:2", "maker:M, shop:A, wh:1"],
  }
}

test "a whole feed doesn't undo a cut-off one" {
  feed = [link("shop:A", "wh:1"), link("shop:B", "wh:2")]
  scraped = link("shop:B", "wh:7", "scrape")
  var table = table_of(feed[..] + [scraped])
  expect summary(table.reload("feed", feed[..1])) == Summary {
    gained: [scraped],
    lost: [feed[1]],
    old_rows: ["shop:B, wh:2"],
    new_rows: ["shop:B, wh:7"],
  }

  expect summary(table.reload("feed", feed))
    == Summary { newly_held: [(feed[1], ["wh:7 with wh:2"])] }

  _ = table.give_way("scrape")
  expect printed_rows(table) == ["shop:A, wh:1", "shop:B, wh:2"] and table.held_links() == [scraped]
}
