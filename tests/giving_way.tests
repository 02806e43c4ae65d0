import ./helpers { Summary, link, printed_rows, summary, table_of }

test "a scrape gives way to the links that it kept out" {
  wrong = link("shop:A", "wh:1", "scrape")
  harmless = link("shop:B", "wh:5", "scrape")
  unrelated = link("shop:C", "wh:6", "audit")
  waiting = link("shop:A", "wh:3", "scrape")
  better = link("shop:A", "wh:2", "audit")
  var table = table_of([wrong, harmless, unrelated, waiting, better])
  expect summary(table.give_way("scrape")) == Summary {
    gained: [better],
    lost: [wrong],
    newly_held: [(wrong, ["wh:2 with wh:1"])],
    old_rows: ["shop:A, wh:1"],
    new_rows: ["shop:A, wh:2"],
  }

  expect table.accepted_links() == [unrelated, better, harmless]
  expect table.links_from("scrape") == [harmless, wrong, waiting]
  expect summary(table.reload("scrape", [harmless, wrong, waiting])) == Summary {}
}

test "a source that the table has never seen has nothing to give up" {
  var table = table_of([link("shop:A", "wh:1", "audit"), link("shop:A", "wh:2", "till")])
  expect table.links_from("stranger").is_empty()
  expect summary(table.give_way("stranger")) == Summary {}
}

test "a source that gave way doesn't give way to later links" {
  scraped = link("shop:A", "wh:1", "scrape")
  var table = table_of([scraped])
  expect summary(table.give_way("scrape")) == Summary {}
  expect table.assert_link(link("shop:A", "wh:2", "audit")) is :held(_)
  expect table.accepted_links() == [scraped]
}

test "two sources hold a row for each other, until they give way together" {
  both = [link("shop:A", "wh:1", "scrape"), link("shop:A", "wh:1", "mirror")]
  audit = link("shop:A", "wh:2", "audit")
  var table = table_of(both[..] + [audit])
  expect summary(table.give_way("scrape")) == Summary {}
  expect summary(table.give_way("mirror")) == Summary {}
  expect summary(table.revise(both, both)) == Summary {
    gained: [audit],
    lost: both,
    newly_held: [(both[0], ["wh:2 with wh:1"]), (both[1], ["wh:2 with wh:1"])],
    old_rows: ["shop:A, wh:1"],
    new_rows: ["shop:A, wh:2"],
  }
}

test "a source has to give way again after a better one makes a correction" {
  scraped = link("shop:A", "wh:1", "scrape")
  audit = link("shop:A", "wh:2", "audit")
  correction = link("shop:A", "wh:3", "audit")
  var table = table_of([scraped, audit])
  _ = table.give_way("scrape")
  expect summary(table.reload("audit", [correction])) == Summary {
    gained: [scraped],
    lost: [audit],
    newly_held: [(correction, ["wh:1 with wh:3"])],
    old_rows: ["shop:A, wh:2"],
    new_rows: ["shop:A, wh:1"],
  }

  _ = table.give_way("scrape")
  expect printed_rows(table) == ["shop:A, wh:3"]
}
