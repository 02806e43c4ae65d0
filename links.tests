test "a link is the same in both directions" (one: Identifier, other: Identifier, source: Text) {
  expect Link(one, other, source) == Link(other, one, source)
}

test "links from different sources differ" {
  bin = Identifier("warehouse", "W1")
  sku = Identifier("shop", "S1")
  expect Link(bin, sku, "feed") != Link(bin, sku, "audit")
  expect "{Link(bin, sku, "feed")}" == "shop:S1 = warehouse:W1 (feed)"
}

test "a chain follows links from either end" {
  bin = Identifier("warehouse", "W1")
  sku = Identifier("shop", "S1")
  part = Identifier("supplier", "P1")
  var chain = Chain.starting_at(bin)
  chain.follow(Link(bin, sku, "feed"))
  chain.follow(Link(part, sku, "invoice"))
  expect chain.start() == bin and chain.end() == part
  expect "{chain}" == "warehouse:W1 -[feed]- shop:S1 -[invoice]- supplier:P1"
}

test "a link is renamed at either end or both, in just one system" {
  bin = Identifier("warehouse", "1")
  new_bin = Identifier("warehouse", "9")
  other = each(Identifier("shop", "1"), Identifier("warehouse", "5"), Identifier("yard", "1"))
  expect Link(bin, other, "feed").renamed(bin, new_bin) == Link(other, new_bin, "feed")
  expect Link(bin, bin, "feed").renamed(bin, new_bin) == Link(new_bin, new_bin, "feed")
}
