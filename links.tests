test "a link is the same in both directions" (one: Identifier, other: Identifier, source: Text) {
  expect Link(one, other, source) == Link(other, one, source)
}

test "links from different sources differ" {
  bin = Identifier("warehouse", "W1")
  sku = Identifier("shop", "S1")
  expect Link(bin, sku, "feed") != Link(bin, sku, "audit")
  expect "{Link(bin, sku, "feed")}" == "shop:S1 = warehouse:W1 (feed)"
}

test "a chain follows links from either end" {
  bin = Identifier("warehouse", "W1")
  sku = Identifier("shop", "S1")
  part = Identifier("supplier", "P1")
  var chain = Chain.starting_at(bin)
  chain.follow(Link(bin, sku, "feed"))
  chain.follow(Link(part, sku, "invoice"))
  expect chain.start() == bin and chain.end() == part
  expect "{chain}" == "warehouse:W1 -[feed]- shop:S1 -[invoice]- supplier:P1"
}
