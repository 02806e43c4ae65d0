const bin = Identifier("warehouse", "W1")
const sku = Identifier("shop", "S1")
const supplied = Identifier("supplier", "P1")
const feed = Link(bin, sku, "feed")
const invoice = Link(sku, supplied, "invoice")

test "accepted links make a row, which blocks a second identifier of its systems" {
  var assembly = Assembly.new()
  assembly.add(feed)
  assembly.add(invoice)
  expect assembly.routes_to(supplied).chain_from(bin).links == [feed, invoice]
  expect assembly.blocks(Link(Identifier("warehouse", "W2"), supplied, "audit"))
  expect not assembly.blocks(Link(bin, supplied, "audit"))
}
