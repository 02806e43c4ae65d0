const bin = Identifier("warehouse", "W1")
const sku = Identifier("shop", "S1")
const supplied = Identifier("supplier", "P1")
const feed = Link(bin, sku, "feed")
const invoice = Link(sku, supplied, "invoice")

test "accepted links make a row, which blocks a second identifier of its systems" {
  var assembly = Assembly.new()
  assembly.add(feed)
  assembly.add(invoice)
  expect assembly.routes_to(supplied).chain_from(bin).links == [feed, invoice]
  expect assembly.blocks(Link(Identifier("warehouse", "W2"), supplied, "audit"))
  expect not assembly.blocks(Link(bin, supplied, "audit"))
}

test "a row that loses several links is rebuilt once, from those that remain" {
  audit = Link(bin, supplied, "audit")
  var assembly = Assembly.new()
  for link in [feed, invoice, audit] { assembly.add(link) }
  expect assembly.remove([feed, invoice]).sorted() == [sku, supplied, bin]
  expect assembly.links.all() == [audit]
  expect assembly.partition.members(bin).sorted() == [supplied, bin]
}

test "a row is rebuilt only once one of its pairs has lost every source" {
  vouched = ["a", "b", "c"].map(source => Link(bin, sku, source))
  var assembly = Assembly.new()
  for link in [feed, invoice] + vouched { assembly.add(link) }
  expect assembly.remove([feed, vouched[1], feed]).is_empty()
  expect assembly.partition.members(bin).sorted() == [sku, supplied, bin]
  expect assembly.remove([vouched[2], vouched[0]]).sorted() == [sku, supplied, bin]
  expect assembly.partition.members(bin) == [bin]
}

test "a renamed identifier takes the old one's place in its row, and brings its own" {
  new_bin = Identifier("warehouse", "W9")
  barcode = Identifier("gtin", "G1")
  var assembly = Assembly.new()
  for link in [feed, invoice, Link(barcode, new_bin, "audit")] { assembly.add(link) }
  assembly.rename(bin, new_bin)
  expect assembly.partition.members(new_bin).sorted() == [barcode, sku, supplied, new_bin]
  expect assembly.partition.members(bin) == [bin]
  expect assembly.routes_to(supplied).chain_from(new_bin).links
    == [Link(new_bin, sku, "feed"), invoice]
}
