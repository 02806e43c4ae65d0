const bin = Identifier("warehouse", "W1")
const other_bin = Identifier("warehouse", "W2")
const sku = Identifier("shop", "S1")
const other_sku = Identifier("shop", "S2")
const supplied = Identifier("supplier", "P1")

test "joined rows share all their identifiers" {
  var partition = Partition.new()
  partition.join(bin, sku)
  expect partition.counterpart(bin, "supplier") is none
  partition.join(supplied, sku)
  expect partition.counterpart(bin, "supplier") == supplied
  expect partition.members(supplied).sorted() == [sku, supplied, bin]
  expect partition.members(other_bin) == [other_bin]
}

test "every system that two rows share is a clash" {
  var partition = Partition.new()
  partition.join(bin, sku)
  partition.join(bin, supplied)
  partition.join(other_bin, other_sku)
  expect partition.clashes(supplied, other_bin) == [(sku, other_sku), (bin, other_bin)]
  expect partition.clashes(supplied, bin).is_empty()
}

test "dissolving a row leaves the others, and stores nothing of it" {
  var partition = Partition.new()
  partition.join(bin, sku)
  partition.join(other_bin, other_sku)
  partition.dissolve(sku)
  expect not partition.is_together(bin, sku) and partition.is_together(other_bin, other_sku)
  expect partition.row_of.size == 2 and partition.cells.size == 1
}
