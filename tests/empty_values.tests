import ./helpers { id, link, table_of }

test "blank cells don't join two things, or keep a real value out" {
  var table = table_of([])
  for blank in [link("shop:KETTLE", "gtin:"), link("supplier:TOASTER", "gtin:", "audit")] {
    _ = table.reload(blank.source, [blank]) catch _ {}
  }

  expect table.translate(id("shop:KETTLE"), "supplier") is none
  expect table.assert_link(link("shop:KETTLE", "gtin:G", "audit")) == :accepted
}
