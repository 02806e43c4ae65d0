// The printed forms, as a caller sees them. The parts have capitals and spaces, which have to be
// printed as they are.

import crosswalk {
  Crosswalk, EmptyNewValue, EmptyValue, IdentifierInUse, RenameClash, TooManyWithdrawals,
  UnknownIdentifier, UnknownLink, WrongSource,
}
import ./helpers { id, link, table_of }

test "an unknown link is named in the failure, and in its text" {
  unknown = link("Warehouse:W 1", "Shop:Kettle", "Price List")
  var table = Crosswalk.new()
  _ = table.withdraw(unknown) catch failure {
    expect failure == UnknownLink { link: unknown }
    expect "{failure}"
      == "can't withdraw Shop:Kettle = Warehouse:W 1 (Price List), which isn't in the table"
    return
  }

  panic("the link was never asserted")
}

test "a link with an empty value is named in the failure's text" {
  empty = EmptyValue { link: link("Shop:Kettle", "Warehouse:", "Price List") }
  expect "{empty}" == "can't assert Shop:Kettle = Warehouse: (Price List), which has an empty value"
}

test "a reload's failures say what was wrong" {
  wrong = WrongSource { link: link("Shop:Kettle", "Warehouse:W 1", "Audit"), source: "Price List" }
  expect "{wrong}"
    == "can't reload Price List with Shop:Kettle = Warehouse:W 1 (Audit), which is from another source"

  too_many = TooManyWithdrawals { count: 2, limit: 1 }
  expect "{too_many}" == "the reload would withdraw 2 of the source's links, but the limit is 1"
}

test "a rename's failures say what was wrong" {
  identifier = id("Warehouse:W 1")
  expect "{UnknownIdentifier { identifier }}" == "can't rename Warehouse:W 1, which no link names"
  expect "{EmptyNewValue { identifier }}" == "can't rename Warehouse:W 1 to an empty value"
  expect "{IdentifierInUse { identifier }}" == "can't rename to Warehouse:W 1, which is in use"

  clash = RenameClash { identifier, value: "W 2", first: id("Shop:Pot"), second: id("Shop:Kettle") }
  expect "{clash}"
    == "can't rename Warehouse:W 1 to W 2, since Shop:Pot would clash with Shop:Kettle"
}

test "rows, chains and refusals are printed with each part as it was given" {
  table = table_of([link("Warehouse:W 1", "Shop: Kettle ", "Price List")])
  bin = id("Warehouse:W 1")
  expect "{table.row(bin)}" == "Shop: Kettle , Warehouse:W 1"

  chain = table.explain_translation(bin, "Shop") else panic("it translates")
  expect "{chain}" == "Warehouse:W 1 -[Price List]- Shop: Kettle "

  refusal = table.refusal(link("Warehouse:W 1", "Shop:Pot", " Audit")) else panic("it's blocked")
  expect "{refusal}".lines() == [
    "refused Shop:Pot = Warehouse:W 1 ( Audit)",
    "  Shop:Pot clashes with Shop: Kettle : "
      + "Shop:Pot -[ Audit]- Warehouse:W 1 -[Price List]- Shop: Kettle ",
  ]
}
