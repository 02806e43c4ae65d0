// A program that uses the package. A wrong link from a shop's feed blocks the right one, until the
// refusal shows which to withdraw.

import crosswalk { Crosswalk, Identifier, Link }

fn submit(edit table: Crosswalk, link: Link) {
  match table.assert_link(link) {
    :accepted => Console.print("accepted {link}")
    :held(refusal) => Console.print("{refusal}")
  }
}

fn print_table(table: Crosswalk) {
  systems = table.systems()
  Console.print("")
  print_cells(systems)
  for row in table.rows() {
    print_cells(systems.map(system => "{row.get(system) else "-"}"))
  }

  Console.print("")
}

fn print_cells(cells: [Text]) {
  Console.print(cells.map(cell => cell.pad_end(12)).join("").trim_end())
}

fn main() {
  kettle = Identifier("warehouse", "W-17")
  toaster = Identifier("warehouse", "W-71")
  kettle_listing = Identifier("shop", "KETTLE")
  kettle_part = Identifier("supplier", "8841")
  mistake = Link(toaster, kettle_listing, "shop feed")

  var table = Crosswalk.new()
  submit(edit table, mistake)
  submit(edit table, Link(kettle, kettle_part, "delivery note"))
  submit(edit table, Link(kettle_listing, kettle_part, "price list"))
  print_table(table)

  Console.print("withdrawing {mistake}")
  for released in table.withdraw(mistake) { Console.print("now accepted {released}") }
  submit(edit table, Link(toaster, Identifier("shop", "TOASTER"), "shop feed"))
  print_table(table)

  if table.explain_translation(kettle, "shop") is some(chain) {
    Console.print("{kettle} is {chain.end()}, by {chain}")
  }
}
