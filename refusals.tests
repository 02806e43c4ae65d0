import ./tests/helpers { id }

fn assembled(links: [Link]) -> Assembly {
  var assembly = Assembly.new()
  for link in links {
    if not assembly.blocks(link) { assembly.add(link) }
  }

  assembly
}

test "a refusal shows each clash, from one row through the refused link to the other" {
  accepted = assembled([
    Link(id("a:1"), id("b:1"), "p"),
    Link(id("b:1"), id("c:1"), "q"),
    Link(id("a:2"), id("b:2"), "r"),
    Link(id("b:2"), id("d:2"), "s"),
  ])

  refusal = Refusal.of(Link(id("c:1"), id("d:2"), "new"), accepted) else panic("it's blocked")
  expect "{refusal}".lines() == [
    "refused c:1 = d:2 (new)",
    "  a:1 clashes with a:2: a:1 -[p]- b:1 -[q]- c:1 -[new]- d:2 -[s]- b:2 -[r]- a:2",
    "  b:1 clashes with b:2: b:1 -[q]- c:1 -[new]- d:2 -[s]- b:2",
  ]

  expect Refusal.of(Link(id("c:1"), id("d:1"), "new"), accepted) is none
}

test "a link within one system is a clash all by itself" {
  refusal = Refusal.of(Link(id("a:1"), id("a:2"), "p"), Assembly.new()) else panic("it's blocked")
  expect "{refusal}" == "refused a:1 = a:2 (p)\n  a:1 clashes with a:2: a:1 -[p]- a:2"
}
