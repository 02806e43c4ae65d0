const bin = Identifier("warehouse", "W1")
const sku = Identifier("shop", "S1")
const supplied = Identifier("supplier", "P1")
const feed = Link(bin, sku, "feed")
const invoice = Link(sku, supplied, "invoice")
const audit = Link(supplied, bin, "audit")

fn set_of(links: [Link]) -> LinkSet {
  var set = LinkSet.new()
  for link in links { set.add(link) }
  set
}

test "a link keeps its place until it's removed" {
  var set = set_of([feed, invoice, audit, feed])
  expect set.all() == [feed, invoice, audit]
  set.remove(feed)
  set.add(feed)
  expect set.all() == [invoice, audit, feed]
}

test "links are found by either end, once each and oldest first" {
  set = set_of([feed, invoice, audit])
  expect set.touching([bin]) == [feed, audit]
  expect set.touching([supplied, sku]) == [feed, invoice, audit]
  expect set.touching([Identifier("shop", "S2")]).is_empty()
}

test "a pair is led by its oldest link, whichever of the others have gone" {
  var links = ["c", "a", "d", "b"].map(source => Link(bin, sku, source))
  var set = set_of(links)
  while not links.is_empty() {
    expect set.leaders_touching([bin]) == [links[0]] and set.touching([sku]) == links
    expect links.all(link => set.has_other_source(link) == (links.size > 1))
    set.remove(links.remove(each(0..links.size)))
  }

  expect set.leaders_touching([bin, sku]).is_empty()
}

test "nothing is left of a removed link" {
  circular = Link(bin, bin, "feed")
  var set = set_of([feed, circular])
  set.remove(circular)
  set.remove(feed)
  expect set.serials.is_empty() and set.by_serial.is_empty() and set.by_end.is_empty()
  expect set.by_pair.is_empty() and set.by_source.is_empty()
}
