const bin = Identifier("warehouse", "W1")
const sku = Identifier("shop", "S1")
const supplied = Identifier("supplier", "P1")
const feed = Link(bin, sku, "feed")
const invoice = Link(sku, supplied, "invoice")
const audit = Link(supplied, bin, "audit")

fn set_of(links: [Link]) -> LinkSet {
  var set = LinkSet.new()
  for link in links { set.add(link) }
  set
}

test "a link keeps its place until it's removed" {
  var set = set_of([feed, invoice, audit, feed])
  expect set.all() == [feed, invoice, audit]
  set.remove(feed)
  set.add(feed)
  expect set.all() == [invoice, audit, feed]
}

test "links are found by either end, once each and oldest first" {
  set = set_of([feed, invoice, audit])
  expect set.touching([bin]) == [feed, audit]
  expect set.touching([supplied, sku]) == [feed, invoice, audit]
  expect set.touching([Identifier("shop", "S2")]).is_empty()
}

test "a pair is led by its oldest link, whichever of the others have gone" {
  var links = ["c", "a", "d", "b"].map(source => Link(bin, sku, source))
  var set = set_of(links)
  while not links.is_empty() {
    expect set.leaders_touching([bin]) == [links[0]] and set.touching([sku]) == links
    expect links.all(link => set.has_other_source(link) == (links.size > 1))
    set.remove(links.remove(each(0..links.size)))
  }

  expect set.leaders_touching([bin, sku]).is_empty()
}

test "nothing is left of a removed link" {
  circular = Link(bin, bin, "feed")
  var set = set_of([feed, circular])
  set.remove(circular)
  set.remove(feed)
  expect set.serials.is_empty() and set.by_serial.is_empty() and set.by_end.is_empty()
  expect set.by_pair.is_empty() and set.by_source.is_empty()
}

test "a renamed link keeps its place, and is found only by its new end" {
  new_bin = Identifier("warehouse", "W9")
  renamed = [Link(new_bin, sku, "feed"), Link(supplied, new_bin, "audit")]
  var set = set_of([feed, invoice, audit])
  set.rename(bin, new_bin)
  expect set.all() == [renamed[0], invoice, renamed[1]]
  expect set.touching([new_bin]) == renamed and set.from_source("feed") == renamed[..1]
  expect not set.by_end.has(bin) and set.by_pair.size == 3
}

test "pairs that a rename merges are led by their oldest link, and a repeat is dropped" {
  other_bin = Identifier("warehouse", "W2")
  (from, to) = each((bin, other_bin), (other_bin, bin))
  var set = set_of([
    Link(bin, sku, "a"),
    Link(other_bin, sku, "b"),
    Link(bin, sku, "c"),
    Link(other_bin, sku, "a"),
  ])

  set.rename(from, to)
  merged = ["a", "b", "c"].map(source => Link(to, sku, source))
  expect set.all() == merged and set.from_source("a") == merged[..1]
  for link in merged {
    expect set.leaders_touching([sku]) == [link]
    set.remove(link)
  }
}
