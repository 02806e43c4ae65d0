// A set of links that remembers the order they were added in, and finds them by end or source.
//
// Any number of sources may link one pair of identifiers. The oldest of those links leads the pair,
// and stands for the rest wherever it only matters what's connected.

part link_order_rules, link_rename_rules

import ./counters { next_number }
import ./links { Identifier, Link }
import ./serials { Serial, Serials }

pub type LinkSet {
  serials: Map<Link, Serial>,
  by_serial: Map<Serial, Link>,
  by_pair: Map<(Identifier, Identifier), Serials>,
  by_end: Map<Identifier, Set<Serial>>,  // Only the links that lead their pairs.
  by_source: Map<Text, Set<Serial>>,
  next_serial: Serial,
}
  claim every link, serial in @serials { @by_serial.get(serial) == link }
  claim every serial, link in @by_serial { @serials.get(link) == serial and serial < @next_serial }
  claim every pair: (Identifier, Identifier), serial: Serial {
    (@by_pair.get(pair) is some(sources) and sources.has(serial))
      == (@by_serial.get(serial) is some(link) and link.pair() == pair)
  }
  claim every source: Text, serial: Serial {
    (@by_source.get(source) is some(given) and given.has(serial))
      == (@by_serial.get(serial) is some(link) and link.source == source)
  }
  claim every end: Identifier, serial: Serial {
    is_listed(@by_end, end, serial)
      == (@by_serial.get(serial) is some(link)
        and link.touches(end)
        and is_first_of_pair(@by_serial, serial, link))
  }

pub fn LinkSet.new() -> LinkSet {
  claim every link: Link { not result.has(link) }

  LinkSet {
    serials: Map(),
    by_serial: Map(),
    by_pair: Map(),
    by_end: Map(),
    by_source: Map(),
    next_serial: 0,
  }
}

pub fn LinkSet.has(self, link: Link) -> Bool { @serials.has(link) }

// Whether some link has this identifier at an end.
pub fn LinkSet.names(self, identifier: Identifier) -> Bool {
  claim result == any link: Link { @has(link) and link.touches(identifier) }

  prove every link: Link {
    if @has(link) and link.touches(identifier) {
      any serial: Serial { is_listed(@by_end, identifier, serial) }
    }
  } by {
    pair_has_a_leader(self, link)
  }

  @by_end.get(identifier) is some(serials) and not serials.is_empty()
}

// Whether a source other than the link's own links the same pair.
pub fn LinkSet.has_other_source(self, link: Link) -> Bool {
  proved require @has(link)
  claim result == any other: Link {
    other != link and other.pair() == link.pair() and @has(other)
  }

  @by_pair[link.pair()].has_several()
}

// Returns how many identifiers the links touch.
pub fn LinkSet.end_count(self) -> Size { @by_end.size }

// Adds a link as the newest. One that's already here keeps its place.
pub fn LinkSet.add(edit self, link: Link) {
  claim every other: Link { @has(other) == (other == link or (old self).has(other)) }
  claim keeps_order(old self, self)
  claim if (old self).has(link) { identical(self, old self) } else { @is_newest(link) }

  if @has(link) { return }
  serial = @next_serial
  @next_serial = next_number(serial)
  @insert(link, serial)
}

// Adds a link at a given age.
fn LinkSet.insert(edit self, link: Link, serial: Serial) {
  proved require not @has(link) and not @by_serial.has(serial) and serial < @next_serial
  claim every other: Link {
    @serials.get(other) == if other == link { serial } else { (old @serials).get(other) }
  }

  claim @next_serial == old @next_serial

  @serials[link] = serial
  @by_serial[serial] = link
  @by_source.get_or_insert(link.source, Set()).add(serial)
  edit sources = @by_pair.get_or_insert(link.pair(), Serials.new())
  leader = sources.oldest()
  sources.add(serial)
  if leader is some(former) {
    if former < serial { return }
    unlist(edit @by_end, link.first, former)
    unlist(edit @by_end, link.second, former)
  }

  list(edit @by_end, link, serial)
}

pub fn LinkSet.remove(edit self, link: Link) {
  claim every other: Link { @has(other) == (other != link and (old self).has(other)) }
  claim keeps_order(old self, self)
  claim every other, serial in @serials { (old @serials).get(other) == serial }
  claim @next_serial == old @next_serial

  serial = @serials.swap_remove(link) else return
  @by_serial.swap_remove(serial)
  unlist(edit @by_end, link.first, serial)
  unlist(edit @by_end, link.second, serial)

  edit given = @by_source[link.source]
  given.swap_remove(serial)
  if given.is_empty() { @by_source.swap_remove(link.source) }

  pair = link.pair()
  @by_pair[pair].remove(serial)
  if @by_pair[pair].oldest() is some(leader) {
    list(edit @by_end, link, leader)
  } else {
    @by_pair.swap_remove(pair)
  }
}

// Puts `to` in place of `from` in every link, and leaves each at its age. Of links that become the
// same, only the oldest stays.
pub fn LinkSet.rename(edit self, from: Identifier, to: Identifier) {
  spec before = old self

  proved require from != to
  claim are_renamed(before, self, from, to) and keeps_ages(before, self, from, to)
  claim before LinkSet.touching(_, ends) {
    every end in ends { end == from }
  }

  moving = @touching([from])
  for at, link in moving {
    invariant @next_serial == before.next_serial
    invariant every waiting in moving[at..] { @has(waiting) }
    invariant every other, serial in @serials {
      before.by_serial.get(serial) is some(origin)
        and if moving[at..].has(origin) {
          origin == other
        } else {
          origin.renamed(from, to) == other
        }
    }

    invariant every origin, serial in before.serials {
      moving[at..].has(origin)
        or (@serials.get(origin.renamed(from, to)) is some(kept) and kept <= serial)
    }

    @replace(link, link.renamed(from, to))
  }

  proof oldest_serials_keep_ages(before, self, from, to)
}

// Puts another link in a link's place. If that one's here already, it gets the older of the two.
fn LinkSet.replace(edit self, link: Link, successor: Link) {
  proved require @has(link) and link != successor
  claim @next_serial == old @next_serial and not @has(link)
  claim @serials.get(successor)
    == min((old @serials)[link], (old @serials).get(successor) else (old @serials)[link])
  claim every other: Link {
    other == link or other == successor or @serials.get(other) == (old @serials).get(other)
  }

  serial = @serials[link]
  @remove(link)
  if @serials.get(successor) is some(kept) and kept < serial { return }
  @remove(successor)
  @insert(successor, serial)
}

fn list(edit by_end: Map<Identifier, Set<Serial>>, link: Link, serial: Serial) {
  claim every each_end: Identifier, each_serial: Serial {
    is_listed(by_end, each_end, each_serial)
      == (is_listed(old by_end, each_end, each_serial)
        or (link.touches(each_end) and each_serial == serial))
  }

  by_end.get_or_insert(link.first, Set()).add(serial)
  by_end.get_or_insert(link.second, Set()).add(serial)
}

fn unlist(edit by_end: Map<Identifier, Set<Serial>>, end: Identifier, serial: Serial) {
  claim every each_end: Identifier, each_serial: Serial {
    is_listed(by_end, each_end, each_serial)
      == (is_listed(old by_end, each_end, each_serial)
        and not (each_end == end and each_serial == serial))
  }

  edit serials = by_end.get(end) else return
  serials.swap_remove(serial)
  if serials.is_empty() { by_end.swap_remove(end) }
}

// Returns every link, oldest first.
pub fn LinkSet.all(self) -> List<Link> {
  claim every link: Link { result.has(link) == @has(link) }
  claim @is_oldest_first(result)

  @oldest_first(Set.of(@by_serial.keys()))
}

// Returns those of some links that are here, once each and oldest first.
pub fn LinkSet.among(self, links: [Link]) -> List<Link> {
  claim every link: Link { result.has(link) == (@has(link) and links.has(link)) }
  claim @is_oldest_first(result)

  @oldest_first(Set.of(links.filter_map(link => @serials.get(link))))
}

// Returns those of some links that aren't here, in the order given.
pub fn LinkSet.missing(self, links: [Link]) -> List<Link> {
  claim every link: Link { result.has(link) == (links.has(link) and not @has(link)) }

  links.filter(link => not @has(link))
}

// Returns a source's links, oldest first.
pub fn LinkSet.from_source(self, source: Str) -> List<Link> {
  claim every link: Link { result.has(link) == (@has(link) and link.source == source) }
  claim @is_oldest_first(result)

  given = @by_source.get(source) else return []
  @oldest_first(given)
}

// Returns the links that have an end among these identifiers, oldest first.
pub fn LinkSet.touching(self, ends: [Identifier]) -> List<Link> {
  claim every link: Link {
    result.has(link) == (@has(link) and (ends.has(link.first) or ends.has(link.second)))
  } by {
    if @has(link) { pair_has_a_leader(self, link) }
  }

  claim @is_oldest_first(result)

  leaders = @leading_serials(ends).keys()
  var found = Set<Serial>()
  for at, leader in leaders {
    invariant every serial: Serial {
      found.has(serial)
        == (@by_serial.get(serial) is some(link)
          and any done in leaders[..at] { @by_serial.get(done)?.pair() == link.pair() })
    }

    found.extend(@by_pair[@by_serial[leader].pair()].all())
  }

  @oldest_first(found)
}

// Returns the leader of each pair that has an end among these identifiers, oldest first. It takes
// no time for a pair's other links.
pub fn LinkSet.leaders_touching(self, ends: [Identifier]) -> List<Link> {
  claim every link: Link {
    result.has(link) == (@is_leader(link) and (ends.has(link.first) or ends.has(link.second)))
  }

  // No pair is left out.
  claim every link: Link {
    if @has(link) and (ends.has(link.first) or ends.has(link.second)) {
      any leader in result { leader.pair() == link.pair() }
    }
  } by {
    pair_has_a_leader(self, link)
  }

  claim @is_oldest_first(result)

  @oldest_first(@leading_serials(ends))
}

fn LinkSet.leading_serials(self, ends: [Identifier]) -> Set<Serial> {
  claim every serial: Serial {
    result.has(serial)
      == (@by_serial.get(serial) is some(link)
        and @is_leader(link)
        and (ends.has(link.first) or ends.has(link.second)))
  }

  var found = Set<Serial>()
  for at, end in ends {
    invariant every serial: Serial {
      found.has(serial)
        == (@by_serial.get(serial) is some(link)
          and @is_leader(link)
          and (ends[..at].has(link.first) or ends[..at].has(link.second)))
    }

    if @by_end.get(end) is some(serials) { found.add_all(serials) }
  }

  found
}

fn LinkSet.oldest_first(self, serials: Set<Serial>) -> List<Link> {
  proved require every serial in serials { @by_serial.has(serial) }
  claim every link: Link {
    result.has(link) == (@serials.get(link) is some(serial) and serials.has(serial))
  }

  claim @is_oldest_first(result)

  serials.keys().sorted().map(serial => @by_serial[serial])
}

// The identifiers that the links touch.
pub spec fn LinkSet.ends(self) -> [Identifier] {
  claim result.size == @end_count()
  claim every link: Link {
    if @has(link) { result.has(link.first) and result.has(link.second) }
  } by {
    pair_has_a_leader(self, link)
  }

  @by_end.keys()
}

// Whether a link is here, and no older one links the same pair.
pub spec fn LinkSet.is_leader(self, link: Link) -> Bool {
  @serials.get(link) is some(serial) and is_first_of_pair(@by_serial, serial, link)
}

proof fn pair_has_a_leader(set: LinkSet, link: Link) {
  require set.has(link)
  claim any leader: Link { set.is_leader(leader) and leader.pair() == link.pair() }

  prove set.by_pair.get(link.pair()) is some(sources)
    and sources.has(set.serials[link])
    and sources.oldest() is some(oldest)
    and set.by_serial.get(oldest) is some(leader)
    and set.is_leader(leader)
}

spec fn is_first_of_pair(by_serial: Map<Serial, Link>, serial: Serial, link: Link) -> Bool {
  every other_serial, other in by_serial { other.pair() != link.pair() or serial <= other_serial }
}

spec fn is_listed(by_end: Map<Identifier, Set<Serial>>, end: Identifier, serial: Serial) -> Bool {
  by_end.get(end) is some(serials) and serials.has(serial)
}
