// The words that claims use for the order of a set's links, and the lemmas about that order. None
// of this is built.

part of link_set

// Whether both links are here, and `one` was added before `other`.
pub spec fn LinkSet.is_older(self, one: Link, other: Link) -> Bool {
  @serials.get(one) is some(earlier) and @serials.get(other) is some(later) and earlier < later
}

pub spec fn LinkSet.is_newest(self, link: Link) -> Bool {
  every other: Link {
    if @has(other) and other != link { @is_older(other, link) }
  }
}

pub spec fn LinkSet.is_oldest_first(self, links: [Link]) -> Bool {
  every later in 0..links.size {
    every earlier in 0..later { @is_older(links[earlier], links[later]) }
  }
}

// Whether these are the newest links here, oldest first.
pub spec fn LinkSet.ends_with(self, links: [Link]) -> Bool {
  @is_oldest_first(links) and every link in links {
    every other: Link {
      if @has(other) and not links.has(other) { @is_older(other, link) }
    }
  }
}

// Whether the links that are in both sets are in the same order in each.
pub spec fn keeps_order(before: LinkSet, after: LinkSet) -> Bool {
  every one: Link, other: Link {
    if before.is_older(one, other) and after.has(one) and after.has(other) {
      after.is_older(one, other)
    }
  }
}

pub proof fn adding_extends_the_end(before: LinkSet, after: LinkSet, newest: [Link], link: Link) {
  require before.ends_with(newest), keeps_order(before, after), after.is_newest(link)
  require not before.has(link), every other in newest { before.has(other) }
  require every other: Link { after.has(other) == (other == link or before.has(other)) }
  claim after.ends_with(newest + [link])
}

pub proof fn missing_links_keep_their_order(set: LinkSet, other: LinkSet, links: List<Link>) {
  require set.is_oldest_first(links)
  claim set.is_oldest_first(other.missing(links))
}
