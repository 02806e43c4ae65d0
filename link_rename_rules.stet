// What a rename should do to a set of links, for its claims, and why it does. None of this is
// built.

part of link_set

// Whether `after` has just the links of `before`, each under its new name.
pub spec fn are_renamed(before: LinkSet, after: LinkSet, from: Identifier, to: Identifier) -> Bool {
  every link: Link { after.has(link) == before.has_origin_of(link, from, to) }
}

// Whether one of the links here is `link` once it's renamed.
pub spec fn LinkSet.has_origin_of(self, link: Link, from: Identifier, to: Identifier) -> Bool {
  any origin: Link { @has(origin) and origin.renamed(from, to) == link }
}

// Whether each link of `after` is as old as the oldest one that was renamed to it.
pub spec fn keeps_ages(before: LinkSet, after: LinkSet, from: Identifier, to: Identifier) -> Bool {
  every one: Link, link: Link {
    if before.has(one) and after.has(link) and after.has(one.renamed(from, to)) {
      after.is_older(one.renamed(from, to), link) or any origin: Link {
        before.has(origin) and origin.renamed(from, to) == link and not before.is_older(one, origin)
      }
    }
  }
}

proof fn oldest_serials_keep_ages(
  before: LinkSet,
  after: LinkSet,
  from: Identifier,
  to: Identifier,
) {
  require every link, serial in after.serials {
    before.by_serial.get(serial) is some(origin) and origin.renamed(from, to) == link
  }

  require every origin, serial in before.serials {
    after.serials.get(origin.renamed(from, to)) is some(kept) and kept <= serial
  }

  claim are_renamed(before, after, from, to)
  claim keeps_ages(before, after, from, to)
}
