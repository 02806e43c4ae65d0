// Lets held links in, oldest first, once a withdrawal or a merge may have cleared their way.

part of crosswalk

// Removes some accepted links, and then retries the held links that they may have blocked. Returns
// those that get in. Every call that withdraws an accepted link does it here.
fn Crosswalk.remove_and_retry(edit self, leaving: [Link], edit copies: RowCopies) -> List<Link> {
  spec before = old self

  proved require every link in leaving { @is_accepted(link) }
  proved require copies.covers(@accepted.partition)
  claim copies.keeps_up(old copies, @accepted.partition)
  claim @is_revision_of(before, leaving, [])
  claim every link: Link {
    @is_accepted(link) == ((before.is_accepted(link) and not leaving.has(link)) or result.has(link))
      and @is_held(link) == (before.is_held(link) and not result.has(link))
  }

  claim every link in result { before.is_held(link) and not leaving.has(link) }
  claim keeps_order(before.held, @held) and keeps_order(before.accepted.links, @accepted.links)
  claim before.held.is_oldest_first(result) and @accepted.links.ends_with(result)
  claim before LinkSet.touching(_, ends) {
    every end in ends { (old @accepted).may_split(end, leaving) }
  }

  proof no_link_is_in_both_lists(before)
  members = copy_rows_and_remove(edit @accepted, leaving, edit copies)
  candidates = @held.touching(members)

  // Only these rows can have come apart, so a held link with no end in them is still blocked.
  spec remaining = @accepted
  prove every waiting: Link {
    if @held.has(waiting) and not candidates.has(waiting) {
      remaining.partition.would_clash(waiting.first, waiting.second)
        and before.is_outranked(waiting, remaining, leaving, [])
    }
  } by {
    prove remaining.partition.would_clash(waiting.first, waiting.second)
    higher_ranks_block(before, waiting, remaining, leaving, [])
  }

  var released = List<Link>()
  for at, candidate in candidates {
    invariant every link: Link {
      @accepted.links.has(link)
          == ((before.is_accepted(link) and not leaving.has(link)) or released.has(link))
        and @held.has(link) == (before.is_held(link) and not released.has(link))
    }

    invariant keeps_order(before.held, @held)
    invariant keeps_order(before.accepted.links, @accepted.links)
    invariant before.held.is_oldest_first(released)
    invariant @accepted.links.ends_with(released)
    invariant copies.keeps_up(old copies, @accepted.partition)
    invariant every link in released { candidates[..at].has(link) }
    invariant every waiting: Link {
      if @held.has(waiting) and not candidates[at..].has(waiting) {
        @accepted.partition.would_clash(waiting.first, waiting.second)
          and before.is_outranked(waiting, @accepted, leaving, [])
      }
    }

    prove before.is_held(candidate)
      and not before.is_accepted(candidate)
      and not leaving.has(candidate)
    prove every link in released {
      before.held.is_older(link, candidate) and not leaving.has(link)
    }

    prove not @accepted.links.has(candidate)
    if @accepted.blocks(candidate) {
      // The links that are accepted so far all outrank it.
      proof higher_ranks_block(before, candidate, @accepted, leaving, [])
      continue
    }

    @held.remove(candidate)
    spec so_far = @accepted.links
    copy_rows_and_add(edit @accepted, candidate, edit copies)
    proof adding_extends_the_end(so_far, @accepted.links, released, candidate)
    released.push(candidate)
  }

  proof released_links_rank_in_order(before, @accepted.links, released, leaving)
  proof kept_links_rank_in_order(before, @held, leaving)
  released
}

// Lets in some held links that have both ends in one row, oldest first, which changes no row.
// Returns those that weren't accepted already.
//
// A merge has this loop to itself because it retries nothing. None of these links can be blocked or
// block another, so there's no contest to rank and no row to copy. It also starts from lists that
// don't make a valid table, since the merge may have made a held link the same as an accepted one.
fn release_within_row(edit accepted: Assembly, edit held: LinkSet, within: [Link]) -> List<Link> {
  spec partition = (old accepted).partition

  proved require every link in within { accepted.partition.is_together(link.first, link.second) }
  claim every one: Identifier, other: Identifier {
    accepted.partition.is_together(one, other) == partition.is_together(one, other)
  }

  claim every link: Link {
    held.has(link) == ((old held).has(link) and not within.has(link))
  }

  claim are_released(result, (old accepted).links, old held, accepted.links, held)

  unblocked = held.among(within)
  var released = List<Link>()
  for at, link in unblocked {
    invariant every one: Identifier, other: Identifier {
      accepted.partition.is_together(one, other) == partition.is_together(one, other)
    }

    invariant every other: Link {
      held.has(other) == ((old held).has(other) and not unblocked[..at].has(other))
        and accepted.links.has(other)
          == ((old accepted).links.has(other) or unblocked[..at].has(other))
        and released.has(other)
          == (unblocked[..at].has(other) and not (old accepted).links.has(other))
    }

    invariant keeps_order(old held, held) and keeps_order((old accepted).links, accepted.links)
    invariant accepted.links.ends_with(released) and (old held).is_oldest_first(released)

    held.remove(link)
    if accepted.links.has(link) { continue }
    prove partition.is_together(link.first, link.second)
    spec so_far = accepted.links
    accepted.add(link)
    proof adding_extends_the_end(so_far, accepted.links, released, link)
    released.push(link)
  }

  released
}
