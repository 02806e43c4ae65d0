// The calls that change many links in one step, and report what changed.

part of crosswalk

// A feed for `source` has a link from some other source.
pub data WrongSource { link: Link, source: Text }

pub WrongSource is Shown {
  fn text(self) -> Text {
    claim never panics

    "can't reload {@source} with {@link}, which is from another source"
  }
}

// A reload would withdraw more links than its caller allowed, so its feed may have been cut off.
pub data TooManyWithdrawals { count: Size, limit: Size }

pub TooManyWithdrawals is Shown {
  fn text(self) -> Text {
    claim never panics

    "the reload would withdraw {@count} of the source's links, but the limit is {@limit}"
  }
}

// Withdraws some links, retries the held links that remain, oldest first, and then asserts others
// in order. A link that's in both lists is asserted anew. It fails on the first link to withdraw
// that the table doesn't have, or else on the first link to assert that has an empty value.
pub fn Crosswalk.revise(edit self, withdrawals: [Link], assertions: [Link]) -> Report
    fails UnknownLink | EmptyValue {
  spec before = old self
  spec is_unknown = any link in withdrawals { not before.has(link) }
  spec blank = assertions.first_where(link => link.has_empty_value())

  claim never panics except [next_number]
  claim fails == (is_unknown or blank is not none)
  claim if fails UnknownLink(unknown) {
    unknown.link == withdrawals.first_where(link => not before.has(link))
  }

  claim if fails EmptyValue(empty) { not is_unknown and empty.link == blank }
  claim if fails { identical(self, before) }
  claim if succeeds { @is_revision_of(before, withdrawals, assertions) }
  claim if succeeds { is_report_of(result, before, self) }

  if withdrawals.first_where(link => not @has(link)) is some(link) { fail UnknownLink { link } }
  refuse_empty_values(assertions)
  @revise_and_report(withdrawals, assertions)
}

// Makes a source's links those of its whole feed, by a revision that withdraws the ones that the
// feed lacks and asserts the feed. It fails on the first link from another source, or else on the
// first with an empty value, or else if it would withdraw more links than `limit`, counting both
// accepted and held ones.
pub fn Crosswalk.reload(edit self, source: Str, feed: [Link], limit: Size? = none) -> Report
    fails WrongSource | EmptyValue | TooManyWithdrawals {
  spec before = old self
  spec foreign = feed.first_where(link => link.source != source)
  spec blank = feed.first_where(link => link.has_empty_value())
  spec lacking = before.links_from(source).filter(link => not feed.has(link))

  claim never panics except [next_number]
  claim fails
    == (foreign is not none or blank is not none or (limit is some(most) and lacking.size > most))
  claim if fails WrongSource(wrong) { wrong.link == foreign and wrong.source == source }
  claim if fails EmptyValue(empty) { foreign is none and empty.link == blank }
  claim if fails TooManyWithdrawals(excess) {
    foreign is none and blank is none and excess.count == lacking.size and excess.limit == limit
  }

  claim if fails { identical(self, before) }
  claim if succeeds { @is_revision_of(before, lacking, feed) }
  claim if succeeds { is_report_of(result, before, self) }

  // The source's links are exactly the feed, and no other source's link is dropped or pushed out.
  claim if succeeds {
    every link: Link {
      if link.source == source {
        @has(link) == feed.has(link)
      } else {
        @has(link) == before.has(link) and (@is_accepted(link) or not before.is_accepted(link))
      }
    }
  }

  // A feed that the source has already, in any order, changes nothing.
  claim if every link: Link {
    feed.has(link) == (before.has(link) and link.source == source)
  } {
    succeeds and @is_part_of(before) and before.is_part_of(self)
  }

  if feed.first_where(link => link.source != source) is some(link) {
    fail WrongSource { link, source }
  }

  refuse_empty_values(feed)
  staying = Set.of(feed)
  withdrawals = @links_from(source).filter(link => not staying.has(link))
  if limit is some(most) and withdrawals.size > most {
    fail TooManyWithdrawals { count: withdrawals.size, limit: most }
  }

  report = @revise_and_report(withdrawals, feed)
  proof nothing_new_changes_nothing(before, self, withdrawals, feed)
  report
}

// Lets other sources' held links in ahead of this source's links, by a revision that withdraws all
// of those and asserts them again. It has no effect on how later calls treat the source.
pub fn Crosswalk.give_way(edit self, source: Str) -> Report {
  spec before = old self

  claim never panics except [next_number]
  claim @is_revision_of(before, before.links_from(source), before.links_from(source))
  claim is_report_of(result, before, self)

  // No link is dropped, and only this source's can be pushed out.
  claim every link: Link {
    @has(link) == before.has(link)
      and (@is_accepted(link) or not before.is_accepted(link) or link.source == source)
  }

  given = @links_from(source)
  @revise_and_report(given, given)
}

fn refuse_empty_values(assertions: [Link]) fails EmptyValue {
  if assertions.first_where(link => link.has_empty_value()) is some(link) {
    fail EmptyValue { link }
  }
}

// Makes a revision that its caller has checked. Only the links that it names or releases can
// change, so the report compares just those.
fn Crosswalk.revise_and_report(edit self, withdrawals: [Link], assertions: [Link]) -> Report {
  spec before = old self

  proved require every link in assertions { not link.has_empty_value() }
  claim @is_revision_of(before, withdrawals, assertions)
  claim is_report_of(result, before, self)

  // Held links are looked up only for the rows where a pair loses its last source.
  claim before LinkSet.touching(_, ends) {
    every end in ends { (old @accepted).may_split(end, withdrawals) }
  }

  were_accepted = @accepted.links.among(withdrawals)
  were_not_accepted = @accepted.links.missing(assertions)
  were_not_held = @held.missing(assertions)

  var copies = RowCopies.new(@accepted.partition)
  released = @withdraw_all(withdrawals, edit copies)
  spec midway = self
  @assert_all(assertions, edit copies)
  proof steps_make_a_revision(before, midway, self, withdrawals, assertions)
  proof no_link_is_in_both_lists(before)
  proof no_link_is_in_both_lists(self)

  lost = @accepted.links.missing(were_accepted)
  proof missing_links_keep_their_order(before.accepted.links, @accepted.links, were_accepted)
  @report_since(proof_only(before), lost, released + were_not_accepted, were_not_held, copies)
}

// Returns the held links that get in once all the withdrawals have gone.
fn Crosswalk.withdraw_all(edit self, withdrawals: [Link], edit copies: RowCopies) -> List<Link> {
  spec before = old self

  proved require copies.covers(@accepted.partition)
  claim copies.keeps_up(old copies, @accepted.partition)
  claim @is_revision_of(before, withdrawals, [])
  claim every link: Link {
    @is_accepted(link)
        == ((before.is_accepted(link) and not withdrawals.has(link)) or result.has(link))
      and @is_held(link)
        == (before.is_held(link) and not withdrawals.has(link) and not result.has(link))
  }

  claim every link in result { before.is_held(link) and not withdrawals.has(link) }
  claim before LinkSet.touching(_, ends) {
    every end in ends { (old @accepted).may_split(end, withdrawals) }
  }

  leaving = withdrawals.filter(link => @is_accepted(link))
  for at, link in withdrawals {
    invariant every other: Link {
      @held.has(other) == (before.is_held(other) and not withdrawals[..at].has(other))
    }

    invariant keeps_order(before.held, @held)

    @held.remove(link)
  }

  spec midway = self
  released = @remove_and_retry(leaving, edit copies)
  proof held_links_can_go_first(before, midway, self, withdrawals, leaving)
  released
}

// Unlike `assert_link`, this explains nothing, since a later link may change a refusal.
fn Crosswalk.assert_all(edit self, assertions: [Link], edit copies: RowCopies) {
  spec before = old self

  proved require copies.covers(@accepted.partition)
  proved require every link in assertions { not link.has_empty_value() }
  claim copies.keeps_up(old copies, @accepted.partition)
  claim @is_revision_of(before, [], assertions)
  claim every link: Link {
    @has(link) == (before.has(link) or assertions.has(link))
      and (@is_accepted(link) or not before.is_accepted(link))
      and (@is_held(link) or not before.is_held(link))
  }

  prove every waiting: Link {
    if @is_held(waiting) { before.is_outranked(waiting, @accepted, [], assertions) }
  } by {
    higher_ranks_block(before, waiting, @accepted, [], assertions)
  }

  for at, link in assertions {
    invariant every other: Link {
      (@accepted.links.has(other) or @held.has(other))
          == (before.has(other) or assertions[..at].has(other))
        and (@accepted.links.has(other) or not before.is_accepted(other))
        and (@held.has(other) or not before.is_held(other))
    }

    invariant before.ranks_in_order(@accepted.links, [], assertions)
    invariant copies.keeps_up(old copies, @accepted.partition)
    invariant before.ranks_in_order(@held, [], assertions)
    invariant every waiting: Link {
      if @held.has(waiting) {
        @accepted.partition.would_clash(waiting.first, waiting.second)
          and before.is_outranked(waiting, @accepted, [], assertions)
      }
    }

    if @has(link) { continue }
    prove every other: Link {
      if @has(other) { before.outranks(other, link, [], assertions) }
    }

    if @accepted.blocks(link) {
      proof higher_ranks_block(before, link, @accepted, [], assertions)
      @held.add(link)
    } else {
      copy_rows_and_add(edit @accepted, link, edit copies)
    }
  }
}

// A revision changes rows only through this and `copy_rows_and_add`, so its report misses none.
fn copy_rows_and_remove(
  edit accepted: Assembly,
  leaving: [Link],
  edit copies: RowCopies,
) -> List<Identifier> {
  proved require copies.covers(accepted.partition)
  claim copies.keeps_up(old copies, accepted.partition)
  claim every other: Link {
    accepted.links.has(other) == (not leaving.has(other) and (old accepted).links.has(other))
  }

  claim only_splits((old accepted).partition, accepted.partition, result)
  claim every member in result { (old accepted).may_split(member, leaving) }
  claim keeps_order((old accepted).links, accepted.links)

  for at, link in leaving {
    invariant copies.keeps_up(old copies, accepted.partition)
    invariant every done in leaving[..at] { copies.has(done.first) or not copies.is_wanted }

    copies.add(link.first, accepted.partition)
  }

  accepted.remove(leaving)
}

fn copy_rows_and_add(edit accepted: Assembly, link: Link, edit copies: RowCopies) {
  proved require not accepted.links.has(link)
  proved require not accepted.partition.would_clash(link.first, link.second)
  proved require copies.covers(accepted.partition)
  claim copies.keeps_up(old copies, accepted.partition)
  claim every other: Link {
    accepted.links.has(other) == (other == link or (old accepted).links.has(other))
  }

  claim is_joined((old accepted).partition, accepted.partition, link.first, link.second)
  claim keeps_order((old accepted).links, accepted.links)
  claim accepted.links.is_newest(link)

  copies.add(link.first, accepted.partition)
  copies.add(link.second, accepted.partition)
  accepted.add(link)
}
