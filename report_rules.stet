// What a report should say, for the claims of revisions and renames. None of this is built.

part of crosswalk

// Whether a report has just what differs between two tables, with each list in its order.
internal spec fn is_report_of(report: Report, before: Crosswalk, after: Crosswalk) -> Bool {
  after.alone_accepts(report.gained, before)
    and before.alone_accepts(report.lost, after)
    and are_only_in(report.old_rows, before.accepted.partition, after.accepted.partition)
    and are_only_in(report.new_rows, after.accepted.partition, before.accepted.partition)
    and after.are_current_refusals(report.newly_held)
    and every link: Link {
      (any refusal in report.newly_held { refusal.link == link })
        == (after.is_held(link) and not before.is_held(link))
    }
}

// Whether these are the links that this table accepts and `other` doesn't, in this table's order.
spec fn Crosswalk.alone_accepts(self, listed: [Link], other: Crosswalk) -> Bool {
  @accepted.links.is_oldest_first(listed) and every link: Link {
    listed.has(link) == (@is_accepted(link) and not other.is_accepted(link))
  }
}

// Whether each of these says what blocks its link now, and the oldest held link is first.
spec fn Crosswalk.are_current_refusals(self, listed: [Refusal]) -> Bool {
  opaque

  every later, refusal in listed {
    refusal.explains(refusal.link, @accepted)
      and every earlier in 0..later { @held.is_older(listed[earlier].link, refusal.link) }
  }
}
