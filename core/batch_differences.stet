// What it means for the lists that only a batch's report has to be right: the events that were
// added, withdrawn and corrected.
part of reports

// Each of those lists has all that it should, and nothing else. They're in time order, so none has
// an event twice.
pub spec fn has_revised(report: BatchReport, before: Timeline, after: Timeline) -> Bool {
  are_only_in(report.added, after, before)
    and are_only_in(report.withdrawn, before, after)
    and (every id: Text { report.corrected.has(id) == is_corrected(before, after, id) })
    and are_in_time_order(after, report.added.map(placement => placement.event))
    and are_in_time_order(before, report.withdrawn.map(placement => placement.event))
    and are_in_time_order(after, report.corrected)
}

// They're the placements of just the events that one timeline has and the other lacks.
pub spec fn are_only_in(placements: [Placement], timeline: Timeline, other: Timeline) -> Bool {
  every placement: Placement {
    placements.has(placement)
      == (placement == placement_named(timeline, placement.event)
        and placement_named(other, placement.event) is none)
  }
}

pub spec fn is_corrected(before: Timeline, after: Timeline, id: Text) -> Bool {
  event_named(before, id) is some(was)
    and event_named(after, id) is some(now)
    and (was.at, was.sequence, was.kind, was.attributes)
      != (now.at, now.sequence, now.kind, now.attributes)
}

pub spec fn event_named(timeline: Timeline, id: Str) -> Event? {
  timeline.entries[try timeline.entries.find_where(entry => entry.event.id == id)].event
}

// Like `has_revised`, but of the two tails.
pub spec fn has_revised_in_tails(
  report: BatchReport,
  before: Tail,
  after: Tail,
  corrected: Set<Text>,
) -> Bool {
  (every placement: Placement {
    report.added.has(placement)
      == (after.placements.has(placement) and not before.has_event(placement.event))
  })
    and (every placement: Placement {
      report.withdrawn.has(placement)
        == (before.placements.has(placement) and not after.has_event(placement.event))
    })
    and (every id: Text {
      report.corrected.has(id) == (corrected.has(id) and after.has_event(id))
    })
    and after.has_in_order(report.added.map(placement => placement.event))
    and before.has_in_order(report.withdrawn.map(placement => placement.event))
    and after.has_in_order(report.corrected)
}

pub proof fn only_the_tails_are_revised(
  before: Timeline,
  after: Timeline,
  start: Size,
  was: Tail,
  now: Tail,
  corrected: Set<Text>,
  report: BatchReport,
) {
  require agree_before(before, after, start)
  require was.has_placements_of(before, start), now.has_placements_of(after, start)
  require every id: Text { corrected.has(id) == is_corrected(before, after, id) }
  require if was.has_distinct_events() and now.has_distinct_events() {
    has_revised_in_tails(report, was, now, corrected)
  }

  claim has_revised(report, before, after)

  tail_follows_timeline(before, start, was)
  tail_follows_timeline(after, start, now)
  the_rest_is_placed_alike(before, after, start, was, now)
}
