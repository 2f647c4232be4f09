// What it means for a batch's report to be right, and why comparing the two tails is enough.
part of reports

// Each list of events has all that it should, and nothing else. They're in time order, so none has
// an event twice.
pub spec fn BatchReport.has_events_between(self, before: Timeline, after: Timeline) -> Bool {
  are_only_in(@added, after, before)
    and are_only_in(@withdrawn, before, after)
    and (every id: Text { @corrected.has(id) == is_corrected(before, after, id) })
    and (every change: Change {
      @regrouped.has(change)
        == (change.before != change.after
          and change.before == placement_named(before, change.after.event)
          and change.after == placement_named(after, change.after.event))
    })
    and are_in_time_order(after, @added.map(placement => placement.event))
    and are_in_time_order(before, @withdrawn.map(placement => placement.event))
    and are_in_time_order(after, @corrected)
    and are_in_time_order(after, @regrouped.map(change => change.after.event))
}

pub spec fn BatchReport.episodes(self) -> EpisodeChanges {
  EpisodeChanges { created: @created, altered: @altered, dissolved: @dissolved }
}

// They're the placements of just the events that one timeline has and the other lacks.
pub spec fn are_only_in(placements: [Placement], line: Timeline, other: Timeline) -> Bool {
  every placement: Placement {
    placements.has(placement)
      == (placement == placement_named(line, placement.event)
        and placement_named(other, placement.event) is none)
  }
}

pub spec fn is_corrected(before: Timeline, after: Timeline, id: Text) -> Bool {
  event_named(before, id) is some(was)
    and event_named(after, id) is some(now)
    and (was.at, was.sequence, was.kind, was.attributes)
      != (now.at, now.sequence, now.kind, now.attributes)
}

pub spec fn event_named(line: Timeline, id: Str) -> Event? {
  line.entries[try line.entries.find_where(entry => entry.event.id == id)].event
}

pub spec fn are_in_time_order(line: Timeline, ids: [Text]) -> Bool {
  every j in 0..ids.size {
    every i in 0..j { comes_first(line, ids[i], ids[j]) }
  }
}

// Like `has_events_between`, but of the two tails.
pub spec fn compares_tails(
  report: BatchReport,
  before: Tail,
  after: Tail,
  corrected: Set<Text>,
) -> Bool {
  (every placement: Placement {
    report.added.has(placement)
      == (after.placements.has(placement) and not before.has_event(placement.event))
  })
    and (every placement: Placement {
      report.withdrawn.has(placement)
        == (before.placements.has(placement) and not after.has_event(placement.event))
    })
    and (every id: Text {
      report.corrected.has(id) == (corrected.has(id) and after.has_event(id))
    })
    and (every change: Change {
      report.regrouped.has(change)
        == (change.before != change.after
          and change.before.event == change.after.event
          and before.placements.has(change.before)
          and after.placements.has(change.after))
    })
    and after.has_in_order(report.added.map(placement => placement.event))
    and before.has_in_order(report.withdrawn.map(placement => placement.event))
    and after.has_in_order(report.corrected)
    and after.has_in_order(report.regrouped.map(change => change.after.event))
}

pub spec fn Tail.has_event(self, id: Text) -> Bool {
  any placement in @placements { placement.event == id }
}

pub spec fn Tail.has_distinct_events(self) -> Bool {
  every n in 0..@placements.size {
    every m in 0..n { @placements[m].event != @placements[n].event }
  }
}

pub spec fn Tail.has_in_order(self, ids: [Text]) -> Bool {
  every j in 0..ids.size {
    every i in 0..j { @comes_first(ids[i], ids[j]) }
  }
}

pub spec fn Tail.comes_first(self, a: Text, b: Text) -> Bool {
  opaque

  any n in 0..@placements.size {
    @placements[n].event == b and any m in 0..n { @placements[m].event == a }
  }
}

pub proof fn only_the_tails_differ(
  before: Timeline,
  after: Timeline,
  start: Size,
  was: Tail,
  now: Tail,
  corrected: Set<Text>,
  report: BatchReport,
) {
  require agree_before(before, after, start)
  require was.has_placements_of(before, start), now.has_placements_of(after, start)
  require every id: Text { corrected.has(id) == is_corrected(before, after, id) }
  require if was.has_distinct_events() and now.has_distinct_events() {
    compares_tails(report, was, now, corrected)
  }

  claim report.has_events_between(before, after)

  tail_follows_timeline(before, start, was)
  tail_follows_timeline(after, start, now)
  prove every i in 0..start { placement_at(before, i) == placement_at(after, i) }
  prove every id: Text {
    if (not was.has_event(id) and placement_named(before, id) is not none)
        or (not now.has_event(id) and placement_named(after, id) is not none) {
      placement_named(before, id) == placement_named(after, id)
        and not was.has_event(id)
        and not now.has_event(id)
    }
  }
}

proof fn tail_follows_timeline(line: Timeline, start: Size, tail: Tail) {
  require start <= line.entries.size, line.has_distinct_ids(), tail.has_placements_of(line, start)
  claim tail.has_distinct_events()
  claim every id: Text {
    tail.has_event(id)
      == (line.entries.find_where(entry => entry.event.id == id) is some(i) and i >= start)
  }

  claim every placement: Placement {
    tail.placements.has(placement)
      == (tail.has_event(placement.event) and placement == placement_named(line, placement.event))
  }

  claim every n in 0..tail.placements.size {
    every m in 0..n {
      comes_first(line, tail.placements[m].event, tail.placements[n].event)
    }
  }
}
