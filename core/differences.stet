// What it means for the lists that both kinds of report have to be right, and why comparing the two
// tails is enough.
part of reports

pub spec fn Changes.of(report: Report) -> Changes {
  Changes {
    regrouped: report.regrouped,
    created: report.created,
    altered: report.altered,
    dissolved: report.dissolved,
  }
}

pub spec fn Changes.of_batch(report: BatchReport) -> Changes {
  Changes {
    regrouped: report.regrouped,
    created: report.created,
    altered: report.altered,
    dissolved: report.dissolved,
  }
}

// They name every event and episode that differs between the timelines, and nothing else.
pub spec fn Changes.are_between(self, before: Timeline, after: Timeline) -> Bool {
  @has_regrouped(before, after) and every id: Text {
    @accounts_for(id, episode_named(before, id), episode_named(after, id))
  }
}

// It names each event that's placed differently, with both placements, and no other. They're in
// time order, so none is named twice.
pub spec fn Changes.has_regrouped(self, before: Timeline, after: Timeline) -> Bool {
  (every change: Change {
    @regrouped.has(change)
      == (change.before != change.after
        and change.before == placement_named(before, change.after.event)
        and change.after == placement_named(after, change.after.event))
  }) and are_in_time_order(after, @regrouped.map(change => change.after.event))
}

// It names the episode once, in the right list, if that's new, altered or gone, and otherwise not
// at all.
pub spec fn Changes.accounts_for(self, id: Text, was: Episode?, now: Episode?) -> Bool {
  @created.count_of(id) == Int(was is none and now is not none)
    and @altered.count_of(id) == Int(was is not none and now is not none and was != now)
    and @dissolved.count_of(id) == Int(was is not none and now is none)
}

pub spec fn are_in_time_order(timeline: Timeline, ids: [Text]) -> Bool {
  every j in 0..ids.size {
    every i in 0..j { comes_first(timeline, ids[i], ids[j]) }
  }
}

pub spec fn comes_first(timeline: Timeline, a: Text, b: Text) -> Bool {
  any j in 0..timeline.entries.size {
    timeline.entries[j].event.id == b and any i in 0..j { timeline.entries[i].event.id == a }
  }
}

pub spec fn agree_before(before: Timeline, after: Timeline, start: Int) -> Bool {
  0 <= start <= min(before.entries.size, after.entries.size)
    and identical(before.rules, after.rules)
    and before.has_distinct_ids()
    and after.has_distinct_ids()
    and identical(before.entries[..start], after.entries[..start])
}

pub spec fn Tail.has_placements_of(self, timeline: Timeline, start: Int) -> Bool {
  @placements.size == timeline.entries.size - start
    and every n in 0..@placements.size { @placements[n] == placement_at(timeline, start + n) }
}

pub spec fn Tail.has_event(self, id: Text) -> Bool {
  any placement in @placements { placement.event == id }
}

pub spec fn Tail.has_distinct_events(self) -> Bool {
  every n in 0..@placements.size {
    every m in 0..n { @placements[m].event != @placements[n].event }
  }
}

pub spec fn Tail.has_in_order(self, ids: [Text]) -> Bool {
  every j in 0..ids.size {
    every i in 0..j { @comes_first(ids[i], ids[j]) }
  }
}

pub spec fn Tail.comes_first(self, a: Text, b: Text) -> Bool {
  opaque

  any n in 0..@placements.size {
    @placements[n].event == b and any m in 0..n { @placements[m].event == a }
  }
}

pub spec fn Tail.position_of(self, id: Text) -> Size? {
  @placements.find_where(placement => placement.event == id)
}

// It has one new event, and then those of the other tail, in the same order.
pub spec fn Tail.has_one_more_than(self, other: Tail) -> Bool {
  @has_distinct_events()
    and @placements.size == other.placements.size + 1
    and every n, placement in other.placements { placement.event == @placements[n + 1].event }
}

// What the entries from `start` on have of the episode with this id, if they touch it.
pub spec fn part_named(timeline: Timeline, start: Int, id: Str) -> Episode? {
  first = try timeline.entries.find_where(entry => entry.event.id == id)
  if not is_touched(timeline, first, start, timeline.entries.size) { return none }
  episode_within(timeline, first, start, timeline.entries.size)
}

pub spec fn Tail.has_episodes_of(self, timeline: Timeline, start: Int) -> Bool {
  every id: Text { @episodes.get(id) == part_named(timeline, start, id) }
}

// Like `are_between`, but of the two tails.
pub spec fn Changes.are_between_tails(self, before: Tail, after: Tail) -> Bool {
  (every change: Change {
    @regrouped.has(change)
      == (change.before != change.after
        and change.before.event == change.after.event
        and before.placements.has(change.before)
        and after.placements.has(change.after))
  })
    and after.has_in_order(@regrouped.map(change => change.after.event))
    and every id: Text {
      @accounts_for_part(id, before.episodes.get(id), after.episodes.get(id))
    }
}

// Like `accounts_for`, but of what the two tails have of an episode.
pub spec fn Changes.accounts_for_part(self, id: Text, was: Episode?, now: Episode?) -> Bool {
  is_new = was is none and now is some(part) and part.events.first() == part.id
  is_gone = now is none and was is some(part) and part.events.first() == part.id
  @created.count_of(id) == Int(is_new)
    and @altered.count_of(id) == Int(was != now and not is_new and not is_gone)
    and @dissolved.count_of(id) == Int(is_gone)
}

// Timelines that agree before `start` differ just as their tails do.
pub proof fn only_the_tails_change(
  before: Timeline,
  after: Timeline,
  start: Size,
  was: Tail,
  now: Tail,
  changes: Changes,
) {
  require agree_before(before, after, start)
  require was.has_placements_of(before, start), now.has_placements_of(after, start)
  require was.has_episodes_of(before, start), now.has_episodes_of(after, start)
  require if was.has_distinct_events() and now.has_distinct_events() {
    changes.are_between_tails(was, now)
  }

  claim changes.are_between(before, after)

  tail_follows_timeline(before, start, was)
  tail_follows_timeline(after, start, now)
  the_rest_is_placed_alike(before, after, start, was, now)
  prove changes.has_regrouped(before, after)
  prove every id: Text {
    changes.accounts_for(id, episode_named(before, id), episode_named(after, id))
  } by {
    only_the_tail_alters(before, after, start, changes, id)
  }
}

proof fn tail_follows_timeline(timeline: Timeline, start: Size, tail: Tail) {
  require start <= timeline.entries.size,
    timeline.has_distinct_ids(),
    tail.has_placements_of(timeline, start)
  claim tail.has_distinct_events()
  claim every id: Text {
    tail.has_event(id)
      == (timeline.entries.find_where(entry => entry.event.id == id) is some(i) and i >= start)
  }

  claim every placement: Placement {
    tail.placements.has(placement)
      == (tail.has_event(placement.event)
        and placement == placement_named(timeline, placement.event))
  }

  claim every n in 0..tail.placements.size {
    every m in 0..n {
      comes_first(timeline, tail.placements[m].event, tail.placements[n].event)
    }
  }
}

// An event that either timeline has before its tail is in neither tail, and is placed as it was.
proof fn the_rest_is_placed_alike(
  before: Timeline,
  after: Timeline,
  start: Size,
  was: Tail,
  now: Tail,
) {
  require agree_before(before, after, start)
  require was.has_placements_of(before, start), now.has_placements_of(after, start)
  claim every id: Text {
    if (not was.has_event(id) and placement_named(before, id) is not none)
        or (not now.has_event(id) and placement_named(after, id) is not none) {
      placement_named(before, id) == placement_named(after, id)
        and not was.has_event(id)
        and not now.has_event(id)
    }
  }

  tail_follows_timeline(before, start, was)
  tail_follows_timeline(after, start, now)
}

proof fn only_the_tail_alters(
  before: Timeline,
  after: Timeline,
  start: Size,
  changes: Changes,
  id: Text,
) {
  require agree_before(before, after, start)
  require changes.accounts_for_part(id, part_named(before, start, id), part_named(after, start, id))
  claim changes.accounts_for(id, episode_named(before, id), episode_named(after, id))

  if before.entries[..start].find_where(entry => entry.event.id == id) is some(first) {
    prove before.entries.find_where(entry => entry.event.id == id) == first
    prove after.entries.find_where(entry => entry.event.id == id) == first
    prove episode_within(before, first, 0, start) == episode_within(after, first, 0, start)

    // Each timeline adds its own tail to the same early part of the episode.
    grouping.begun_before(before, first, start)
    grouping.begun_before(after, first, start)
  } else {
    if before.entries.find_where(entry => entry.event.id == id) is some(first) {
      grouping.begun_within(before, first, start)
    }

    if after.entries.find_where(entry => entry.event.id == id) is some(first) {
      grouping.begun_within(after, first, start)
    }
  }
}
