// What it means for a report to be right, and why comparing the two tails is enough.
part of reports

// It names each event that's placed differently, with both placements, and no other. They're in
// time order, so none is named twice.
pub spec fn Report.has_regrouped(self, before: Timeline, after: Timeline) -> Bool {
  (every change: Change {
    @regrouped.has(change)
      == (change.before != change.after
        and change.before == placement_named(before, change.before.event)
        and change.after == placement_named(after, change.before.event))
  })
    and every j in 0..@regrouped.size {
      every i in 0..j {
        comes_first(before, @regrouped[i].before.event, @regrouped[j].before.event)
      }
    }
}

pub spec fn Report.episodes(self) -> EpisodeChanges {
  EpisodeChanges { created: @created, altered: @altered, dissolved: @dissolved }
}

// It names the episode once, in the right list, if that's new, altered or gone, and otherwise not
// at all.
pub spec fn EpisodeChanges.accounts_for(self, id: Text, was: Episode?, now: Episode?) -> Bool {
  @created.count_of(id) == Int(was is none and now is not none)
    and @altered.count_of(id) == Int(was is not none and now is not none and was != now)
    and @dissolved.count_of(id) == Int(was is not none and now is none)
}

pub spec fn comes_first(line: Timeline, a: Text, b: Text) -> Bool {
  any j in 0..line.entries.size {
    line.entries[j].event.id == b and any i in 0..j { line.entries[i].event.id == a }
  }
}

pub spec fn agree_before(before: Timeline, after: Timeline, start: Int) -> Bool {
  0 <= start <= min(before.entries.size, after.entries.size)
    and identical(before.rules, after.rules)
    and before.has_distinct_ids()
    and after.has_distinct_ids()
    and identical(before.entries[..start], after.entries[..start])
}

// The timelines have the same entries before `start`, where `after` has one more event.
pub spec fn differ_from(before: Timeline, after: Timeline, start: Int) -> Bool {
  agree_before(before, after, start)
    and after.entries.size == before.entries.size + 1
    and every i in start..before.entries.size {
      before.entries[i].event.id == after.entries[i + 1].event.id
    }
}

pub spec fn Tail.has_placements_of(self, line: Timeline, start: Int) -> Bool {
  @placements.size == line.entries.size - start
    and every n in 0..@placements.size { @placements[n] == placement_at(line, start + n) }
}

pub spec fn Report.has_changes_between(self, before: [Placement], after: [Placement]) -> Bool {
  after.size == before.size + 1
    and (every change: Change {
      @regrouped.has(change)
        == (change.before != change.after and any n in 0..before.size {
          change.before == before[n] and change.after == after[n + 1]
        })
    })
    and every j in 0..@regrouped.size {
      every i in 0..j {
        any n in 0..before.size {
          @regrouped[j].before == before[n] and any m in 0..n { @regrouped[i].before == before[m] }
        }
      }
    }
}

pub proof fn only_the_tail_regroups(
  before: Timeline,
  after: Timeline,
  start: Size,
  was: Tail,
  now: Tail,
  report: Report,
) {
  require differ_from(before, after, start)
  require was.has_placements_of(before, start), now.has_placements_of(after, start)
  require report.has_changes_between(was.placements, now.placements)
  claim report.has_regrouped(before, after)

  prove every i in 0..start { placement_at(before, i) == placement_at(after, i) }
}

// What the entries from `start` on have of the episode with this id, if they touch it.
pub spec fn part_named(line: Timeline, start: Int, id: Str) -> Episode? {
  first = try line.entries.find_where(entry => entry.event.id == id)
  if not is_touched(line, first, start, line.entries.size) { return none }
  episode_within(line, first, start, line.entries.size)
}

pub spec fn Tail.has_episodes_of(self, line: Timeline, start: Int) -> Bool {
  every id: Text { @episodes.get(id) == part_named(line, start, id) }
}

// Like `accounts_for`, but of what the two tails have of an episode.
pub spec fn EpisodeChanges.accounts_for_part(self, id: Text, was: Episode?, now: Episode?) -> Bool {
  is_new = was is none and now is some(part) and part.events.first() == part.id
  is_gone = now is none and was is some(part) and part.events.first() == part.id
  @created.count_of(id) == Int(is_new)
    and @altered.count_of(id) == Int(was != now and not is_new and not is_gone)
    and @dissolved.count_of(id) == Int(is_gone)
}

pub proof fn only_the_tail_alters(
  before: Timeline,
  after: Timeline,
  start: Size,
  changes: EpisodeChanges,
  id: Text,
) {
  require agree_before(before, after, start)
  require changes.accounts_for_part(id, part_named(before, start, id), part_named(after, start, id))
  claim changes.accounts_for(id, episode_named(before, id), episode_named(after, id))

  if before.entries[..start].find_where(entry => entry.event.id == id) is some(first) {
    prove before.entries.find_where(entry => entry.event.id == id) == first
    prove after.entries.find_where(entry => entry.event.id == id) == first
    prove episode_within(before, first, 0, start) == episode_within(after, first, 0, start)

    // Each timeline adds its own tail to the same early part of the episode.
    grouping.begun_before(before, first, start)
    grouping.begun_before(after, first, start)
  } else {
    if before.entries.find_where(entry => entry.event.id == id) is some(first) {
      grouping.begun_within(before, first, start)
    }

    if after.entries.find_where(entry => entry.event.id == id) is some(first) {
      grouping.begun_within(after, first, start)
    }
  }
}
