// What's left of a timeline is grouped as it was, if it has all that its entries depend on.
//
// In the lemmas, `before` is the whole timeline, `after` has just the events that stay, and `was`
// gives the position that each of those had before.
import ./grouping {
  ending_of, episode_at, episode_named, episode_within, ids_in, placement_at, placement_named,
  window_end,
}
import ./timeline {
  Entry, Timeline, fits, is_best, is_head, is_placed, one_step, placed_as_chosen,
  windows_follow_rules,
}

// Whether the entry's rule started an episode by looking at another.
pub spec fn needs_sponsor(entry: Entry) -> Bool {
  entry.choice is some(choice) and choice.head is not none and entry.supersedes is none
}

// Whether the rule that placed the entry at this position fitted the episode with this head.
pub spec fn is_sponsor(timeline: Timeline, head: Size, position: Int) -> Bool {
  entry = timeline.entries.get(position) else return false
  choice = entry.choice else return false
  needs_sponsor(entry)
    and fits(timeline.rules, timeline.entries[..position], choice.rule, head, entry.event)
}

// An entry stays just if the one that it joined or replaced does.
pub spec fn keeps_lineages(timeline: Timeline, stays: [Bool]) -> Bool {
  stays.size == timeline.entries.size and every position, entry in timeline.entries {
    if entry.supersedes is some(head) { stays[head] == stays[position] } else { true }
  }
}

pub spec fn keeps_sponsors(timeline: Timeline, stays: [Bool]) -> Bool {
  stays.size == timeline.entries.size and every position, entry in timeline.entries {
    if stays[position] and needs_sponsor(entry) {
      any head in 0..position { stays[head] and is_sponsor(timeline, head, position) }
    } else {
      true
    }
  }
}

spec fn is_remainder(before: Timeline, after: Timeline, stays: [Bool], was: [Size]) -> Bool {
  identical(before.rules, after.rules)
    and keeps_lineages(before, stays)
    and was.size == after.entries.size
    and (every i in 0..was.size {
      was[i] < stays.size
        and stays[was[i]]
        and identical(before.entries[was[i]].event, after.entries[i].event)
    })
    and (every j in 0..was.size {
      every i in 0..j { was[i] < was[j] }
    })
    and every position in 0..stays.size { not stays[position] or was.has(position) }
}

// Whether an entry is what it was, apart from the positions in it.
spec fn is_unchanged(before: Timeline, after: Timeline, was: [Size], i: Int) -> Bool {
  now = after.entries.get(i) else return false
  position = was.get(i) else return false
  then = before.entries.get(position) else return false
  now.choice?.rule == then.choice?.rule
    and then.supersedes == (if now.supersedes is some(head) { was.get(head) } else { none })
    and was.get(now.standing.first) == then.standing.first
    and now.standing.size == then.standing.size
    and now.standing.open_until == then.standing.open_until
    and now.standing.was_closed == then.standing.was_closed
    and every rule: Size { now.standing.uses_of(rule) == then.standing.uses_of(rule) }
}

spec fn are_unchanged(before: Timeline, after: Timeline, was: [Size], count: Int) -> Bool {
  every i in 0..count { is_unchanged(before, after, was, i) }
}

proof fn heads_agree(
  before: Timeline,
  after: Timeline,
  stays: [Bool],
  was: [Size],
  i: Size,
  head: Size,
) {
  require is_remainder(before, after, stays, was), head < i < was.size
  require are_unchanged(before, after, was, i)
  claim is_head(after.entries[..i], head) == is_head(before.entries[..was[i]], was[head])

  prove every j in 0..i {
    (after.entries[j].supersedes == head) == (before.entries[was[j]].supersedes == was[head])
  }

  prove every position in 0..was[i] {
    if before.entries[position].supersedes == was[head] {
      any j in 0..i { was[j] == position }
    }
  }
}

proof fn fits_agree(
  before: Timeline,
  after: Timeline,
  stays: [Bool],
  was: [Size],
  i: Size,
  head: Size,
  rule: Int,
) {
  require is_remainder(before, after, stays, was), head < i < was.size
  require are_unchanged(before, after, was, i)

  spec event = after.entries[i].event

  claim fits(after.rules, after.entries[..i], rule, head, event)
    == fits(before.rules, before.entries[..was[i]], rule, was[head], event)

  heads_agree(before, after, stays, was, i, head)
}

// The rule that was chosen still fits, and whatever fits now did before, so it's chosen again.
proof fn choices_agree(before: Timeline, after: Timeline, stays: [Bool], was: [Size], i: Size) {
  require is_remainder(before, after, stays, was), keeps_sponsors(before, stays), i < was.size
  require are_unchanged(before, after, was, i)

  spec (now, then) = (after.entries[i], before.entries[was[i]])

  claim now.choice?.rule == then.choice?.rule
  claim then.supersedes == if now.supersedes is some(head) { was.get(head) } else { none }

  spec (rules, event) = (after.rules, now.event)
  spec (past, old_past) = (after.entries[..i], before.entries[..was[i]])
  prove is_placed(rules, past, now) and is_placed(rules, old_past, then)
  prove is_best(rules, past, now.choice, event) and is_best(rules, old_past, then.choice, event)
  placed_as_chosen(after, i)
  placed_as_chosen(before, was[i])

  if now.choice is some(choice) {
    if choice.head is some(head) { fits_agree(before, after, stays, was, i, head, choice.rule) }

    prove then.choice is some(other) and other.rule <= choice.rule
  }

  if then.choice is some(choice) {
    prove every head in 0..i {
      fits(rules, past, choice.rule, head, event)
        == fits(rules, old_past, choice.rule, was[head], event)
    } by {
      fits_agree(before, after, stays, was, i, head, choice.rule)
    }

    if choice.head is none {
      prove fits(rules, past, choice.rule, none, event)
    } else if then.supersedes is some(old_head) {
      prove any head in 0..i {
        was[head] == old_head and fits(rules, past, choice.rule, head, event)
      }
    }

    prove now.choice is some(other) and other.rule <= choice.rule
  }
}

proof fn entries_agree(before: Timeline, after: Timeline, stays: [Bool], was: [Size], count: Size) {
  require is_remainder(before, after, stays, was), keeps_sponsors(before, stays), count <= was.size
  claim are_unchanged(before, after, was, count)
  decreases count

  if count > 0 {
    spec i = count - 1
    entries_agree(before, after, stays, was, i)
    choices_agree(before, after, stays, was, i)
    standings_agree(before, after, stays, was, i)
  }
}

proof fn standings_agree(before: Timeline, after: Timeline, stays: [Bool], was: [Size], i: Size) {
  require is_remainder(before, after, stays, was),
    i < was.size,
    are_unchanged(before, after, was, i)

  spec (now, then) = (after.entries[i], before.entries[was[i]])

  require now.choice?.rule == then.choice?.rule
  require then.supersedes == if now.supersedes is some(head) { was.get(head) } else { none }

  claim is_unchanged(before, after, was, i)

  one_step(after, i)
  one_step(before, was[i])
  windows_follow_rules(after, i)
  windows_follow_rules(before, was[i])
}

proof fn placements_agree(before: Timeline, after: Timeline, stays: [Bool], was: [Size], i: Size) {
  require is_remainder(before, after, stays, was), i < was.size
  require are_unchanged(before, after, was, was.size)
  claim placement_at(after, i) == placement_at(before, was[i])
}

// An entry stays just if the first of its episode does.
pub proof fn episodes_stay_whole(timeline: Timeline, stays: [Bool], position: Size) {
  require keeps_lineages(timeline, stays), position < timeline.entries.size
  claim stays[timeline.entries[position].standing.first] == stays[position]
  decreases position

  if timeline.entries[position].supersedes is some(head) {
    episodes_stay_whole(timeline, stays, head)
  }
}

// The first `count` entries that stay are those before `end`, and say the same of an episode.
proof fn prefixes_agree(
  before: Timeline,
  after: Timeline,
  stays: [Bool],
  was: [Size],
  first: Size,
  count: Size,
  end: Size,
) {
  require is_remainder(before, after, stays, was), are_unchanged(before, after, was, was.size)
  require first < was.size, count <= was.size, end <= stays.size
  require every i in 0..was.size { (i < count) == (was[i] < end) }

  spec (now, then) = (after.entries[..count], before.entries[..end])

  claim ids_in(now, first) == ids_in(then, was[first])
  claim window_end(now, first) == window_end(then, was[first])
  claim ending_of(now, first) == ending_of(then, was[first])

  decreases end

  if end == 0 {
    prove count == 0
  } else if stays[end - 1] {
    prove count > 0 and was[count - 1] == end - 1
    prefixes_agree(before, after, stays, was, first, count - 1, end - 1)
    prove is_unchanged(before, after, was, count - 1)
    prove (now[count - 1].standing.first == first) == (then[end - 1].standing.first == was[first])
    if now[count - 1].supersedes is some(head) { prove is_unchanged(before, after, was, head) }
    prove grouping.touches(now, count - 1, first) == grouping.touches(then, end - 1, was[first])
  } else {
    prefixes_agree(before, after, stays, was, first, count, end - 1)
    episodes_stay_whole(before, stays, end - 1)
    if then[end - 1].supersedes is some(head) { episodes_stay_whole(before, stays, head) }
    prove not grouping.touches(then, end - 1, was[first])
  }
}

proof fn episodes_agree(before: Timeline, after: Timeline, stays: [Bool], was: [Size], i: Size) {
  require is_remainder(before, after, stays, was), i < was.size
  require are_unchanged(before, after, was, was.size)
  claim episode_within(after, i, 0, was.size) == episode_within(before, was[i], 0, stays.size)

  prefixes_agree(before, after, stays, was, i, was.size, stays.size)
}

// Each event that stays has the placement that it had, and each episode is as it was.
pub proof fn the_rest_is_unchanged(before: Timeline, after: Timeline, stays: [Bool]) {
  require identical(before.rules, after.rules), before.has_distinct_ids()
  require keeps_lineages(before, stays), keeps_sponsors(before, stays)
  require every position, entry in before.entries {
    not stays[position] or any other in after.entries { identical(entry.event, other.event) }
  }

  require every other in after.entries {
    any position, entry in before.entries {
      stays[position] and identical(entry.event, other.event)
    }
  }

  claim every entry in after.entries {
    placement_named(after, entry.event.id) == placement_named(before, entry.event.id)
      and episode_named(after, entry.event.id) == episode_named(before, entry.event.id)
  }

  spec was = after.entries.map(entry => before.position_for(entry.event))

  entries_agree(before, after, stays, was, was.size)
  prove every i, entry in after.entries {
    placement_named(after, entry.event.id) == placement_named(before, entry.event.id)
      and episode_named(after, entry.event.id) == episode_named(before, entry.event.id)
  } by {
    placements_agree(before, after, stays, was, i)
    episodes_agree(before, after, stays, was, i)
  }
}
