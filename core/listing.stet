// What an episode is, going by the entries alone, and the lemmas that tie the lookups to that.
part of grouping

// The episode that has this id, if the event with that id began one.
pub spec fn episode_named(timeline: Timeline, id: Str) -> Episode? {
  first = try timeline.entries.find_where(entry => entry.event.id == id)
  episode_within(timeline, first, 0, timeline.entries.size)
}

// The episode that began at `first`, as the entries before `end` left it. It lists its events from
// `start` on.
pub spec fn episode_within(timeline: Timeline, first: Int, start: Int, end: Int) -> Episode? {
  if not (0 <= start <= end <= timeline.entries.size and 0 <= first < end) { return none }
  opening = timeline.entries[first]
  if opening.standing.first != first { return none }

  Episode {
    id: opening.event.id,
    events: ids_in(timeline.entries[start..end], first),
    open_until: try window_end(timeline.entries[..end], first),
    ending: ending_of(timeline.entries[..end], first),
    replaces: if opening.supersedes is some(head) { episode_at(timeline, head) } else { none },
  }
}

// The positions before `end` at which an episode began.
pub spec fn beginnings(timeline: Timeline, end: Int) -> List<Int> {
  range_list(0, end).filter(position => timeline.entries.get(position)?.standing.first == position)
}

pub spec fn ids_in(entries: [Entry], first: Int) -> List<Text> {
  entries.filter(entry => entry.standing.first == first).map(entry => entry.event.id)
}

// An episode has the window that its latest event left it with.
pub spec fn window_end(entries: [Entry], first: Int) -> Moment? {
  claim (result is none) == every entry in entries { entry.standing.first != first }

  last = try entries.last()
  if last.standing.first == first { return last.standing.open_until }
  window_end(entries[..entries.size - 1], first)
}

// Its ending is up to the last event that began, joined or replaced it.
pub spec fn ending_of(entries: [Entry], first: Int) -> Ending {
  last = entries.last() else return :lapses
  if last.standing.first == first {
    if last.standing.was_closed { :closed } else { :lapses }
  } else if touches(entries, entries.size - 1, first) {
    :replaced(last.event.id)
  } else {
    ending_of(entries[..entries.size - 1], first)
  }
}

// Whether the event at this position began, joined or replaced the episode that began at `first`.
pub spec fn touches(entries: [Entry], position: Int, first: Int) -> Bool {
  entry = entries.get(position) else return false
  entry.standing.first == first
    or (entry.supersedes is some(head) and entries.get(head)?.standing.first == first)
}

pub spec fn is_touched(timeline: Timeline, first: Int, start: Int, end: Int) -> Bool {
  any position in start..end { touches(timeline.entries, position, first) }
}

// An entry that doesn't touch an episode leaves it as it was.
proof fn untouched(timeline: Timeline, first: Int, start: Int, position: Int) {
  require 0 <= start <= position < timeline.entries.size
  require not touches(timeline.entries, position, first)
  claim episode_within(timeline, first, start, position + 1)
    == episode_within(timeline, first, start, position)
}

// An episode is as its head left it.
proof fn as_head_left_it(timeline: Timeline, head: Int, end: Int) {
  require 0 <= end <= timeline.entries.size and is_head(timeline.entries[..end], head)

  spec standing = timeline.entries[head].standing

  claim not is_touched(timeline, standing.first, head + 1, end)
  claim ids_in(timeline.entries[..end], standing.first)
    == ids_in(timeline.entries[..head + 1], standing.first)
  claim window_end(timeline.entries[..end], standing.first) == standing.open_until
  claim ending_of(timeline.entries[..end], standing.first)
    == if standing.was_closed { :closed } else { :lapses }

  decreases end

  if end > head + 1 {
    as_head_left_it(timeline, head, end - 1)
    one_step(timeline, end - 1)
    heads_are_last(timeline, end - 1)
  }
}

// What the entry at this position makes of each episode.
proof fn one_more(timeline: Timeline, start: Int, position: Int) {
  require 0 <= start <= position < timeline.entries.size

  spec entry = timeline.entries[position]
  spec own = entry.standing.first

  claim every first: Size {
    if not touches(timeline.entries, position, first) {
      episode_within(timeline, first, start, position + 1)
        == episode_within(timeline, first, start, position)
    }
  }

  claim timeline.entries[own].standing.first == own
  claim if own != position {
    entry.supersedes is some(head) and timeline.entries[head].standing.first == own
  }

  claim ids_in(timeline.entries[start..position + 1], own)
    == ids_in(timeline.entries[start..position], own) + [entry.event.id]
  claim if not is_touched(timeline, own, start, position) {
    ids_in(timeline.entries[start..position], own).size == 0
  }

  claim if own == position and entry.supersedes is some(head) {
    replaced = timeline.entries[head].standing.first
    replaced < position
      and timeline.entries[replaced].standing.first == replaced
      and episode_within(timeline, replaced, start, position) is some(was)
      and was.open_until == timeline.entries[head].standing.open_until
      and (is_touched(timeline, replaced, start, position) or was.events.size == 0)
      and episode_within(timeline, replaced, start, position + 1)
        == Episode { ..was, ending: :replaced(entry.event.id) }
  }

  one_step(timeline, position)
  first_begins(timeline, position)
  if entry.supersedes is some(head) {
    first_begins(timeline, head)
    as_head_left_it(timeline, head, position)
  }

  prove every first: Size {
    if not touches(timeline.entries, position, first) {
      episode_within(timeline, first, start, position + 1)
        == episode_within(timeline, first, start, position)
    }
  } by {
    untouched(timeline, first, start, position)
  }
}

// An episode is untouched from its head to the event that joins or replaces it, and for good if
// that one replaces it.
proof fn up_to_successor(timeline: Timeline, head: Size, next: Size) {
  require head < next < timeline.entries.size and timeline.entries[next].supersedes == head

  spec standing = timeline.entries[head].standing
  spec entry = timeline.entries[next]
  spec so_far = ids_in(timeline.entries[..head + 1], standing.first)

  claim if entry.standing.first == standing.first {
    ids_in(timeline.entries[..next + 1], standing.first) == so_far + [entry.event.id]
  } else {
    ids_in(timeline.entries, standing.first) == so_far
      and window_end(timeline.entries, standing.first) == standing.open_until
      and ending_of(timeline.entries, standing.first) == :replaced(entry.event.id)
  }

  as_head_left_it(timeline, head, next)
  if entry.standing.first != standing.first {
    as_replaced(timeline, head, next, timeline.entries.size)
  }
}

proof fn as_replaced(timeline: Timeline, head: Size, replacing: Size, end: Int) {
  require head < replacing < end <= timeline.entries.size
  require timeline.entries[replacing].supersedes == head,
    timeline.entries[replacing].standing.first == replacing

  spec standing = timeline.entries[head].standing

  claim not is_touched(timeline, standing.first, replacing + 1, end)
  claim ids_in(timeline.entries[..end], standing.first)
    == ids_in(timeline.entries[..head + 1], standing.first)
  claim window_end(timeline.entries[..end], standing.first) == standing.open_until
  claim ending_of(timeline.entries[..end], standing.first)
    == :replaced(timeline.entries[replacing].event.id)

  decreases end

  one_step(timeline, end - 1)
  if end == replacing + 1 {
    as_head_left_it(timeline, head, replacing)
  } else {
    as_replaced(timeline, head, replacing, end - 1)
    one_step(timeline, replacing)
    heads_are_last(timeline, replacing)
  }
}

// The entries from `start` on have all of an episode that began among them.
pub proof fn begun_within(timeline: Timeline, first: Int, start: Int) {
  require 0 <= start <= first < timeline.entries.size

  spec end = timeline.entries.size

  claim episode_within(timeline, first, start, end) == episode_within(timeline, first, 0, end)
  claim if episode_within(timeline, first, start, end) is some(part) {
    is_touched(timeline, first, start, end) and part.events.first() == part.id
  }

  prove ids_in(timeline.entries[..start], first).size == 0
  prove ids_in(timeline.entries[start..first], first).size == 0
  prove timeline.entries[start..]
    == timeline.entries[start..first] + [timeline.entries[first]] + timeline.entries[first + 1..]
}

// They add to an episode that began before them, and change it if they touch it at all.
pub proof fn begun_before(timeline: Timeline, first: Int, start: Int) {
  require 0 <= first < start <= timeline.entries.size, timeline.has_distinct_ids()

  spec end = timeline.entries.size
  spec whole = episode_within(timeline, first, 0, end)

  claim if episode_within(timeline, first, 0, start) is some(early) {
    episode_within(timeline, first, start, end) is some(part)
      and part.events.first() != part.id
      and whole == Episode { ..part, events: early.events + part.events }
      and (whole == early) == not is_touched(timeline, first, start, end)
  } else {
    whole is none and episode_within(timeline, first, start, end) is none
  }

  touching_shows(timeline, first, start, end)
  prove ids_in(timeline.entries, first)
    == ids_in(timeline.entries[..start], first) + ids_in(timeline.entries[start..], first)
}

proof fn touching_shows(timeline: Timeline, first: Int, start: Int, end: Int) {
  require 0 <= first < start <= end <= timeline.entries.size

  spec (early, late) = (timeline.entries[..start], timeline.entries[..end])
  spec added = ids_in(timeline.entries[start..end], first).size

  claim if is_touched(timeline, first, start, end) {
    added > 0
      or (ending_of(late, first) is :replaced(_) and ending_of(early, first) is not :replaced(_))
  } else {
    added == 0
      and ending_of(late, first) == ending_of(early, first)
      and window_end(late, first) == window_end(early, first)
  }

  decreases end

  if end > start {
    touching_shows(timeline, first, start, end - 1)
    if timeline.entries[end - 1].supersedes is some(head) {
      as_head_left_it(timeline, head, end - 1)
    }
  }
}

// Whether the episode with this id is open at a time, going by the entries before `end`.
pub spec fn was_open(timeline: Timeline, end: Int, id: Str, at: Moment) -> Bool {
  first = timeline.entries.find_where(entry => entry.event.id == id) else return false
  episode = episode_within(timeline, first, 0, end) else return false
  episode.ending is :lapses and at <= episode.open_until
}

// Whether one episode has an event that's later than all of another's, before `end`.
pub spec fn is_more_recent(timeline: Timeline, end: Int, a: Text, b: Text) -> Bool {
  any position in 0..end {
    episode_at(timeline, position) == a
      and every later in position..end { episode_at(timeline, later) != b }
  }
}

// Each open episode has an open head, and a higher head is a more recent episode.
pub proof fn heads_are_episodes(timeline: Timeline, end: Size, at: Moment) {
  require end <= timeline.entries.size, timeline.has_distinct_ids()

  spec past = timeline.entries[..end]

  claim every id: Text {
    was_open(timeline, end, id, at) == any head in 0..end {
      is_head(past, head)
        and past[head].standing.is_open_at(at)
        and episode_at(timeline, head) == id
    }
  }

  claim every a in 0..end {
    every b in 0..a {
      if is_head(past, b)
          and episode_at(timeline, a) is some(x)
          and episode_at(timeline, b) is some(y) {
        is_more_recent(timeline, end, x, y)
      }
    }
  }

  heads_are_last(timeline, end)
  prove every head in 0..end {
    if is_head(past, head) {
      episode_at(timeline, head) is some(id)
        and was_open(timeline, end, id, at) == past[head].standing.is_open_at(at)
    }
  } by {
    as_head_left_it(timeline, head, end)
    first_begins(timeline, head)
  }

  prove every first in 0..end {
    if past[first].standing.first == first and ending_of(past, first) is not :replaced(_) {
      any head in 0..end { is_head(past, head) and past[head].standing.first == first }
    }
  } by {
    has_a_head(timeline, first, end)
  }
}

proof fn has_a_head(timeline: Timeline, first: Int, end: Int) {
  require 0 <= first < end <= timeline.entries.size, timeline.entries[first].standing.first == first

  spec past = timeline.entries[..end]

  claim ending_of(past, first) is :replaced(_)
    or any head in 0..end { is_head(past, head) and past[head].standing.first == first }

  decreases end

  prove is_head(past, end - 1)
  if end > first + 1 { has_a_head(timeline, first, end - 1) }
}
