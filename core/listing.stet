// What an episode is, going by the entries alone, and the lemmas that tie the lookups to that.
part of grouping

// The episode that has this id, if the event with that id began one.
pub spec fn episode_named(line: Timeline, id: Str) -> Episode? {
  first = try line.entries.find_where(entry => entry.event.id == id)
  episode_within(line, first, 0, line.entries.size)
}

// The episode that began at `first`, as the entries before `end` left it. It lists its events from
// `start` on.
pub spec fn episode_within(line: Timeline, first: Int, start: Int, end: Int) -> Episode? {
  if not (0 <= start <= end <= line.entries.size and 0 <= first < end) { return none }
  opening = line.entries[first]
  if opening.standing.first != first { return none }

  Episode {
    id: opening.event.id,
    events: ids_in(line.entries[start..end], first),
    open_until: try window_end(line.entries[..end], first),
    ending: ending_of(line.entries[..end], first),
    replaces: if opening.supersedes is some(head) { episode_at(line, head) } else { none },
  }
}

// The positions before `end` at which an episode began.
pub spec fn beginnings(line: Timeline, end: Int) -> List<Int> {
  range_list(0, end).filter(position => line.entries.get(position)?.standing.first == position)
}

pub spec fn ids_in(entries: [Entry], first: Int) -> List<Text> {
  entries.filter(entry => entry.standing.first == first).map(entry => entry.event.id)
}

// An episode has the window that its latest event left it with.
pub spec fn window_end(entries: [Entry], first: Int) -> Moment? {
  claim (result is none) == every entry in entries { entry.standing.first != first }

  last = try entries.last()
  if last.standing.first == first { return last.standing.open_until }
  window_end(entries[..entries.size - 1], first)
}

// Its ending is up to the last event that began, joined or replaced it.
pub spec fn ending_of(entries: [Entry], first: Int) -> Ending {
  last = entries.last() else return :lapses
  if last.standing.first == first {
    if last.standing.was_closed { :closed } else { :lapses }
  } else if touches(entries, entries.size - 1, first) {
    :replaced(last.event.id)
  } else {
    ending_of(entries[..entries.size - 1], first)
  }
}

// Whether the event at this position began, joined or replaced the episode that began at `first`.
pub spec fn touches(entries: [Entry], position: Int, first: Int) -> Bool {
  entry = entries.get(position) else return false
  entry.standing.first == first
    or (entry.supersedes is some(head) and entries.get(head)?.standing.first == first)
}

pub spec fn is_touched(line: Timeline, first: Int, start: Int, end: Int) -> Bool {
  any position in start..end { touches(line.entries, position, first) }
}

// An entry that doesn't touch an episode leaves it as it was.
proof fn untouched(line: Timeline, first: Int, start: Int, position: Int) {
  require 0 <= start <= position < line.entries.size
  require not touches(line.entries, position, first)
  claim episode_within(line, first, start, position + 1)
    == episode_within(line, first, start, position)
}

// An episode is as its head left it.
proof fn as_head_left_it(line: Timeline, head: Int, end: Int) {
  require 0 <= end <= line.entries.size and is_head(line.entries[..end], head)

  spec standing = line.entries[head].standing

  claim not is_touched(line, standing.first, head + 1, end)
  claim ids_in(line.entries[..end], standing.first)
    == ids_in(line.entries[..head + 1], standing.first)
  claim window_end(line.entries[..end], standing.first) == standing.open_until
  claim ending_of(line.entries[..end], standing.first)
    == if standing.was_closed { :closed } else { :lapses }

  decreases end

  if end > head + 1 {
    as_head_left_it(line, head, end - 1)
    one_step(line, end - 1)
    heads_are_last(line, end - 1)
  }
}

// What the entry at this position makes of each episode.
proof fn one_more(line: Timeline, start: Int, position: Int) {
  require 0 <= start <= position < line.entries.size

  spec entry = line.entries[position]
  spec own = entry.standing.first

  claim every first: Size {
    if not touches(line.entries, position, first) {
      episode_within(line, first, start, position + 1)
        == episode_within(line, first, start, position)
    }
  }

  claim line.entries[own].standing.first == own
  claim if own != position {
    entry.supersedes is some(head) and line.entries[head].standing.first == own
  }

  claim ids_in(line.entries[start..position + 1], own)
    == ids_in(line.entries[start..position], own) + [entry.event.id]
  claim if not is_touched(line, own, start, position) {
    ids_in(line.entries[start..position], own).size == 0
  }

  claim if own == position and entry.supersedes is some(head) {
    replaced = line.entries[head].standing.first
    replaced < position
      and line.entries[replaced].standing.first == replaced
      and episode_within(line, replaced, start, position) is some(was)
      and was.open_until == line.entries[head].standing.open_until
      and (is_touched(line, replaced, start, position) or was.events.size == 0)
      and episode_within(line, replaced, start, position + 1)
        == Episode { ..was, ending: :replaced(entry.event.id) }
  }

  one_step(line, position)
  first_begins(line, position)
  if entry.supersedes is some(head) {
    first_begins(line, head)
    as_head_left_it(line, head, position)
  }

  prove every first: Size {
    if not touches(line.entries, position, first) {
      episode_within(line, first, start, position + 1)
        == episode_within(line, first, start, position)
    }
  } by {
    untouched(line, first, start, position)
  }
}

// An episode is untouched from its head to the event that joins or replaces it, and for good if
// that one replaces it.
proof fn up_to_successor(line: Timeline, head: Size, next: Size) {
  require head < next < line.entries.size and line.entries[next].supersedes == head

  spec standing = line.entries[head].standing
  spec entry = line.entries[next]
  spec so_far = ids_in(line.entries[..head + 1], standing.first)

  claim if entry.standing.first == standing.first {
    ids_in(line.entries[..next + 1], standing.first) == so_far + [entry.event.id]
  } else {
    ids_in(line.entries, standing.first) == so_far
      and window_end(line.entries, standing.first) == standing.open_until
      and ending_of(line.entries, standing.first) == :replaced(entry.event.id)
  }

  as_head_left_it(line, head, next)
  if entry.standing.first != standing.first { as_replaced(line, head, next, line.entries.size) }
}

proof fn as_replaced(line: Timeline, head: Size, replacing: Size, end: Int) {
  require head < replacing < end <= line.entries.size
  require line.entries[replacing].supersedes == head,
    line.entries[replacing].standing.first == replacing

  spec standing = line.entries[head].standing

  claim not is_touched(line, standing.first, replacing + 1, end)
  claim ids_in(line.entries[..end], standing.first)
    == ids_in(line.entries[..head + 1], standing.first)
  claim window_end(line.entries[..end], standing.first) == standing.open_until
  claim ending_of(line.entries[..end], standing.first)
    == :replaced(line.entries[replacing].event.id)

  decreases end

  one_step(line, end - 1)
  if end == replacing + 1 {
    as_head_left_it(line, head, replacing)
  } else {
    as_replaced(line, head, replacing, end - 1)
    one_step(line, replacing)
    heads_are_last(line, replacing)
  }
}

// The entries from `start` on have all of an episode that began among them.
pub proof fn begun_within(line: Timeline, first: Int, start: Int) {
  require 0 <= start <= first < line.entries.size

  spec end = line.entries.size

  claim episode_within(line, first, start, end) == episode_within(line, first, 0, end)
  claim if episode_within(line, first, start, end) is some(part) {
    is_touched(line, first, start, end) and part.events.first() == part.id
  }

  prove ids_in(line.entries[..start], first).size == 0
  prove ids_in(line.entries[start..first], first).size == 0
  prove line.entries[start..]
    == line.entries[start..first] + [line.entries[first]] + line.entries[first + 1..]
}

// They add to an episode that began before them, and change it if they touch it at all.
pub proof fn begun_before(line: Timeline, first: Int, start: Int) {
  require 0 <= first < start <= line.entries.size, line.has_distinct_ids()

  spec end = line.entries.size
  spec whole = episode_within(line, first, 0, end)

  claim if episode_within(line, first, 0, start) is some(early) {
    episode_within(line, first, start, end) is some(part)
      and part.events.first() != part.id
      and whole == Episode { ..part, events: early.events + part.events }
      and (whole == early) == not is_touched(line, first, start, end)
  } else {
    whole is none and episode_within(line, first, start, end) is none
  }

  touching_shows(line, first, start, end)
  prove ids_in(line.entries, first)
    == ids_in(line.entries[..start], first) + ids_in(line.entries[start..], first)
}

proof fn touching_shows(line: Timeline, first: Int, start: Int, end: Int) {
  require 0 <= first < start <= end <= line.entries.size

  spec (early, late) = (line.entries[..start], line.entries[..end])
  spec added = ids_in(line.entries[start..end], first).size

  claim if is_touched(line, first, start, end) {
    added > 0
      or (ending_of(late, first) is :replaced(_) and ending_of(early, first) is not :replaced(_))
  } else {
    added == 0
      and ending_of(late, first) == ending_of(early, first)
      and window_end(late, first) == window_end(early, first)
  }

  decreases end

  if end > start {
    touching_shows(line, first, start, end - 1)
    if line.entries[end - 1].supersedes is some(head) { as_head_left_it(line, head, end - 1) }
  }
}

// Whether the episode with this id is open at a time, going by the entries before `end`.
pub spec fn was_open(line: Timeline, end: Int, id: Str, at: Moment) -> Bool {
  first = line.entries.find_where(entry => entry.event.id == id) else return false
  episode = episode_within(line, first, 0, end) else return false
  episode.ending is :lapses and at <= episode.open_until
}

// Whether one episode has an event that's later than all of another's, before `end`.
pub spec fn is_more_recent(line: Timeline, end: Int, a: Text, b: Text) -> Bool {
  any position in 0..end {
    episode_at(line, position) == a
      and every later in position..end { episode_at(line, later) != b }
  }
}

// Each open episode has an open head, and a higher head is a more recent episode.
pub proof fn heads_are_episodes(line: Timeline, end: Size, at: Moment) {
  require end <= line.entries.size, line.has_distinct_ids()

  spec past = line.entries[..end]

  claim every id: Text {
    was_open(line, end, id, at) == any head in 0..end {
      is_head(past, head) and past[head].standing.is_open_at(at) and episode_at(line, head) == id
    }
  }

  claim every a in 0..end {
    every b in 0..a {
      if is_head(past, b) and episode_at(line, a) is some(x) and episode_at(line, b) is some(y) {
        is_more_recent(line, end, x, y)
      }
    }
  }

  heads_are_last(line, end)
  prove every head in 0..end {
    if is_head(past, head) {
      episode_at(line, head) is some(id)
        and was_open(line, end, id, at) == past[head].standing.is_open_at(at)
    }
  } by {
    as_head_left_it(line, head, end)
    first_begins(line, head)
  }

  prove every first in 0..end {
    if past[first].standing.first == first and ending_of(past, first) is not :replaced(_) {
      any head in 0..end { is_head(past, head) and past[head].standing.first == first }
    }
  } by {
    has_a_head(line, first, end)
  }
}

proof fn has_a_head(line: Timeline, first: Int, end: Int) {
  require 0 <= first < end <= line.entries.size, line.entries[first].standing.first == first

  spec past = line.entries[..end]

  claim ending_of(past, first) is :replaced(_)
    or any head in 0..end { is_head(past, head) and past[head].standing.first == first }

  decreases end

  prove is_head(past, end - 1)
  if end > first + 1 { has_a_head(line, first, end - 1) }
}
