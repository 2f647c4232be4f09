// A timeline as its user sees it: episodes and placements, which name events by their ids.
part listing

import json { Json }
import ./escaping { escaped, quoted }
import ./timeline {
  Entry, Timeline, first_begins, heads_are_last, is_head, one_step, placed_as_chosen,
}

pub type Outcome = started | continued | reopened | replaced(episode: Text)

// Where an event went, and by which rule.
pub data Placement is Json {
  event: Text,
  episode: Text,
  outcome: Outcome,
  // This is none if no rule applied, so that the event started an episode by default.
  rule: Text?,
}

Placement is Shown {
  fn text(self) -> Text {
    what = match @outcome {
      :started => "starts an episode"
      :continued => "continues {escaped(@episode)}"
      :reopened => "reopens {escaped(@episode)}"
      :replaced(earlier) => "starts an episode in place of {escaped(earlier)}"
    }

    why = if @rule is some(name) { "by {quoted(name)}" } else { "since no rule applies" }
    "{escaped(@event)} {what}, {why}"
  }
}

pub type Ending =
  | lapses  // It's open until its window runs out, which may have happened already.
  | closed  // Its latest event closed it.
  | replaced(by: Text)

pub data Episode is Json {
  // The id of its first event, so that an episode's name doesn't depend on the order of arrival.
  id: Text,
  // The ids of its events, in time order.
  events: List<Text>,
  // The last instant of its window. Being replaced ends an episode without changing this.
  open_until: Moment,
  ending: Ending,
  replaces: Text?,
}

pub fn placement(timeline: Timeline, position: Size) -> Placement {
  require position < timeline.entries.size
  claim result == placement_at(timeline, position)

  proof placed_as_chosen(timeline, position)
  entry = timeline.entries[position]
  episode = episode_id(timeline, position)
  some(choice) = entry.choice
    else return Placement { event: entry.event.id, episode, outcome: :started, rule: none }

  rule = timeline.rules.list.value[choice.rule]
  outcome: Outcome = match rule.action {
    :starts(_) => :started
    :continues(_) => :continued
    :reopens(_, _) => :reopened
    :replaces(_, _) => {
      :replaced(episode_id(timeline, entry.supersedes else panic("it replaced an episode")))
    }
  }

  Placement { event: entry.event.id, episode, outcome, rule: rule.name }
}

pub spec fn placement_named(timeline: Timeline, id: Str) -> Placement? {
  placement_at(timeline, try timeline.entries.find_where(entry => entry.event.id == id))
}

// What the rule and the episode that were chosen for an event come to, in a user's terms.
pub spec fn placement_at(timeline: Timeline, position: Int) -> Placement? {
  entry = try timeline.entries.get(position)
  event = entry.event.id
  some(choice) = entry.choice
    else return Placement { event, episode: event, outcome: :started, rule: none }

  rule = try timeline.rules.list.value.get(choice.rule)
  begun = Placement { event, episode: event, outcome: :started, rule: rule.name }
  if rule.action is :starts(_) { return begun }

  chosen = try episode_at(timeline, try choice.head)
  match rule.action {
    :continues(_) => Placement { ..begun, episode: chosen, outcome: :continued }
    :reopens(_, _) => Placement { ..begun, episode: chosen, outcome: :reopened }
    else => Placement { ..begun, outcome: :replaced(chosen) }
  }
}

// The id of the first event in the episode that this position is in.
pub spec fn episode_at(timeline: Timeline, position: Int) -> Text? {
  entry = try timeline.entries.get(position)
  (try timeline.entries.get(entry.standing.first)).event.id
}

// The id of the episode that the event at this position is in.
pub fn episode_id(timeline: Timeline, position: Size) -> Text {
  timeline.entries[timeline.entries[position].standing.first].event.id
}

// The episodes that the events from `start` on began, joined or replaced, in the order that they
// first did so. Each lists only those of its events.
pub fn episodes_from(timeline: Timeline, start: Size) -> List<Episode> {
  require start <= timeline.entries.size
  claim every id: Text {
    times_listed(result, id) == timeline.entries[start..].count(entry => entry.event.id == id)
  }

  claim every position in start..timeline.entries.size {
    any episode in result { is_home_of(timeline, position, episode) }
  }

  claim every episode in result {
    any first in 0..timeline.entries.size {
      is_touched(timeline, first, start, timeline.entries.size)
        and episode == episode_within(timeline, first, start, timeline.entries.size)
    }
  }

  claim every first in 0..timeline.entries.size {
    if is_touched(timeline, first, start, timeline.entries.size) {
      any episode in result {
        episode == episode_within(timeline, first, start, timeline.entries.size)
      }
    }
  }

  claim if start == 0 {
    result.map(episode => episode.id)
      == beginnings(timeline, timeline.entries.size).map(first => timeline.entries[first].event.id)
  }

  var found = Map<Size, Episode>()
  for position in start..timeline.entries.size {
    invariant every id: Text {
      times_listed(found.values(), id)
        == timeline.entries[start..position].count(entry => entry.event.id == id)
    }

    invariant every first, episode in found {
      first < timeline.entries.size and episode.id == timeline.entries[first].event.id
    }

    invariant every done in start..position {
      found.get(timeline.entries[done].standing.first) is some(episode)
        and episode.events.has(timeline.entries[done].event.id)
    }

    invariant every first: Size {
      found.has(first) == is_touched(timeline, first, start, position)
    }

    invariant every first, episode in found {
      episode == episode_within(timeline, first, start, position)
    }

    invariant if start == 0 { found.keys() == beginnings(timeline, position) }

    proof one_more(timeline, start, position)
    entry = timeline.entries[position]
    first = entry.standing.first
    if first == position and entry.supersedes is some(head) {
      replaced = timeline.entries[head].standing.first
      edit earlier = found.get_or_insert_by(replaced, () => outline(timeline, head))
      earlier.ending = :replaced(entry.event.id)
    }

    edit episode = found.get_or_insert_by(first, () => outline(timeline, position))
    episode.events.push(entry.event.id)
    episode.open_until = entry.standing.open_until
    episode.ending = if entry.standing.was_closed { :closed } else { :lapses }
  }

  found.values()
}

pub spec fn times_listed(episodes: [Episode], id: Text) -> Int {
  episodes.sum(episode => episode.events.count_of(id))
}

// Whether this is the episode that the event was placed in, and lists the event.
pub spec fn is_home_of(timeline: Timeline, position: Int, episode: Episode) -> Bool {
  entry = timeline.entries.get(position) else return false
  first = timeline.entries.get(entry.standing.first) else return false
  episode.id == first.event.id and episode.events.has(entry.event.id)
}

// The episode that the event at this position began, if it began one.
pub fn episode_begun_at(timeline: Timeline, first: Size) -> Episode? {
  require first < timeline.entries.size
  claim result == episode_within(timeline, first, 0, timeline.entries.size)

  if timeline.entries[first].standing.first != first { return none }

  var head = first, events: List<Text> = [timeline.entries[first].event.id]
  while timeline.successor(head) is some(next) {
    invariant head < timeline.entries.size and timeline.entries[head].standing.first == first
    invariant events == ids_in(timeline.entries[..head + 1], first)
    decreases timeline.entries.size - head

    proof up_to_successor(timeline, head, next)
    entry = timeline.entries[next]
    if entry.standing.first != first {
      return Episode { ..outline(timeline, head), events, ending: :replaced(entry.event.id) }
    }

    events.push(entry.event.id)
    head = next
  }

  proof as_head_left_it(timeline, head, timeline.entries.size)
  Episode { ..outline(timeline, head), events }
}

// An episode as the event at this position left it, without its list of events.
fn outline(timeline: Timeline, position: Size) -> Episode {
  standing = timeline.entries[position].standing
  Episode {
    id: episode_id(timeline, position),
    events: [],
    open_until: standing.open_until,
    ending: if standing.was_closed { :closed } else { :lapses },
    replaces: timeline.entries[standing.first].supersedes.map(head => episode_id(timeline, head)),
  }
}
