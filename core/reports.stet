// What an event or a batch changed, found by comparing the end of the timeline before and after.
part batch_differences, differences

import json { Json }
import ./events { Event }
import ./grouping {
  Episode, Placement, episode_named, episode_within, is_touched, placement_at, placement_named,
}
import ./timeline { Timeline, placed_as_chosen }

// An event that was already there, and is now placed differently.
pub data Change is Json { before: Placement, after: Placement }

// Whether it's in another episode. If not, just its outcome or its rule changed.
pub fn Change.is_move(self) -> Bool { @before.episode != @after.episode }

pub data Report is Json {
  // Where the new event went.
  placement: Placement,
  // In time order. This is empty unless the new event was late.
  regrouped: List<Change>,
  // The ids of the episodes that are new.
  created: List<Text>,
  // The ids of those that are still there, with other events, another window or another ending, or
  // in place of another episode than before.
  altered: List<Text>,
  // The ids of those that are gone, since their first event now joins another episode.
  dissolved: List<Text>,
}

// The difference between a history before a batch and after it. `withdrawn` is in time order as the
// history was, and the other lists of events as it is now.
pub data BatchReport is Json {
  // Where each event that's new or restored went.
  added: List<Placement> = [],
  // Where each event that's gone used to be.
  withdrawn: List<Placement> = [],
  // The ids of the events that now have another time, sequence, kind or attributes.
  corrected: List<Text> = [],
  // The events that are placed differently, whether they were corrected or not.
  regrouped: List<Change> = [],
  // The ids of episodes, as in a Report. Withdrawing an episode's first event also dissolves it.
  created: List<Text> = [],
  altered: List<Text> = [],
  dissolved: List<Text> = [],
}

// The lists that both kinds of report have.
pub data Changes {
  regrouped: List<Change> = [],
  created: List<Text> = [],
  altered: List<Text> = [],
  dissolved: List<Text> = [],
}

// All that the events from some position on have decided.
pub type Tail { placements: List<Placement>, episodes: Map<Text, Episode> }

pub fn Tail.new(timeline: Timeline, start: Size) -> Tail {
  require start <= timeline.entries.size
  claim result.has_placements_of(timeline, start)
  claim if timeline.has_distinct_ids() { result.has_episodes_of(timeline, start) }

  count = timeline.entries.size - start
  Tail {
    placements: List.filled_by(count, n => grouping.placement(timeline, start + n)),
    episodes: Map.of(grouping.episodes_from(timeline, start), episode => (episode.id, episode)),
  }
}

// Both tails start at the new event's position, so it's the first of `after`, and the others follow
// in the order that they had. This is apart from `compare_batch` for speed, since that has to look
// each event up by its id.
pub fn compare(before: Tail, after: Tail) -> Report {
  require after.placements.size == before.placements.size + 1
  claim result.placement == after.placements[0]
  claim if after.has_one_more_than(before) { Changes.of(result).are_between_tails(before, after) }

  Changes { regrouped, created, altered, dissolved } =
    find_changes(before, after, position_before: n => Size.of(n - 1))
  Report { placement: after.placements[0], regrouped, created, altered, dissolved }
}

// Both tails start at one position, before which the batch changed nothing. After it, any event may
// have come, gone or moved in the order.
pub fn compare_batch(before: Tail, after: Tail, corrected: Set<Text>) -> BatchReport {
  claim if before.has_distinct_events() and after.has_distinct_events() {
    Changes.of_batch(result).are_between_tails(before, after)
      and has_revised_in_tails(result, before, after, corrected)
  }

  (was, now) = (before.positions(), after.positions())
  Changes { regrouped, created, altered, dissolved } =
    find_changes(before, after, position_before: n => was.get(after.placements[n].event))
  report = BatchReport {
    added: after.placements.filter(placement => not was.has(placement.event)),
    withdrawn: before.placements.filter(placement => not now.has(placement.event)),
    corrected: after.placements.map(placement => placement.event).filter(id => corrected.has(id)),
    regrouped,
    created,
    altered,
    dissolved,
  }

  prove after.has_in_order(report.added.map(placement => placement.event))
  prove before.has_in_order(report.withdrawn.map(placement => placement.event))
  prove after.has_in_order(report.corrected)
  report
}

// Where each event is in the tail, by id.
fn Tail.positions(self) -> Map<Text, Size> {
  claim every id: Text { result.has(id) == @has_event(id) }
  claim every id, n in result { @placements.get(n)?.event == id }

  var positions = Map<Text, Size>()
  positions.reserve(@placements.size)
  for n, placement in @placements { positions[placement.event] = n }
  positions
}

// `position_before` takes an event's position in `after`, and gives the one that it has in
// `before`.
fn find_changes(before: Tail, after: Tail, position_before: pure fn(Size) -> Size?) -> Changes {
  claim if before.has_distinct_events() and every n, placement in after.placements {
    position_before(n) == before.position_of(placement.event)
  } {
    result.are_between_tails(before, after)
  }

  var regrouped = List<Change>()
  for n, now in after.placements {
    invariant every change: Change {
      regrouped.has(change)
        == (change.before != change.after and any done in 0..n {
          change.after == after.placements[done]
            and position_before(done) is some(m)
            and before.placements.get(m) == change.before
        })
    }

    invariant every j in 0..regrouped.size {
      every i in 0..j {
        after.comes_first(regrouped[i].after.event, regrouped[j].after.event)
      }
    }

    was = before.placements[position_before(n) else continue]
    if was != now { regrouped.push(Change { before: was, after: now }) }
  }

  Changes { ..compare_episodes(before, after), regrouped }
}

// Fills in just the lists of episodes.
fn compare_episodes(before: Tail, after: Tail) -> Changes {
  claim every id: Text {
    result.accounts_for_part(id, before.episodes.get(id), after.episodes.get(id))
  }

  var changes = Changes {}
  for id, now in after.episodes {
    invariant every other: Text {
      if after.episodes.has(other) and not _rest.has(other) {
        changes.accounts_for_part(other, before.episodes.get(other), after.episodes.get(other))
      } else {
        changes.accounts_for_part(other, none, none)
      }
    }

    if before.episodes.get(id) is some(was) {
      if was != now { changes.altered.push(id) }
    } else if begins_in_tail(now) {
      changes.created.push(id)
    } else {
      changes.altered.push(id)
    }
  }

  for id, was in before.episodes {
    invariant every other: Text {
      if after.episodes.has(other) or not _rest.has(other) {
        changes.accounts_for_part(other, before.episodes.get(other), after.episodes.get(other))
      } else {
        changes.accounts_for_part(other, none, none)
      }
    }

    if after.episodes.has(id) { continue }
    if begins_in_tail(was) { changes.dissolved.push(id) } else { changes.altered.push(id) }
  }

  changes
}

// A tail's episode lists only the tail's events. One that began earlier is there both before and
// after the new event, even if one of the two tails doesn't touch it.
fn begins_in_tail(episode: Episode) -> Bool { episode.events.first() == episode.id }
