// Which of a timeline's entries have to stay when old episodes are erased.
//
// A *lineage* is an episode along with all that it replaced or was replaced by. It's known by its
// *origin*, the position of its first entry. It stays or goes whole, since a replacement's
// placement names the episode before it, and that one would take events again without its
// replacement. Here `stays` always has a Bool for each entry, and `kept` one for each origin.
import ./events { Revision }
import ./grouping { episode_at, was_open }
import ./remainder {
  episodes_stay_whole, is_sponsor, keeps_lineages, keeps_sponsors, needs_sponsor,
}
import ./timeline { Timeline, is_head, is_placed, obstacle }

// The mark of an erasure is a withdrawal at this revision, which no record can displace. An event
// that's already at it can't be erased, since its withdrawal wouldn't be above it.
pub const erased_revision: Revision = Int.max_value()

// For each entry, whether it stays.
pub fn survivors(timeline: Timeline, cutoff: Moment) -> List<Bool> {
  proved require timeline.has_distinct_ids()
  claim keeps_lineages(timeline, result) and keeps_sponsors(timeline, result)
  claim every position in 0..result.size {
    result[position] or is_erasable(timeline, position, cutoff)
  }

  claim every position in 0..result.size {
    not result[position] or has_reason_to_stay(timeline, result, position, cutoff)
  }

  origins = origins_in(timeline)
  pinned = pinned_lineages(timeline, origins, cutoff)
  kept = with_sponsors(timeline, origins, pinned)

  stays = origins.map(origin => kept[origin])
  prove every position in 0..stays.size {
    stays[position] or is_erasable(timeline, position, cutoff)
  } by {
    unpinned_is_erasable(timeline, stays, position, cutoff)
  }

  stays
}

// Whether each episode is over, at the position of its first entry.
pub fn episodes_over(timeline: Timeline, cutoff: Moment) -> List<Bool> {
  proved require timeline.has_distinct_ids()
  claim result.size == timeline.entries.size
  claim every first, entry in timeline.entries {
    if entry.standing.first == first { result[first] == is_over(timeline, entry.event.id, cutoff) }
  }

  var over = List.filled(timeline.entries.size, true)
  for position, entry in timeline.entries {
    invariant over.size == timeline.entries.size and every first in 0..over.size {
      over[first] == every done in 0..position {
        timeline.entries[done].standing.first != first or not is_ongoing(timeline, done, cutoff)
      }
    }

    if is_ongoing(timeline, position, cutoff) { over[entry.standing.first] = false }
  }

  prove every first, entry in timeline.entries {
    if entry.standing.first == first { over[first] == is_over(timeline, entry.event.id, cutoff) }
  } by {
    over_unless_ongoing(timeline, first, cutoff)
  }

  over
}

// For each entry, the origin of its lineage.
fn origins_in(timeline: Timeline) -> List<Size> {
  claim are_origins(timeline, result)
  claim every position, origin in result { origin <= position and result[origin] == origin }
  claim every position, entry in timeline.entries {
    result[position] == if entry.supersedes is some(head) { result[head] } else { position }
  }

  var origins = List<Size>()
  origins.reserve(timeline.entries.size)
  for position, entry in timeline.entries {
    invariant origins.size == position

    origins.push(if entry.supersedes is some(head) { origins[head] } else { position })
  }

  origins
}

// Whether each lineage has an entry that's pinned, by origin.
fn pinned_lineages(timeline: Timeline, origins: [Size], cutoff: Moment) -> List<Bool> {
  proved require timeline.has_distinct_ids(), are_origins(timeline, origins)
  claim result.size == origins.size
  claim every position, origin in origins {
    result[origin] or not is_pinned(timeline, position, cutoff)
  }

  claim every origin in 0..result.size {
    not result[origin] or (origins.has(origin) and is_held(timeline, origin, cutoff))
  }

  var pinned = List.filled(origins.size, false)
  for position in 0..timeline.entries.size {
    proof pinned_is_not_erasable(timeline, position, cutoff)
    if is_pinned(timeline, position, cutoff) { pinned[origins[position]] = true }
  }

  pinned
}

// Adds the lineages that the kept ones need as sponsors. Both lists are by origin.
fn with_sponsors(timeline: Timeline, origins: [Size], take kept: List<Bool>) -> List<Bool> {
  spec given = old kept

  proved require are_origins(timeline, origins), kept.size == origins.size
  proved require every origin in origins { origins[origin] == origin }
  proved require every origin in 0..kept.size { not kept[origin] or origins[origin] == origin }
  claim result.size == origins.size
  claim every origin in 0..result.size { result[origin] or not given[origin] }
  claim every later in 0..result.size {
    if result[later] and needs_sponsor(timeline.entries[later]) {
      any head in 0..later { is_sponsor(timeline, head, later) and result[origins[head]] }
    }
  }

  claim every origin in 0..result.size {
    not result[origin] or given[origin] or is_needed(timeline, origins, result, origin)
  }

  // An entry that stays needs one of its sponsors. It waits at the oldest of their lineages, which
  // is decided last, and so stays only if no other does.
  var waiting = List.filled(kept.size, List<Size>())
  for origin in reverse 0..kept.size {
    invariant kept.size == origins.size and waiting.size == origins.size
    invariant every first in 0..kept.size {
      every later in waiting[first] {
        origin <= later < kept.size
          and first < later
          and kept[later]
          and is_oldest_sponsor(timeline, first, later)
      }
    }

    invariant every later in origin..kept.size {
      if kept[later] and needs_sponsor(timeline.entries[later]) {
        any head in 0..later {
          is_sponsor(timeline, head, later)
            and (kept[origins[head]]
              or (origins[head] < origin and waiting[origins[head]].has(later)))
        }
      }
    }

    // A lineage is only added for one that has no other sponsor left.
    invariant every first in 0..kept.size {
      not kept[first]
        or given[first]
        or (origin <= first and is_needed(timeline, origins, kept, first))
    }

    if waiting[origin].any(later => not is_sponsored(timeline, origins, kept, later)) {
      kept[origin] = true
    }

    if kept[origin] and oldest_sponsor(timeline, origins, origin) is some(oldest) {
      waiting[oldest].push(origin)
    }
  }

  kept
}

// Whether the entry keeps its lineage from being erased.
fn is_pinned(timeline: Timeline, position: Size, cutoff: Moment) -> Bool {
  is_ongoing(timeline, position, cutoff)
    or timeline.entries[position].event.revision == erased_revision
}

// Whether the entry shows that its episode isn't over. Either it isn't before the cutoff, or it
// left the episode open then, and nothing had joined or replaced it by that time.
fn is_ongoing(timeline: Timeline, position: Size, cutoff: Moment) -> Bool {
  entry = timeline.entries[position]
  if entry.event.at >= cutoff { return true }
  if not entry.standing.is_open_at(cutoff) { return false }
  next = timeline.successor(position) else return true
  timeline.entries[next].event.at > cutoff
}

// Whether one of the entry's sponsors is in a lineage that's kept.
fn is_sponsored(timeline: Timeline, origins: [Size], kept: [Bool], position: Size) -> Bool {
  proved require position < timeline.entries.size,
    are_origins(timeline, origins),
    kept.size == origins.size
  claim result
    == any head in 0..position { is_sponsor(timeline, head, position) and kept[origins[head]] }

  sponsors(timeline, position).any(head => kept[origins[head]])
}

// The lowest origin among the entry's sponsors, or none if it needs none.
fn oldest_sponsor(timeline: Timeline, origins: [Size], position: Size) -> Size? {
  proved require position < timeline.entries.size, are_origins(timeline, origins)
  claim if result is some(origin) {
    origin < position and is_oldest_sponsor(timeline, origin, position)
  } else {
    not needs_sponsor(timeline.entries[position])
  }

  heads = sponsors(timeline, position)
  origins[try heads.min_by(head => origins[head])]
}

// If the entry's rule started an episode by looking at another, the heads that the rule fitted. Any
// one of these *sponsors* gives the entry the same placement.
fn sponsors(timeline: Timeline, position: Size) -> List<Size> {
  require position < timeline.entries.size
  claim every head in result { head < position and is_sponsor(timeline, head, position) }
  claim every head in 0..position {
    if is_sponsor(timeline, head, position) { result.has(head) }
  }

  claim if needs_sponsor(timeline.entries[position]) { result.size > 0 }

  prove is_placed(timeline.rules, timeline.entries[..position], timeline.entries[position])
  entry = timeline.entries[position]
  some(choice) = entry.choice else return []
  if choice.head is none or entry.supersedes is not none { return [] }

  timeline.heads_before(position).filter(head => {
    obstacle(timeline.rules, timeline.entries, choice.rule, head, entry.event) is none
  })
}

// The claims on erasing are written in these terms.

// Whether all of an episode's events are before the cutoff, and it isn't open then.
pub spec fn is_over(timeline: Timeline, id: Text, cutoff: Moment) -> Bool {
  not was_open(timeline, timeline.entries.count(entry => entry.event.at <= cutoff), id, cutoff)
    and every position, entry in timeline.entries {
      episode_at(timeline, position) != id or entry.event.at < cutoff
    }
}

// Whether the entry's episode is over, and there's a revision above its event's.
pub spec fn is_erasable(timeline: Timeline, position: Int, cutoff: Moment) -> Bool {
  opaque

  entry = timeline.entries.get(position) else return false
  episode_at(timeline, position) is some(id)
    and is_over(timeline, id, cutoff)
    and entry.event.revision < Int.max_value()
}

pub spec fn has_reason_to_stay(
  timeline: Timeline,
  stays: [Bool],
  position: Size,
  cutoff: Moment,
) -> Bool {
  origin = origin_of(timeline, position)
  is_held(timeline, origin, cutoff) or is_last_sponsor(timeline, stays, origin)
}

// Whether some entry of this lineage can't be erased.
pub spec fn is_held(timeline: Timeline, origin: Int, cutoff: Moment) -> Bool {
  any position in 0..timeline.entries.size {
    origin_of(timeline, position) == origin and not is_erasable(timeline, position, cutoff)
  }
}

pub spec fn origin_of(timeline: Timeline, position: Size) -> Size {
  claim result <= position
  decreases position

  entry = timeline.entries.get(position) else return position
  if entry.supersedes is some(head) and head < position {
    origin_of(timeline, head)
  } else {
    position
  }
}

// Whether an entry that stays has no sponsor left outside this lineage.
pub spec fn is_last_sponsor(timeline: Timeline, stays: [Bool], origin: Int) -> Bool {
  stays.size == timeline.entries.size and any later, entry in timeline.entries {
    later > origin and stays[later] and needs_sponsor(entry) and every head in 0..later {
      if stays[head] and is_sponsor(timeline, head, later) {
        origin_of(timeline, head) == origin
      } else {
        true
      }
    }
  }
}

spec fn are_origins(timeline: Timeline, origins: [Size]) -> Bool {
  origins.size == timeline.entries.size
    and every position, origin in origins { origin == origin_of(timeline, position) }
}

// Whether this lineage is the oldest sponsor of one that's kept, and no other that's kept is one.
spec fn is_needed(timeline: Timeline, origins: [Size], kept: [Bool], origin: Size) -> Bool {
  kept.size == origins.size and any later in origin + 1..kept.size {
    kept[later] and is_oldest_sponsor(timeline, origin, later) and every head in 0..later {
      if is_sponsor(timeline, head, later) {
        origins[head] == origin or kept.get(origins[head]) == false
      }
    }
  }
}

spec fn is_oldest_sponsor(timeline: Timeline, origin: Int, later: Size) -> Bool {
  (any head in 0..later {
    is_sponsor(timeline, head, later) and origin_of(timeline, head) == origin
  })
    and every head in 0..later {
      not is_sponsor(timeline, head, later) or origin <= origin_of(timeline, head)
    }
}

// An episode that's open at the cutoff has a head then, and that entry is ongoing.
proof fn over_unless_ongoing(timeline: Timeline, first: Size, cutoff: Moment) {
  require first < timeline.entries.size, timeline.has_distinct_ids()
  claim is_over(timeline, timeline.entries[first].event.id, cutoff)
    == every position, entry in timeline.entries {
      entry.standing.first != first or not is_ongoing(timeline, position, cutoff)
    }

  spec so_far = timeline.entries.count(entry => entry.event.at <= cutoff)
  prove so_far == timeline.entries.partition_point(entry => entry.event.at <= cutoff)
  grouping.heads_are_episodes(timeline, so_far, cutoff)
  prove every position, entry in timeline.entries {
    is_ongoing(timeline, position, cutoff)
      == (entry.event.at >= cutoff
        or (is_head(timeline.entries[..so_far], position) and entry.standing.is_open_at(cutoff)))
  }
}

proof fn pinned_is_not_erasable(timeline: Timeline, position: Size, cutoff: Moment) {
  require position < timeline.entries.size, timeline.has_distinct_ids()
  claim not (is_pinned(timeline, position, cutoff) and is_erasable(timeline, position, cutoff))

  over_unless_ongoing(timeline, timeline.entries[position].standing.first, cutoff)
}

proof fn unpinned_is_erasable(timeline: Timeline, stays: [Bool], position: Size, cutoff: Moment) {
  require position < timeline.entries.size,
    timeline.has_distinct_ids(),
    keeps_lineages(timeline, stays)
  require every other in 0..stays.size { stays[other] or not is_pinned(timeline, other, cutoff) }
  claim stays[position] or is_erasable(timeline, position, cutoff)

  spec first = timeline.entries[position].standing.first
  over_unless_ongoing(timeline, first, cutoff)
  prove every other, entry in timeline.entries { stays[entry.standing.first] == stays[other] } by {
    episodes_stay_whole(timeline, stays, other)
  }
}
