// Which of a timeline's entries have to stay when old episodes are erased.
//
// A *lineage* is an episode along with all that it replaced or was replaced by. It's known by its
// *origin*, the position of its first entry. It stays or goes whole, since a replacement's
// placement names the episode before it, and that one would take events again without its
// replacement. Here `stays` always has a Bool for each entry, and `kept` one for each origin.
import ./events { Revision }
import ./grouping { episode_at, was_open }
import ./remainder {
  episodes_stay_whole, is_sponsor, keeps_lineages, keeps_sponsors, needs_sponsor,
}
import ./timeline { Timeline, is_head }

// The mark of an erasure is a withdrawal at this revision, which no record can displace. An event
// that's already at it can't be erased, since its withdrawal wouldn't be above it.
pub const erased_revision: Revision = Int.max_value()

// For each entry, whether it stays.
pub fn survivors(line: Timeline, cutoff: Moment) -> List<Bool> {
  proved require line.has_distinct_ids()
  claim keeps_lineages(line, result) and keeps_sponsors(line, result)
  claim every position in 0..result.size { result[position] or is_erasable(line, position, cutoff) }
  claim every position in 0..result.size {
    not result[position] or has_reason_to_stay(line, result, position, cutoff)
  }

  origins = origins_in(line)
  pinned = pinned_lineages(line, origins, cutoff)
  kept = with_sponsors(line, origins, pinned)

  stays = origins.map(origin => kept[origin])
  prove keeps_lineages(line, stays)
  prove every position in 0..stays.size {
    stays[position] or is_erasable(line, position, cutoff)
  } by {
    unpinned_is_erasable(line, stays, position, cutoff)
  }

  stays
}

// Whether each episode is over, at the position of its first entry.
pub fn episodes_over(line: Timeline, cutoff: Moment) -> List<Bool> {
  proved require line.has_distinct_ids()
  claim result.size == line.entries.size
  claim every first, entry in line.entries {
    if entry.standing.first == first { result[first] == is_over(line, entry.event.id, cutoff) }
  }

  var over = List.filled(line.entries.size, true)
  for position, entry in line.entries {
    invariant over.size == line.entries.size and every first in 0..over.size {
      over[first] == every done in 0..position {
        line.entries[done].standing.first != first or not is_ongoing(line, done, cutoff)
      }
    }

    if is_ongoing(line, position, cutoff) { over[entry.standing.first] = false }
  }

  prove every first, entry in line.entries {
    if entry.standing.first == first { over[first] == is_over(line, entry.event.id, cutoff) }
  } by {
    over_unless_ongoing(line, first, cutoff)
  }

  over
}

// For each entry, the origin of its lineage.
fn origins_in(line: Timeline) -> List<Size> {
  claim are_origins(line, result)
  claim every position, origin in result { origin <= position and result[origin] == origin }
  claim every position, entry in line.entries {
    result[position] == if entry.supersedes is some(head) { result[head] } else { position }
  }

  var origins = List<Size>()
  for position, entry in line.entries {
    invariant origins.size == position
    invariant every done, origin in origins { origin == origin_of(line, done) }

    origins.push(if entry.supersedes is some(head) { origins[head] } else { position })
  }

  origins
}

// Whether each lineage has an entry that's pinned, by origin.
fn pinned_lineages(line: Timeline, origins: [Size], cutoff: Moment) -> List<Bool> {
  proved require line.has_distinct_ids(), are_origins(line, origins)
  claim result.size == origins.size
  claim every position, origin in origins {
    result[origin] or not is_pinned(line, position, cutoff)
  }

  claim every origin in 0..result.size {
    not result[origin] or (origins.has(origin) and is_held(line, origin, cutoff))
  }

  var pinned = List.filled(origins.size, false)
  for position, origin in origins {
    invariant pinned.size == origins.size
    invariant every done in 0..position {
      pinned[origins[done]] or not is_pinned(line, done, cutoff)
    }

    invariant every first in 0..pinned.size {
      not pinned[first] or (origins.has(first) and is_held(line, first, cutoff))
    }

    proof pinned_is_not_erasable(line, position, cutoff)
    if is_pinned(line, position, cutoff) { pinned[origin] = true }
  }

  pinned
}

// Adds the lineages that the kept ones need as sponsors. Both lists are by origin.
fn with_sponsors(line: Timeline, origins: [Size], take kept: List<Bool>) -> List<Bool> {
  spec given = old kept

  proved require are_origins(line, origins), kept.size == origins.size
  proved require every origin in origins { origins[origin] == origin }
  proved require every origin in 0..kept.size { not kept[origin] or origins[origin] == origin }
  claim result.size == origins.size
  claim every origin in 0..result.size { result[origin] or not given[origin] }
  claim every later in 0..result.size {
    if result[later] and needs_sponsor(line.entries[later]) {
      any head in 0..later { is_sponsor(line, head, later) and result[origins[head]] }
    }
  }

  claim every origin in 0..result.size {
    not result[origin] or given[origin] or is_needed(line, origins, result, origin)
  }

  // An entry that stays needs one of its sponsors. It waits at the oldest of their lineages, which
  // is decided last, and so stays only if no other does.
  var waiting = List.filled(origins.size, List<Size>())
  for origin in reverse 0..origins.size {
    invariant kept.size == origins.size and waiting.size == origins.size
    invariant every first in 0..kept.size { kept[first] or not given[first] }
    invariant every first in 0..kept.size { not kept[first] or origins[first] == first }
    invariant every first in 0..kept.size {
      every later in waiting[first] {
        origin <= later < kept.size
          and first < later
          and kept[later]
          and is_oldest_sponsor(line, first, later)
      }
    }

    invariant every later in origin..kept.size {
      if kept[later] and needs_sponsor(line.entries[later]) {
        any head in 0..later {
          is_sponsor(line, head, later)
            and (kept[origins[head]]
              or (origins[head] < origin and waiting[origins[head]].has(later)))
        }
      }
    }

    invariant every first in 0..kept.size {
      not kept[first] or given[first] or (origin <= first and is_needed(line, origins, kept, first))
    }

    if waiting[origin].any(later => not is_sponsored(line, origins, kept, later)) {
      kept[origin] = true
    }

    if kept[origin] and oldest_sponsor(line, origins, origin) is some(oldest) {
      waiting[oldest].push(origin)
    }
  }

  kept
}

// Whether the entry keeps its lineage from being erased.
fn is_pinned(line: Timeline, position: Size, cutoff: Moment) -> Bool {
  is_ongoing(line, position, cutoff) or line.entries[position].event.revision == erased_revision
}

// Whether the entry shows that its episode isn't over. Either it isn't before the cutoff, or it
// left the episode open then, and nothing had joined or replaced it by that time.
fn is_ongoing(line: Timeline, position: Size, cutoff: Moment) -> Bool {
  entry = line.entries[position]
  if entry.event.at >= cutoff { return true }
  if not entry.standing.is_open_at(cutoff) { return false }
  next = line.successor(position) else return true
  line.entries[next].event.at > cutoff
}

// Whether one of the entry's sponsors is in a lineage that's kept.
fn is_sponsored(line: Timeline, origins: [Size], kept: [Bool], position: Size) -> Bool {
  proved require position < line.entries.size, are_origins(line, origins), kept.size == origins.size
  claim result
    == any head in 0..position { is_sponsor(line, head, position) and kept[origins[head]] }

  sponsors(line, position).any(head => kept[origins[head]])
}

// The lowest origin among the entry's sponsors, or none if it needs none.
fn oldest_sponsor(line: Timeline, origins: [Size], position: Size) -> Size? {
  proved require position < line.entries.size, are_origins(line, origins)
  claim if result is some(origin) {
    origin < position and is_oldest_sponsor(line, origin, position)
  } else {
    not needs_sponsor(line.entries[position])
  }

  heads = sponsors(line, position)
  origins[try heads.min_by(head => origins[head])]
}

// If the entry's rule started an episode by looking at another, the heads that the rule fitted. Any
// one of these *sponsors* gives the entry the same placement.
fn sponsors(line: Timeline, position: Size) -> List<Size> {
  require position < line.entries.size
  claim every head in result { head < position and is_sponsor(line, head, position) }
  claim every head in 0..position {
    if is_sponsor(line, head, position) { result.has(head) }
  }

  claim if needs_sponsor(line.entries[position]) { result.size > 0 }

  prove timeline.is_placed(line.rules, line.entries[..position], line.entries[position])
  entry = line.entries[position]
  some(choice) = entry.choice else return []
  if choice.head is none or entry.supersedes is not none { return [] }

  line.heads_before(position).filter(head => {
    timeline.obstacle(line.rules, line.entries, choice.rule, head, entry.event) is none
  })
}

// The claims on erasing are written in these terms.

// Whether all of an episode's events are before the cutoff, and it isn't open then.
pub spec fn is_over(line: Timeline, id: Text, cutoff: Moment) -> Bool {
  not was_open(line, line.entries.count(entry => entry.event.at <= cutoff), id, cutoff)
    and every position, entry in line.entries {
      episode_at(line, position) != id or entry.event.at < cutoff
    }
}

// Whether the entry's episode is over, and there's a revision above its event's.
pub spec fn is_erasable(line: Timeline, position: Int, cutoff: Moment) -> Bool {
  opaque

  entry = line.entries.get(position) else return false
  episode_at(line, position) is some(id)
    and is_over(line, id, cutoff)
    and entry.event.revision < Int.max_value()
}

pub spec fn has_reason_to_stay(
  line: Timeline,
  stays: [Bool],
  position: Size,
  cutoff: Moment,
) -> Bool {
  origin = origin_of(line, position)
  is_held(line, origin, cutoff) or is_last_sponsor(line, stays, origin)
}

// Whether some entry of this lineage can't be erased.
pub spec fn is_held(line: Timeline, origin: Int, cutoff: Moment) -> Bool {
  any position in 0..line.entries.size {
    origin_of(line, position) == origin and not is_erasable(line, position, cutoff)
  }
}

pub spec fn origin_of(line: Timeline, position: Size) -> Size {
  claim result <= position
  decreases position

  entry = line.entries.get(position) else return position
  if entry.supersedes is some(head) and head < position { origin_of(line, head) } else { position }
}

// Whether an entry that stays has no sponsor left outside this lineage.
pub spec fn is_last_sponsor(line: Timeline, stays: [Bool], origin: Int) -> Bool {
  stays.size == line.entries.size and any later, entry in line.entries {
    later > origin and stays[later] and needs_sponsor(entry) and every head in 0..later {
      if stays[head] and is_sponsor(line, head, later) {
        origin_of(line, head) == origin
      } else {
        true
      }
    }
  }
}

spec fn are_origins(line: Timeline, origins: [Size]) -> Bool {
  origins.size == line.entries.size
    and every position, origin in origins { origin == origin_of(line, position) }
}

// Whether this lineage is the oldest sponsor of one that's kept, and no other that's kept is one.
spec fn is_needed(line: Timeline, origins: [Size], kept: [Bool], origin: Size) -> Bool {
  kept.size == origins.size and any later in origin + 1..kept.size {
    kept[later] and is_oldest_sponsor(line, origin, later) and every head in 0..later {
      if is_sponsor(line, head, later) {
        origins[head] == origin or kept.get(origins[head]) == false
      }
    }
  }
}

spec fn is_oldest_sponsor(line: Timeline, origin: Int, later: Size) -> Bool {
  (any head in 0..later {
    is_sponsor(line, head, later) and origin_of(line, head) == origin
  })
    and every head in 0..later {
      not is_sponsor(line, head, later) or origin <= origin_of(line, head)
    }
}

// An episode that's open at the cutoff has a head then, and that entry is ongoing.
proof fn over_unless_ongoing(line: Timeline, first: Size, cutoff: Moment) {
  require first < line.entries.size, line.has_distinct_ids()
  claim is_over(line, line.entries[first].event.id, cutoff)
    == every position, entry in line.entries {
      entry.standing.first != first or not is_ongoing(line, position, cutoff)
    }

  spec so_far = line.entries.count(entry => entry.event.at <= cutoff)
  prove so_far == line.entries.partition_point(entry => entry.event.at <= cutoff)
  grouping.heads_are_episodes(line, so_far, cutoff)
  prove every position, entry in line.entries {
    is_ongoing(line, position, cutoff)
      == (entry.event.at >= cutoff
        or (is_head(line.entries[..so_far], position) and entry.standing.is_open_at(cutoff)))
  }
}

proof fn pinned_is_not_erasable(line: Timeline, position: Size, cutoff: Moment) {
  require position < line.entries.size, line.has_distinct_ids()
  claim not (is_pinned(line, position, cutoff) and is_erasable(line, position, cutoff))

  over_unless_ongoing(line, line.entries[position].standing.first, cutoff)
}

proof fn unpinned_is_erasable(line: Timeline, stays: [Bool], position: Size, cutoff: Moment) {
  require position < line.entries.size, line.has_distinct_ids(), keeps_lineages(line, stays)
  require every other in 0..stays.size { stays[other] or not is_pinned(line, other, cutoff) }
  claim stays[position] or is_erasable(line, position, cutoff)

  spec first = line.entries[position].standing.first
  over_unless_ongoing(line, first, cutoff)
  prove every other, entry in line.entries { stays[entry.standing.first] == stays[other] } by {
    episodes_stay_whole(line, stays, other)
  }
}
