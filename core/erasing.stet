// Which of a timeline's entries have to stay when old episodes are erased.
//
// A *lineage* is an episode along with all that it replaced or was replaced by. It's known by its
// *origin*, the position of its first entry. It stays or goes whole, since a replacement's
// placement names the episode before it, and that one would take events again without its
// replacement.
import ./timeline { Timeline }

// For each entry, whether it stays.
pub fn survivors(line: Timeline, cutoff: Moment) -> List<Bool> {
  origins = origins_in(line)
  var stays = List.filled(line.entries.size, false)
  for position, origin in origins {
    if is_pinned(line, position, cutoff) { stays[origin] = true }
  }

  // An entry that stays needs one of its sponsors. It waits at the oldest of their lineages, which
  // is decided last, and so stays only if no other does.
  var waiting = List.filled(line.entries.size, List<Size>())
  for origin in reverse 0..line.entries.size {
    if waiting[origin].any(later => sponsors(line, later).all(head => not stays[origins[head]])) {
      stays[origin] = true
    }

    if stays[origin] and sponsors(line, origin).map(head => origins[head]).min() is some(oldest) {
      waiting[oldest].push(origin)
    }
  }

  origins.map(origin => stays[origin])
}

// For each entry, the origin of its lineage.
fn origins_in(line: Timeline) -> List<Size> {
  var origins = List<Size>()
  for position, entry in line.entries {
    origins.push(if entry.supersedes is some(head) { origins[head] } else { position })
  }

  origins
}

// Whether the entry shows that its episode isn't over, or has a revision that none can withdraw.
fn is_pinned(line: Timeline, position: Size, cutoff: Moment) -> Bool {
  entry = line.entries[position]
  entry.event.at >= cutoff
    or (line.successor(position) is none and entry.standing.is_open_at(cutoff))
    or entry.event.revision == Int.max_value()
}

// If the entry's rule started an episode by looking at another, the heads that the rule fitted. Any
// one of these *sponsors* gives the entry the same placement.
fn sponsors(line: Timeline, position: Size) -> List<Size> {
  entry = line.entries[position]
  some(choice) = entry.choice else return []
  if choice.head is none or entry.supersedes is not none { return [] }

  line.heads_before(position).filter(head => {
    timeline.obstacle(line.rules, line.entries, choice.rule, head, entry.event) is none
  })
}
