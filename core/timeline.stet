// A subject's events in time order, each with the decision that placed it.
//
// An entry depends only on those before it, and never changes once it's made. An episode is known
// by its *head*, which is the position of its latest entry, so a higher head is a more recent one.
part harms, independence, lemmas, terms

import ./conditions { Compared }
import ./events { Event }
import ./rules { Rule, Rules }
import ./standing { Obstacle, Standing }

// The rule that applied, and the head of the episode that it applied to, if it needed one.
pub data Choice { rule: Size, head: Size? }

pub data Entry {
  event: Event,
  // This is none if no rule applied.
  choice: Choice?,
  // The head of the episode that the event joined or replaced, which is then a head no longer.
  supersedes: Size?,
  // The event's own episode, as the event left it.
  standing: Standing,
}

pub type Timeline {
  pub readonly rules: Rules,
  pub readonly entries: List<Entry>,
  // The heads that the next event is compared with, in rising order. Those that were out of
  // reach at the last event are left out, so that an event's cost doesn't grow with the history.
  heads: List<Size>,
  // For each entry, the position of the one that supersedes it.
  successors: List<Size?>,
  // The heads as they were every so often, from position 0 on. A window can span any number of
  // events, so searching back through it for the heads could cost as much as the whole history.
  checkpoints: List<Checkpoint>,
}
  claim is_in_order(@entries)
  claim are_bounded(@entries)
  claim are_placed(@rules, @entries)
  claim lists_live_heads(@rules, @entries, @heads)
  claim are_successors(@entries, @successors)
  claim are_checkpoints(@rules, @entries, @checkpoints)

// The heads that the event at this position is compared with.
data Checkpoint { position: Size, heads: List<Size> }

// The fewest events between two checkpoints.
const checkpoint_gap = 16

// A checkpoint with more heads lasts longer, so that together they hold about one for each event.
fn Checkpoint.next_position(self) -> Int { @position + checkpoint_gap + @heads.size }

// Whether it has an event that's neither before nor after this one.
pub spec fn Timeline.ties_with(self, event: Event) -> Bool {
  any entry in @entries {
    not entry.event.is_before(event) and not event.is_before(entry.event)
  }
}

pub spec fn Timeline.has_distinct_ids(self) -> Bool {
  every j in 0..@entries.size {
    every i in 0..j { @entries[i].event.id != @entries[j].event.id }
  }
}

pub fn Timeline.new(take rules: Rules) -> Timeline {
  start = Checkpoint { position: 0, heads: [] }
  Timeline { rules, entries: [], heads: [], successors: [], checkpoints: [start] }
}

// The number of entries that come before this event.
pub fn Timeline.position_for(self, event: Event) -> Size {
  claim result <= @entries.size
  claim every i in 0..@entries.size { @entries[i].event.is_before(event) == (i < result) }

  @position_at(event.at, event.sequence, event.id)
}

// The number of entries that come before an event with this time, sequence and id.
pub fn Timeline.position_at(self, at: Moment, sequence: Int, id: Str) -> Size {
  claim result <= @entries.size
  claim every i, entry in @entries {
    entry.event.is_before_place(at, sequence, id) == (i < result)
  }

  @entries.partition_point(entry => entry.event.is_before_place(at, sequence, id))
}

// Places an event wherever it falls, by taking back those after it and placing them again.
pub fn Timeline.insert(edit self, take event: Event) {
  proved require not @ties_with(event)
  spec position = (old self).position_for(old event)

  claim identical(@rules, old @rules) and @entries.size == old @entries.size + 1
  claim every i in 0..position { identical(@entries[i], (old @entries)[i]) }
  claim identical(@entries[position].event, old event)
  claim every i in position..old @entries.size {
    identical(@entries[i + 1].event, (old @entries)[i].event)
  }

  later = @rewind(@position_for(event))
  @push(event)
  for done, entry in take later {
    invariant identical(@rules, old @rules) and @entries.size == position + 1 + done
    invariant every i in position..position + done {
      identical(@entries[i + 1].event, (old @entries)[i].event)
    }

    @push(take entry.event)
  }
}

// Removes the entries from this position on, as if their events had never come, and returns them.
pub fn Timeline.rewind(edit self, position: Size) -> List<Entry> {
  require position <= @entries.size
  claim identical(@rules, old @rules)
  claim identical(@entries, (old @entries)[..position])
    and identical(result, (old @entries)[position..])

  if position == @entries.size { return [] }
  last_kept = @checkpoint_for(position)
  @heads = @heads_before(position)
  @checkpoints.truncate(last_kept + 1)
  for undone in position..@entries.size {
    invariant @successors.size == @entries.size and every head, was in old @successors {
      @successors[head] == if was is some(next) and position <= next < undone { none } else { was }
    }

    if @entries[undone].supersedes is some(head) { @successors[head] = none }
  }

  @successors.truncate(position)
  @entries.split_off(position)
}

// The heads that the event at this position is compared with, in rising order.
pub fn Timeline.heads_before(self, position: Size) -> List<Size> {
  require position <= @entries.size
  claim lists_live_heads(@rules, @entries[..position], result)

  if position == 0 { return [] }
  now = @entries[position - 1].event.at

  checkpoint = @checkpoints[@checkpoint_for(position)]
  var heads = checkpoint.heads
  for since in checkpoint.position..position {
    invariant every j in 0..heads.size {
      heads[j] < since and every i in 0..j { heads[i] < heads[j] }
    }

    invariant every head in 0..since {
      heads.has(head) == (head >= checkpoint.position or checkpoint.heads.has(head))
    }

    heads.push(since)
  }

  spec past = @entries[..position]
  prove every head in 0..checkpoint.position {
    if is_live(@rules, past, head) { is_live(@rules, @entries[..checkpoint.position], head) }
  }

  heads.retain(head => @was_head(head, position) and is_in_reach(@rules, @entries[head], now))
  heads
}

// Whether an entry was still a head just before the event at this position.
pub fn Timeline.was_head(self, head: Size, position: Size) -> Bool {
  require head < position <= @entries.size
  claim result == is_head(@entries[..position], head)

  not (@successors[head] is some(next) and next < position)
}

// The index of the last checkpoint that's at or before this position.
fn Timeline.checkpoint_for(self, position: Size) -> Size {
  claim result < @checkpoints.size
  claim every i, checkpoint in @checkpoints { (checkpoint.position <= position) == (i <= result) }

  @checkpoints.partition_point(checkpoint => checkpoint.position <= position) - 1
}

// The position of the next event that joined or replaced this one's episode, if there is one.
pub fn Timeline.successor(self, position: Size) -> Size? {
  require position < @entries.size
  claim if result is some(later) {
    position < later < @entries.size and @entries[later].supersedes == position
  } else {
    is_head(@entries, position)
  }

  @successors[position]
}

// Places events, given in any order, that come after all the others.
pub fn Timeline.push_all(edit self, take events: List<Event>) {
  proved require every entry in @entries {
    every event in events { entry.event.is_before(event) }
  }

  proved require every j in 0..events.size {
    every i in 0..j { events[i].id != events[j].id }
  }

  spec start = old @entries.size

  claim identical(@rules, old @rules) and @entries.size == start + old events.size
  claim identical(@entries[..start], old @entries)
  claim every event in old events {
    any entry in @entries { identical(entry.event, event) }
  }

  claim every i in start..@entries.size {
    any event in old events { identical(@entries[i].event, event) }
  }

  events.sort_with((a, b) => a.is_before(b))
  spec sorted = events

  prove every j in 0..sorted.size {
    every i in 0..j { sorted[i].is_before(sorted[j]) }
  }

  for done, event in take events {
    invariant identical(@rules, old @rules) and @entries.size == start + done
    invariant every i in 0..done { identical(@entries[start + i].event, sorted[i]) }
    invariant every i in start..start + done { identical(@entries[i].event, sorted[i - start]) }

    @push(event)
  }
}

// Places an event that comes after all the others.
pub fn Timeline.push(edit self, take event: Event) {
  proved require every entry in @entries { entry.event.is_before(event) }
  claim identical(@rules, old @rules) and @entries.size == old @entries.size + 1
  claim identical(@entries[..old @entries.size], old @entries)
  claim identical(@entries[old @entries.size].event, old event)

  choice = choose(@rules, @entries, @heads, event)
  entry = entry_for(@rules, @entries, choice, event)
  now = entry.event.at
  @heads.retain(head => entry.supersedes != head and is_in_reach(@rules, @entries[head], now))
  @heads.push(@entries.size)
  if entry.supersedes is some(head) { @successors[head] = @entries.size }
  @successors.push(none)
  @entries.push(entry)

  if @entries.size == @checkpoints[@checkpoints.size - 1].next_position() {
    @checkpoints.push(Checkpoint { position: @entries.size, heads: @heads })
  }
}

// If this is false, no rule can take the entry's episode at this time or any later one.
fn is_in_reach(rules: Rules, entry: Entry, at: Moment) -> Bool {
  at - entry.standing.open_until <= rules.longest_grace
}

// Rule order decides first, and recency second.
fn choose(rules: Rules, entries: [Entry], heads: [Size], event: Event) -> Choice? {
  proved require are_bounded(entries) and lists_live_heads(rules, entries, heads)
  proved require every entry in entries { entry.event.at <= event.at }
  claim is_best(rules, entries, result, event)

  for index, rule in rules.list.value {
    invariant every earlier in 0..index {
      every head: Size? { not fits(rules, entries, earlier, head, event) }
    }

    if rules.unsuited_by(index, event) is not none { continue }
    if not rule.needs_episode() { return Choice { rule: index, head: none } }
    for at, head in reverse heads {
      invariant every i in at..heads.size { not fits(rules, entries, index, heads[i], event) }

      if obstacle(rules, entries, index, head, event) is none {
        return Choice { rule: index, head }
      }
    }
  }

  none
}

// Why a rule can't give the event to the episode with this head, or none if it can.
pub fn obstacle(rules: Rules, entries: [Entry], rule: Size, head: Size, event: Event) -> Obstacle? {
  entries[head].standing.obstacle(rules, rule, compared(entries, head, event))
}

pub fn compared(entries: [Entry], head: Size, event: Event) -> Compared {
  latest = entries[head]
  Compared { new: event, first: entries[latest.standing.first].event, latest: latest.event }
}

fn entry_for(rules: Rules, entries: [Entry], choice: Choice?, take event: Event) -> Entry {
  // The event joins or replaces the very episode that was chosen, and otherwise touches none.
  claim result.choice == choice
  claim if choice is some(chosen) and rules.list.value[chosen.rule].action is not :starts(_) {
    result.supersedes == chosen.head
  } else {
    result.supersedes is none
  }

  claim if choice is some(chosen)
      and rules.list.value[chosen.rule].action is :continues(_) | :reopens(_, _) {
    chosen.head is some(head) and result.standing.first == entries[head].standing.first
  } else {
    result.standing.first == entries.size
  }

  some(chosen) = choice else {
    standing = Standing.begun(entries.size, event.at + rules.default_window)
    return Entry { event, choice, supersedes: none, standing }
  }

  rule = rules.list.value[chosen.rule]
  standing = match rule.action {
    :starts(length) | :replaces(_, length) => Standing.begun(entries.size, event.at + length)
    :continues(_) | :reopens(_, _) => {
      head = chosen.head else panic("a rule that joins needs an episode")
      entries[head].standing.joined(rules, chosen.rule, event.at)
    }
  }

  supersedes = if rule.action is :starts(_) { none } else { chosen.head }
  Entry { event, choice, supersedes, standing }
}
