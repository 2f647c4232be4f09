// The terms that the timeline's claims are written in. They know nothing of its shortcuts: each
// event is weighed against every rule, and every episode that there has ever been.
part of timeline

pub spec fn is_in_order(entries: [Entry]) -> Bool {
  every later in 0..entries.size {
    every earlier in 0..later { entries[earlier].event.is_before(entries[later].event) }
  }
}

// Whether this is the latest entry of an episode that hasn't been replaced.
pub spec fn is_head(entries: [Entry], position: Int) -> Bool {
  0 <= position < entries.size and every entry in entries { entry.supersedes != position }
}

// Whether a rule could take the event by way of this head, or with none, by itself.
pub spec fn fits(rules: Rules, past: [Entry], index: Int, head: Size?, event: Event) -> Bool {
  opaque

  rule = rules.list.value.get(index) else return false
  if not rule.suits(event) { return false }
  some(position) = head else return not rule.needs_episode()
  latest = past.get(position) else return false
  first = past.get(latest.standing.first) else return false

  rule.needs_episode()
    and is_head(past, position)
    and latest.standing.admits(rules, index, Compared {
      new: event,
      first: first.event,
      latest: latest.event,
    })
}

// Rule order decides first, and recency second.
pub spec fn outranks(index: Int, head: Size?, choice: Choice?) -> Bool {
  some(chosen) = choice else return true
  index < chosen.rule
    or (index == chosen.rule and head is some(a) and chosen.head is some(b) and a > b)
}

// The choice fits, and nothing that outranks it does.
pub spec fn is_best(rules: Rules, past: [Entry], choice: Choice?, event: Event) -> Bool {
  (if choice is some(chosen) { fits(rules, past, chosen.rule, chosen.head, event) } else { true })
    and every index in 0..rules.list.value.size {
      every head: Size? {
        if outranks(index, head, choice) { not fits(rules, past, index, head, event) }
      }
    }
}

// Whether the entry is what the rules make of its event, after these others.
pub spec fn is_placed(rules: Rules, past: [Entry], entry: Entry) -> Bool {
  opaque

  is_best(rules, past, entry.choice, entry.event)
    and entry_for(rules, past, entry.choice, entry.event) returns _
    and identical(entry, entry_for(rules, past, entry.choice, entry.event))
}

pub spec fn are_placed(rules: Rules, entries: [Entry]) -> Bool {
  every position in 0..entries.size { is_placed(rules, entries[..position], entries[position]) }
}

// Each entry refers only to earlier ones, counts no more events than there have been, and has a
// window that doesn't end before its event.
pub spec fn are_bounded(entries: [Entry]) -> Bool {
  every position in 0..entries.size { is_bounded(position, entries[position]) }
}

pub spec fn is_bounded(position: Int, entry: Entry) -> Bool {
  entry.standing.first <= position
    and entry.standing.size <= position + 1
    and (every rule: Size { entry.standing.uses_of(rule) <= position })
    and (if entry.supersedes is some(head) { head < position } else { true })
    and entry.event.at <= entry.standing.open_until
}

// Whether this is a head that was still in reach at the last event.
pub spec fn is_live(rules: Rules, entries: [Entry], position: Int) -> Bool {
  is_head(entries, position)
    and is_in_reach(rules, entries[position], entries[entries.size - 1].event.at)
}

pub spec fn lists_live_heads(rules: Rules, entries: [Entry], heads: [Size]) -> Bool {
  (every j in 0..heads.size {
    every i in 0..j { heads[i] < heads[j] }
  })
    and (every head in heads { is_live(rules, entries, head) })
    and every position in 0..entries.size {
      if is_live(rules, entries, position) { heads.has(position) }
    }
}

spec fn are_successors(entries: [Entry], successors: [Size?]) -> Bool {
  successors.size == entries.size and every position in 0..entries.size {
    every next: Size {
      (successors[position] == next) == (entries.get(next)?.supersedes == position)
    }
  }
}

// Each has the heads of its time, and one was made whenever it was due.
spec fn are_checkpoints(rules: Rules, entries: [Entry], checkpoints: [Checkpoint]) -> Bool {
  checkpoints.size > 0
    and checkpoints[0].position == 0
    and (every checkpoint in checkpoints {
      checkpoint.position <= entries.size
        and lists_live_heads(rules, entries[..checkpoint.position], checkpoint.heads)
    })
    and (every i in 1..checkpoints.size {
      checkpoints[i].position == checkpoints[i - 1].next_position()
    })
    and entries.size < checkpoints[checkpoints.size - 1].next_position()
}

spec fn are_together(entries: [Entry], a: Int, b: Int) -> Bool {
  entries.get(a)?.standing.first == entries.get(b)?.standing.first
}

spec fn members(entries: [Entry], first: Int) -> Int {
  entries.count(entry => entry.standing.first == first)
}

spec fn added_by(entries: [Entry], first: Int, rule: Int) -> Int {
  entries.count(
    entry => entry.standing.first == first and entry.choice is some(choice) and choice.rule == rule
  )
}
