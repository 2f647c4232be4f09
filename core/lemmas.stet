// Facts about any timeline's entries, which proofs throughout the package rely on.
part of timeline

// An event joins or replaces the very episode that was chosen for it, and otherwise touches none.
pub proof fn placed_as_chosen(timeline: Timeline, position: Size) {
  require position < timeline.entries.size

  spec entry = timeline.entries[position]

  claim if entry.choice is some(choice) {
    timeline.rules.list.value.get(choice.rule) is some(rule)
      and if rule.action is :starts(_) {
        entry.supersedes is none and entry.standing.first == position
      } else {
        choice.head is some(head)
          and head < position
          and entry.supersedes == head
          and entry.standing.first
            == if rule.action.joins() { timeline.entries[head].standing.first } else { position }
      }
  } else {
    entry.supersedes is none and entry.standing.first == position
  }
}

// Each event leaves its episode with the window that its rule gives, or else with the default one.
// This is the README's table of actions.
pub proof fn windows_follow_rules(timeline: Timeline, position: Size) {
  require position < timeline.entries.size

  spec entry = timeline.entries[position]
  spec at = entry.event.at
  spec until = entry.standing.open_until

  claim if entry.choice is some(choice) {
    timeline.rules.list.value.get(choice.rule) is some(rule)
      and entry.standing.was_closed == (rule.action is :continues(:closes))
      and match rule.action {
        :starts(length) | :reopens(_, length) | :replaces(_, length) => until == at + length
        :continues(:closes) => until == at
        :continues(:keeps) =>
          choice.head is some(head) and until == timeline.entries[head].standing.open_until
        :continues(:extends(length)) => choice.head is some(head)
          and until == max(timeline.entries[head].standing.open_until, at + length)
      }
  } else {
    until == at + timeline.rules.default_window and not entry.standing.was_closed
  }
}

// An entry either begins an episode, or joins one at its head by a rule that admits it.
pub proof fn one_step(timeline: Timeline, position: Size) {
  require position < timeline.entries.size

  spec entry = timeline.entries[position]

  claim if entry.supersedes is some(head) { is_head(timeline.entries[..position], head) }
  claim if entry.choice is some(choice) { choice.rule < timeline.rules.list.value.size }
  claim if entry.choice is some(choice) and timeline.rules.list.value[choice.rule].action.joins() {
    rule = timeline.rules.list.value[choice.rule]
    entry.supersedes is some(head)
      and entry.standing.first == timeline.entries[head].standing.first
      and entry.standing.size == timeline.entries[head].standing.size + 1
      and (if rule.max_events is some(limit) { entry.standing.size <= limit })
      and (if rule.max_uses is some(limit) { entry.standing.uses_of(choice.rule) <= limit })
      and every other: Size {
        entry.standing.uses_of(other)
          == timeline.entries[head].standing.uses_of(other)
            + Int(other == choice.rule and rule.max_uses is not none)
      }
  } else {
    entry.standing.first == position
      and entry.standing.size == 1
      and every rule: Size { entry.standing.uses_of(rule) == 0 }
  }

  prove is_placed(timeline.rules, timeline.entries[..position], entry)
}

// The entry that's named as an episode's first is in that episode.
pub proof fn first_begins(timeline: Timeline, position: Size) {
  require position < timeline.entries.size
  claim are_together(timeline.entries, timeline.entries[position].standing.first, position)
  decreases position

  if timeline.entries[position].supersedes is some(head) { first_begins(timeline, head) }
}

// No entry that comes after a head is in its episode.
pub proof fn heads_are_last(timeline: Timeline, count: Size) {
  require count <= timeline.entries.size
  claim every later in 0..count {
    every head in 0..later {
      if is_head(timeline.entries[..count], head) {
        timeline.entries[head].standing.first != timeline.entries[later].standing.first
      }
    }
  }

  decreases count

  if count > 0 { heads_are_last(timeline, count - 1) }
}

spec fn has_real_counts(rules: Rules, entries: [Entry], standing: Standing) -> Bool {
  standing.size == members(entries, standing.first) and every index, rule in rules.list.value {
    if rule.action.joins() and rule.max_uses is not none {
      standing.uses_of(index) == added_by(entries, standing.first, index)
    }
  }
}

// The counts that an entry keeps are those of the events that its episode really has.
pub proof fn counts_are_real(timeline: Timeline, position: Size) {
  require position < timeline.entries.size
  claim has_real_counts(
    timeline.rules,
    timeline.entries[..position + 1],
    timeline.entries[position].standing,
  )
  decreases position

  one_step(timeline, position)
  spec first = timeline.entries[position].standing.first
  if first != position and timeline.entries[position].supersedes is some(head) {
    counts_are_real(timeline, head)
    heads_are_last(timeline, position)
    prove members(timeline.entries[..position], first)
      == members(timeline.entries[..head + 1], first)
    prove every index in 0..timeline.rules.list.value.size {
      added_by(timeline.entries[..position], first, index)
        == added_by(timeline.entries[..head + 1], first, index)
    }
  }
}
