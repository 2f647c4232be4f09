// Facts about any timeline's entries, which proofs throughout the package rely on.
part of timeline

// An event joins or replaces the very episode that was chosen for it, and otherwise touches none.
pub proof fn placed_as_chosen(line: Timeline, position: Size) {
  require position < line.entries.size

  spec entry = line.entries[position]

  claim if entry.choice is some(choice) {
    line.rules.list.value.get(choice.rule) is some(rule)
      and if rule.action is :starts(_) {
        entry.supersedes is none and entry.standing.first == position
      } else {
        choice.head is some(head)
          and head < position
          and entry.supersedes == head
          and entry.standing.first
            == if rule.action.joins() { line.entries[head].standing.first } else { position }
      }
  } else {
    entry.supersedes is none and entry.standing.first == position
  }
}

// Each event leaves its episode with the window that its rule gives, or else with the default one.
// This is the README's table of actions.
pub proof fn windows_follow_rules(line: Timeline, position: Size) {
  require position < line.entries.size

  spec entry = line.entries[position]
  spec at = entry.event.at
  spec until = entry.standing.open_until

  claim if entry.choice is some(choice) {
    line.rules.list.value.get(choice.rule) is some(rule)
      and entry.standing.was_closed == (rule.action is :continues(:closes))
      and match rule.action {
        :starts(length) | :reopens(_, length) | :replaces(_, length) => until == at + length
        :continues(:closes) => until == at
        :continues(:keeps) =>
          choice.head is some(head) and until == line.entries[head].standing.open_until
        :continues(:extends(length)) => choice.head is some(head)
          and until == max(line.entries[head].standing.open_until, at + length)
      }
  } else {
    until == at + line.rules.default_window and not entry.standing.was_closed
  }
}

// An entry either begins an episode, or joins one at its head by a rule that admits it.
pub proof fn one_step(line: Timeline, position: Size) {
  require position < line.entries.size

  spec entry = line.entries[position]

  claim if entry.supersedes is some(head) { is_head(line.entries[..position], head) }
  claim if entry.choice is some(choice) { choice.rule < line.rules.list.value.size }
  claim if entry.choice is some(choice) and line.rules.list.value[choice.rule].action.joins() {
    rule = line.rules.list.value[choice.rule]
    entry.supersedes is some(head)
      and entry.standing.first == line.entries[head].standing.first
      and entry.standing.size == line.entries[head].standing.size + 1
      and (if rule.max_events is some(limit) { entry.standing.size <= limit })
      and (if rule.max_uses is some(limit) { entry.standing.uses_of(choice.rule) <= limit })
      and every other: Size {
        entry.standing.uses_of(other)
          == line.entries[head].standing.uses_of(other)
            + Int(other == choice.rule and rule.max_uses is not none)
      }
  } else {
    entry.standing.first == position
      and entry.standing.size == 1
      and every rule: Size { entry.standing.uses_of(rule) == 0 }
  }

  prove is_placed(line.rules, line.entries[..position], entry)
}

// The entry that's named as an episode's first is in that episode.
pub proof fn first_begins(line: Timeline, position: Size) {
  require position < line.entries.size
  claim are_together(line.entries, line.entries[position].standing.first, position)
  decreases position

  if line.entries[position].supersedes is some(head) { first_begins(line, head) }
}

// No entry that comes after a head is in its episode.
pub proof fn heads_are_last(line: Timeline, count: Size) {
  require count <= line.entries.size
  claim every later in 0..count {
    every head in 0..later {
      if is_head(line.entries[..count], head) {
        line.entries[head].standing.first != line.entries[later].standing.first
      }
    }
  }

  decreases count

  if count > 0 { heads_are_last(line, count - 1) }
}

spec fn has_real_counts(rules: Rules, entries: [Entry], standing: Standing) -> Bool {
  standing.size == members(entries, standing.first) and every index, rule in rules.list.value {
    if rule.action.joins() and rule.max_uses is not none {
      standing.uses_of(index) == added_by(entries, standing.first, index)
    }
  }
}

// The counts that an entry keeps are those of the events that its episode really has.
pub proof fn counts_are_real(line: Timeline, position: Size) {
  require position < line.entries.size
  claim has_real_counts(line.rules, line.entries[..position + 1], line.entries[position].standing)
  decreases position

  one_step(line, position)
  spec first = line.entries[position].standing.first
  if first != position and line.entries[position].supersedes is some(head) {
    counts_are_real(line, head)
    heads_are_last(line, position)
    prove members(line.entries[..position], first) == members(line.entries[..head + 1], first)
    prove every index in 0..line.rules.list.value.size {
      added_by(line.entries[..position], first, index)
        == added_by(line.entries[..head + 1], first, index)
    }
  }
}
