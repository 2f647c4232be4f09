// What must never happen to an episode. These go by the events that it really has, and not by the
// counts and links that the timeline keeps.
part of timeline

// No rule takes an episode past its count limits.
pub proof fn limits_are_kept(line: Timeline, position: Size) {
  require position < line.entries.size

  claim if line.entries[position].choice is some(choice) {
    rule = line.rules.list.value[choice.rule]
    so_far = line.entries[..position + 1]
    first = line.entries[position].standing.first
    if rule.action.joins() {
      (if rule.max_events is some(limit) { members(so_far, first) <= limit })
        and (if rule.max_uses is some(limit) { added_by(so_far, first, choice.rule) <= limit })
    }
  }

  counts_are_real(line, position)
}

// No event joins an episode against the rule's conditions, which go by the earliest and the latest
// of the events that the episode then had.
pub proof fn conditions_are_met(line: Timeline, first: Size, latest: Size, joining: Size) {
  require first <= latest < joining < line.entries.size
  require are_together(line.entries, first, joining), are_together(line.entries, latest, joining)
  require every other in 0..joining {
    if are_together(line.entries, other, joining) { first <= other <= latest }
  }

  claim line.entries[joining].choice is some(choice)
    and line.rules.list.value.get(choice.rule) is some(rule)
    and rule.action.joins()
    and every condition in rule.when {
      condition.holds_of(
        line.entries[joining].event,
        line.entries[first].event,
        line.entries[latest].event,
      )
    }

  one_step(line, joining)
  heads_are_last(line, joining)
}

// The order of a rule's conditions never changes what's made of an event.
pub proof fn order_of_conditions_is_ignored(a: Timeline, b: Timeline, count: Size) {
  require are_reordered(a.rules, b.rules), count <= a.entries.size, a.entries.size == b.entries.size
  require every i in 0..a.entries.size { identical(a.entries[i].event, b.entries[i].event) }
  claim identical(a.entries[..count], b.entries[..count])
  decreases count

  if count > 0 {
    order_of_conditions_is_ignored(a, b, count - 1)
    spec past = a.entries[..count - 1]
    spec (x, y) = (a.entries[count - 1], b.entries[count - 1])
    prove is_placed(a.rules, past, x) and is_placed(b.rules, past, y)
    prove every index: Int {
      every head: Size? {
        fits(a.rules, past, index, head, x.event) == fits(b.rules, past, index, head, x.event)
      }
    }

    prove x.choice == y.choice
  }
}

// The two tables differ at most in the order of each rule's conditions.
pub spec fn are_reordered(a: Rules, b: Rules) -> Bool {
  a.default_window == b.default_window
    and a.list.value.size == b.list.value.size
    and every index, rule in a.list.value {
      other = b.list.value[index]
      identical(rule, Rule { ..other, when: rule.when })
        and (every condition in rule.when { other.when.has(condition) })
        and every condition in other.when { rule.when.has(condition) }
    }
}

// Once an episode has been replaced, no event joins it.
pub proof fn replaced_stays_ended(line: Timeline, replacing: Size, later: Size) {
  require replacing <= later < line.entries.size
  require line.entries[replacing].standing.first == replacing

  claim if line.entries[replacing].supersedes is some(head) {
    line.entries[later].standing.first != line.entries[head].standing.first
  }

  if line.entries[replacing].supersedes is some(head) {
    nothing_follows(line, replacing, head, later + 1)
  }
}

spec fn are_together(entries: [Entry], a: Int, b: Int) -> Bool {
  entries.get(a)?.standing.first == entries.get(b)?.standing.first
}

spec fn members(entries: [Entry], first: Int) -> Int {
  entries.count(entry => entry.standing.first == first)
}

spec fn added_by(entries: [Entry], first: Int, rule: Int) -> Int {
  entries.count(
    entry => entry.standing.first == first and entry.choice is some(choice) and choice.rule == rule
  )
}

// An entry either begins an episode, or joins one at its head by a rule that admits it.
pub proof fn one_step(line: Timeline, position: Size) {
  require position < line.entries.size

  spec entry = line.entries[position]

  claim if entry.supersedes is some(head) { is_head(line.entries[..position], head) }
  claim if entry.choice is some(choice) { choice.rule < line.rules.list.value.size }
  claim if entry.choice is some(choice) and line.rules.list.value[choice.rule].action.joins() {
    rule = line.rules.list.value[choice.rule]
    entry.supersedes is some(head)
      and entry.standing.first == line.entries[head].standing.first
      and entry.standing.size == line.entries[head].standing.size + 1
      and (if rule.max_events is some(limit) { entry.standing.size <= limit })
      and (if rule.max_uses is some(limit) { entry.standing.uses_of(choice.rule) <= limit })
      and every other: Size {
        entry.standing.uses_of(other)
          == line.entries[head].standing.uses_of(other)
            + Int(other == choice.rule and rule.max_uses is not none)
      }
  } else {
    entry.standing.first == position
      and entry.standing.size == 1
      and every rule: Size { entry.standing.uses_of(rule) == 0 }
  }

  prove is_placed(line.rules, line.entries[..position], entry)
}

pub proof fn first_begins(line: Timeline, position: Size) {
  require position < line.entries.size
  claim are_together(line.entries, line.entries[position].standing.first, position)
  decreases position

  if line.entries[position].supersedes is some(head) { first_begins(line, head) }
}

pub proof fn heads_are_last(line: Timeline, count: Size) {
  require count <= line.entries.size
  claim every later in 0..count {
    every head in 0..later {
      if is_head(line.entries[..count], head) {
        line.entries[head].standing.first != line.entries[later].standing.first
      }
    }
  }

  decreases count

  if count > 0 { heads_are_last(line, count - 1) }
}

proof fn nothing_follows(line: Timeline, replacing: Size, head: Size, count: Size) {
  require replacing < count <= line.entries.size
  require line.entries[replacing].standing.first == replacing,
    line.entries[replacing].supersedes == head
  claim every later in head + 1..count {
    line.entries[later].standing.first != line.entries[head].standing.first
  }

  decreases count

  one_step(line, count - 1)
  heads_are_last(line, count - 1)
  if count - 1 > replacing { nothing_follows(line, replacing, head, count - 1) }
}

spec fn has_real_counts(rules: Rules, entries: [Entry], standing: Standing) -> Bool {
  standing.size == members(entries, standing.first) and every index, rule in rules.list.value {
    if rule.action.joins() and rule.max_uses is not none {
      standing.uses_of(index) == added_by(entries, standing.first, index)
    }
  }
}

pub proof fn counts_are_real(line: Timeline, position: Size) {
  require position < line.entries.size
  claim has_real_counts(line.rules, line.entries[..position + 1], line.entries[position].standing)
  decreases position

  one_step(line, position)
  spec first = line.entries[position].standing.first
  if first != position and line.entries[position].supersedes is some(head) {
    counts_are_real(line, head)
    heads_are_last(line, position)
    prove members(line.entries[..position], first) == members(line.entries[..head + 1], first)
    prove every index in 0..line.rules.list.value.size {
      added_by(line.entries[..position], first, index)
        == added_by(line.entries[..head + 1], first, index)
    }
  }
}
