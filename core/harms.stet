// What must never happen to an episode. These go by the events that it really has, and not by the
// counts and links that the timeline keeps.
part of timeline

// No rule takes an episode past its count limits.
pub proof fn limits_are_kept(line: Timeline, position: Size) {
  require position < line.entries.size

  claim if line.entries[position].choice is some(choice) {
    rule = line.rules.list.value[choice.rule]
    so_far = line.entries[..position + 1]
    first = line.entries[position].standing.first
    if rule.action.joins() {
      (if rule.max_events is some(limit) { members(so_far, first) <= limit })
        and (if rule.max_uses is some(limit) { added_by(so_far, first, choice.rule) <= limit })
    }
  }

  counts_are_real(line, position)
}

// No event joins an episode against the rule's conditions, which go by the earliest and the latest
// of the events that the episode then had.
pub proof fn conditions_are_met(line: Timeline, first: Size, latest: Size, joining: Size) {
  require first <= latest < joining < line.entries.size
  require are_together(line.entries, first, joining), are_together(line.entries, latest, joining)
  require every other in 0..joining {
    if are_together(line.entries, other, joining) { first <= other <= latest }
  }

  claim line.entries[joining].choice is some(choice)
    and line.rules.list.value.get(choice.rule) is some(rule)
    and rule.action.joins()
    and every condition in rule.when {
      condition.holds_of(
        line.entries[joining].event,
        line.entries[first].event,
        line.entries[latest].event,
      )
    }

  one_step(line, joining)
  heads_are_last(line, joining)
}

// Once an episode has been replaced, no event joins it.
pub proof fn replaced_stays_ended(line: Timeline, replacing: Size, later: Size) {
  require replacing <= later < line.entries.size
  require line.entries[replacing].standing.first == replacing

  claim if line.entries[replacing].supersedes is some(head) {
    line.entries[later].standing.first != line.entries[head].standing.first
  }

  if line.entries[replacing].supersedes is some(head) {
    nothing_follows(line, replacing, head, later + 1)
  }
}

proof fn nothing_follows(line: Timeline, replacing: Size, head: Size, count: Size) {
  require replacing < count <= line.entries.size
  require line.entries[replacing].standing.first == replacing,
    line.entries[replacing].supersedes == head
  claim every later in head + 1..count {
    line.entries[later].standing.first != line.entries[head].standing.first
  }

  decreases count

  one_step(line, count - 1)
  heads_are_last(line, count - 1)
  if count - 1 > replacing { nothing_follows(line, replacing, head, count - 1) }
}
