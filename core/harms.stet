// What must never happen to an episode. These go by the events that it really has, and not by the
// counts and links that the timeline keeps.
part of timeline

// No rule takes an episode past its count limits.
pub proof fn limits_are_kept(timeline: Timeline, position: Size) {
  require position < timeline.entries.size

  claim if timeline.entries[position].choice is some(choice) {
    rule = timeline.rules.list.value[choice.rule]
    so_far = timeline.entries[..position + 1]
    first = timeline.entries[position].standing.first
    if rule.action.joins() {
      (if rule.max_events is some(limit) { members(so_far, first) <= limit })
        and (if rule.max_uses is some(limit) { added_by(so_far, first, choice.rule) <= limit })
    }
  }

  counts_are_real(timeline, position)
}

// No event joins an episode against the rule's conditions, which go by the earliest and the latest
// of the events that the episode then had.
pub proof fn conditions_are_met(timeline: Timeline, first: Size, latest: Size, joining: Size) {
  require first <= latest < joining < timeline.entries.size
  require are_together(timeline.entries, first, joining),
    are_together(timeline.entries, latest, joining)
  require every other in 0..joining {
    if are_together(timeline.entries, other, joining) { first <= other <= latest }
  }

  claim timeline.entries[joining].choice is some(choice)
    and timeline.rules.list.value.get(choice.rule) is some(rule)
    and rule.action.joins()
    and every condition in rule.when {
      condition.holds_of(
        timeline.entries[joining].event,
        timeline.entries[first].event,
        timeline.entries[latest].event,
      )
    }

  one_step(timeline, joining)
  heads_are_last(timeline, joining)
}

// Once an episode has been replaced, no event joins it.
pub proof fn replaced_stays_ended(timeline: Timeline, replacing: Size, later: Size) {
  require replacing <= later < timeline.entries.size
  require timeline.entries[replacing].standing.first == replacing

  claim if timeline.entries[replacing].supersedes is some(head) {
    timeline.entries[later].standing.first != timeline.entries[head].standing.first
  }

  if timeline.entries[replacing].supersedes is some(head) {
    nothing_follows(timeline, replacing, head, later + 1)
  }
}

proof fn nothing_follows(timeline: Timeline, replacing: Size, head: Size, count: Size) {
  require replacing < count <= timeline.entries.size
  require timeline.entries[replacing].standing.first == replacing,
    timeline.entries[replacing].supersedes == head
  claim every later in head + 1..count {
    timeline.entries[later].standing.first != timeline.entries[head].standing.first
  }

  decreases count

  one_step(timeline, count - 1)
  heads_are_last(timeline, count - 1)
  if count - 1 > replacing { nothing_follows(timeline, replacing, head, count - 1) }
}
