// What it means for an explanation to be true. A *trial* is a rule and the head that it's tried on,
// which is what a Choice holds too.
part of explanations

// This isn't a method, since a pub method of Explanation would show Timeline to the package's
// callers.
pub spec fn explains(explanation: Explanation, timeline: Timeline, position: Int) -> Bool {
  opaque

  entry = timeline.entries.get(position) else return false
  explanation.placement == grouping.placement_at(timeline, position)
    and explanation.open_until == entry.standing.open_until
    and (any trials: List<Choice> { is_account(timeline, position, explanation.checks, trials) })
    and explanation.omits_episodes == any earlier in timeline.entries[..position] {
      not is_in_play(timeline, position, earlier.standing.first)
    }
}

// There's one true check for each trial that should be told, and no other, in order of precedence.
pub spec fn is_account(
  timeline: Timeline,
  position: Int,
  checks: [Check],
  trials: [Choice],
) -> Bool {
  are_true_in_order(timeline, position, checks, trials)
    and every trial: Choice { trials.has(trial) == is_told(timeline, position, trial) }
}

pub spec fn are_true_in_order(
  timeline: Timeline,
  position: Int,
  checks: [Check],
  trials: [Choice],
) -> Bool {
  checks.size == trials.size
    and (every n in 0..checks.size { checks[n].is_true_of(timeline, position, trials[n]) })
    and every j in 0..trials.size {
      every i in 0..j { outranks(trials[i].rule, trials[i].head, trials[j]) }
    }
}

// An explanation tells of all that fits, and of all that was tried before the choice.
pub spec fn is_told(timeline: Timeline, position: Int, trial: Choice) -> Bool {
  entry = timeline.entries.get(position) else return false
  fits(timeline.rules, timeline.entries[..position], trial.rule, trial.head, entry.event)
    or (is_tried(timeline, position, trial) and outranks(trial.rule, trial.head, entry.choice))
}

// A rule is tried on each episode that's in play and its near miss, or else once, on the event
// alone.
pub spec fn is_tried(timeline: Timeline, position: Int, trial: Choice) -> Bool {
  entry = timeline.entries.get(position) else return false
  rule = timeline.rules.list.value.get(trial.rule) else return false
  if rule.suits(entry.event) and rule.needs_episode() and has_live_heads(timeline, position) {
    trial.head is some(head) and is_live_or_missed(timeline, position, trial.rule, head)
  } else {
    trial.head is none
  }
}

pub spec fn is_live_or_missed(timeline: Timeline, position: Int, index: Int, head: Int) -> Bool {
  0 <= position <= timeline.entries.size
    and (is_live(timeline.rules, timeline.entries[..position], head)
      or is_near_miss(timeline, position, index, head))
}

// The rule isn't after the chosen one, and this is the most recent head that's alike for it, and is
// among the 100 events before this position.
pub spec fn is_near_miss(timeline: Timeline, position: Int, index: Int, head: Int) -> Bool {
  entry = timeline.entries.get(position) else return false
  (if entry.choice is some(choice) { index <= choice.rule } else { true })
    and position - 100 <= head < position
    and is_alike(timeline, position, index, head)
    and every later in head + 1..position { not is_alike(timeline, position, index, later) }
}

// The episode hadn't been replaced, and meets all the rule's conditions on kinds and attributes.
pub spec fn is_alike(timeline: Timeline, position: Int, index: Int, head: Int) -> Bool {
  opaque

  entry = timeline.entries.get(position) else return false
  rule = timeline.rules.list.value.get(index) else return false
  latest = timeline.entries.get(head) else return false
  first = timeline.entries.get(latest.standing.first) else return false
  is_head(timeline.entries[..position], head) and every condition in rule.when {
    if condition is :one_of(_, _) | :none_of(_, _) | :same(_, _) | :different(_, _) {
      condition.holds_of(entry.event, first.event, latest.event)
    }
  }
}

// The check names this rule and episode, and its verdict on them is true.
internal spec fn Check.is_true_of(self, timeline: Timeline, position: Int, trial: Choice) -> Bool {
  opaque

  entry = timeline.entries.get(position) else return false
  rule = timeline.rules.list.value.get(trial.rule) else return false
  episode = if trial.head is some(head) { episode_at(timeline, head) } else { none }
  if @rule != rule.name or @episode != episode { return false }

  if fits(timeline.rules, timeline.entries[..position], trial.rule, trial.head, entry.event) {
    choice = entry.choice else return false
    return match @verdict {
      :chosen => trial == choice
      :lost_on_rule_order => choice.rule < trial.rule
      :lost_on_recency => choice.rule == trial.rule and outranks(choice.rule, choice.head, trial)
      else => false
    }
  }

  some(head) = trial.head else {
    return if rule.suits(entry.event) {
      @verdict is :no_episode and not has_live_heads(timeline, position)
    } else {
      own = rule.when.filter(condition => not condition.names_episode())
      @verdict.names_first_unmet(own, entry.event, entry.event, entry.event)
    }
  }

  latest = timeline.entries.get(head) else return false
  first = timeline.entries.get(latest.standing.first) else return false
  if rule.when.all(condition => condition.holds_of(entry.event, first.event, latest.event)) {
    @verdict == window_or_limit(rule, trial.rule, latest.standing, entry.event.at)
  } else {
    @verdict.names_first_unmet(rule.when, entry.event, first.event, latest.event)
  }
}

// It names the first of these conditions that doesn't hold, and the values that it looked at.
pub spec fn Verdict.names_first_unmet(
  self,
  conditions: [Condition],
  new: Event,
  first: Event,
  latest: Event,
) -> Bool {
  :unmet(condition, found) = self else return false
  index = conditions.find_where(each => not each.holds_of(new, first, latest)) else return false
  condition == conditions[index] and match condition {
    :one_of(field, _) | :none_of(field, _) => found == :value(field.value_in(new, first, latest))
    :same(a, b) | :different(a, b) =>
      found == :values(a.value_in(new, first, latest), b.value_in(new, first, latest))
    :within(_, :first) | :beyond(_, :first) => found == :gap(new.at - first.at)
    :within(_, :latest) | :beyond(_, :latest) => found == :gap(new.at - latest.at)
  }
}

// The first thing besides its conditions that keeps a rule from an episode.
pub spec fn window_or_limit(rule: Rule, index: Size, standing: Standing, at: Moment) -> Verdict? {
  until = standing.open_until
  is_open = not standing.was_closed and at <= until
  match rule.action {
    :reopens(_, _) if is_open => :still_open(until)
    :starts(_) | :continues(_) | :replaces(none, _) if not is_open => :closed(until)
    :reopens(limit, _) | :replaces(some(limit), _) if at - until > limit =>
      :closed_too_long(at - until, limit)
    _ if rule.max_events is some(limit) and standing.size >= limit => :full(limit)
    _ if rule.max_uses is some(limit) and standing.uses_of(index) >= limit => :used_up(limit)
    else => none
  }
}

pub spec fn has_live_heads(timeline: Timeline, position: Int) -> Bool {
  0 <= position <= timeline.entries.size
    and any head in 0..position { is_live(timeline.rules, timeline.entries[..position], head) }
}

// Whether the episode that began at `first` was unreplaced and in reach before this position.
pub spec fn is_in_play(timeline: Timeline, position: Int, first: Int) -> Bool {
  0 <= position <= timeline.entries.size and any head in 0..position {
    timeline.entries[head].standing.first == first
      and is_live(timeline.rules, timeline.entries[..position], head)
  }
}

// A rule that's tried on episodes always has a true check of its near miss, even if it was chosen.
pub proof fn near_miss_is_named(
  explanation: Explanation,
  timeline: Timeline,
  position: Size,
  index: Size,
  head: Size,
) {
  require explains(explanation, timeline, position), is_near_miss(timeline, position, index, head)
  require timeline.rules.list.value.get(index) is some(rule)
    and rule.suits(timeline.entries[position].event)
    and rule.needs_episode()

  spec trial = Choice { rule: index, head }

  claim any check in explanation.checks { check.is_true_of(timeline, position, trial) }

  spec past = timeline.entries[..position]
  prove is_placed(timeline.rules, past, timeline.entries[position])
  prove is_live(timeline.rules, past, position - 1)
  prove if timeline.entries[position].choice is some(choice) and choice.rule == index {
    choice.head is some(chosen)
      and chosen < position
      and is_alike(timeline, position, index, chosen)
  }

  prove is_told(timeline, position, trial)
}

// What a rule is tried on, in order.
spec fn targets(timeline: Timeline, position: Int, index: Int, heads: [Size]) -> List<Size?> {
  rule = timeline.rules.list.value.get(index) else return []
  entry = timeline.entries.get(position) else return []
  if not rule.suits(entry.event) or not rule.needs_episode() or heads.is_empty() { return [none] }
  tried_heads(timeline, position, index, position).map(head => some(head))
}

// Those of the first `count` entries that are live heads or the near miss, the most recent first.
spec fn tried_heads(timeline: Timeline, position: Int, index: Int, count: Int) -> List<Size> {
  claim every head: Size {
    result.has(head)
      == (head < count <= position <= timeline.entries.size
        and is_live_or_missed(timeline, position, index, head))
  }

  claim every j in 0..result.size {
    result[j] < count and every i in 0..j { result[i] > result[j] }
  }

  decreases count

  if not (0 < count <= position <= timeline.entries.size) { return [] }
  older = tried_heads(timeline, position, index, count - 1)
  if is_live_or_missed(timeline, position, index, count - 1) {
    [Size(count - 1)] + older
  } else {
    older
  }
}

proof fn targets_are_tried(timeline: Timeline, position: Size, index: Size, heads: [Size]) {
  require position < timeline.entries.size, index < timeline.rules.list.value.size
  require lists_live_heads(timeline.rules, timeline.entries[..position], heads)

  spec tried = targets(timeline, position, index, heads)

  claim every head: Size? {
    tried.has(head) == is_tried(timeline, position, Choice { rule: index, head })
  }

  claim every head: Size? {
    if fits(
      timeline.rules,
      timeline.entries[..position],
      index,
      head,
      timeline.entries[position].event,
    ) {
      tried.has(head)
    }
  }

  claim every j in 0..tried.size {
    every i in 0..j { tried[i] is some(a) and tried[j] is some(b) and a > b }
  }

  spec to_try = tried_heads(timeline, position, index, position)
  spec wrapped = to_try.map(head => some(head))
  prove every head in to_try { wrapped.has(some(head)) }
}

proof fn verdict_says_rank(timeline: Timeline, position: Size, trial: Choice, check: Check) {
  require position < timeline.entries.size, check.is_true_of(timeline, position, trial)

  spec entry = timeline.entries[position]

  claim (check.verdict is :chosen) == (trial == entry.choice)
  claim (check.verdict is :chosen | :lost_on_rule_order | :lost_on_recency)
    == fits(timeline.rules, timeline.entries[..position], trial.rule, trial.head, entry.event)
}

// The episodes that are in play hold all the earlier events just when none is left out.
proof fn heads_count_events(timeline: Timeline, position: Size, heads: [Size]) {
  require position < timeline.entries.size
  require lists_live_heads(timeline.rules, timeline.entries[..position], heads)
  claim (heads.sum(head => timeline.entries[head].standing.size) < position)
    == any earlier in timeline.entries[..position] {
      not is_in_play(timeline, position, earlier.standing.first)
    }

  sizes_add_up(timeline, position, heads)
  prove every earlier in timeline.entries[..position] {
    is_in_play(timeline, position, earlier.standing.first)
      == has_first(timeline, heads, earlier.standing.first)
  }
}

spec fn has_first(timeline: Timeline, heads: [Size], first: Int) -> Bool {
  any head in heads { timeline.entries.get(head)?.standing.first == first }
}

proof fn sizes_add_up(timeline: Timeline, position: Size, heads: [Size]) {
  require position < timeline.entries.size
  require every head in heads { is_head(timeline.entries[..position], head) }
  require every j in 0..heads.size {
    every i in 0..j { heads[i] < heads[j] }
  }

  spec past = timeline.entries[..position]

  claim heads.sum(head => timeline.entries[head].standing.size)
    == past.count(entry => has_first(timeline, heads, entry.standing.first))

  decreases heads.size

  if heads.last() is some(head) {
    spec others = heads[..heads.size - 1]
    spec first = timeline.entries[head].standing.first
    sizes_add_up(timeline, position, others)
    counts_are_real(timeline, head)
    heads_are_last(timeline, position)
    prove not has_first(timeline, others, first)
    prove timeline.entries[head].standing.size == past.count(entry => entry.standing.first == first)
  }
}
