// What it means for an explanation to be true. A *trial* is a rule and the head that it's tried on,
// which is what a Choice holds too.
part of explanations

// This isn't a method, since a pub method of Explanation would show Timeline to the package's
// callers.
pub spec fn explains(explanation: Explanation, line: Timeline, position: Int) -> Bool {
  opaque

  entry = line.entries.get(position) else return false
  explanation.placement == grouping.placement_at(line, position)
    and explanation.open_until == entry.standing.open_until
    and (any trials: List<Choice> { is_account(line, position, explanation.checks, trials) })
    and explanation.omits_episodes == any earlier in line.entries[..position] {
      not is_in_play(line, position, earlier.standing.first)
    }
}

// There's one true check for each trial that should be told, and no other, in order of precedence.
pub spec fn is_account(line: Timeline, position: Int, checks: [Check], trials: [Choice]) -> Bool {
  are_true_in_order(line, position, checks, trials)
    and every trial: Choice { trials.has(trial) == is_told(line, position, trial) }
}

pub spec fn are_true_in_order(
  line: Timeline,
  position: Int,
  checks: [Check],
  trials: [Choice],
) -> Bool {
  checks.size == trials.size
    and (every n in 0..checks.size { checks[n].is_true_of(line, position, trials[n]) })
    and every j in 0..trials.size {
      every i in 0..j { outranks(trials[i].rule, trials[i].head, trials[j]) }
    }
}

// An explanation tells of all that fits, and of all that was tried before the choice.
pub spec fn is_told(line: Timeline, position: Int, trial: Choice) -> Bool {
  entry = line.entries.get(position) else return false
  fits(line.rules, line.entries[..position], trial.rule, trial.head, entry.event)
    or (is_tried(line, position, trial) and outranks(trial.rule, trial.head, entry.choice))
}

// A rule is tried on each episode that's in play and its near miss, or else once, on the event
// alone.
pub spec fn is_tried(line: Timeline, position: Int, trial: Choice) -> Bool {
  entry = line.entries.get(position) else return false
  rule = line.rules.list.value.get(trial.rule) else return false
  if rule.suits(entry.event) and rule.needs_episode() and has_live_heads(line, position) {
    trial.head is some(head) and is_live_or_missed(line, position, trial.rule, head)
  } else {
    trial.head is none
  }
}

pub spec fn is_live_or_missed(line: Timeline, position: Int, index: Int, head: Int) -> Bool {
  0 <= position <= line.entries.size
    and (is_live(line.rules, line.entries[..position], head)
      or is_near_miss(line, position, index, head))
}

// The rule isn't after the chosen one, and this is the most recent head that's alike for it, and is
// among the 100 events before this position.
pub spec fn is_near_miss(line: Timeline, position: Int, index: Int, head: Int) -> Bool {
  entry = line.entries.get(position) else return false
  (if entry.choice is some(choice) { index <= choice.rule } else { true })
    and position - 100 <= head < position
    and is_alike(line, position, index, head)
    and every later in head + 1..position { not is_alike(line, position, index, later) }
}

// The episode hadn't been replaced, and meets all the rule's conditions on kinds and attributes.
pub spec fn is_alike(line: Timeline, position: Int, index: Int, head: Int) -> Bool {
  opaque

  entry = line.entries.get(position) else return false
  rule = line.rules.list.value.get(index) else return false
  latest = line.entries.get(head) else return false
  first = line.entries.get(latest.standing.first) else return false
  timeline.is_head(line.entries[..position], head) and every condition in rule.when {
    if condition is :one_of(_, _) | :none_of(_, _) | :same(_, _) | :different(_, _) {
      condition.holds_of(entry.event, first.event, latest.event)
    }
  }
}

// The check names this rule and episode, and its verdict on them is true.
internal spec fn Check.is_true_of(self, line: Timeline, position: Int, trial: Choice) -> Bool {
  opaque

  entry = line.entries.get(position) else return false
  rule = line.rules.list.value.get(trial.rule) else return false
  episode = if trial.head is some(head) { episode_at(line, head) } else { none }
  if @rule != rule.name or @episode != episode { return false }

  if fits(line.rules, line.entries[..position], trial.rule, trial.head, entry.event) {
    choice = entry.choice else return false
    return match @verdict {
      :chosen => trial == choice
      :lost_on_rule_order => choice.rule < trial.rule
      :lost_on_recency => choice.rule == trial.rule and outranks(choice.rule, choice.head, trial)
      else => false
    }
  }

  some(head) = trial.head else {
    return if rule.suits(entry.event) {
      @verdict is :no_episode and not has_live_heads(line, position)
    } else {
      own = rule.when.filter(condition => not condition.names_episode())
      @verdict.names_first_unmet(own, entry.event, entry.event, entry.event)
    }
  }

  latest = line.entries.get(head) else return false
  first = line.entries.get(latest.standing.first) else return false
  if rule.when.all(condition => condition.holds_of(entry.event, first.event, latest.event)) {
    @verdict == window_or_limit(rule, trial.rule, latest.standing, entry.event.at)
  } else {
    @verdict.names_first_unmet(rule.when, entry.event, first.event, latest.event)
  }
}

// It names the first of these conditions that doesn't hold, and the values that it looked at.
pub spec fn Verdict.names_first_unmet(
  self,
  conditions: [Condition],
  new: Event,
  first: Event,
  latest: Event,
) -> Bool {
  :unmet(condition, found) = self else return false
  index = conditions.find_where(each => not each.holds_of(new, first, latest)) else return false
  condition == conditions[index] and match condition {
    :one_of(field, _) | :none_of(field, _) => found == :value(field.value_in(new, first, latest))
    :same(a, b) | :different(a, b) =>
      found == :values(a.value_in(new, first, latest), b.value_in(new, first, latest))
    :within(_, :first) | :beyond(_, :first) => found == :gap(new.at - first.at)
    :within(_, :latest) | :beyond(_, :latest) => found == :gap(new.at - latest.at)
  }
}

// The first thing besides its conditions that keeps a rule from an episode.
pub spec fn window_or_limit(rule: Rule, index: Size, standing: Standing, at: Moment) -> Verdict? {
  until = standing.open_until
  is_open = not standing.was_closed and at <= until
  match rule.action {
    :reopens(_, _) if is_open => :still_open(until)
    :starts(_) | :continues(_) | :replaces(none, _) if not is_open => :closed(until)
    :reopens(limit, _) | :replaces(some(limit), _) if at - until > limit =>
      :closed_too_long(at - until, limit)
    _ if rule.max_events is some(limit) and standing.size >= limit => :full(limit)
    _ if rule.max_uses is some(limit) and standing.uses_of(index) >= limit => :used_up(limit)
    else => none
  }
}

pub spec fn has_live_heads(line: Timeline, position: Int) -> Bool {
  0 <= position <= line.entries.size
    and any head in 0..position { is_live(line.rules, line.entries[..position], head) }
}

// Whether the episode that began at `first` was unreplaced and in reach before this position.
pub spec fn is_in_play(line: Timeline, position: Int, first: Int) -> Bool {
  0 <= position <= line.entries.size and any head in 0..position {
    line.entries[head].standing.first == first
      and is_live(line.rules, line.entries[..position], head)
  }
}

// A rule that's tried on episodes always has a true check of its near miss, even if it was chosen.
pub proof fn near_miss_is_named(
  explanation: Explanation,
  line: Timeline,
  position: Size,
  index: Size,
  head: Size,
) {
  require explains(explanation, line, position), is_near_miss(line, position, index, head)
  require line.rules.list.value.get(index) is some(rule)
    and rule.suits(line.entries[position].event)
    and rule.needs_episode()

  spec trial = Choice { rule: index, head }

  claim any check in explanation.checks { check.is_true_of(line, position, trial) }

  spec past = line.entries[..position]
  prove timeline.is_placed(line.rules, past, line.entries[position])
  prove is_live(line.rules, past, position - 1)
  prove if line.entries[position].choice is some(choice) and choice.rule == index {
    choice.head is some(chosen) and chosen < position and is_alike(line, position, index, chosen)
  }

  prove is_told(line, position, trial)
}

// What a rule is tried on, in order.
spec fn targets(line: Timeline, position: Int, index: Int, heads: [Size]) -> List<Size?> {
  rule = line.rules.list.value.get(index) else return []
  entry = line.entries.get(position) else return []
  if not rule.suits(entry.event) or not rule.needs_episode() or heads.is_empty() { return [none] }
  tried_heads(line, position, index, position).map(head => some(head))
}

// Those of the first `count` entries that are live heads or the near miss, the most recent first.
spec fn tried_heads(line: Timeline, position: Int, index: Int, count: Int) -> List<Size> {
  claim every head: Size {
    result.has(head)
      == (head < count <= position <= line.entries.size
        and is_live_or_missed(line, position, index, head))
  }

  claim every j in 0..result.size {
    result[j] < count and every i in 0..j { result[i] > result[j] }
  }

  decreases count

  if not (0 < count <= position <= line.entries.size) { return [] }
  older = tried_heads(line, position, index, count - 1)
  if is_live_or_missed(line, position, index, count - 1) {
    [Size(count - 1)] + older
  } else {
    older
  }
}

proof fn targets_are_tried(line: Timeline, position: Size, index: Size, heads: [Size]) {
  require position < line.entries.size, index < line.rules.list.value.size
  require timeline.lists_live_heads(line.rules, line.entries[..position], heads)

  spec tried = targets(line, position, index, heads)

  claim every head: Size? {
    tried.has(head) == is_tried(line, position, Choice { rule: index, head })
  }

  claim every head: Size? {
    if fits(line.rules, line.entries[..position], index, head, line.entries[position].event) {
      tried.has(head)
    }
  }

  claim every j in 0..tried.size {
    every i in 0..j { tried[i] is some(a) and tried[j] is some(b) and a > b }
  }

  spec to_try = tried_heads(line, position, index, position)
  spec wrapped = to_try.map(head => some(head))
  prove every head in to_try { wrapped.has(some(head)) }
}

proof fn verdict_says_rank(line: Timeline, position: Size, trial: Choice, check: Check) {
  require position < line.entries.size, check.is_true_of(line, position, trial)

  spec entry = line.entries[position]

  claim (check.verdict is :chosen) == (trial == entry.choice)
  claim (check.verdict is :chosen | :lost_on_rule_order | :lost_on_recency)
    == fits(line.rules, line.entries[..position], trial.rule, trial.head, entry.event)
}

// The episodes that are in play hold all the earlier events just when none is left out.
proof fn heads_count_events(line: Timeline, position: Size, heads: [Size]) {
  require position < line.entries.size
  require timeline.lists_live_heads(line.rules, line.entries[..position], heads)
  claim (heads.sum(head => line.entries[head].standing.size) < position)
    == any earlier in line.entries[..position] {
      not is_in_play(line, position, earlier.standing.first)
    }

  sizes_add_up(line, position, heads)
  prove every earlier in line.entries[..position] {
    is_in_play(line, position, earlier.standing.first)
      == has_first(line, heads, earlier.standing.first)
  }
}

spec fn has_first(line: Timeline, heads: [Size], first: Int) -> Bool {
  any head in heads { line.entries.get(head)?.standing.first == first }
}

proof fn sizes_add_up(line: Timeline, position: Size, heads: [Size]) {
  require position < line.entries.size
  require every head in heads { timeline.is_head(line.entries[..position], head) }
  require every j in 0..heads.size {
    every i in 0..j { heads[i] < heads[j] }
  }

  spec past = line.entries[..position]

  claim heads.sum(head => line.entries[head].standing.size)
    == past.count(entry => has_first(line, heads, entry.standing.first))

  decreases heads.size

  if heads.last() is some(head) {
    spec others = heads[..heads.size - 1]
    spec first = line.entries[head].standing.first
    sizes_add_up(line, position, others)
    timeline.counts_are_real(line, head)
    timeline.heads_are_last(line, position)
    prove not has_first(line, others, first)
    prove line.entries[head].standing.size == past.count(entry => entry.standing.first == first)
  }
}
