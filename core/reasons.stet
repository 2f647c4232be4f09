// What it means for an explanation to be true. A *trial* is a rule and the head that it's tried on,
// which is what a Choice holds too.
part of explanations

// The check names this rule and episode, and its verdict on them is true.
pub spec fn Check.is_true_of(self, line: Timeline, position: Int, trial: Choice) -> Bool {
  opaque

  entry = line.entries.get(position) else return false
  rule = line.rules.list.value.get(trial.rule) else return false
  episode = if trial.head is some(head) { episode_at(line, head) } else { none }
  if @rule != rule.name or @episode != episode { return false }

  if fits(line.rules, line.entries[..position], trial.rule, trial.head, entry.event) {
    choice = entry.choice else return false
    return match @verdict {
      :chosen => trial == choice
      :lost_on_rule_order => choice.rule < trial.rule
      :lost_on_recency => choice.rule == trial.rule and outranks(choice.rule, choice.head, trial)
      else => false
    }
  }

  some(head) = trial.head else {
    return if rule.suits(entry.event) {
      @verdict is :no_episode and not has_live_heads(line, position)
    } else {
      own = rule.when.filter(condition => not condition.names_episode())
      @verdict.names_first_unmet(own, entry.event, entry.event, entry.event)
    }
  }

  latest = line.entries.get(head) else return false
  first = line.entries.get(latest.standing.first) else return false
  if rule.when.all(condition => condition.holds_of(entry.event, first.event, latest.event)) {
    @verdict == window_or_limit(rule, trial.rule, latest.standing, entry.event.at)
  } else {
    @verdict.names_first_unmet(rule.when, entry.event, first.event, latest.event)
  }
}

// It names the first of these conditions that doesn't hold, and the values that it looked at.
pub spec fn Verdict.names_first_unmet(
  self,
  conditions: [Condition],
  new: Event,
  first: Event,
  latest: Event,
) -> Bool {
  :unmet(condition, found) = self else return false
  index = conditions.find_where(each => not each.holds_of(new, first, latest)) else return false
  condition == conditions[index] and match condition {
    :one_of(field, _) | :none_of(field, _) => found == :value(field.value_in(new, first, latest))
    :same(a, b) | :different(a, b) =>
      found == :values(a.value_in(new, first, latest), b.value_in(new, first, latest))
    :within(_, :first) | :beyond(_, :first) => found == :gap(new.at - first.at)
    :within(_, :latest) | :beyond(_, :latest) => found == :gap(new.at - latest.at)
  }
}

// The first thing besides its conditions that keeps a rule from an episode.
pub spec fn window_or_limit(rule: Rule, index: Size, standing: Standing, at: Moment) -> Verdict? {
  until = standing.open_until
  is_open = not standing.was_closed and at <= until
  match rule.action {
    :reopens(_, _) if is_open => :still_open(until)
    :starts(_) | :continues(_) | :replaces(none, _) if not is_open => :closed(until)
    :reopens(limit, _) | :replaces(some(limit), _) if at - until > limit =>
      :closed_too_long(at - until, limit)
    _ if rule.max_events is some(limit) and standing.size >= limit => :full(limit)
    _ if rule.max_uses is some(limit) and standing.uses_of(index) >= limit => :used_up(limit)
    else => none
  }
}

pub spec fn has_live_heads(line: Timeline, position: Int) -> Bool {
  0 <= position <= line.entries.size
    and any head in 0..position { is_live(line.rules, line.entries[..position], head) }
}

// What a rule is tried on, in order.
spec fn targets(line: Timeline, position: Int, index: Int, heads: [Size]) -> List<Size?> {
  rule = line.rules.list.value.get(index) else return []
  entry = line.entries.get(position) else return []
  if not rule.suits(entry.event) or not rule.needs_episode() or heads.is_empty() { return [none] }
  heads.reversed().map(head => some(head))
}
