// The user's table of rules, and the mistakes that it's refused for.
import ./conditions { Compared, Condition }
import ./escaping { quoted }
import ./events { Event }

// What continuing an episode does to its window.
pub type Window =
  | keeps
  | extends(Duration)  // It stays open for at least this long after the event.
  | closes             // It closes with this event, as when a ticket is resolved.

// What a rule does with an event. `open_for` is the length of the window that begins at the event,
// and `closed_within` is how long ago the episode may have closed.
pub type Action =
  // Begins an episode. If the rule's conditions look at an episode, an open one has to meet them,
  // and is left as it is.
  | starts(open_for: Duration)
  // Joins an open episode.
  | continues(Window)
  // Joins a closed episode, and opens it again.
  | reopens(closed_within: Duration, open_for: Duration)
  // Ends an episode for good, and begins one in its place. With none, only an open one will do.
  | replaces(closed_within: Duration?, open_for: Duration)

pub data Rule {
  name: Text,
  action: Action,
  // All of these have to hold.
  when: List<Condition> = [],
  // The most events that an episode may have once the event has joined it.
  max_events: Size? = none,
  // The most events that this rule may add to one episode.
  max_uses: Size? = none,
}

// A table that has been checked. Copies share the list, so each subject can have one.
pub type Rules {
  pub readonly list: Frozen<List<Rule>>,
  // The window of an episode that starts because no rule applied.
  pub readonly default_window: Duration,
  // No rule can take an episode that closed longer ago than this.
  pub readonly longest_grace: Duration,
  // The value set of each condition, by the position of its rule and then by its own.
  value_sets: Frozen<List<List<Set<Text>>>>,
}
  claim 0s <= @default_window and 0s <= @longest_grace
  claim every rule in @list.value { rule.is_bounded_by(@longest_grace) }
  claim @value_sets.size == @list.size and every index, rule in @list.value {
    @value_sets.value[index].size == rule.when.size
      and every n, condition in rule.when { condition.has_values(@value_sets.value[index][n]) }
  }

pub Rules is Equal

pub type InvalidRules =
  | repeated_name(Text)  // An explanation couldn't say which of the two it meant.
  | negative_duration(rule: Text)
  | negative_default_window
  | limit_without_joining(rule: Text)  // The limit would never limit anything.

InvalidRules is Shown {
  fn text(self) -> Text {
    match self {
      :repeated_name(name) => "two rules are named {quoted(name)}"
      :negative_duration(name) => "rule {quoted(name)} has a negative duration"
      :negative_default_window => "the default window is negative"
      :limit_without_joining(name) => "rule {quoted(name)} has a count limit, but joins no episode"
    }
  }
}

// Earlier rules win. An event that no rule applies to starts an episode with the default window.
pub fn Rules.new(take list: List<Rule>, default_window: Duration) -> Rules fails InvalidRules {
  spec given = old list

  claim never panics
  claim if succeeds {
    identical(result.list.value, given) and result.default_window == default_window
  }

  claim succeeds
    == (default_window >= 0s
      and (every rule in given { rule.is_valid() })
      and every j in 0..given.size {
        every i in 0..j { given[i].name != given[j].name }
      })

  if default_window < 0s { fail :negative_default_window }
  var names = Set<Text>(), longest_grace = 0s
  for done, rule in list {
    invariant every name: Text {
      names.has(name) == any i in 0..done { list[i].name == name }
    }

    if names.has(rule.name) { fail :repeated_name(rule.name) }
    names.add(rule.name)
    if rule.has_negative_duration() { fail :negative_duration(rule.name) }
    has_limit = rule.max_events is not none or rule.max_uses is not none
    if has_limit and not rule.action.joins() { fail :limit_without_joining(rule.name) }
    longest_grace = max(longest_grace, rule.action.closed_within() else 0s)
  }

  value_sets = Frozen.of(list.map(rule => rule.when.map(condition => condition.value_set())))
  Rules { list: Frozen.of(list), default_window, longest_grace, value_sets }
}

// The position of a rule's first condition that isn't met, or none if they all are.
internal fn Rules.first_unmet(self, index: Size, compared: Compared) -> Size? {
  require index < @list.size
  claim result == @list.value[index].when.find_where(
    condition => not condition.holds_of(compared.new, compared.first, compared.latest)
  )

  @first_unmet_among(index, compared, _ => true)
}

// The same, out of those conditions that look at no episode.
internal fn Rules.unsuited_by(self, index: Size, event: Event) -> Size? {
  require index < @list.size
  claim result == @list.value[index].when.find_where(
    condition => not condition.names_episode() and not condition.holds_of(event, event, event)
  )
  claim (result is none) == @list.value[index].suits(event)

  @first_unmet_among(index, Compared.alone(event), condition => not condition.needs_episode())
}

// Whether all of a rule's conditions on kinds and attributes are met.
internal fn Rules.are_met_but_for_time(self, index: Size, compared: Compared) -> Bool {
  require index < @list.size
  claim result == every condition in @list.value[index].when {
    condition is :within(_, _) | :beyond(_, _)
      or condition.holds_of(compared.new, compared.first, compared.latest)
  }

  @first_unmet_among(index, compared, condition => not condition.is_about_time()) is none
}

fn Rules.first_unmet_among(
  self,
  index: Size,
  compared: Compared,
  is_tried: pure fn(Condition) -> Bool,
) -> Size? {
  require index < @list.size
  claim result == @list.value[index].when.find_where(
    condition => is_tried(condition)
      and not condition.holds_of(compared.new, compared.first, compared.latest)
  )

  for n, condition in @list.value[index].when {
    if not is_tried(condition) { continue }
    if not condition.is_met(compared, value => @value_sets.value[index][n].has(value)) { return n }
  }

  none
}

// It has no negative duration, and has count limits only if it joins episodes.
pub spec fn Rule.is_valid(self) -> Bool {
  has_no_limit = @max_events is none and @max_uses is none
  has_valid_action = match @action {
    :continues(:keeps) | :continues(:closes) => true
    :continues(:extends(length)) => length >= 0s
    :reopens(limit, length) => limit >= 0s and length >= 0s
    :starts(length) | :replaces(none, length) => length >= 0s and has_no_limit
    :replaces(some(limit), length) => limit >= 0s and length >= 0s and has_no_limit
  }

  has_valid_action and every condition in @when {
    if condition is :within(limit, _) | :beyond(limit, _) { limit >= 0s }
  }
}

pub spec fn Rule.is_bounded_by(self, grace: Duration) -> Bool {
  0s <= (@action.open_for() else 0s) and 0s <= (@action.closed_within() else 0s) <= grace
}

fn Rule.has_negative_duration(self) -> Bool {
  (@action.open_for() else 0s) < 0s
    or (@action.closed_within() else 0s) < 0s
    or @when.any(condition => condition is :within(limit, _) | :beyond(limit, _) and limit < 0s)
}

// Whether the event meets those of the rule's conditions that look at no episode.
pub spec fn Rule.suits(self, event: Event) -> Bool {
  every condition in @when {
    condition.names_episode() or condition.holds_of(event, event, event)
  }
}

// Whether the rule applies only by way of some episode. One that starts an episode needn't.
pub fn Rule.needs_episode(self) -> Bool {
  claim result
    == not (@action is :starts(_) and every condition in @when { not condition.names_episode() })

  @action is not :starts(_) or @when.any(condition => condition.needs_episode())
}

// Whether the event becomes part of an episode that's already there.
pub fn Action.joins(self) -> Bool {
  claim result == (self is :continues(_) | :reopens(_, _))

  match self {
    :continues(_) | :reopens(_, _) => true
    :starts(_) | :replaces(_, _) => false
  }
}

// How long the action holds an episode open after the event, if it does.
pub fn Action.open_for(self) -> Duration? {
  match self {
    :starts(length) | :reopens(_, length) | :replaces(_, length) => length
    :continues(:extends(length)) => length
    :continues(:keeps) | :continues(:closes) => none
  }
}

// How long after an episode has closed the action can still take it, if it can at all.
pub fn Action.closed_within(self) -> Duration? {
  match self {
    :reopens(limit, _) => limit
    :replaces(limit, _) => limit
    :starts(_) | :continues(_) => none
  }
}
