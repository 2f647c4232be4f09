// What one rule makes of one episode: whether it can take it, and what's left if it does. A rule
// is given as its table and its position there, which its value sets and its uses both go by.
import ./conditions { Compared }
import ./rules { Rules }

// All that the rules need to know of an episode, as it stood after one of its events.
pub data Standing {
  // The position of its first event in the history.
  first: Size,
  size: Size,
  // How many events each rule with a `max_uses` has added to it, by the rule's position.
  uses: Map<Size, Size> = Map(),
  // The last instant of its window.
  open_until: Moment,
  // Whether an event closed it. Other events of that same instant then find it closed too.
  was_closed: Bool = false,
}

// Why a rule can't take an episode.
pub type Obstacle =
  | unmet(condition: Size)
  | closed
  | still_open
  | closed_too_long(limit: Duration)
  | full(limit: Size)
  | used_up(limit: Size)

pub fn Standing.begun(first: Size, open_until: Moment) -> Standing {
  Standing { first, size: 1, open_until }
}

pub fn Standing.is_open_at(self, at: Moment) -> Bool { not @was_closed and at <= @open_until }

pub fn Standing.uses_of(self, rule_index: Size) -> Size { @uses.get(rule_index) else 0 }

// Returns the first thing that keeps the rule from taking this episode, or none if it can.
pub fn Standing.obstacle(self, rules: Rules, rule_index: Size, compared: Compared) -> Obstacle? {
  require rule_index < rules.list.size
  claim (result is none) == @admits(rules, rule_index, compared)

  if rules.first_unmet(rule_index, compared) is some(index) { return :unmet(index) }

  rule = rules.list.value[rule_index]
  if @is_open_at(compared.new.at) {
    if rule.action is :reopens(_, _) { return :still_open }
  } else {
    limit = rule.action.closed_within() else return :closed
    if compared.new.at - @open_until > limit { return :closed_too_long(limit) }
  }

  if rule.max_events is some(limit) and @size >= limit { return :full(limit) }
  if rule.max_uses is some(limit) and @uses_of(rule_index) >= limit { return :used_up(limit) }
  none
}

// The standing once a rule that continues or reopens the episode has added an event to it.
pub fn Standing.joined(self, rules: Rules, rule_index: Size, at: Moment) -> Standing {
  require rule_index < rules.list.size

  spec given = rules.list.value[rule_index]

  claim result.first == @first and result.size == @size + 1
  claim result.was_closed == (given.action is :continues(:closes))
  claim match given.action {
    :continues(:keeps) => result.open_until == @open_until
    :continues(:closes) => result.open_until == at
    :continues(:extends(length)) | :reopens(_, length) =>
      result.open_until == max(@open_until, at + length)
    :starts(_) | :replaces(_, _) => true
  }

  claim every other: Size {
    is_counted = other == rule_index and given.max_uses is not none
    result.uses_of(other) == @uses_of(other) + Int(is_counted)
  }

  rule = rules.list.value[rule_index]
  var next = Standing { ..self, size: @size + 1, was_closed: rule.action is :continues(:closes) }
  if rule.max_uses is not none { next.uses[rule_index] = @uses_of(rule_index) + 1 }

  if next.was_closed {
    next.open_until = at
  } else if rule.action.open_for() is some(length) {
    next.open_until = max(@open_until, at + length)
  }

  next
}

// Whether the rule's conditions, window and limits all let it take this episode.
pub spec fn Standing.admits(self, rules: Rules, rule_index: Size, compared: Compared) -> Bool {
  rule = rules.list.value.get(rule_index) else return false
  overdue = compared.new.at - @open_until
  is_open = not @was_closed and overdue <= 0s
  is_in_time = match rule.action {
    :starts(_) | :continues(_) | :replaces(none, _) => is_open
    :reopens(limit, _) => not is_open and overdue <= limit
    :replaces(some(limit), _) => is_open or overdue <= limit
  }

  is_in_time
    and (every condition in rule.when {
      condition.holds_of(compared.new, compared.first, compared.latest)
    })
    and (if rule.max_events is some(limit) { @size + 1 <= limit } else { true })
    and (if rule.max_uses is some(limit) { @uses_of(rule_index) + 1 <= limit } else { true })
}
