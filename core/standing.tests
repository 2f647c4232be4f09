import ./events { Event }
import ./rules { Action, Rule }

const ten_am = Moment.from_seconds(36_000)

fn open_until_ten() -> Standing { Standing { first: 0, size: 2, open_until: ten_am } }

fn rule_that(action: Action) -> Rule { Rule { name: "rule", action } }

fn Standing.obstacle_at(self, at: Moment, rule: Rule) -> Obstacle? {
  earlier = Event.new("a", Moment.epoch(), "bus")
  new = Event.new("b", at, "rail")
  @obstacle(Rules.new([rule], 0s), 0, Compared { new, first: earlier, latest: earlier })
}

// The rule is at this position in its table, after others that play no part.
fn Standing.joined_by(self, rule: Rule, position: Size, at: Moment) -> Standing {
  others = List.filled_by(position, n => Rule { name: "other {n}", action: :starts(0s) })
  @joined(Rules.new(others + [rule], 0s), position, at)
}

test "an episode can be continued through the last instant of its window" {
  rule = rule_that(:continues(:keeps))
  expect open_until_ten().obstacle_at(ten_am, rule) is none
  expect open_until_ten().obstacle_at(ten_am + 1us, rule) == :closed
}

test "an episode can be reopened from just after its window, for the rule's time" {
  rule = rule_that(:reopens(closed_within: 1h, open_for: 5m))
  expect open_until_ten().obstacle_at(ten_am, rule) == :still_open
  expect open_until_ten().obstacle_at(ten_am + each(1us, 1h), rule) is none
  expect open_until_ten().obstacle_at(ten_am + 1h + 1us, rule) == :closed_too_long(1h)
}

test "a closed episode can be replaced only if the rule says so" {
  expect open_until_ten().obstacle_at(ten_am + 1us, rule_that(:replaces(none, 5m))) == :closed
  rule = rule_that(:replaces(closed_within: 1h, open_for: 5m))
  expect open_until_ten().obstacle_at(ten_am + each(0s, 1h), rule) is none
  expect open_until_ten().obstacle_at(ten_am + 2h, rule) == :closed_too_long(1h)
}

test "the first condition that isn't met is named" {
  var rule = rule_that(:continues(:keeps))
  rule.when = [:within(10h, :first), :same(:new_kind, :first_kind), :within(1s, :first)]
  expect open_until_ten().obstacle_at(ten_am, rule) == :unmet(1)
}

test "count limits include the event that would join" {
  rule = rule_that(:continues(:keeps))
  expect open_until_ten().obstacle_at(ten_am, Rule { ..rule, max_events: 3 }) is none
  expect open_until_ten().obstacle_at(ten_am, Rule { ..rule, max_events: 2 }) == :full(2)

  once = Rule { ..rule, max_uses: 1 }
  expect open_until_ten().joined_by(once, 0, ten_am).obstacle_at(ten_am, once) == :used_up(1)
  expect open_until_ten().joined_by(once, 1, ten_am).obstacle_at(ten_am, once) is none
}

test "joining keeps or extends the window, and extending never shortens it" {
  at = ten_am - 30m
  expect open_until_ten().joined_by(rule_that(:continues(:keeps)), 0, at).open_until == ten_am
  expect open_until_ten().joined_by(rule_that(:continues(:extends(1h))), 0, at).open_until
    == at + 1h
  expect open_until_ten().joined_by(rule_that(:continues(:extends(1m))), 0, at).open_until == ten_am
}

test "an event closes an episode at once, and reopening gives it a new window" {
  at = ten_am - 30m
  closed = open_until_ten().joined_by(rule_that(:continues(:closes)), 0, at)
  expect closed.open_until == at and not closed.is_open_at(at)

  reopened = closed.joined_by(rule_that(:reopens(1h, 5m)), 1, at)
  expect reopened.is_open_at(at + 5m) and not reopened.is_open_at(at + 6m) and reopened.size == 4
}
