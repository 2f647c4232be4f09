fn table_of(take rule: Rule) -> Rules { Rules.new([rule], 1h) }

test "an empty table, and windows and limits of zero, are accepted" {
  expect Rules.new([], 0s).list.is_empty()
  rule = Rule { name: "a", action: :reopens(0s, 0s), max_events: 0, max_uses: 0 }
  expect table_of(rule).list.size == 1
}

test "two rules can't share a name" {
  list = ["a", "b", "a"].map(name => Rule { name, action: :starts(1h) })
  expect Rules.new(list, 1h) fails :repeated_name("a")
}

test "a negative duration is refused wherever it is" {
  expect Rules.new([], -1us) fails :negative_default_window

  actions: List<Action> = [
    :starts(-1us),
    :continues(:extends(-1us)),
    :reopens(-1us, 1h),
    :reopens(1h, -1us),
    :replaces(-1us, 1h),
    :replaces(none, -1us),
  ]

  for action in actions {
    expect table_of(Rule { name: "a", action }) fails :negative_duration("a")
  }

  conditions: List<Condition> = [:within(-1us, :first), :beyond(-1us, :latest)]
  for condition in conditions {
    rule = Rule { name: "a", action: :continues(:keeps), when: [condition] }
    expect table_of(rule) fails :negative_duration("a")
  }
}

test "a count limit is refused on a rule that joins nothing" {
  expect table_of(Rule {
    name: "a",
    action: :starts(1h),
    max_events: 3,
  }) fails :limit_without_joining("a")

  expect table_of(Rule {
    name: "a",
    action: :replaces(none, 1h),
    max_uses: 3,
  }) fails :limit_without_joining("a")
}

test "a refusal names the rule" {
  expect "{InvalidRules.negative_duration("transfer")}" == `rule "transfer" has a negative duration`
}
