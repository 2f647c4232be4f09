import episodes { Rule, Rules }
import ./repairs { claims, day, repair, repeat_rule }

test "a value with a line break can't print a false line" {
  part = "belt\n  \"repeat\" on p1: chosen"
  history = claims([repeat_rule()], [repair("p1", 0, "pump"), repair("p2", 1, part)])
  explanation = try history.explain("p2")
  expect "{explanation}".lines() == [
    "p2 starts an episode, since no rule applies",
    `  "repeat" on p1: needs "part" to equal the first event's "part", but they're "belt\n  \"repeat\" on p1: chosen" and "pump"`,
  ]

  expect explanation.checks[0].verdict is :unmet(_, found) and found == :values(part, "pump")
}

test "an id with a line break splits neither a placement nor a conflict" {
  var history = claims([repeat_rule()], [])
  report = try history.add(repair("p\n1", 0, "pump"))
  expect "{report.placement}" == `p\n1 starts an episode, since no rule applies`
  expect report.placement.event == "p\n1"

  _ = history.add(repair("p\n1", 0, "belt")) catch conflict {
    expect "{conflict}" == `two different events have the id "p\n1"` and conflict.id == "p\n1"
    return
  }

  expect false
}

test "a quote in a rule's name doesn't end the name" {
  rule = Rule { ..repeat_rule(), name: `6" pipe` }
  _ = Rules.new([rule, rule], day * 30) catch invalid {
    expect "{invalid}" == `two rules are named "6\" pipe"` and invalid == :repeated_name(`6" pipe`)
    return
  }

  expect false
}
