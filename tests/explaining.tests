import episodes { Check, Condition, Event, History, Rule, Rules, Verdict }
import ./repairs { claims, on_day, pump, repair, repeat_rule }
import ./tickets { hour, message, ticket_rules }
import ./worlds { World }

// The verdicts of one rule on the last of some mails, which are sent at the given hours.
fn verdicts(rule: Str, hours: [Int]) -> List<Verdict> {
  history = History.of(ticket_rules(), hours.map(n => message("m{n}", n, "mail")))
  explanation = history.explain("m{hours[hours.size - 1]}") else panic("it was added")
  explanation.checks.filter(check => check.rule == rule).map(check => check.verdict)
}

test "each reason comes with the facts behind it" {
  expect verdicts("resolve", [0]) == [:unmet(:one_of(:new_kind, ["fixed"]), :value("mail"))]
  expect verdicts("follow up", [0]) == [:no_episode]
  expect verdicts("follow up", [0, 11]) == [:closed(hour(10))]
  expect verdicts("follow up", [0, 1, 2, 3, 4]) == [:full(4)]
  expect verdicts("come back", [0, 1, 2, 3, 4]) == [:still_open(hour(13))]
  expect verdicts("come back", [0, 35]) == [:closed_too_long(ago: 25h, limit: 24h)]
  expect verdicts("come back", [0, 11, 22]) == [:used_up(1)]
}

test "the first condition that fails is given, in the rule's order, with its list as it was given" {
  listed: Condition = :one_of(:first("topic"), ["bill", "abuse", "bill"])
  same: Condition = :same(:new("topic"), :first("topic"))
  is_list_first = each(true, false)
  when: List<Condition> = if is_list_first { [listed, same] } else { [same, listed] }
  rules = Rules.new([Rule { name: "rule", action: :continues(:keeps), when }], 10h)
  history = History.of(rules, [message("a", 0, "mail"), message("b", 1, "mail", topic: "bill")])
  expected: Verdict = if is_list_first {
    :unmet(listed, :value("login"))
  } else {
    :unmet(same, :values("bill", "login"))
  }

  expect (try history.explain("b")).checks.map(check => check.verdict) == [expected]
}

test "a failed condition on the new event alone is given once, wherever it comes in the rule" {
  is_empty = each(false, true)
  kinds: List<Text> = if is_empty { [] } else { ["repair"] }
  needed = if is_empty { "one of an empty list" } else { `"repair"` }
  var rule = repeat_rule()
  rule.when.push(:one_of(:new_kind, kinds))
  history = claims([rule], [pump("r1", 0), repair("c1", 5, "belt", kind: "check")])
  [check] = (try history.explain("c1")).checks else panic("one check")
  expect check.episode is none
  expect "{check}" == `"repeat": needs the kind to be ` + needed + `, but it's "check"`
}

test "an empty attribute is a value, and a missing one is none" {
  history = claims(
    [repeat_rule()],
    [
      repair("a1", 0, ""),
      repair("a2", 1, ""),
      Event.new("b1", on_day(2), "repair"),
      Event.new("b2", on_day(3), "repair"),
    ],
  )

  expect history.episodes().map(episode => episode.events.join(" ")) == ["a1 a2", "b1", "b2"]
  expect (try history.explain("b2")).checks.map(check => "{check}") == [
    `"repeat" on b1: needs "part" to equal the first event's "part", but they're missing and missing`,
    `"repeat" on a1: needs "part" to equal the first event's "part", but they're missing and ""`,
  ]
}

test "episodes are tried from the most recent, as they stood when the event happened" {
  history = History.of(ticket_rules(), [
    message("a", 0, "mail"),
    message("x", 1, "mail", topic: "bill"),
    message("b", 2, "mail"),
    message("c", 3, "fixed"),
  ])

  explanation = try history.explain("b")
  unmet: Verdict = :unmet(:same(:new("topic"), :first("topic")), :values("login", "bill"))
  expect explanation.open_until == hour(12) and not explanation.omits_episodes
  expect explanation.checks[2..] == [
    Check { rule: "follow up", episode: "x", verdict: unmet },
    Check { rule: "follow up", episode: "a", verdict: :chosen },
  ]

  expect history.explain("no such event") is none
}

test "an explanation says when it leaves out episodes that are long gone" {
  history = History.of(ticket_rules(), [0, 100, 200].map(n => message("m{n}", n, "mail")))
  expect history.explain("m100")?.omits_episodes == false
  expect history.explain("m200")?.omits_episodes == true
}

test "an explanation names just what the model finds to fit, in order, and why each lost" {
  var losers = 0
  for seed in 0..1000 {
    world = World.new(seed)
    var history = History.new(world.rules())
    for event in world.events { _ = history.add(event) }

    expected = world.expected(world.events.size)
    for n, placement in expected.placements {
      explanation = try history.explain(placement.event)
      fitted = explanation.checks.filter(check => {
        check.verdict is :chosen | :lost_on_rule_order | :lost_on_recency
      })

      expect (seed, explanation.placement) == (seed, placement)
      expect fitted.map(check => (check.rule, check.episode)) == expected.fitted[n]
      for place, check in fitted {
        expect (check.verdict is :chosen) == (place == 0)
        expect (check.verdict is :lost_on_rule_order) == (check.rule != placement.rule)
        if place > 0 { losers += 1 }
      }

      // No rule up to the chosen one goes unmentioned.
      for rule in world.list {
        expect explanation.checks.any(check => check.rule == rule.name)
        if rule.name == placement.rule { break }
      }
    }
  }

  expect losers > 1000
}
