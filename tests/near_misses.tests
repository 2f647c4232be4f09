import episodes { Check, Event, Explanation, History, Rule }
import random
import ./repairs { claims, day, repair, repeat_rule, swap_on, swap_rule }
import ./worlds { World }

fn explain_last(take list: List<Rule>, events: [Event]) -> Explanation {
  claims(list, copy events).explain(events[events.size - 1].id) else panic("it was added")
}

// The episodes that the explanation of the last event lists.
fn listed(take list: List<Rule>, events: [Event]) -> List<Text> {
  explain_last(list, events).checks.filter_map(check => check.episode)
}

fn belt_between(last_part: Str) -> List<Event> {
  [repair("p1", 0, "pump"), repair("b1", 31, "belt"), repair("p2", 32, last_part)]
}

test "an explanation names the claim that was just missed, though another repair came between" {
  expect "{explain_last([repeat_rule()], belt_between("pump"))}" == """
    p2 starts an episode, since no rule applies
      "repeat" on b1: needs "part" to equal the first event's "part", but they're "pump" and "belt"
      "repeat" on p1: it closed at 1970-01-31T00:00:00.000Z
      Any other episode was replaced, or had closed too long ago.
    """

  expect listed([repeat_rule()], belt_between("fan")) == ["b1"]
}

test "a condition on time doesn't hide a near miss, and is given as the reason" {
  var rule = repeat_rule()
  rule.when.push(:within(day * 30, :first))
  expect "{explain_last([rule], belt_between("pump")).checks[1]}"
    == `"repeat" on p1: needs at most 30d since the first event, but it's been 32d`
}

test "only the most recent such episode is listed" {
  events = [
    repair("p1", 0, "pump"),
    repair("p2", 40, "pump"),
    repair("b1", 80, "belt"),
    repair("p3", 81, "pump"),
  ]

  expect listed([repeat_rule()], events) == ["b1", "p2"]
  expect "{explain_last([repeat_rule()], events).checks[1]}"
    == `"repeat" on p2: it closed at 1970-03-12T00:00:00.000Z`
}

test "a near miss that's listed already brings in no other" {
  events = [("p1", 0), ("p2", 40), ("p3", 41), ("p4", 42)].map(((id, on)) => repair(id, on, "pump"))
  expect explain_last([Rule { ..repeat_rule(), max_events: 2 }], events).checks
    == [Check { rule: "repeat", episode: "p2", verdict: :full(2) }]
}

test "a replaced episode is no near miss" {
  events = [
    repair("p1", 0, "pump"),
    swap_on("s1", 5),
    repair("b1", 40, "belt"),
    repair("p2", 41, "pump"),
  ]

  expect explain_last([swap_rule(), repeat_rule()], events).checks.map(check => "{check}") == [
    `"swap": needs the kind to be "swap", but it's "repair"`,
    `"repeat" on b1: needs "part" to equal the first event's "part", but they're "pump" and "belt"`,
  ]
}

// Pump p1 on day 0, a belt on each day from 31 on, and pump p2 on day 140.
fn belts_between(count: Size) -> List<Event> {
  belts = List.filled_by(count, n => repair("b{n + 1}", 31 + n, "belt"))
  [repair("p1", 0, "pump")] + belts + [repair("p2", 140, "pump")]
}

test "a near miss is listed only if its latest event is among the 100 before" {
  expect listed([repeat_rule()], belts_between(99)) == ["b1", "p1"]
  expect listed([repeat_rule()], belts_between(100)) == ["b1"]
  expect listed([repeat_rule()], [repair("p0", -1, "pump")] + belts_between(99)) == ["b1", "p0"]
}

test "the chosen rule's near miss comes before the choice, and a later rule's isn't listed" {
  // A cover stays open for a year, and the pump's next repair has a claim of its own.
  own = Rule { name: "own", action: :starts(day), when: [:one_of(:new_kind, ["paid"])] }
  cover = Rule { name: "cover", action: :starts(day * 365), when: [:one_of(:new_kind, ["cover"])] }
  list: List<Rule> = [own, cover, repeat_rule(), Rule { ..repeat_rule(), name: "again" }]
  events = [
    repair("c1", 0, "pump", kind: "cover"),
    repair("p1", 1, "pump", kind: "paid"),
    repair("b1", 31, "belt"),
    repair("p2", 32, "pump"),
  ]

  expect explain_last(list, events).checks[3..].map(check => "{check}") == [
    `"repeat" on p1: it closed at 1970-01-03T00:00:00.000Z`,
    `"repeat" on c1: chosen`,
    `"again" on c1: fits, but an earlier rule won`,
  ]
}

test "a repair that begins a new claim is always told of that part's earlier claim" {
  var rng = random.new(1), told = 0
  for _ in 0..500 {
    var events = List<Event>()
    for n in 0..24 {
      events.push(repair("r{n}", rng.below(730), "part {rng.below(6)}"))
    }

    history = claims([repeat_rule()], events)

    var latest_claims = Map<Text, Text>()
    for placement in history.placements() {
      part = (try history.event(placement.event)).attributes["part"]
      if placement.outcome is :started and latest_claims.get(part) is some(earlier) {
        checks = (try history.explain(placement.event)).checks
        expect checks.any(check => check.episode == earlier and check.verdict is :closed(_))
        told += 1
      }

      latest_claims[part] = placement.episode
    }
  }

  expect told > 5000
}

// Returns how many of the episodes that were listed were out of play.
fn expect_listed_as_in_model(world: World) -> Int {
  var history = History.new(world.rules())
  for event in world.events { _ = history.add(event) }

  expected = world.expected(world.events.size)
  for n, placement in expected.placements {
    explanation = history.explain(placement.event) else panic("it was added")
    expect explanation.checks.filter_map(check => (check.rule, try check.episode))
      == expected.listed[n].map(each => (each.rule, each.episode))
  }

  expected.listed.sum(all => all.count(each => not each.is_in_play))
}

test "an explanation lists just the episodes that the model does, in order" {
  var near_misses = 0
  for seed in 0..1000 { near_misses += expect_listed_as_in_model(World.new(seed)) }
  expect near_misses > 500
}

test "it lists the same as the model where near misses are about as far back as the limit" {
  var near_misses = 0
  for seed in 0..20 { near_misses += expect_listed_as_in_model(World.wide(seed)) }
  expect near_misses > 500
}
