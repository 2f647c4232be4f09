import episodes { Change, Conflict, History, Placement }
import json
import ./expected { expected_report }
import ./repairs { claims, pump, repair, repeat_rule, swap_rule }
import ./tickets { message, ticket_rules }
import ./worlds { World }

fn History.groups(self) -> List<Text> { @episodes().map(episode => episode.events.join(" ")) }

test "a late event can bridge two episodes" {
  var history = History.of(ticket_rules(), [message("a", 0, "mail"), message("c", 40, "mail")])
  expect history.groups() == ["a", "c"]
  report = try history.add(message("b", 9, "mail"))
  expect history.groups() == ["a b c"]
  expect report.placement.episode == "a" and report.placement.outcome == :continued
  expect report.regrouped == [
    Change {
      before: Placement { event: "c", episode: "c", outcome: :started, rule: none },
      after: Placement { event: "c", episode: "a", outcome: :reopened, rule: "come back" },
    },
  ]

  expect report.created.is_empty() and report.altered == ["a"] and report.dissolved == ["c"]
}

test "a late event can fill an episode, and push its last event out" {
  var history = History.of(ticket_rules(), [0, 2, 3, 4].map(n => message("m{n}", n, "mail")))
  report = try history.add(message("m1", 1, "mail"))
  expect history.groups() == ["m0 m1 m2 m3", "m4"]
  expect report.created == ["m4"] and report.regrouped.map(change => change.after.event) == ["m4"]
}

test "a late event can change an outcome and move nothing" {
  var history = History.of(ticket_rules(), [message("a", 0, "mail"), message("c", 15, "mail")])
  [change] = (try history.add(message("b", 9, "mail"))).regrouped else panic("one change")
  expect change.before.outcome == :reopened and change.after.outcome == :continued
  expect not change.is_move()
}

test "a late event that comes first gives its id to the episode" {
  var history = History.of(ticket_rules(), [message("b", 1, "mail"), message("c", 2, "mail")])
  report = try history.add(message("a", 0, "mail"))
  expect report.created == ["a"] and report.dissolved == ["b"]
  expect report.regrouped.count(change => change.is_move()) == 2
}

test "a late replacement takes the later events, and its report and episodes are written as JSON" {
  var history = claims([swap_rule(), repeat_rule()], [pump("r1", 0), pump("r2", 25)])
  expect json.encode(try history.add(repair("s1", 20, "pump", kind: "swap")))
    == `{"placement":{"event":"s1","episode":"s1","outcome":{"replaced":"r1"},"rule":"swap"},"regrouped":[{"before":{"event":"r2","episode":"r1","outcome":"continued","rule":"repeat"},"after":{"event":"r2","episode":"s1","outcome":"continued","rule":"repeat"}}],"created":["s1"],"altered":["r1"],"dissolved":[]}`
  expect json.encode(history.episodes())
    == `[{"id":"r1","events":["r1"],"open_until":"1970-01-31T00:00:00.000Z","ending":{"replaced":"s1"}},{"id":"s1","events":["s1","r2"],"open_until":"1970-02-25T00:00:00.000Z","ending":"lapses","replaces":"r1"}]`
}

test "a repeat and a refused event both change nothing" {
  var history = History.of(ticket_rules(), [message("a", 0, "mail"), message("b", 5, "mail")])
  before = history.placements()
  expect history.add(message("a", 0, "mail")) is none
  expect history.add(message("b", 3, "fixed")) fails Conflict { id: "b" }
  expect history.placements() == before and history.event("b") == message("b", 5, "mail")
}

test "after each arrival, in any order, the grouping is that of the history in time order" {
  for seed in 0..500 {
    world = World.new(seed)
    var history = History.new(world.rules())
    for n, event in world.events {
      _ = history.add(event)
      expected = world.expected(n + 1)
      expect (seed, history.placements()) == (seed, expected.placements)
      expect history.episodes() == expected.episodes

      listed = history.episodes().flat_map(episode => episode.events)
      expect listed.sorted() == world.events[..=n].map(each => each.id).sorted()
    }

    for event in world.events { expect history.event(event.id) == event }
  }
}

test "a report is exactly the difference between the model's groupings before and after" {
  var moves = 0, dissolved = 0
  for seed in 0..500 {
    world = World.new(seed)
    var history = History.new(world.rules())
    for n, event in world.events {
      report = try history.add(event)
      expected = expected_report(world, world.events[..n], world.events[..=n])
      expect (seed, [report.placement]) == (seed, expected.added)
      expect report.regrouped == expected.regrouped
      expect report.created.sorted() == expected.created
      expect report.dissolved.sorted() == expected.dissolved
      expect report.altered.sorted() == expected.altered

      moves += report.regrouped.count(change => change.is_move())
      dissolved += report.dissolved.size
    }
  }

  expect moves > 1000 and dissolved > 300
}
