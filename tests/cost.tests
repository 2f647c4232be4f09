// A call's cost goes by the episodes that are in play, and not by the history's length or that of
// a rule's lists. Each of these tests would run far past a test's limit if it went by either.
import episodes { Action, BatchReport, Condition, Event, Field, History, Record, Rule, Rules }
import ./repairs { claims, day, on_day, pump, repair, repeat_rule }
import ./tickets { message, ticket_rules }
import ./worlds { World }

const month = 24h * 30

// A machine raises an alarm every ten seconds, and a month's quiet would end the incident.
fn alarm_rules() -> Rules {
  Rules.new([Rule { name: "same incident", action: :continues(:extends(month)) }], month)
}

fn alarm(n: Int) -> Event { Event.new("a{n}", Moment.epoch() + 10s * n, "alarm") }

test "a long history takes events that are a little late" {
  var history = History.new(ticket_rules())
  for n in 0..20_000 {
    _ = history.add(message("b{n}", n * 100 + 1, "mail"))
    expect history.add(message("a{n}", n * 100, "mail"))?.dissolved == ["b{n}"]
  }

  expect history.size() == 40_000 and history.episodes().size == 20_000
}

test "a long episode takes events that are a little late" {
  var history = History.new(alarm_rules())
  for n in 0..100_000 by 2 {
    _ = history.add(alarm(n + 1))
    expect history.add(alarm(n))?.placement.episode == "a0"
  }

  expect history.episode("a0")?.events.size == 100_000
}

test "each event of a long episode is explained, and finds it open" {
  history = History.of(alarm_rules(), List.filled_by(100_000, n => alarm(n)))
  for n in 0..100_000 {
    expect history.explain("a{n}")?.checks.size == 1 and history.open_at(alarm(n).at) == ["a0"]
  }
}

test "an episode that stays open is looked up after each of a long run of other events" {
  pass = Rule { name: "pass", action: :starts(month), when: [:one_of(:new_kind, ["pass"])] }
  var history = History.of(Rules.new([pass], 0s), [Event.new("pass", Moment.epoch(), "pass")])
  for n in 0..100_000 {
    _ = history.add(alarm(n))
    expect history.episode("pass")?.events.size == 1
  }
}

test "an event that resembles no earlier one is explained without searching them all" {
  events = List.filled_by(100_000, n => repair("r{n}", n * 31, "part {n}"))
  history = claims([repeat_rule()], events)
  for event in events { expect history.explain(event.id)?.checks.size == 1 }
}

test "a backlog is taken newest first, and then its newest event is corrected again and again" {
  var history = claims([repeat_rule()], [])
  events = List.filled_by(100_000, n => pump("r{n}", n * 31))
  ids = events.map(event => event.id)
  report = history.apply(events.reversed().map(event => Record.event(event)))
  expect report.added.map(placement => placement.event) == ids
  expect report == BatchReport { added: history.placements(), created: ids }

  var newest = events[events.size - 1]
  for revision in 1..=10_000 {
    newest.revision = revision
    newest.attributes["cost"] = "{revision}"
    expect history.apply([:event(newest)]) == BatchReport { corrected: [newest.id] }
  }
}

test "a long episode takes small batches, even if they resend its oldest events" {
  first = Event { ..alarm(0), revision: 1 }
  var history = History.of(alarm_rules(), [first, alarm(1)])
  for n in 2..100_000 by 2 {
    report = history.apply([
      :event(alarm(n + 1)),
      :event(alarm(n)),
      :withdrawal("a{n - 1}", 1),
      :withdrawal("never sent {n}", 0),
      :withdrawal("a1", n),
      :event(first),
      :event(alarm(0)),
    ])

    expect report.added.size == 2 and report.withdrawn.size == 1 and report.altered == ["a0"]
  }
}

test "half of a long history is erased" {
  var history = claims([repeat_rule()], List.filled_by(100_000, n => pump("r{n}", n * 31)))
  expect history.erase(on_day(1_550_000)) == List.filled_by(50_000, n => "r{n}")
  expect history.size() == 50_000
}

test "a long run of episodes that each need the one before is kept, and then erased" {
  action = each(Action.replaces(none, day), Action.starts(day))
  rule = Rule { ..repeat_rule(), action }
  var history = History.of(Rules.new([rule], day), List.filled_by(100_000, n => pump("r{n}", n)))
  expect history.held_back(on_day(100_000)).size == 99_999
  expect history.erase(on_day(100_000)).is_empty()
  expect history.erase(on_day(100_001)).size == 100_000
}

fn long_world() -> World { World.long(seed: each(0..4), size: 100_000) }

test "with any table, an event that's a little late costs no more as the history grows" {
  world = long_world()
  var history = History.new(world.rules())
  for pair in world.events.chunks(2) {
    for event in pair.reversed() { expect history.add(event) is not none }
  }
}

test "with any table, a batch of recent records costs no more as the history grows" {
  world = long_world()
  var history = History.new(world.rules())
  for recent in world.events.chunks(5) {
    expect history.apply(recent.reversed().map(event => Record.event(event))).added.size == 5
    fixed = Event { ..recent[1], kind: "fixed", revision: 1 }
    expect history.apply([:withdrawal(recent[2].id, 1), :event(fixed)]).corrected == [fixed.id]
  }
}

test "with any table, no lookup costs more as the history grows" {
  world = long_world()
  history = History.of(world.rules(), world.events)
  for event in world.events {
    expect history.explain(event.id)?.placement == history.placement(event.id)
    expect history.event(event.id) == event and history.open_at(event.at).size <= 4
    expect history.episode("e0")?.events.size == 1
  }
}

// Values that no event has.
fn unused_values() -> List<Text> { List.filled_by(100_000, n => "unused {n}") }

test "with any table, longer lists cost no more to group by" {
  unused = unused_values()
  for seed in 0..20 {
    world = World.long(seed, size: 5000)
    var padded = copy world
    for edit rule in padded.list {
      for edit condition in rule.when {
        if edit condition is :one_of(_, values) | :none_of(_, values) { values = unused + values }
      }
    }

    expect History.of(padded.rules(), world.events).placements()
      == History.of(world.rules(), world.events).placements()
  }
}

test "a long list that's met, on any field, costs no more to group, explain or erase by" {
  field: Field = each(:new_kind, :first_kind, :latest_kind, :new("a"), :first("a"), :latest("a"))
  listed: Condition = if each(true, false) {
    :one_of(field, unused_values() + ["a"])
  } else {
    :none_of(field, unused_values())
  }

  // Each event starts an episode by looking at the one before, which the first rule just misses.
  missed = Rule { name: "missed", action: :continues(:keeps), when: [listed, :beyond(day, :first)] }
  beside = Rule { name: "beside", action: :starts(1m), when: [listed, :within(1m, :first)] }
  events =
    List.filled_by(10_000, n => Event.new("e{n}", Moment.epoch() + 1m * n, "a", [("a", "a")]))
  var history = History.of(Rules.new([missed, beside], 1m), events)
  for event in events[1..] { expect history.explain(event.id)?.placement.rule == "beside" }
  expect history.erase(events[events.size - 1].at).is_empty()
}
