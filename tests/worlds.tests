// Random tables and histories. They draw on few values, so that rules often apply, several episodes
// compete, and events land on the same instant and on the very ends of windows.
import episodes { Action, Anchor, Condition, Event, Field, Record, Rule, Rules }
import random { Rng }
import ./model

const endless = Duration.from_seconds(Int.max_value())

// The events are in their order of arrival.
pub data World { list: List<Rule>, default_window: Duration, events: List<Event> }

pub fn World.new(seed: Int) -> World {
  var rng = random.new(seed), list = List<Rule>(), events = List<Event>()
  for n in 0..rng.between(1, 6) { list.push(some_rule(edit rng, "r{n}")) }

  minutes = rng.between(1, 80)
  for n in 0..rng.below(25) { events.push(some_event(edit rng, "e{n}", minutes)) }

  World { list, default_window: some_duration(edit rng), events }
}

// A history of 250 events on 60 parts, whose rules each keep to one part. A part's previous event
// is often about a hundred back.
pub fn World.wide(seed: Int) -> World {
  var world = World { ..World.new(seed), events: [] }, rng = random.new(seed)
  for edit rule in world.list { rule.when.push(:same(:new("part"), :latest("part"))) }
  for n in 0..250 {
    var event = some_event(edit rng, "e{n}", 250)
    event.attributes["part"] = "p{rng.below(60)}"
    world.events.push(event)
  }

  world
}

// A long history, in time order, with at most four episodes in play however long the windows are.
// Each rule keeps to one topic, and the last takes whatever the others leave, so a topic has one
// episode at a time. The first event has a topic of its own, so nothing ever follows it.
pub fn World.long(seed: Int, size: Size) -> World {
  var rng = random.new(seed), list = List<Rule>(), events = List<Event>()
  for n in 0..rng.between(1, 4) { list.push(some_rule(edit rng, "r{n}")) }
  list.retain(rule => rule.action is not :starts(_))
  list.push(Rule { name: "rest", action: :replaces(endless, some_duration(edit rng)) })
  for edit rule in list { rule.when.push(:same(:new("topic"), :first("topic"))) }

  pace = [0s, 1ms, 1s, 1m][seed.floor_mod(4)]
  for n in 0..size {
    var event = Event {
      ..some_event(edit rng, "e{n}", 1),
      at: Moment.epoch() + pace * n,
      sequence: n,
    }

    event.attributes["topic"] = if n == 0 { "alone" } else { "t{rng.below(3)}" }
    events.push(event)
  }

  World { list, default_window: some_duration(edit rng), events }
}

pub fn World.rules(self) -> Rules { Rules.new(@list, @default_window) }

// What the model makes of the first few events to arrive.
pub fn World.expected(self, arrived: Size) -> model.Grouped {
  model.group(@list, @default_window, @events[..arrived])
}

// A feed of batches about the world's events. Their revisions drift upward, so that some records
// are stale, some are repeats and some clash.
pub fn World.feed(self, seed: Int) -> List<List<Record>> {
  var rng = random.new(seed), batches = List<List<Record>>()
  for round in 0..12 {
    var batch = List<Record>()
    for _ in 0..rng.below(@events.size + 1) {
      event = Event { ..pick(edit rng, @events), revision: round + rng.below(8) }
      batch.push(some_record(edit rng, event, pick(edit rng, @events)))
    }

    batches.push(batch)
  }

  batches
}

// The event, its withdrawal, or a correction that takes something from the other event.
fn some_record(edit rng: Rng, event: Event, other: Event) -> Record {
  match rng.below(10) {
    0 | 1 => :withdrawal(event.id, event.revision)
    2 | 3 => :event(Event { ..event, at: other.at })
    4 => :event(Event { ..event, sequence: other.sequence })
    5 => :event(Event { ..event, kind: other.kind })
    6 => :event(Event { ..event, attributes: other.attributes })
    else => :event(event)
  }
}

fn pick<T: Copy>(edit rng: Rng, choices: [T]) -> T { choices[rng.below(choices.size)] }

fn some_value(edit rng: Rng) -> Text {
  if rng.chance(0.5) { "a" } else { "b" }
}

// The list may be empty, repeat a value, or have one that an event's value only resembles.
fn some_values(edit rng: Rng) -> List<Text> {
  pool: List<Text> = ["a", "b", "a", "b", "", "A", "ab"]
  var values = List<Text>()
  for _ in 0..rng.below(5) { values.push(pick(edit rng, pool)) }
  values
}

fn some_duration(edit rng: Rng) -> Duration {
  if rng.chance(0.03) { endless } else { 1m * rng.below(9) }
}

fn some_event(edit rng: Rng, id: Str, minutes: Int) -> Event {
  at = Moment.epoch() + 1m * rng.below(minutes)
  var event = Event { id, at, kind: some_value(edit rng), sequence: rng.below(2) }
  for name in ["a", "b"] {
    if rng.chance(0.85) { event.attributes[name] = some_value(edit rng) }
  }

  event
}

fn some_rule(edit rng: Rng, name: Str) -> Rule {
  (length, limit) = (some_duration(edit rng), some_duration(edit rng))
  actions: List<Action> = [
    :starts(length),
    :continues(:keeps),
    :continues(:extends(length)),
    :continues(:extends(length)),
    :continues(:closes),
    :reopens(limit, length),
    :reopens(limit, length),
    :replaces(none, length),
    :replaces(limit, length),
  ]

  var rule = Rule { name, action: pick(edit rng, actions) }
  for _ in 0..rng.below(3) { rule.when.push(some_condition(edit rng)) }
  if rule.action is :continues(_) | :reopens(_, _) {
    if rng.chance(0.3) { rule.max_events = rng.below(5) }
    if rng.chance(0.3) { rule.max_uses = rng.below(3) }
  }

  rule
}

fn some_condition(edit rng: Rng) -> Condition {
  anchor: Anchor = if rng.chance(0.5) { :first } else { :latest }
  match rng.below(6) {
    0 => :one_of(some_field(edit rng), some_values(edit rng))
    1 => :none_of(some_field(edit rng), some_values(edit rng))
    2 => :same(some_field(edit rng), some_field(edit rng))
    3 => :different(some_field(edit rng), some_field(edit rng))
    4 => :within(some_duration(edit rng), anchor)
    else => :beyond(some_duration(edit rng), anchor)
  }
}

fn some_field(edit rng: Rng) -> Field {
  name = some_value(edit rng)
  fields: List<Field> = [
    :new_kind,
    :first_kind,
    :latest_kind,
    :new(name),
    :first(name),
    :latest(name),
  ]
  pick(edit rng, fields)
}

test "the tables have lists of every length, from none to four" {
  var seen = Set<(Bool, Size)>()
  for seed in 0..200 {
    for condition in World.new(seed).list.flat_map(rule => rule.when) {
      if condition is :one_of(_, values) | :none_of(_, values) {
        seen.add((condition is :one_of(_, _), values.size))
      }
    }
  }

  expect seen.size == 10
}
