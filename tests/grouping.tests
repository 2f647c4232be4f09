import episodes { Conflict, Episode, Event, History, Placement, Rule, Rules }
import ./model
import ./tickets { hour, message, ticket_rules }
import ./worlds { World }

fn one_of_each() -> History {
  History.of(ticket_rules(), [
    message("e", 21, "outage"),
    message("a", 0, "mail"),
    message("x", 1, "mail", topic: "bill"),
    message("c", 5, "fixed"),
    message("b", 2, "mail"),
    message("y", 6, "fixed", topic: "bill"),
    message("d", 20, "mail"),
  ])
}

test "events start, continue, reopen and replace episodes" {
  expect one_of_each().placements() == [
    Placement { event: "a", episode: "a", outcome: :started, rule: none },
    Placement { event: "x", episode: "x", outcome: :started, rule: none },
    Placement { event: "b", episode: "a", outcome: :continued, rule: "follow up" },
    Placement { event: "c", episode: "a", outcome: :continued, rule: "resolve" },
    Placement { event: "y", episode: "x", outcome: :continued, rule: "resolve" },
    Placement { event: "d", episode: "a", outcome: :reopened, rule: "come back" },
    Placement { event: "e", episode: "e", outcome: :replaced("a"), rule: "escalate" },
  ]
}

test "an episode has its events, its window and its ending" {
  expect one_of_each().episodes() == [
    Episode {
      id: "a",
      events: ["a", "b", "c", "d"],
      open_until: hour(30),
      ending: :replaced("e"),
      replaces: none,
    },
    Episode { id: "x", events: ["x", "y"], open_until: hour(6), ending: :closed, replaces: none },
    Episode { id: "e", events: ["e"], open_until: hour(69), ending: :lapses, replaces: "a" },
  ]
}

test "an event is found by its id" {
  history = one_of_each()
  expect history.placement("y")?.episode == "x" and history.event("y")?.kind == "fixed"
  expect history.placement("z") is none and history.event("z") is none
}

test "a caller can compare tables" {
  expect ticket_rules() == ticket_rules() and ticket_rules() != Rules.new([], 0s)
}

test "an empty history has no episodes" {
  expect History.of(ticket_rules(), []).episodes().is_empty()
}

test "an exact repeat counts once, and another event with its id is refused" {
  event = message("a", 0, "mail")
  expect History.of(ticket_rules(), [event, message("b", 0, "mail"), event]).size() == 2

  other =
    each(message("a", 9, "mail"), message("a", 0, "mail", "bill"), Event { ..event, sequence: 1 })
  expect History.of(ticket_rules(), [event, other]) fails Conflict { id: "a" }
}

test "random histories are grouped as the model groups them" {
  var outcomes = Map<Text, Int>()
  for seed in 0..2000 {
    world = World.new(seed)
    history = History.of(world.rules(), world.events)
    expected = world.expected(world.events.size)
    expect (seed, history.placements()) == (seed, expected.placements)
    expect history.episodes() == expected.episodes

    for placement in expected.placements { outcomes.increment("{placement.outcome}".cut('(').0) }
  }

  // The comparison would show little if the rules seldom applied.
  expect outcomes.size == 4 and outcomes.all((_, count) => count > 1000)
}

test "so are extreme times and durations" (list: List<Rule>, window: Duration, given: List<Event>) {
  valid = list.filter(rule => is_valid(rule))
  named = List.filled_by(valid.size, n => Rule { ..valid[n], name: "r{n}" })
  events = List.filled_by(given.size, n => Event { ..given[n], id: "e{n}" })

  history = History.of(Rules.new(named, window.abs()), events)
  expected = model.group(named, window.abs(), events)
  expect history.placements() == expected.placements and history.episodes() == expected.episodes
}

fn is_valid(rule: Rule) -> Bool {
  _ = Rules.new([rule], 0s) catch _ { return false }
  true
}

test "the order of a rule's conditions never changes a placement" {
  for seed in 0..2000 {
    world = World.new(seed)
    var swapped = copy world
    for edit rule in swapped.list { rule.when.reverse() }
    expect (seed, History.of(swapped.rules(), world.events).placements())
      == (seed, History.of(world.rules(), world.events).placements())
  }
}

test "an episode is found by its id, and by no other event's" {
  for seed in 0..500 {
    world = World.new(seed)
    history = History.of(world.rules(), world.events)
    expected = Map.of(world.expected(world.events.size).episodes, episode => (episode.id, episode))
    for event in world.events { expect history.episode(event.id) == expected.get(event.id) }
    expect history.episode("no such event") is none
  }
}

test "the open episodes are listed for any time, the most recent first" {
  history = one_of_each()
  expect history.open_at(hour(-1)).is_empty() and history.open_at(hour(7)).is_empty()
  expect history.open_at(hour(1)) == ["x", "a"] and history.open_at(hour(2)) == ["a", "x"]
  expect history.open_at(hour(20)) == ["a"] and history.open_at(hour(21)) == ["e"]
  expect history.open_at(hour(69)) == ["e"] and history.open_at(hour(70)).is_empty()
}

test "the open episodes are those that the model has open, given the events so far" {
  for seed in 0..200 {
    world = World.new(seed)
    history = History.of(world.rules(), world.events)
    for minute in 0..90 by 7 {
      at = Moment.epoch() + 1m * minute
      so_far = model.group(world.list, world.default_window, world.events.filter(e => e.at <= at))
      open = so_far.episodes.filter(each => each.ending is :lapses and at <= each.open_until)
      expect history.open_at(at).sorted() == open.map(each => each.id).sorted()
    }
  }
}
