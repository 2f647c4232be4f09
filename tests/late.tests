import episodes { Conflict, Event, History }
import ./tickets { message, ticket_rules }
import ./worlds { World }

fn History.groups(self) -> List<Text> { @episodes().map(episode => episode.events.join(" ")) }

test "a late event can bridge two episodes" {
  var history = History.of(ticket_rules(), [message("a", 0, "mail"), message("c", 40, "mail")])
  expect history.groups() == ["a", "c"]
  history.add(message("b", 9, "mail"))
  expect history.groups() == ["a b c"]
}

test "a late event can fill an episode, and push its last event out" {
  var history = History.of(ticket_rules(), [0, 2, 3, 4].map(n => message("m{n}", n, "mail")))
  history.add(message("m1", 1, "mail"))
  expect history.groups() == ["m0 m1 m2 m3", "m4"]
}

test "a repeat and a refused event both change nothing" {
  var history = History.of(ticket_rules(), [message("a", 0, "mail"), message("b", 5, "mail")])
  before = history.placements()
  history.add(message("a", 0, "mail"))
  expect history.add(message("b", 3, "fixed")) fails Conflict { id: "b" }
  expect history.placements() == before and history.event("b") == message("b", 5, "mail")
}

test "after each arrival, in any order, the grouping is that of the history in time order" {
  for seed in 0..500 {
    world = World.new(seed)
    var history = History.new(world.rules())
    for n, event in world.events {
      history.add(event)
      expected = world.expected(n + 1)
      expect (seed, history.placements()) == (seed, expected.placements)
      expect history.episodes() == expected.episodes

      listed = history.episodes().flat_map(episode => episode.events)
      expect listed.sorted() == world.events[..=n].map(each => each.id).sorted()
    }

    for event in world.events { expect history.event(event.id) == event }
  }
}
