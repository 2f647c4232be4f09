import episodes { Conflict, Episode, Event, History, Placement }
import ./tickets { hour, message, ticket_rules }

fn one_of_each() -> History {
  History.of(ticket_rules(), [
    message("e", 21, "outage"),
    message("a", 0, "mail"),
    message("x", 1, "mail", topic: "bill"),
    message("c", 5, "fixed"),
    message("b", 2, "mail"),
    message("y", 6, "fixed", topic: "bill"),
    message("d", 20, "mail"),
  ])
}

test "events start, continue, reopen and replace episodes" {
  expect one_of_each().placements() == [
    Placement { event: "a", episode: "a", outcome: :started, rule: none },
    Placement { event: "x", episode: "x", outcome: :started, rule: none },
    Placement { event: "b", episode: "a", outcome: :continued, rule: "follow up" },
    Placement { event: "c", episode: "a", outcome: :continued, rule: "resolve" },
    Placement { event: "y", episode: "x", outcome: :continued, rule: "resolve" },
    Placement { event: "d", episode: "a", outcome: :reopened, rule: "come back" },
    Placement { event: "e", episode: "e", outcome: :replaced("a"), rule: "escalate" },
  ]
}

test "an episode has its events, its window and its ending" {
  expect one_of_each().episodes() == [
    Episode {
      id: "a",
      events: ["a", "b", "c", "d"],
      open_until: hour(30),
      ending: :replaced("e"),
      replaces: none,
    },
    Episode { id: "x", events: ["x", "y"], open_until: hour(6), ending: :closed, replaces: none },
    Episode { id: "e", events: ["e"], open_until: hour(69), ending: :lapses, replaces: "a" },
  ]
}

test "an event is found by its id" {
  history = one_of_each()
  expect history.placement("y")?.episode == "x" and history.event("y")?.kind == "fixed"
  expect history.placement("z") is none and history.event("z") is none
}

test "an empty history has no episodes" {
  expect History.of(ticket_rules(), []).episodes().is_empty()
}

test "an exact repeat counts once, and another event with its id is refused" {
  event = message("a", 0, "mail")
  expect History.of(ticket_rules(), [event, message("b", 0, "mail"), event]).size() == 2

  other =
    each(message("a", 9, "mail"), message("a", 0, "mail", "bill"), Event { ..event, sequence: 1 })
  expect History.of(ticket_rules(), [event, other]) fails Conflict { id: "a" }
}
