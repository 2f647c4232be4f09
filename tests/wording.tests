import episodes { Conflict, History, InvalidRules, Verdict }
import ./tickets { hour, message, ticket_rules }

test "each outcome has its own words" {
  events = [
    message("a", 0, "mail"),
    message("b", 1, "mail"),
    message("c", 20, "mail"),
    message("d", 21, "outage"),
  ]
  expect History.of(ticket_rules(), events).placements().map(placement => "{placement}") == [
    "a starts an episode, since no rule applies",
    `b continues a, by "follow up"`,
    `c reopens a, by "come back"`,
    `d starts an episode in place of a, by "escalate"`,
  ]
}

test "an explanation has a line for each check" {
  events = [message("a", 0, "mail"), message("b", 100, "mail"), message("c", 135, "mail")]
  expect "{try History.of(ticket_rules(), events).explain("c")}" == """
    c starts an episode, since no rule applies
      "resolve": needs the kind to be "fixed", but it's "mail"
      "escalate": needs the kind to be "outage", but it's "mail"
      "follow up" on b: it closed at 1970-01-05T14:00:00.000Z
      "come back" on b: it closed 1d 1h before, and the limit is 1d
      Any other episode was replaced, or had closed too long ago.
    """
}

fn words(verdict: Verdict) -> Text { "{verdict}" }

test "an unmet condition says what it needed and what it found" {
  expect words(:unmet(:none_of(:latest("zone"), ["1", "2"]), :value(none)))
    == `needs the latest event's "zone" to be other than "1" or "2", but it's missing`

  expect words(:unmet(:same(:new("from"), :first("to")), :values("Dock", none)))
    == `needs "from" to equal the first event's "to", but they're "Dock" and missing`

  expect words(:unmet(:different(:first_kind, :latest_kind), :values("bus", "bus")))
    == `needs the first event's kind to differ from the latest event's kind, but they're "bus" and "bus"`

  expect words(:unmet(:within(90m, :first), :gap(90m + 1ms)))
    == "needs at most 1h 30m since the first event, but it's been 1h 30m 1ms"

  expect words(:unmet(:beyond(0s, :latest), :gap(0s)))
    == "needs over 0s since the latest event, but it's been 0s"
}

test "windows and limits are given in full" {
  expect words(:still_open(hour(1) + 1us)) == "it's still open, until 1970-01-01T01:00:00.000001Z"
  expect words(:full(4)) == "it has reached the limit of 4 events"
  expect words(:used_up(1)) == "it has reached this rule's limit of 1 use"
}

test "each failure has its own words" {
  expect "{Conflict { id: "a" }}" == `two different events have the id "a"`
  expect "{InvalidRules.repeated_name("a")}" == `two rules are named "a"`
  expect "{InvalidRules.negative_default_window}" == "the default window is negative"
  expect "{InvalidRules.limit_without_joining("a")}"
    == `rule "a" has a count limit, but joins no episode`
}

test "any verdict can be put into words" (verdict: Verdict) { expect not words(verdict).is_empty() }
