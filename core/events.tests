fn event_at(id: Str, seconds: Int, sequence: Int = 0) -> Event {
  Event { id, at: Moment.from_seconds(seconds), kind: "tap", sequence }
}

test "time comes first, then sequence, and then the id" {
  expect event_at("z", 1, sequence: 9).is_before(event_at("a", 2))
  expect event_at("z", 1, sequence: -1).is_before(event_at("a", 1))
  expect event_at("10", 1).is_before(event_at("9", 1))
}

test "of two events with different ids, exactly one is first" (a: Event, b: Event) {
  if a.id != b.id { expect a.is_before(b) != b.is_before(a) }
  expect not a.is_before(a)
}

test "the last value given for an attribute is kept" {
  event = Event.new("a", Moment.epoch(), "tap", [("line", "7"), ("line", "9")])
  expect event.attributes.size == 1 and event.attributes.get("line") == "9"
}
