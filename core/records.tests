fn tap(id: Str, revision: Revision, kind: Str = "bus") -> Record {
  :event(Event { id, at: Moment.epoch(), kind, revision })
}

fn settled(known: [Record], batch: [Record]) -> List<Record> {
  settle(Map.of(known, record => (copy record.id(), record)), batch).values()
}

// The records as given, and then backward.
fn either_way(batch: [Record]) -> List<Record> {
  if each(false, true) { batch.reversed() } else { copy batch }
}

test "the highest revision stands, and a repeat counts once" {
  batch = either_way([tap("a", 0), :withdrawal("a", 1), tap("a", 2), tap("a", 2)])
  expect settled([], batch) == [tap("a", 2)]
  expect settled([:withdrawal("a", 1)], batch) == [tap("a", 2)]
  expect settled([tap("a", 2)], batch).is_empty()
  expect settled([:withdrawal("a", Int.max_value())], batch).is_empty()
}

test "a clash is a conflict only at the highest revision" {
  clash: List<Record> = [tap("a", 1), tap("a", 1, "rail")]
  expect settled([], clash) fails Conflict { id: "a" }
  expect settled([:withdrawal("a", 1)], [tap("a", 1)]) fails Conflict { id: "a" }
  expect settled([tap("a", 2)], clash).is_empty()
  expect settled([:withdrawal("a", 1)], either_way(clash + [tap("a", 2)])) == [tap("a", 2)]
}

test "a conflict names the lowest id, as bytes" {
  var batch = List<Record>()
  for id in ["é", "r9", "r10", "z"] { batch.extend([tap(id, 0), :withdrawal(id, 0)]) }
  expect settled([], either_way(batch)) fails Conflict { id: "r10" }
}

test "the order of attributes makes no conflict" {
  one = Event.new("a", Moment.epoch(), "bus", [("line", "7"), ("zone", "1")])
  other = Event.new("a", Moment.epoch(), "bus", [("zone", "1"), ("line", "7")])
  expect settled([], [:event(one), :event(other)]).size == 1
}
