import bytes { Bytes }
import codec
import episodes { BatchReport, Conflict, Event, History, Record, Rule, Rules }
import json { Json }
import ./repairs { chain, claims, day, on_day, pump, repeat_rule, starts }

test "a withdrawn event is in no episode, count, event lookup or explanation" {
  var history = chain()
  _ = history.apply([:withdrawal("r2", 1)])
  expect history.size() == 2 and history.episodes().map(each => each.events) == [["r1"], ["r3"]]
  expect history.event("r2") is none and history.episode("r2") is none
  expect history.placement("r2") is none and history.explain("r2") is none
  expect history.open_at(on_day(40)).is_empty()
  expect history.record("r2") == :withdrawal("r2", 1) and history.record("r4") is none
}

test "adding singly ignores a stale event, and never corrects or restores" {
  var history = chain()
  _ = history.apply([:withdrawal("r2", 1), :event(pump("r3", 51, 1))])
  before = copy history

  for event in [pump("r2", 25), pump("r3", 50), pump("r3", 7), pump("r3", 51, 1)] {
    expect history.add(event) is none
  }

  for revision in [1, 2] {
    expect history.add(pump("r2", 25, revision)) fails Conflict { id: "r2" }
    expect history.add(pump("r3", 52, revision)) fails Conflict { id: "r3" }
  }

  expect history.add(pump("r3", 51, 2)) fails Conflict { id: "r3" }
  expect history.records() == before.records() and history.placements() == before.placements()
}

test "a new id can be added singly at any revision" {
  var history = chain()
  expect history.add(pump("r4", 60, 7))?.placement.episode == "r1"
  expect history.record("r4")?.revision() == 7
}

test "loading keeps each id's highest revision, and ignores a clash between stale events" {
  history = claims([], [pump("r1", 0), pump("r1", 9, 2), pump("r1", 3), pump("r1", 12, 1)])
  expect history.records() == [:event(pump("r1", 9, 2))]
}

test "loading names the lowest id that's in conflict, and not the earliest" {
  expect claims([], [pump("r9", 0), pump("r9", 1), pump("r10", 2), pump("r10", 3)]) fails Conflict {
    id: "r10",
  }
}

test "the records are listed by id, as bytes" {
  var history = claims([], [pump("r9", 0), pump("é", 1), pump("R", 2)])
  _ = history.apply([:withdrawal("r10", 0), :withdrawal("", 4)])
  expect history.records().map(record => copy record.id()) == ["", "R", "r10", "r9", "é"]
}

test "records that are restored with another table are regrouped without a word" {
  saved = claims([repeat_rule()], [pump("r1", 0), pump("r2", 25), pump("r3", 50), pump("r4", 200)])
  expect saved.episodes().map(episode => episode.id) == ["r1", "r4"]

  shorter = Rule { ..repeat_rule(), action: :continues(:extends(day * 20)) }
  var restored = History.new(Rules.new([shorter], day * 20))
  ids: List<Text> = ["r1", "r2", "r3", "r4"]
  report = restored.apply(saved.records())
  expect BatchReport { ..report, created: report.created.sorted() }
    == BatchReport { added: ids.map(id => starts(id)), created: ids }
}

data Saved { records: List<Record> }

Saved is Json

test "a history is restored from its records, by way of JSON" {
  var history = chain(), restored = claims([repeat_rule()], [])
  _ = history.apply([:withdrawal("r2", 1), :event(pump("r3", 20, 2))])
  _ = history.apply([:event(pump("r0", -50))])
  expect history.erase(Moment.epoch()) == ["r0"]
  text = json.encode(Saved { records: history.records() })
  expect text.contains(`["r0",9223372036854775807]`)
  _ = restored.apply(json.decode<Saved>(text).records)
  expect restored.records() == history.records() and restored.episodes() == history.episodes()
}

data SavedEvents { events: List<Event> }

SavedEvents is Json, Bytes

// These were written by the package as it was before events had revisions.
test "an event that was saved without a revision has revision 0" {
  text = `{"events":[{"id":"r1","at":"1970-01-01T00:00:00.000Z","kind":"repair","attributes":{"part":"pump"},"sequence":0}]}`
  expect json.decode<SavedEvents>(text).events == [pump("r1", 0)]

  hex = "815cf1a2056b3a503bad42d85d2bd36244706172744470756d704672657061697200427231006244706172744470756d70467265706169720042723100"
  expect bytes.try_decode<SavedEvents>(try codec.from_hex(hex))?.events
    == [pump("r1", 0), pump("r1", 0)]
}

test "records that were saved inside a caller's own type still read, and so does the list alone" {
  list = `[{"event":{"id":"r1","at":"1970-01-01T00:00:00.000Z","kind":"repair","attributes":{"part":"pump"},"sequence":0,"revision":0}},{"withdrawal":["r2",1]}]`
  records: List<Record> = [:event(pump("r1", 0)), :withdrawal("r2", 1)]
  expect json.decode<Saved>("\{\"records\":{list}}").records == records
  expect json.decode<List<Record>>(list) == records and json.encode(records) == list
}

test "a revision that's negative, or that a float has rounded past the largest, doesn't read" {
  text = each(`[{"withdrawal":["r2",9223372036854776000]}]`, `[{"withdrawal":["r2",-1]}]`)
  expect json.try_decode<List<Record>>(text) is none
}

test "an event reads without its attributes, sequence and revision" {
  text = `[{"event":{"id":"r1","at":"1970-01-01T00:00:00.000Z","kind":"repair"}}]`
  bare = Event {
    id: "r1",
    at: on_day(0),
    kind: "repair",
    attributes: Map(),
    sequence: 0,
    revision: 0,
  }

  expect json.decode<List<Record>>(text) == [:event(bare)]
}
