import episodes { BatchReport, Change, Conflict, Event, Placement, Record }
import ./repairs { chain, claims, continues, on_day, pump, repeat_rule, starts, swap_on, swap_rule }

test "a corrected date can bridge two episodes" {
  var history = claims([repeat_rule()], [pump("r1", 0), pump("r3", 50), pump("r2", 52)])
  expect history.apply([:event(pump("r2", 25, 1))]) == BatchReport {
    corrected: ["r2"],
    regrouped: [
      Change { before: continues("r2", "r3"), after: continues("r2", "r1") },
      Change { before: starts("r3"), after: continues("r3", "r1") },
    ],
    altered: ["r1"],
    dissolved: ["r3"],
  }
}

test "a withdrawal splits an episode, and only a batch restores the event" {
  var history = chain()
  expect history.apply([:withdrawal("r2", 1)]) == BatchReport {
    withdrawn: [continues("r2", "r1")],
    regrouped: [Change { before: continues("r3", "r1"), after: starts("r3") }],
    created: ["r3"],
    altered: ["r1"],
  }

  expect history.add(pump("r2", 25)) is none
  expect history.add(pump("r2", 25, 2)) fails Conflict { id: "r2" }
  expect history.size() == 2 and history.placement("r2") is none and history.explain("r2") is none

  expect history.apply([:event(pump("r2", 25, 2))]) == BatchReport {
    added: [continues("r2", "r1")],
    regrouped: [Change { before: starts("r3"), after: continues("r3", "r1") }],
    altered: ["r1"],
    dissolved: ["r3"],
  }
}

test "a report never shows a state in between" {
  var history = chain()
  expect history.apply([:withdrawal("r2", 1), :event(pump("r4", 24))]) == BatchReport {
    added: [continues("r4", "r1")],
    withdrawn: [continues("r2", "r1")],
    altered: ["r1"],
  }
}

test "withdrawing an episode's first event dissolves it" {
  var history = chain()
  expect history.apply([:withdrawal("r1", 1)]) == BatchReport {
    withdrawn: [starts("r1")],
    regrouped: [
      Change { before: continues("r2", "r1"), after: starts("r2") },
      Change { before: continues("r3", "r1"), after: continues("r3", "r2") },
    ],
    created: ["r2"],
    dissolved: ["r1"],
  }
}

test "withdrawing a replacement gives the old episode back" {
  events: List<Event> = [pump("r1", 0), swap_on("s1", 5), pump("r2", 10)]
  var history = claims([swap_rule(), repeat_rule()], events)
  report = history.apply([:withdrawal("s1", 1)])
  expect BatchReport { ..report, dissolved: report.dissolved.sorted() } == BatchReport {
    withdrawn: [Placement { event: "s1", episode: "s1", outcome: :replaced("r1"), rule: "swap" }],
    regrouped: [Change { before: starts("r2"), after: continues("r2", "r1") }],
    altered: ["r1"],
    dissolved: ["r2", "s1"],
  }

  episode = try history.episode("r1")
  expect episode.ending == :lapses and episode.open_until == on_day(40)
}

test "a withdrawal that comes before its event is remembered, and saved" {
  var history = claims([repeat_rule()], []), restored = claims([repeat_rule()], [])
  expect history.apply([:withdrawal("r2", 1)]) == BatchReport {}
  expect history.apply(chain().records().reversed())
    == BatchReport { added: [starts("r1"), starts("r3")], created: ["r1", "r3"] }
  expect history.records() == [:event(pump("r1", 0)), :withdrawal("r2", 1), :event(pump("r3", 50))]

  _ = restored.apply(history.records())
  expect restored.apply([:event(pump("r2", 25))]) == BatchReport {}
  expect restored.add(pump("r2", 25)) is none
  expect restored.records() == history.records()
}

test "a refused batch names its lowest conflict, and changes nothing" {
  var history = chain()
  var batch: List<Record> = [
    :event(pump("r9", 60)),
    :event(pump("r3", 51)),
    :event(pump("r2", 26, 1)),
    :withdrawal("r2", 1),
  ]

  expect history.apply(batch) fails Conflict { id: "r2" }
  expect history.records() == chain().records() and history.episodes() == chain().episodes()

  batch.push(:event(pump("r2", 26, 2)))
  expect history.apply(batch) fails Conflict { id: "r3" }

  batch.retain(record => record.id() != "r3")
  expect history.apply(batch)
    == BatchReport { added: [continues("r9", "r1")], corrected: ["r2"], altered: ["r1"] }
}

test "a correction needn't alter an episode, and a new revision alone isn't reported" {
  var history = chain(), priced = pump("r2", 25, 1)
  priced.attributes["cost"] = "120"
  expect history.apply([:event(priced)]) == BatchReport { corrected: ["r2"] }

  priced.revision = 3
  expect history.apply([:event(priced)]) == BatchReport {}
  expect history.record("r2")?.revision() == 3
  expect history.apply([:withdrawal("r2", 2)]) == BatchReport {}
  expect history.record("r2") == :event(priced) and history.episodes() == chain().episodes()
}

test "another time, sequence, kind or set of attributes is a correction" {
  same = pump("r4", 200, 1)
  changed = each(
    Event { ..same, at: same.at + 1us },
    Event { ..same, sequence: -1 },
    Event { ..same, kind: "check" },
    Event { ..same, attributes: Map() },
  )

  var history = claims([], [pump("r4", 200)])
  expect history.apply([:event(changed)]).corrected == ["r4"]
}

test "the same attributes in another order aren't a correction" {
  one = Event.new("a", Moment.epoch(), "bus", [("line", "7"), ("zone", "1")])
  other = Event.new("a", Moment.epoch(), "bus", [("zone", "1"), ("line", "7")])
  var history = claims([], [one])
  expect history.apply([:event(Event { ..other, revision: 1 })]) == BatchReport {}
}
