import ./rules { Rule }

// Places one event a minute, each given as a kind and a part, and returns the position of the first
// event of each one's episode.
fn firsts(take list: List<Rule>, events: [(Str, Str)]) -> List<Size> {
  var timeline = Timeline.new(Rules.new(list, 1h))
  for n, (kind, part) in events {
    timeline.push(Event.new("e{n}", Moment.epoch() + 1m * n, kind, [("part", part)]))
  }

  timeline.entries.map(entry => entry.standing.first)
}

fn same_part() -> Rule {
  Rule {
    name: "same part",
    action: :continues(:keeps),
    when: [:same(:new("part"), :first("part"))],
  }
}

fn any_call() -> Rule {
  Rule { name: "call", action: :continues(:keeps), when: [:one_of(:new_kind, ["call"])] }
}

test "with no rules, every event starts an episode" {
  expect firsts([], [("fix", "pump"), ("fix", "pump")]) == [0, 1]
}

test "several episodes are open together" {
  events = [("fix", "pump"), ("fix", "door"), ("fix", "pump"), ("fix", "door")]
  expect firsts([same_part()], events) == [0, 1, 0, 1]
}

test "an earlier rule wins over a more recent episode" {
  events = [("fix", "pump"), ("fix", "door"), ("call", "pump")]
  expect firsts([same_part(), any_call()], events) == [0, 1, 0]
  expect firsts([any_call(), same_part()], events) == [0, 1, 1]
}

test "recency goes by an episode's latest event, and not its first" {
  events = [("fix", "pump"), ("fix", "door"), ("fix", "pump"), ("call", "")]
  expect firsts([same_part(), any_call()], events) == [0, 1, 0, 0]
}

test "a full episode is passed over for an older one" {
  events = [("fix", "pump"), ("fix", "door"), ("call", ""), ("call", ""), ("call", "")]
  expect firsts([Rule { ..any_call(), max_events: 2 }], events) == [0, 1, 1, 0, 4]
}

test "a replaced episode takes no more events" {
  swap = Rule { name: "swap", action: :replaces(none, 1h), when: [:one_of(:new_kind, ["swap"])] }
  events = [("fix", "pump"), ("swap", "motor"), ("fix", "pump"), ("fix", "motor")]
  expect firsts([swap, same_part()], events) == [0, 1, 2, 1]
}

test "a rule that starts an episode leaves the one that it looked at open" {
  apart = Rule { name: "apart", action: :starts(1h), when: [:different(:new_kind, :latest_kind)] }
  events = [("fix", "pump"), ("call", "pump"), ("fix", "door")]
  expect firsts([apart, same_part()], events) == [0, 1, 2]
  expect firsts([same_part(), apart], [("fix", "pump"), ("call", "door"), ("fix", "pump")])
    == [0, 1, 0]
}

test "an episode is compared with new events only while some rule could reach it" {
  rule = Rule { ..same_part(), action: :reopens(closed_within: 3m, open_for: 1m) }
  var timeline = Timeline.new(Rules.new([rule], 2m))
  for n in 0..100 {
    timeline.push(Event.new("e{n}", Moment.epoch() + 1m * n, "fix"))
  }

  expect timeline.heads == [94, 95, 96, 97, 98, 99]
}
