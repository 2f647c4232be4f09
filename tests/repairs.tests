// A repair shop's rules, events and placements, for any test whose cases are counted in days.
import episodes { Event, History, Placement, Revision, Rule, Rules }

pub const day = 24h

pub fn on_day(n: Int) -> Moment { Moment.epoch() + day * n }

pub fn repair(id: Str, day_number: Int, part: Str, kind: Str = "repair") -> Event {
  Event.new(id, on_day(day_number), kind, [("part", part)])
}

pub fn repeat_rule() -> Rule {
  Rule {
    name: "repeat",
    action: :continues(:extends(day * 30)),
    when: [:same(:new("part"), :first("part"))],
  }
}

pub fn swap_rule() -> Rule {
  Rule { name: "swap", action: :replaces(none, day * 30), when: [:one_of(:new_kind, ["swap"])] }
}

pub fn claims(take list: List<Rule>, take events: List<Event>) -> History {
  History.of(Rules.new(list, default_window: day * 30), events)
}

pub fn pump(id: Str, day_number: Int, revision: Revision = 0) -> Event {
  Event { ..repair(id, day_number, "pump"), revision }
}

pub fn swap_on(id: Str, day_number: Int) -> Event { repair(id, day_number, "motor", "swap") }

// Three repairs that form the one episode r1, but only by way of r2.
pub fn chain() -> History {
  claims([repeat_rule()], [pump("r1", 0), pump("r2", 25), pump("r3", 50)])
}

pub fn starts(id: Str) -> Placement {
  Placement { event: id, episode: id, outcome: :started, rule: none }
}

pub fn continues(id: Str, episode: Str) -> Placement {
  Placement { event: id, episode, outcome: :continued, rule: "repeat" }
}
