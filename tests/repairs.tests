// A repair shop's rule, which the tests of explanations and batches share.
import episodes { Event, History, Revision, Rule, Rules }

pub const day = 24h

pub fn repair(id: Str, on_day: Int, part: Str, kind: Str = "repair") -> Event {
  Event.new(id, Moment.epoch() + day * on_day, kind, [("part", part)])
}

pub fn repeat_rule() -> Rule {
  Rule {
    name: "repeat",
    action: :continues(:extends(day * 30)),
    when: [:same(:new("part"), :first("part"))],
  }
}

pub fn claims(take list: List<Rule>, take events: List<Event>) -> History {
  History.of(Rules.new(list, default_window: day * 30), events)
}

pub fn pump(id: Str, on_day: Int, revision: Revision = 0) -> Event {
  Event { ..repair(id, on_day, "pump"), revision }
}

// Three repairs that form the one episode r1, but only by way of r2.
pub fn chain() -> History {
  claims([repeat_rule()], [pump("r1", 0), pump("r2", 25), pump("r3", 50)])
}
