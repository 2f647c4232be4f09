// A repair shop's rule, which the tests of explanations share.
import episodes { Event, History, Rule, Rules }

pub const day = 24h

pub fn repair(id: Str, on_day: Int, part: Str, kind: Str = "repair") -> Event {
  Event.new(id, Moment.epoch() + day * on_day, kind, [("part", part)])
}

pub fn repeat_rule() -> Rule {
  Rule {
    name: "repeat",
    action: :continues(:extends(day * 30)),
    when: [:same(:new("part"), :first("part"))],
  }
}

pub fn claims(take list: List<Rule>, take events: List<Event>) -> History {
  History.of(Rules.new(list, default_window: day * 30), events)
}
