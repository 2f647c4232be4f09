// A help desk's rules, which the example tests share.
import episodes { Event, Rule, Rules }

pub fn hour(n: Int) -> Moment { Moment.epoch() + 1h * n }

pub fn message(id: Str, at_hour: Int, kind: Str, topic: Str = "login") -> Event {
  Event.new(id, hour(at_hour), kind, [("topic", topic)])
}

pub fn ticket_rules() -> Rules {
  Rules.new(
    [
      on_topic("resolve", "fixed", :continues(:closes)),
      on_topic("escalate", "outage", :replaces(closed_within: none, open_for: 48h)),
      Rule { ..on_topic("follow up", "mail", :continues(:extends(10h))), max_events: 4 },
      Rule { ..on_topic("come back", "mail", :reopens(24h, open_for: 10h)), max_uses: 1 },
    ],
    default_window: 10h,
  )
}

fn on_topic(name: Str, kind: Str, action: episodes.Action) -> Rule {
  Rule { name, action, when: [:one_of(:new_kind, [kind]), :same(:new("topic"), :first("topic"))] }
}
