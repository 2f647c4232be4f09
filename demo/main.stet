// A program that uses the package. It groups the taps of travel cards into journeys, and one bus
// uploads its taps late.
import episodes { Event, History, Rule, Rules }
import time

fn journey_rules() -> Rules {
  Rules.new(
    [
      // The airport train has its own fare, which takes the place of the journey that led to it.
      Rule {
        name: "airport",
        action: :replaces(closed_within: none, open_for: 2h),
        when: [:one_of(:new("line"), ["Airport"])],
      },
      // Each change of line allows another 45 minutes, for up to three rides in two hours.
      Rule {
        name: "transfer",
        action: :continues(:extends(45m)),
        when: [:different(:new("line"), :latest("line")), :within(2h, :first)],
        max_events: 3,
      },
      // A rider who waited for a replacement bus gets the journey back, once.
      Rule {
        name: "disruption",
        action: :reopens(closed_within: 1h, open_for: 45m),
        when: [:one_of(:new_kind, ["shuttle"])],
        max_uses: 1,
      },
    ],
    default_window: 45m,
  )
}

fn tap(id: Str, clock: Str, kind: Str, line: Str) -> Event {
  at = time.parse("2027-01-08T{clock}:00Z") else panic("the demo's times are valid")
  Event.new(id, at, kind, [("line", line)])
}

fn main() {
  rules = journey_rules()
  arrivals = [
    ("Ann", tap("a1", "08:00", "bus", "7")),
    ("Bo", tap("b1", "08:05", "bus", "7")),
    ("Ann", tap("a3", "09:10", "rail", "Red")),
    ("Bo", tap("b2", "09:20", "shuttle", "S")),
    ("Bo", tap("b3", "09:50", "rail", "Airport")),
    ("Ann", tap("a2", "08:30", "bus", "12")),
    ("Ann", tap("a4", "09:30", "bus", "3")),
  ]

  // Each subject has a history of its own.
  var cards = Map<Text, History>()
  for (card, event) in arrivals {
    edit history = cards.get_or_insert_by(card, () => History.new(rules))
    report = history.add(event) else continue  // It's none for a tap that was sent twice.
    Console.print("{card}: {report.placement}")
    for change in report.regrouped { Console.print("  so now {change.after}") }
    for id in report.dissolved { Console.print("  and journey {id} is gone") }
  }

  Console.print("")
  for card, history in cards {
    for journey in history.episodes() {
      note = if journey.ending is :replaced(by) { " (replaced by {by})" } else { "" }
      Console.print("{card}'s journey {journey.id}: {journey.events.join(", ")}{note}")
    }
  }

  if cards["Ann"].explain("a4") is some(explanation) { Console.print("\n{explanation}") }
}
