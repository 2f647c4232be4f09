// Times the package on long histories of one subject.
import episodes { Event, History, Record, Rule, Rules }

fn claim_rules(window: Duration) -> Rules {
  when: List<episodes.Condition> = [:same(:new("part"), :first("part"))]
  repeat = Rule { name: "repeat", action: :continues(:extends(window)), when, max_events: 5 }
  relapse = Rule { name: "relapse", action: :reopens(window, window), when, max_uses: 1 }
  Rules.new([repeat, relapse], window)
}

// One repair an hour, of each part in turn.
fn repairs(count: Size, parts: Size) -> List<Event> {
  List.filled_by(count, n => {
    Event.new("r{n}", Moment.epoch() + 1h * n, "repair", [("part", "p{n % parts}")])
  })
}

fn timed<E>(label: Str, work: fn() -> Int fails E) fails E {
  start = Clock.monotonic()
  answer = work()
  Console.print("{label}: {answer} in {(Clock.monotonic() - start).ms()} ms")
}

fn add_each(edit history: History, take events: List<Event>) -> Int {
  var regrouped = 0
  for event in take events {
    if history.add(event) is some(report) { regrouped += report.regrouped.size }
  }

  regrouped
}

fn main() {
  rules = claim_rules(24h)
  events = repairs(1_000_000, parts: 10)
  timed("episodes of a million events", () => History.of(rules, events).episodes().size)

  var history = History.new(rules)
  timed("regrouped by adding them in order", () => add_each(edit history, events))
  timed("checks in explaining them all", () => {
    events.sum(event => (history.explain(event.id) else panic("it was added")).checks.size)
  })

  timed("regrouped by one event before them all", () => {
    add_each(edit history, [Event { ..events[0], id: "early" }])
  })

  history = History.new(rules)
  timed("regrouped by adding them backward in tens", () => {
    add_each(
      edit history,
      events.chunks(10).map(chunk => chunk.reversed()).flat_map(chunk => chunk),
    )
  })

  history = History.new(rules)
  timed("added by one batch of them all, newest first", () => {
    history.apply(events.reversed().map(event => Record.event(event))).added.size
  })

  timed("corrected by 100,000 batches, each of the newest event", () => {
    var newest = events[events.size - 1], corrected = 0
    for revision in 1..=100_000 {
      newest.revision = revision
      newest.attributes["cost"] = "{revision}"
      corrected += history.apply([:event(newest)]).corrected.size
    }

    corrected
  })

  timed("episodes erased from the older half", () => history.erase(events[events.size / 2].at).size)

  timed("episodes of 100,000 events, with 1,000 parts open", () => {
    History.of(claim_rules(2000h), repairs(100_000, parts: 1000)).episodes().size
  })
}
