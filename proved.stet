// Laws that take several calls to state. This file is only here for its proofs.
import ./core/timeline { Entry, Timeline }
import ./episodes { Event, History, Rules }

// Adding an event late gives the same grouping as starting again with the whole history.
pub fn late_equals_punctual(rules: Rules, events: List<Event>, late: Event) -> Bool {
  proved require every event in events { event.id != late.id }
  proved require every j in 0..events.size {
    every i in 0..j { events[i].id != events[j].id }
  }

  claim succeeds and result

  var history = History.of(rules, events)
  _ = history.add(late)
  whole = History.of(rules, events + [late])

  proof arrival_is_ignored(history, whole)
  history.episodes() == whole.episodes() and history.placements() == whole.placements()
}

// Two histories with the same rules and events have the same timeline, whatever calls made them.
// All of a history's answers are read from that.
pub proof fn arrival_is_ignored(a: History, b: History) {
  require identical(a.timeline.rules, b.timeline.rules)
  require every event: Event { a.holds(event) == b.holds(event) }
  claim identical(a.timeline, b.timeline)

  timeline.events_decide_all(a.timeline, b.timeline)
}
