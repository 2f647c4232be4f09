// Laws that take several calls to state. This file is only here for its proofs.
import ./core/timeline { Entry, Timeline }
import ./episodes { Change, Event, History, Rules }

// Adding an event late gives the same grouping as starting again with the whole history.
pub fn late_equals_punctual(rules: Rules, events: List<Event>, late: Event) -> Bool {
  proved require every event in events { event.id != late.id }
  proved require every j in 0..events.size {
    every i in 0..j { events[i].id != events[j].id }
  }

  claim succeeds and result

  var history = History.of(rules, events)
  _ = history.add(late)
  whole = History.of(rules, events + [late])

  proof arrival_is_ignored(history, whole)
  history.episodes() == whole.episodes() and history.placements() == whole.placements()
}

// A caller that follows the reports has every event where the history has it, and only ever undoes
// a placement that it had booked.
pub fn reports_keep_placements_right(given: History, event: Event, id: Text) -> Bool {
  claim if succeeds { result }

  var history = given
  added = history.add(event)
  (booked, now) = (given.placement(id), history.placement(id))
  report = added else return booked == now

  prove if booked is some(placement) { placement.event == id }
  prove if now is some(placement) { placement.event == id }
  prove history.has_id(id) == (given.has_id(id) or id == event.id)
  prove if booked is some(before) and now is some(after) and before != after {
    report.regrouped.has(Change { before, after })
  }

  if report.regrouped.first_where(change => change.before.event == id) is some(change) {
    booked == change.before and now == change.after
  } else if report.placement.event == id {
    booked is none and now == report.placement
  } else {
    booked == now
  }
}

// One that bills for each created episode, and refunds each dissolved one, has been paid once for
// every episode that there is. It hears of an episode just when that has changed.
pub fn reports_keep_bills_right(given: History, event: Event, id: Text) -> Bool {
  claim if succeeds { result }

  var history = given
  added = history.add(event)
  (was, now) = (given.episode(id), history.episode(id))
  report = added else return was == now

  bills = report.created.count(each => each == id)
  refunds = report.dissolved.count(each => each == id)
  Int(was is not none) + bills - refunds == Int(now is not none)
    and (bills > 0 or refunds > 0 or report.altered.has(id)) == (was != now)
}

// Two histories with the same rules and events have the same timeline, whatever calls made them.
// All of a history's answers are read from that.
pub proof fn arrival_is_ignored(a: History, b: History) {
  require identical(a.timeline.rules, b.timeline.rules)
  require every event: Event { a.holds(event) == b.holds(event) }
  claim identical(a.timeline, b.timeline)

  timeline.events_decide_all(a.timeline, b.timeline)
}
