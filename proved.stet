// Laws that take several calls to state. This file is only here for its proofs.
import json
import ./core/erasing { is_over }
import ./core/grouping { placement_at }
import ./core/records { is_stale, stands }
import ./core/timeline { Entry, Timeline }
import ./episodes { BatchReport, Change, Episode, Event, History, Placement, Record, Report, Rules }

// Adding an event late gives the same grouping as starting again with the whole history.
pub fn late_equals_punctual(rules: Rules, events: List<Event>, late: Event) -> Bool {
  proved require every event in events { event.id != late.id }
  proved require every j in 0..events.size {
    every i in 0..j { events[i].id != events[j].id }
  }

  claim succeeds and result

  var history = History.of(rules, events)
  prove every event in events { not is_stale(event, events) }

  _ = history.add(late)
  whole = History.of(rules, events + [late])
  prove every event in events + [late] { whole.holds(event) }

  proof arrival_is_ignored(history, whole)
  history.episodes() == whole.episodes() and history.placements() == whole.placements()
}

// Tables that differ only in the order of each rule's conditions give the same placements.
pub proof fn conditions_may_be_reordered(a: History, b: History) {
  require timeline.are_reordered(a.timeline.rules, b.timeline.rules)
  require every event: Event { a.holds(event) == b.holds(event) }
  claim every position: Int {
    placement_at(a.timeline, position) == placement_at(b.timeline, position)
  }

  spec a_events = a.timeline.entries.map(entry => entry.event)
  spec b_events = b.timeline.entries.map(entry => entry.event)
  same_members_sorted(a_events, b_events, (x, y) => x.is_before(y))
  timeline.order_of_conditions_is_ignored(a.timeline, b.timeline, a.size())
}

// A caller that follows the reports has every event where the history has it, and only ever undoes
// a placement that it had booked.
pub fn reports_keep_placements_right(given: History, event: Event, id: Text) -> Bool {
  claim if succeeds { result }

  var history = given
  added = history.add(event)
  (booked, now) = (given.placement(id), history.placement(id))
  report = added else return booked == now

  prove history.has_id(id) == (given.has_id(id) or id == event.id)
  prove if booked is some(before) and now is some(after) and before != after {
    report.regrouped.has(Change { before, after })
  }

  if report.regrouped.first_where(change => change.before.event == id) is some(change) {
    booked == change.before and now == change.after
  } else if report.placement.event == id {
    booked is none and now == report.placement
  } else {
    booked == now
  }
}

// One that bills for each created episode, and refunds each dissolved one, has been paid once for
// every episode that there is. It hears of an episode just when that has changed.
pub fn reports_keep_bills_right(given: History, event: Event, id: Text) -> Bool {
  claim if succeeds { result }

  var history = given
  added = history.add(event)
  (was, now) = (given.episode(id), history.episode(id))
  report = added else return was == now

  bills = report.created.count(each => each == id)
  refunds = report.dissolved.count(each => each == id)
  Int(was is not none) + bills - refunds == Int(now is not none)
    and (bills > 0 or refunds > 0 or report.altered.has(id)) == (was != now)
}

// Two batches leave the same records standing as one that has all of theirs, in any order and with
// any repeats.
pub fn batching_is_ignored(
  given: History,
  first: List<Record>,
  second: List<Record>,
  mixed: List<Record>,
  id: Text,
) -> Bool {
  proved require every a in first {
    any b in mixed { identical(a, b) }
  }

  proved require every a in second {
    any b in mixed { identical(a, b) }
  }

  proved require every b in mixed {
    (any a in first { identical(a, b) }) or any a in second { identical(a, b) }
  }

  claim if succeeds { result }

  var split = given, whole = given
  _ = split.apply(first)
  spec halfway = split.record_named(id)
  _ = split.apply(second)
  _ = whole.apply(mixed)

  prove stands(id, halfway, given.record_named(id), first)
  prove stands(id, split.record_named(id), halfway, second)
  prove stands(id, whole.record_named(id), given.record_named(id), mixed)
  split.record(id) == whole.record(id)
}

// After any batch, a history is grouped as if only its standing events had ever been sent.
pub fn only_standing_events_count(given: History, batch: List<Record>) -> ProofOnly<Bool> {
  claim if succeeds { result }

  var history = given
  _ = history.apply(batch)
  var standing = List<Event>()
  saved = history.records()
  for done, record in saved {
    invariant every event in standing { identical(history.record_named(event.id), :event(event)) }
    invariant every i in 0..done {
      if saved[i] is :event(kept) {
        any event in standing { identical(event, kept) }
      }
    }

    if record is :event(event) { standing.push(event) }
  }

  plain = History.of(given.timeline.rules, copy standing)
  prove every entry in history.timeline.entries {
    any event in standing { identical(event, entry.event) }
  } by {
    prove identical(history.record_named(entry.event.id), :event(entry.event))
  }

  prove every event in standing { plain.holds(event) }
  proof arrival_is_ignored(history, plain)
  proof_only(identical(history.timeline, plain.timeline))
}

// A history's records are never refused by an empty one, and give it the same records and timeline.
pub fn records_restore_a_history(history: History) -> ProofOnly<Bool> {
  claim succeeds and result

  var restored = History.new(history.timeline.rules)
  saved = history.records()
  _ = restored.apply(copy saved)

  prove every id: Text {
    identical(restored.record_named(id), history.record_named(id))
  }

  proof holds_what_stands(history)
  proof arrival_is_ignored(history, restored)
  proof_only(
    identical(restored.timeline, history.timeline) and every id: Text {
      identical(restored.record_named(id), history.record_named(id))
    }
  )
}

// Each episode that's over is either erased or listed as held back, never both, and nothing else is
// either. So if the list is empty, erasing leaves no episode that's over.
pub fn over_is_erased_or_held_back(given: History, cutoff: Moment, id: Text) -> ProofOnly<Bool> {
  claim result

  var history = given
  listed = history.held_back(cutoff)
  erased = history.erase(cutoff)

  spec is_episode = any first, entry in given.timeline.entries {
    entry.event.id == id and entry.standing.first == first
  }

  prove (given.episode(id) is not none) == is_episode
  prove erased.has(id) == (is_episode and not history.has_id(id))

  // The episodes that weren't erased are listed just if they're over.
  prove listed.has(id)
    == (is_episode and history.has_id(id) and is_over(given.timeline, id, cutoff))
  proof_only(
    Int(erased.has(id)) + Int(listed.has(id))
      == Int(given.episode(id) is not none and is_over(given.timeline, id, cutoff))
  )
}

// An erased event stays gone whatever is sent next, singly or in a batch.
pub fn nothing_restores_the_erased(
  given: History,
  cutoff: Moment,
  id: Text,
  event: Event,
  batch: List<Record>,
) -> Bool {
  proved require given.has_id(id)
  claim result

  var history = given
  _ = history.erase(cutoff)
  if history.event(id) is not none { return true }

  left = history.record(id)
  _ = history.add(event) catch _ {}
  _ = history.apply(batch) catch _ {}
  history.event(id) is none and history.record(id) == left
}

// It's ignored if it's sent again at any revision but the largest, so it never holds up a batch.
pub fn the_erased_are_ignored(
  given: History,
  cutoff: Moment,
  event: Event,
  batch: List<Record>,
) -> Bool {
  proved require given.has_id(event.id) and event.revision < Int.max_value()
  proved require every record in batch {
    record.id() != event.id or record.revision() < Int.max_value()
  }

  claim succeeds and result

  var history = given
  _ = history.erase(cutoff)
  if history.event(event.id) is not none { return true }

  if history.add(event) is not none { return false }
  _ = history.apply(batch) catch conflict { return conflict.id != event.id }
  true
}

// Whatever a caller saves or bills from reads back from its JSON as it was.
pub fn json_reads_back(
  records: List<Record>,
  placements: List<Placement>,
  listed: List<Episode>,
  report: Report,
  batch_report: BatchReport,
  event: Event,
  change: Change,
) -> Bool {
  claim result

  json.try_decode<List<Record>>(json.encode(records)) == records
    and json.try_decode<List<Placement>>(json.encode(placements)) == placements
    and json.try_decode<List<Episode>>(json.encode(listed)) == listed
    and json.try_decode<Report>(json.encode(report)) == report
    and json.try_decode<BatchReport>(json.encode(batch_report)) == batch_report
    and json.try_decode<Event>(json.encode(event)) == event
    and json.try_decode<Change>(json.encode(change)) == change
}

// The events that a history groups, counts and explains are just those that stand.
pub proof fn holds_what_stands(history: History) {
  claim every event: Event {
    history.holds(event) == identical(history.record_named(event.id), :event(event))
  }
}

// Two histories with the same rules and events have the same timeline, whatever calls made them.
// All of a history's answers are read from that.
pub proof fn arrival_is_ignored(a: History, b: History) {
  require identical(a.timeline.rules, b.timeline.rules)
  require every event: Event { a.holds(event) == b.holds(event) }
  claim identical(a.timeline, b.timeline)

  timeline.events_decide_all(a.timeline, b.timeline)
}
