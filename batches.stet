// Applying many records to a history at once.
part of episodes

// Applies records that are given in any order, and reports how the history then differs from what
// it was. If it fails, nothing has changed.
pub fn History.apply(edit self, take batch: List<Record>) -> BatchReport fails Conflict {
  claim never panics
  claim fails == any record in old batch { (old self).disputes(record, old batch) }
  claim if fails { identical(self, old self) }
  claim if fails Conflict { id } {
    (any record in old batch { record.id() == id and (old self).disputes(record, old batch) })
      and every record in old batch {
        if (old self).disputes(record, old batch) { id <= record.id() }
      }
  }

  claim identical(@timeline.rules, old @timeline.rules)
  claim if succeeds {
    every id: Text {
      stands(id, @record_named(id), (old self).record_named(id), old batch)
    }
  }

  claim if succeeds { reports.has_revised(result, old @timeline, @timeline) }
  claim if succeeds {
    Changes.of_batch(result).are_between(old @timeline, @timeline)
  }

  known = @records_for(batch)
  newer = settle(known, batch)
  corrected = @corrected_by(newer)
  start = @first_affected(newer)

  before = Tail(@timeline, start)
  @revise(start, newer)
  after = Tail(@timeline, start)
  report = reports.compare_batch(before, after, corrected)

  prove @timeline.has_distinct_ids()

  // The corrections that were found beforehand are those that the two timelines show.
  prove every id: Text {
    corrected.has(id) == reports.is_corrected(old @timeline, @timeline, id)
  }

  proof reports.only_the_tails_are_revised(
    old @timeline,
    @timeline,
    start,
    before,
    after,
    corrected,
    report,
  )
  proof reports.only_the_tails_change(
    old @timeline,
    @timeline,
    start,
    before,
    after,
    Changes.of_batch(report),
  )
  report
}

// The records that now stand for a batch's ids.
fn History.records_for(self, batch: [Record]) -> Map<Text, Record> {
  claim every given in batch { identical(result.get(given.id()), @record_named(given.id())) }
  claim every id, record in result { identical(@record_named(id), record) }

  var known = Map<Text, Record>()
  for done, given in batch {
    invariant every i in 0..done {
      identical(known.get(batch[i].id()), @record_named(batch[i].id()))
    }

    invariant every key, record in known { identical(@record_named(key), record) }

    id = given.id()
    if not known.has(id) and @record(id) is some(record) { known[id] = record }
  }

  known
}

// The ids of the events that these records change in more than their revision.
fn History.corrected_by(self, newer: Map<Text, Record>) -> Set<Text> {
  claim every id: Text {
    result.has(id)
      == (newer.get(id) is some(:event(now))
        and reports.event_named(@timeline, id) is some(was)
        and not was.says_the_same_as(now))
  }

  var ids = Set<Text>()
  for id, record in newer {
    if record is :event(now) and @event(id) is some(was) and not was.says_the_same_as(now) {
      ids.add(id)
    }
  }

  ids
}

// The first position where these records take an event away or put one in. Only the events from
// there on are placed again, which is why a batch of recent ones is cheap.
fn History.first_affected(self, newer: Map<Text, Record>) -> Size {
  claim @is_unaffected_before(result, newer)

  var start = @size()
  for id, record in newer {
    if @position_of(id) is some(position) { start = min(start, position) }
    if record is :event(event) { start = min(start, @timeline.position_for(event)) }
  }

  start
}

// Makes these records stand, and places the events from `start` on again.
fn History.revise(edit self, start: Size, take newer: Map<Text, Record>) {
  proved require @is_unaffected_before(start, newer)
  proved require every id, record in newer { record.id() == id }
  claim identical(@timeline.rules, old @timeline.rules)
  claim start <= @size() and identical(@timeline.entries[..start], (old @timeline.entries)[..start])
  claim every id: Text {
    identical(@record_named(id), (old newer).get(id) else (old self).record_named(id))
  }

  @stamps.reserve(newer.size)
  for id, record in newer {
    invariant every key: Text {
      @stamps.get(key)
        == if newer.get(key) is some(new) and not _rest.has(key) {
          some(Stamp.of(new))
        } else {
          (old @stamps).get(key)
        }
    }

    @stamps[id] = Stamp.of(record)
  }

  later = standing_events(@timeline.rewind(start), newer)
  @timeline.push_all(later)
}

// The events that stand, out of these entries and the records that take the place of some of them.
fn standing_events(take entries: List<Entry>, take newer: Map<Text, Record>) -> List<Event> {
  proved require every j in 0..entries.size {
    every i in 0..j { entries[i].event.id != entries[j].event.id }
  }

  proved require every id, record in newer { record.id() == id }
  claim every j in 0..result.size {
    every i in 0..j { result[i].id != result[j].id }
  }

  claim every event in result {
    if (old newer).get(event.id) is some(record) {
      identical(record, :event(event))
    } else {
      any entry in old entries { identical(entry.event, event) }
    }
  }

  claim every entry in old entries {
    (old newer).has(entry.event.id) or any event in result { identical(entry.event, event) }
  }

  claim every _, record in old newer {
    if record is :event(new) {
      any event in result { identical(new, event) }
    }
  }

  var found = List<Event>()
  for done, entry in take entries {
    invariant every event in found {
      not newer.has(event.id) and any i in 0..done { identical((old entries)[i].event, event) }
    }

    invariant every i in 0..done {
      newer.has((old entries)[i].event.id)
        or any event in found { identical((old entries)[i].event, event) }
    }

    if not newer.has(entry.event.id) { found.push(take entry.event) }
  }

  spec kept = found
  pairs = newer.into_list()
  spec given = pairs
  for done, (_, record) in take pairs {
    invariant kept.size <= found.size and every i in 0..kept.size { identical(found[i], kept[i]) }
    invariant every n in kept.size..found.size {
      any i in 0..done { identical(given[i].1, :event(found[n])) }
    }

    invariant every i in 0..done {
      if given[i].1 is :event(new) {
        any event in found { identical(new, event) }
      }
    }

    if take record is :event(event) { found.push(event) }
  }

  found
}

pub spec fn History.disputes(self, record: Record, batch: [Record]) -> Bool {
  record.is_disputed(@record_named(record.id()), batch)
}

spec fn History.is_unaffected_before(self, start: Size, newer: Map<Text, Record>) -> Bool {
  start <= @size() and every id, record in newer {
    every i in 0..start {
      @timeline.entries[i].event.id != id
        and if record is :event(event) { @timeline.entries[i].event.is_before(event) } else { true }
    }
  }
}
