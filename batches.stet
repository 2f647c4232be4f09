// Applying many records to a history at once.
part of episodes

// Applies records that are given in any order, and reports how the history then differs from what
// it was. If it fails, nothing has changed.
pub fn History.apply(edit self, take batch: List<Record>) -> BatchReport fails Conflict {
  known = @records_for(batch)
  newer = settle(known, batch)
  corrected = @corrected_by(newer)
  start = @first_affected(newer)

  before = Tail(@timeline, start)
  @revise(start, newer)
  reports.compare_batch(before, Tail(@timeline, start), corrected)
}

// The records that now stand for a batch's ids.
fn History.records_for(self, batch: [Record]) -> Map<Text, Record> {
  var known = Map<Text, Record>()
  for given in batch {
    id = given.id()
    if not known.has(id) and @record(id) is some(record) { known[id] = record }
  }

  known
}

// The ids of the events that these records change in more than their revision.
fn History.corrected_by(self, newer: Map<Text, Record>) -> Set<Text> {
  var ids = Set<Text>()
  for id, record in newer {
    if record is :event(now) and @event(id) is some(was) and not was.says_the_same_as(now) {
      ids.add(id)
    }
  }

  ids
}

// The first position where these records take an event away or put one in. Only the events from
// there on are placed again, which is why a batch of recent ones is cheap.
fn History.first_affected(self, newer: Map<Text, Record>) -> Size {
  var start = @size()
  for id, record in newer {
    if @position_of(id) is some(position) { start = min(start, position) }
    if record is :event(event) { start = min(start, @timeline.position_for(event)) }
  }

  start
}

// Makes these records stand, and places the events from `start` on again.
fn History.revise(edit self, start: Size, take newer: Map<Text, Record>) {
  var later = List<Event>()
  for entry in take @timeline.rewind(start) {
    if not newer.has(entry.event.id) { later.push(take entry.event) }
  }

  @stamps.reserve(newer.size)
  for (id, record) in take newer.into_list() {
    match take record {
      :withdrawal(_, revision) => @stamps.put(id, :withdrawn(revision))
      :event(event) => {
        @stamps.put(id, :placed(event.at, event.sequence))
        later.push(event)
      }
    }
  }

  @timeline.push_all(later)
}
