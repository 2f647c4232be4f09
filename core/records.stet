// What a feed says about an id, and which of the things that it has said stands.
import json { Json }
import ./escaping { quoted }
import ./events { Event, Revision }

pub type Record = event(Event) | withdrawal(id: Text, revision: Revision)

pub Record is Json

pub fn Record.id(self) -> Str {
  from self

  match self {
    :event(event) => event.id
    :withdrawal(id, _) => id
  }
}

pub fn Record.revision(self) -> Revision {
  match self {
    :event(event) => event.revision
    :withdrawal(_, revision) => revision
  }
}

// Two records that differ share an id's highest revision. Keeping either would make the grouping
// depend on which of them arrived first. `History.add` also refuses a higher revision with this.
pub data Conflict { id: Text }

Conflict is Shown {
  fn text(self) -> Text { "two different events have the id {quoted(@id)}" }
}

// How a record compares with the one that stands for its id.
pub type Precedence = stale_or_repeat | clashing | newer

// `is_same` says whether the two records are equal. It's only asked if their revisions are.
pub fn precedence(
  revision: Revision,
  standing: Revision,
  is_same: pure fn() -> Bool,
) -> Precedence {
  if revision > standing { return :newer }
  if revision < standing or is_same() { :stale_or_repeat } else { :clashing }
}

// The records of a batch that come to stand, by id, given those that stood before it. Stale records
// and repeats are left out.
pub fn settle(known: Map<Text, Record>, take batch: List<Record>) -> Map<Text, Record>
    fails Conflict {
  claim fails == any record in old batch { record.is_disputed(known.get(record.id()), old batch) }
  claim if fails Conflict { id } {
    (any record in old batch {
      record.id() == id and record.is_disputed(known.get(id), old batch)
    })
      and every record in old batch {
        if record.is_disputed(known.get(record.id()), old batch) { id <= record.id() }
      }
  }

  claim if succeeds {
    every id, record in result { record.id() == id }
  }

  claim if succeeds {
    every id: Text {
      stands(id, result.get(id) else known.get(id), known.get(id), old batch)
    }
  }

  spec given = batch
  var newer = Map<Text, Record>(), disputed = Set<Text>()
  newer.reserve(batch.size)
  for done, record in take batch {
    invariant every key, best in newer {
      best.id() == key
        and (any i in 0..done { identical(best, given[i]) })
        and if known.get(key) is some(was) { was.revision() < best.revision() } else { true }
    }

    invariant every i in 0..done {
      (newer.get(given[i].id()) else known.get(given[i].id())) is some(best)
        and given[i].revision() <= best.revision()
    }

    invariant every key: Text {
      disputed.has(key) == any i in 0..done {
        given[i].id() == key and given[i].clashes_with(newer.get(key) else known.get(key))
      }
    }

    id: Text = record.id()
    outcome: Precedence = match newer.get(id) else known.get(id) {
      some(best) => precedence(record.revision(), best.revision(), () => record == best)
      none => :newer
    }

    match outcome {
      :stale_or_repeat => {}
      :clashing => { disputed.add(id) }
      :newer => {
        // Any clash so far was between records that are now stale.
        disputed.swap_remove(id)
        newer.put(id, record)
      }
    }
  }

  prove every record in given {
    if record.is_disputed(known.get(record.id()), given) { disputed.has(record.id()) }
  }

  prove every record in given {
    if record.clashes_with(newer.get(record.id()) else known.get(record.id())) {
      record.is_disputed(known.get(record.id()), given)
    }
  }

  if disputed.keys().min() is some(id) { fail Conflict { id } }
  newer
}

// The claims on records are written in these terms. In each, `known` is the id's record before a
// batch.

// Whether `now` is one of the id's records, and each of the others is stale or a repeat of it.
pub spec fn stands(id: Text, now: Record?, known: Record?, batch: [Record]) -> Bool {
  (identical(now, known) or any record in batch { record.id() == id and identical(now, record) })
    and (if known is some(record) { record.yields_to(now) } else { true })
    and every record in batch {
      if record.id() == id { record.yields_to(now) }
    }
}

pub spec fn Record.yields_to(self, other: Record?) -> Bool {
  other is some(record) and (@revision() < record.revision() or self == record)
}

pub spec fn Record.clashes_with(self, other: Record?) -> Bool {
  other is some(record) and @revision() == record.revision() and self != record
}

// Whether it has its id's highest revision, and shares that with a different record.
pub spec fn Record.is_disputed(self, known: Record?, batch: [Record]) -> Bool {
  (if known is some(other) { other.revision() <= @revision() } else { true })
    and (every other in batch {
      if other.id() == @id() { other.revision() <= @revision() }
    })
    and (@clashes_with(known)
      or any other in batch { other.id() == @id() and @clashes_with(other) })
}

// Whether the event is neither stale nor a repeat of this record.
pub spec fn Record.is_challenged_by(self, event: Event) -> Bool {
  event.revision >= @revision() and self != :event(event)
}

pub spec fn is_stale(event: Event, all: [Event]) -> Bool {
  any other in all { other.id == event.id and other.revision > event.revision }
}
