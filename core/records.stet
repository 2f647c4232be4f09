// What a feed says about an id, and which of the things that it has said stands.
import ./escaping { quoted }
import ./events { Event, Revision }

pub type Record = event(Event) | withdrawal(id: Text, revision: Revision)

pub fn Record.id(self) -> Str {
  from self

  match self {
    :event(event) => event.id
    :withdrawal(id, _) => id
  }
}

pub fn Record.revision(self) -> Revision {
  match self {
    :event(event) => event.revision
    :withdrawal(_, revision) => revision
  }
}

// Two records that differ share an id's highest revision. Keeping either would make the grouping
// depend on which of them arrived first. `History.add` also refuses a higher revision with this.
pub data Conflict { id: Text }

Conflict is Shown {
  fn text(self) -> Text { "two different events have the id {quoted(@id)}" }
}

// The records of a batch that come to stand, by id, given those that stood before it. Stale records
// and repeats are left out.
pub fn settle(known: Map<Text, Record>, take batch: List<Record>) -> Map<Text, Record>
    fails Conflict {
  var newer = Map<Text, Record>(), disputed = Set<Text>()
  newer.reserve(batch.size)
  for record in take batch {
    id: Text = record.id()
    if (newer.get(id) else known.get(id)) is some(best) and record.revision() <= best.revision() {
      if record.revision() == best.revision() and record != best { disputed.add(id) }
    } else {
      // Any clash so far was between records that are now stale.
      disputed.swap_remove(id)
      newer.put(id, record)
    }
  }

  if disputed.keys().min() is some(id) { fail Conflict { id } }
  newer
}

// Whether the event is neither stale nor a repeat of this record.
pub spec fn Record.is_challenged_by(self, event: Event) -> Bool {
  event.revision >= @revision() and self != :event(event)
}

pub spec fn is_stale(event: Event, all: [Event]) -> Bool {
  any other in all { other.id == event.id and other.revision > event.revision }
}
