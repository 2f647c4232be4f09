// Events, and the one order that they're processed in.

import json { Json }

pub type Revision = Int where it >= 0

// Something that happened to a subject. No two events of a subject share an id.
pub data Event is Json {
  id: Text,
  at: Moment,
  kind: Text,
  attributes: Map<Text, Text> = Map(),
  // Orders events that have the same time, lowest first. Their ids settle any tie that's left.
  sequence: Int = 0,
  // A correction has a higher one than the event that it corrects. Grouping never looks at it.
  revision: Revision = 0,
}

pub fn Event.new(id: Str, at: Moment, kind: Str, attributes: [(Str, Str)] = []) -> Event {
  var event = Event { id, at, kind }
  for (name, value) in attributes { event.attributes[name] = value }
  event
}

// Whether two revisions of an event have the same time, sequence, kind and attributes.
pub fn Event.says_the_same_as(self, other: Event) -> Bool {
  @at == other.at
    and @sequence == other.sequence
    and @kind == other.kind
    and @attributes == other.attributes
}

// Arrival plays no part in the order, or a late event could group differently from a punctual one.
pub fn Event.is_before(self, other: Event) -> Bool {
  claim result == ((@at, @sequence, @id) < (other.at, other.sequence, other.id))

  @is_before_place(other.at, other.sequence, other.id)
}

// The same, given just the three things that fix the other event's place in the order.
internal fn Event.is_before_place(self, at: Moment, sequence: Int, id: Str) -> Bool {
  if @at != at { return @at < at }
  if @sequence != sequence { return @sequence < sequence }
  @id < id
}
