// The tests that a rule makes of a new event, and of an episode's first and latest events.
import ./events { Event }

// The kind of one of the three events, or its attribute of the given name.
pub type Field = new_kind | first_kind | latest_kind | new(Text) | first(Text) | latest(Text)

// The event of an episode that a time is measured from.
pub type Anchor = first | latest

// A condition on an attribute that's missing never holds. Otherwise two repairs that name no part
// would count as repairs of the same part.
pub type Condition =
  | one_of(Field, List<Text>)
  | none_of(Field, List<Text>)
  | same(Field, Field)
  | different(Field, Field)
  | within(Duration, Anchor)  // The new event is at most this long after the anchor.
  | beyond(Duration, Anchor)  // It's more than this long after.

// The events that a condition looks at.
pub data Compared { new: read Event, first: read Event, latest: read Event }

// For a condition that doesn't need an episode. That reads only `new`, so the event can stand in
// for the other two.
pub fn Compared.alone(event: Event) -> Compared {
  Compared { new: event, first: event, latest: event }
}

pub fn Compared.value(self, field: Field) -> Str? {
  from self

  match field {
    :new_kind => @new.kind
    :first_kind => @first.kind
    :latest_kind => @latest.kind
    :new(name) => try @new.attributes.get(name)
    :first(name) => try @first.attributes.get(name)
    :latest(name) => try @latest.attributes.get(name)
  }
}

pub fn Compared.time_since(self, anchor: Anchor) -> Duration {
  match anchor {
    :first => @new.at - @first.at
    :latest => @new.at - @latest.at
  }
}

// The values in the condition's list, if it has one. A condition is tried on every episode in play,
// and with this set a long list costs no more than a short one.
internal fn Condition.value_set(self) -> Set<Text> {
  claim @has_values(result)

  if self is :one_of(_, values) | :none_of(_, values) { Set.of(values) } else { Set() }
}

// `is_listed` looks a value up in the condition's `value_set`. It's a closure for speed, so that a
// condition with no list doesn't pay to find its set.
internal fn Condition.is_met(self, compared: Compared, is_listed: pure fn(Str) -> Bool) -> Bool {
  match self {
    :one_of(field, _) => compared.value(field) is some(value) and is_listed(value)
    :none_of(field, _) => compared.value(field) is some(value) and not is_listed(value)
    :same(a, b) =>
      compared.value(a) is some(left) and compared.value(b) is some(right) and left == right
    :different(a, b) =>
      compared.value(a) is some(left) and compared.value(b) is some(right) and left != right
    :within(limit, anchor) => compared.time_since(anchor) <= limit
    :beyond(limit, anchor) => compared.time_since(anchor) > limit
  }
}

// Whether the condition looks at an episode, and not just at the new event.
pub fn Condition.needs_episode(self) -> Bool {
  claim result == @names_episode()

  // So a condition that's tried without an episode would give the same answer with any.
  claim result or every new: Event {
    every first: Event {
      every latest: Event { @holds_of(new, first, latest) == @holds_of(new, new, new) }
    }
  }

  match self {
    :one_of(field, _) | :none_of(field, _) => field.needs_episode()
    :same(a, b) | :different(a, b) => a.needs_episode() or b.needs_episode()
    :within(_, _) | :beyond(_, _) => true
  }
}

// Whether it looks at times, and not at kinds or attributes.
pub fn Condition.is_about_time(self) -> Bool { self is :within(_, _) | :beyond(_, _) }

fn Field.needs_episode(self) -> Bool {
  match self {
    :new_kind | :new(_) => false
    :first_kind | :latest_kind | :first(_) | :latest(_) => true
  }
}

// What the conditions mean, in the README's words. These call none of the code above, so that a
// slip there can't change the claims too.

pub spec fn Condition.holds_of(self, new: Event, first: Event, latest: Event) -> Bool {
  match self {
    :one_of(field, values) => field.value_in(new, first, latest) is some(v) and values.has(v)
    :none_of(field, values) => field.value_in(new, first, latest) is some(v) and not values.has(v)
    :same(a, b) | :different(a, b) => {
      left = a.value_in(new, first, latest) else return false
      right = b.value_in(new, first, latest) else return false
      (left == right) == (self is :same(_, _))
    }
    :within(limit, :first) => new.at - first.at <= limit
    :within(limit, :latest) => new.at - latest.at <= limit
    :beyond(limit, :first) => new.at - first.at > limit
    :beyond(limit, :latest) => new.at - latest.at > limit
  }
}

pub spec fn Field.value_in(self, new: Event, first: Event, latest: Event) -> Text? {
  event = if @is_of_new() { new } else if self is :first_kind | :first(_) { first } else { latest }
  if self is :new(name) | :first(name) | :latest(name) {
    event.attributes.get(name)
  } else {
    event.kind
  }
}

pub spec fn Field.is_of_new(self) -> Bool { self is :new_kind | :new(_) }

pub spec fn Condition.names_episode(self) -> Bool {
  if self is :one_of(field, _) | :none_of(field, _) { return not field.is_of_new() }
  if self is :same(a, b) | :different(a, b) { return not (a.is_of_new() and b.is_of_new()) }
  true
}

internal spec fn Condition.has_values(self, listed: Set<Text>) -> Bool {
  if self is :one_of(_, values) | :none_of(_, values) {
    (every value in values { listed.has(value) }) and every value in listed { values.has(value) }
  } else {
    true
  }
}
