// Explanations in English. A program that wants other words can build them from the same data.
part of explanations

import time
import ./conditions { Field }
import ./escaping { escaped, quoted }

Explanation is Shown {
  fn text(self) -> Text {
    var text = "{@placement}"
    for check in @checks { text.add("\n  {check}") }
    if @omits_episodes {
      text.add("\n  Any other episode was replaced, or had closed too long ago.")
    }

    text
  }
}

Check is Shown {
  fn text(self) -> Text {
    target = if @episode is some(id) { " on {escaped(id)}" } else { "" }
    "{quoted(@rule)}{target}: {@verdict}"
  }
}

Verdict is Shown {
  fn text(self) -> Text {
    match self {
      :chosen => "chosen"
      :lost_on_rule_order => "fits, but an earlier rule won"
      :lost_on_recency => "fits, but a more recent episode won"
      :unmet(condition, found) => "needs {condition_text(condition)}, but {found_text(found)}"
      :no_episode => "there's no episode to try"
      :still_open(until) => "it's still open, until {until}"
      :closed(at) => "it closed at {at}"
      :closed_too_long(ago, limit) => {
        "it closed {duration_text(ago)} before, and the limit is {duration_text(limit)}"
      }
      :full(limit) => "it has reached the limit of {limit.with_noun("event", "events")}"
      :used_up(limit) => "it has reached this rule's limit of {limit.with_noun("use", "uses")}"
    }
  }
}

fn condition_text(condition: Condition) -> Text {
  match condition {
    :one_of(field, values) => "{field_text(field)} to be {choices_text(values)}"
    :none_of(field, values) => "{field_text(field)} to be other than {choices_text(values)}"
    :same(a, b) => "{field_text(a)} to equal {field_text(b)}"
    :different(a, b) => "{field_text(a)} to differ from {field_text(b)}"
    :within(limit, anchor) => "at most {duration_text(limit)} since the {anchor.name} event"
    :beyond(limit, anchor) => "over {duration_text(limit)} since the {anchor.name} event"
  }
}

table field_text(field: Field) -> Text {
  :new_kind     => "the kind"
  :first_kind   => "the first event's kind"
  :latest_kind  => "the latest event's kind"
  :new(name)    => quoted(name)
  :first(name)  => "the first event's {quoted(name)}"
  :latest(name) => "the latest event's {quoted(name)}"
}

fn choices_text(values: [Text]) -> Text {
  if values.is_empty() { return "one of an empty list" }
  values.map(value => quoted(value)).join(" or ")
}

fn found_text(found: Found) -> Text {
  match found {
    :value(value) => "it's {value_text(value)}"
    :values(a, b) => "they're {value_text(a)} and {value_text(b)}"
    :gap(gap) => "it's been {duration_text(gap)}"
  }
}

fn value_text(value: Text?) -> Text {
  if value is some(text) { quoted(text) } else { "missing" }
}

// Such as "90d" or "1h 30m". Nothing is rounded, since a microsecond can decide a placement.
fn duration_text(duration: Duration) -> Text {
  var parts = List<Text>(), left = duration
  for (unit, suffix) in [(24h, "d"), (1h, "h"), (1m, "m")] {
    count = left / unit
    if count != 0 { parts.push("{count}{suffix}") }
    left -= unit * count
  }

  if left != 0s or parts.is_empty() { parts.push(time.format_duration(left)) }
  parts.join(" ")
}
