// The caller's text, as it's printed. It's escaped as in JSON, so that it can't begin a line of its
// own, or end the quotes around it.
import json

pub fn quoted(text: Str) -> Text { json.quote(text) }

// The same without the quotes, as for an id.
pub fn escaped(text: Str) -> Text {
  whole = quoted(text)
  whole[1..whole.size - 1]
}
