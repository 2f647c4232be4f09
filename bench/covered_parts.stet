// Times a batch whose rule has a list of 5,000 parts, and exits with 1 if it's slow or wrong.
import episodes { Condition, Event, History, Record, Rule, Rules }

const month = 24h * 30
const time_limit = 10s

fn codes(letter: Str) -> List<Text> { List.filled_by(5000, n => "{letter}{n.zero_pad(5)}") }

// One repair an hour, of each part in turn, so that about 720 episodes are in play.
fn repairs() -> List<Record> {
  parts = codes("P")
  List.filled_by(100_000, n => {
    part = parts[n % parts.size]
    Record.event(Event.new("r{n}", Moment.epoch() + 1h * n, "repair", [("part", part)]))
  })
}

fn is_fast_and_right(label: Str, take when: List<Condition>) -> Bool {
  batch = repairs()
  start = Clock.monotonic()
  rule = Rule { name: "repeat", action: :continues(:extends(month)), when }
  var history = History.new(Rules.new([rule], month))
  created = history.apply(batch).created.size
  took = Clock.monotonic() - start
  Console.print("{label}: {created} episodes in {took.ms()} ms")
  created == 100_000 and took < time_limit
}

fn main() -> u8 {
  same_part: Condition = :same(:new("part"), :first("part"))
  lists: List<(Text, Condition)> = [
    ("covered", :one_of(:new("part"), codes("P"))),
    ("first is covered", :one_of(:first("part"), codes("P"))),
    ("not excluded", :none_of(:new("part"), codes("X"))),
  ]

  for (label, listed) in lists {
    if not is_fast_and_right("{label}, then same", [listed, copy same_part]) { return 1 }
    if not is_fast_and_right("same, then {label}", [copy same_part, listed]) { return 1 }
  }

  0
}
