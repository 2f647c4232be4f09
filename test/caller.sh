#!/bin/sh
# A separate program adds the package, and writes its data as JSON with no type of its own.
set -eu

package=$PWD
caller=$(mktemp -d)
trap 'rm -rf "$caller"' EXIT
cd "$caller"
stet new . tool empty
stet add "$package" local/episodes

cat > src/main.stet <<'END'
import json { Json }
import local/episodes { Event, History, Record, Rule, Rules }

const day = 24h

fn pump(id: Str, on_day: Int) -> Event {
  Event.new(id, Moment.epoch() + day * on_day, "repair", [("part", "pump")])
}

fn reads_back<T: Json + Equal>(value: T) -> Bool {
  json.try_decode<T>(json.encode(value)) is some(again) and again == value
}

fn main() {
  repeat = Rule {
    name: "repeat",
    action: :continues(:extends(day * 30)),
    when: [:same(:new("part"), :first("part"))],
  }

  rules = Rules.new([repeat], day * 30)
  var history = History.new(rules), restored = History.new(rules)
  batch = history.apply([:event(pump("r1", 0)), :event(pump("r2", 25)), :event(pump("r3", 100))])
  report = history.add(pump("r4", 110)) else panic("r4 is new")
  _ = history.erase(Moment.epoch() + day * 56)

  Console.print(json.encode(batch))
  Console.print(json.encode(report))
  Console.print(json.encode(history.placements()))
  Console.print(json.encode(history.episodes()))
  Console.print(json.encode(history.records()))
  Console.print("reports: {reads_back(batch) and reads_back(report)}")
  Console.print("lists: {reads_back(history.placements()) and reads_back(history.episodes())}")

  _ = restored.apply(json.decode<List<Record>>(json.encode(history.records())))
  is_restored = restored.records() == history.records() and restored.episodes() == history.episodes()
  Console.print("restored: {is_restored}")

  saved = `[{"event":{"id":"r1","at":"1970-01-01T00:00:00.000Z","kind":"repair","attributes":{"part":"pump"},"sequence":0,"revision":0}},{"withdrawal":["r2",1]}]`
  Console.print("saved: {json.decode<List<Record>>(saved) == [:event(pump("r1", 0)), :withdrawal("r2", 1)]}")
}
END

stet run src/main.stet > printed
diff - printed <<'END'
{"added":[{"event":"r1","episode":"r1","outcome":"started"},{"event":"r2","episode":"r1","outcome":"continued","rule":"repeat"},{"event":"r3","episode":"r3","outcome":"started"}],"withdrawn":[],"corrected":[],"regrouped":[],"created":["r1","r3"],"altered":[],"dissolved":[]}
{"placement":{"event":"r4","episode":"r3","outcome":"continued","rule":"repeat"},"regrouped":[],"created":[],"altered":["r3"],"dissolved":[]}
[{"event":"r3","episode":"r3","outcome":"started"},{"event":"r4","episode":"r3","outcome":"continued","rule":"repeat"}]
[{"id":"r3","events":["r3","r4"],"open_until":"1970-05-21T00:00:00.000Z","ending":"lapses"}]
[{"withdrawal":["r1",9223372036854775807]},{"withdrawal":["r2",9223372036854775807]},{"event":{"id":"r3","at":"1970-04-11T00:00:00.000Z","kind":"repair","attributes":{"part":"pump"},"sequence":0,"revision":0}},{"event":{"id":"r4","at":"1970-04-21T00:00:00.000Z","kind":"repair","attributes":{"part":"pump"},"sequence":0,"revision":0}}]
reports: true
lists: true
restored: true
saved: true
END
