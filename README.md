# episodes
This package sorts one subject's events into episodes, by a table of rules that you supply. It can tell which
rides are one journey, or which repairs are one claim. It explains each placement, reports what a late event,
a correction or a withdrawal regroups, and erases old episodes when you ask. It reads no clock and no files.

In your project, run `stet add DIR local/episodes`, where DIR is this folder. Then save this program as
src/main.stet, and run it with `stet run src/main.stet`.

```stet
import local/episodes { Event, History, Rule, Rules }

const day = 24h

fn main() {
  repeat = Rule {
    name: "repeat repair",
    action: :continues(:extends(day * 30)),
    when: [:same(:new("part"), :first("part"))],
  }

  // The repair r2 arrives late.
  repairs = [("r1", 0, "pump"), ("r3", 50, "pump"), ("r2", 25, "pump"), ("b1", 60, "belt")]
  var history = History.new(Rules.new([repeat], default_window: day * 30))
  for (id, on_day, part) in repairs {
    event = Event.new(id, Moment.epoch() + day * on_day, "repair", [("part", part)])
    report = history.add(event) else continue  // It's none for an event that was sent twice.
    Console.print("{report.placement}")
    for change in report.regrouped { Console.print("  so now {change.after}") }
  }

  if history.explain("b1") is some(explanation) { Console.print("\nWhy: {explanation}") }
}
```
```text
r1 starts an episode, since no rule applies
r3 starts an episode, since no rule applies
r2 continues r1, by "repeat repair"
  so now r3 continues r1, by "repeat repair"
b1 starts an episode, since no rule applies

Why: b1 starts an episode, since no rule applies
  "repeat repair" on r1: needs "part" to equal the first event's "part", but they're "belt" and "pump"
```
A History is one subject's, so keep one for each card or machine, as demo/main.stet does.

## Rules
Events are taken in order of time, then `sequence`, then id. Ids are compared as bytes, so r10 comes before
r9. If you have only dates, set each event's `sequence`, or the ids will decide the order within a day.

Each event goes by the first rule that fits. If that rule fits several episodes, it takes the one whose latest
event is latest. If no rule fits, the event starts an episode with the table's default window. An episode has
the id of its first event. It's *open* through the last instant of its window, unless an event has closed or
replaced it.

| `action` | Needs | Does |
|-|-|-|
| `:continues(:keeps)` | An open episode | Joins it, and leaves its window alone |
| `:continues(:extends(d))` | An open episode | Joins it, and keeps it open for at least `d` after the event |
| `:continues(:closes)` | An open episode | Joins it and closes it |
| `:reopens(closed_within, open_for)` | One that closed at most `closed_within` ago | Joins it, with a new window |
| `:replaces(closed_within, open_for)` | An open one, or one that closed that recently. With `none`, an open one | Starts an episode in its place. The old one keeps its events, and takes no more |
| `:starts(open_for)` | Nothing, or an open episode if a condition looks at one | Starts an episode, and leaves the others alone |

Every condition in `when` has to hold. A field is a kind (`:new_kind`, `:first_kind`, `:latest_kind`) or an
attribute (`:new("part")`, `:first("part")`, `:latest("part")`) of the new event, or of the episode's first or
latest one. Values are text, and are compared exactly. No condition holds of a missing attribute, not even
`:none_of` or `:different`. But "" is a value that matches itself, so a blank is best left out.

| Condition | Holds if |
|-|-|
| `:one_of(field, values)`, `:none_of(field, values)` | The field's value is in the list, or isn't |
| `:same(a, b)`, `:different(a, b)` | The two fields are equal, or aren't |
| `:within(d, anchor)`, `:beyond(d, anchor)` | The event is at most, or more than, `d` after the `:first` or `:latest` event |

A rule that continues or reopens may have count limits. `max_events` is the most events that the episode may
have with the new one, and `max_uses` is the most that this rule may add to one episode. A limit binds only
its own rule. `Rules.new` refuses a repeated name, a negative duration, and a limit on any other kind of rule.

## Calls
| Call | What it does |
|-|-|
| `History.new(rules)`, `History.of(rules, events)` | Makes an empty history, or groups events given in any order, as a batch of them would |
| `add(event)` | Adds an event, however late. Its `Report` has the event's `placement`, `regrouped` and the three lists of episodes below |
| `apply(records)` | Applies a batch of records in any order, all or nothing. Its `BatchReport` has all the lists below |
| `erase(cutoff)`, `held_back(cutoff)` | Erases the episodes that are over, or lists those that erasing has to keep. Both return ids, in the order that the episodes began |
| `explain(id)` | Says why an event is where it is. The answer is data, and prints as English |
| `placement(id)`, `placements()` | Gives an event's episode, outcome and rule |
| `episode(id)`, `episodes()` | Gives an episode's events in order, its window, its ending and what it replaces |
| `open_at(time)` | Lists the ids of the episodes that are open then, the most recent first |
| `event(id)`, `size()` | Gives a standing event, or counts them |
| `record(id)`, `records()` | Gives an id's standing record, or all of them by id, withdrawals included |

A report compares the history before the call with the history after it. Its lists of events are in time
order, `withdrawn` as the history was and the others as it is now. Its lists of episodes have no promised
order.

| List | Has |
|-|-|
| `regrouped` | Both placements of each event that's now placed differently, corrected or not |
| `created`, `altered`, `dissolved` | The ids of the episodes that are new, changed or gone. Withdrawing an episode's first event dissolves it |
| `added`, `withdrawn` | The placement of each event that's new or restored, and the former one of each that's gone |
| `corrected` | The id of each event that now has another time, sequence, kind or attributes. A new revision alone isn't reported |

## Explanations
An explanation goes through the rules in order. It gives a reason for each try that failed before the choice,
then the choice, and then whatever else would have fitted. Where several conditions fail, it gives the first.
But if a condition on the new event alone fails, it gives the first such, wherever that comes in the rule, and
tries the rule on no episode.

A rule is tried on the episodes that are *in play*, which are open or closed recently enough for some rule.
It's also tried on its *near miss*, in its place by recency. That's the most recent episode, not replaced,
that met all the rule's conditions on kinds and attributes just before the event, whatever the times and
counts. A near miss that's out of play is listed only if its latest event is among the 100 just before the one
explained.

An explanation prints one line for the placement, one for each check, and a closing line if `omits_episodes`
is true. Placements, explanations and failures print your text escaped as inside a JSON string, but the data
has it unchanged.

## Correcting and saving
A `Record` is `:event(event)` or `:withdrawal(id, revision)`. Each has an `id()` and a `revision()`, which is
a whole number that's 0 unless you set it higher. For each id, the record with the highest revision *stands*,
whenever it arrived. A lower one is *stale* and is ignored, and an exact repeat counts once. Revisions play no
part in any rule.

A correction is a whole event with a higher revision. While a withdrawal stands, its event is in no episode,
count, event lookup or explanation. It's remembered even if the event hasn't arrived, and only an event with a
higher revision restores it. If different records share an id's highest revision, `apply` fails with a
`Conflict` that names the lowest such id. `add` never corrects or restores. It returns none for a repeat or a
stale event, and fails with a `Conflict` for any other whose id has a record.

To save a history, save its `records()`. To restore it, `apply` them to a new history with the same table.
```stet
import json
import local/episodes { Event, History, Record, Rules }

fn main() {
  rules = Rules.new([], default_window: 1h)
  var history = History.of(rules, ["r1", "r2"].map(id => Event.new(id, Moment.epoch(), "repair")))
  fixed = Event { ..Event.new("r1", Moment.epoch(), "check"), revision: 1 }
  report = history.apply([:event(fixed), :withdrawal("r2", revision: 1)])
  Console.print("corrected: {report.corrected}, dissolved: {report.dissolved}")

  text = json.encode(history.records())
  var restored = History.new(rules)
  _ = restored.apply(json.decode<List<Record>>(text))
  Console.print("restored alike: {restored.episodes() == history.episodes()}")
}
```
```text
corrected: ["r1"], dissolved: ["r2"]
restored alike: true
```
Saving just the events would let a resend bring back a withdrawn one. Restoring reports every episode as
created, so don't bill from that report. Records don't say which table grouped them, so restoring with another
regroups without warning. Events, records, placements, changes, episodes and both reports can be written as
JSON, but rules and explanations can't.

## Erasing
An episode is *over* if all its events are before the cutoff, and it isn't open at the cutoff. `erase` takes
such an episode whole, and keeps any other whole. It gives no report, since the placements and episodes that
are kept stay as they were. The cutoff isn't remembered, so an old event with a new id is taken as usual.

Each erased event leaves only a withdrawal at the largest revision, so no resend or correction brings it back.
Its time, kind and attributes are gone. Withdrawals that already stand are left alone.

- An erased event's id stays for good, so ids shouldn't hold personal data. It can't be used again either. An
  event at the largest revision is a conflict, and adding one to that revision would overflow.
- An erased episode can't be reopened, replaced or joined. If a rule has a `closed_within`, keep the cutoff at
  least that long before any event that may still arrive.
- Whatever stores the records must keep the largest revision exact. It's 9,223,372,036,854,775,807, which a
  float doesn't hold, so JavaScript's `JSON.parse` rounds it.
- A second copy of a history has to erase for itself before it takes the first one's records, or it reports
  the erasure as withdrawn and dissolved.

Erasing keeps an episode that's over in three cases, however old it is. The first two last until nothing
that's kept depends on it, and each can hold back a long run of episodes.
1. A kept episode replaced it, or it replaced a kept one.
2. A kept event's `:starts` rule looked at it, and fitted no other that's kept.
3. One of its events already has the largest revision.

So an empty list from `erase` doesn't mean that nothing is over. Check `held_back`, which changes nothing, and
gives the same list before and after erasing at that cutoff.

## Cost
An event is compared with each episode in play. With about ten, adding one in order takes about 1 µs, and with
a thousand about 16 µs. If episodes never close, or any rule has a very long `closed_within`, they all stay in
play, and each event costs more than the last. The programs in bench/ time the main calls.

- A late event replays those after it, so take a backlog with `apply` or `History.of`. Events of one date with
  no `sequence` mostly count as late, and adding 20,000 of them singly took about 20 seconds.
- A batch replays once, from the earliest event that it adds, withdraws or revises. Stale records and repeats
  replay nothing. A batch of 100,000 takes about 0.1 s with a few episodes in play, 2 s with a thousand, and
  two minutes if it leaves 100,000 open. Correcting the newest event takes about 2 µs with a few, and 30 µs
  with a thousand.
- Explaining and `open_at` usually cost about what adding did at that point, and explaining also looks back
  for near misses. But both can stay slow after a burst of episodes has closed. After a burst of 100,000, each
  took 65 to 95 µs, against about 1 without it.
- A long list in a condition costs no more to try than a short one. But an explanation copies it for each
  episode that fails it, which takes 50 ms for 720 episodes and 5,000 values.
- `erase` and `held_back` look at every event, and `erase` replays those that are kept after the first that
  goes. Erasing half of 100,000 takes under 0.1 s with a few episodes in play. Both take about 6 s if a
  `:starts` rule looks at 20,000 open episodes.

## What's proved
`stet prove --thorough` proves these, for any table and any events.
- **Grouping.** `Rules.new` keeps your table as given, and refuses just those listed under Rules. A history
  keeps its table. Each event is ordered, placed and given its window as that section says, out of all the
  episodes however old. None joins an episode against its rule's conditions, past its limits, or once it's
  replaced. The order of conditions never changes a placement.
- **Arrival.** Two histories with the same table and standing events are grouped and explained alike, however
  late those came. Unless one is refused, two batches leave the same records as one that has all of theirs.
- **Records.** `add`, `apply` and `History.of` take, ignore and refuse just the records that this page says. A
  refused call changes nothing, and a refused batch names its lowest conflict. An empty history with the same
  table accepts `records()`, and then has the same records. Each type listed for JSON reads back equal.
- **Lookups.** Each gives what the table under Calls says, and `episodes()` lists every event exactly once.
- **Reports.** Each list has just what its table says, once each, and events are in time order. So until you
  erase, billing for `created` and refunding `dissolved` leaves each episode paid for once. Afterward, an old
  event with a new id can start an episode where it would have joined an erased one.
- **Explanations.** Each verdict is true, with its values, times and limits. The checks are in order, and list
  each try once. They have everything that fitted, and the near miss of each rule that's tried on episodes, up
  to and including the chosen one, within the limit of 100 events. Any other episode in them was in play at
  the previous event, and `omits_episodes` is true just when some episode wasn't.
- **Erasing.** Each episode that's over is either erased or listed by `held_back` just before, never both, and
  nothing else is either. Both lists are in order, with no repeats. An episode is held back only in the three
  cases above. Erased events become withdrawals that no call displaces, and a lower record of one never holds
  up a batch. Every other record, placement and episode stays as it was, though an explanation no longer names
  what was erased.
- **Panics.** `Rules.new`, `History.of`, `add`, `apply`, `erase` and the lookups never panic, unless memory
  runs out.

## What's only tested
`stet test --thorough --scripts` runs the tests, and the examples on this page. The claims are written in
terms of their own, which are the `spec fn`s. That those say what this page says is only tested, mostly
against the plain model in tests/model.tests, on thousands of random tables and histories. The times under
Cost are only measured.
- Only tests check the English that's printed, with its escapes and its lines, and `Event.new` and
  `Change.is_move`.
- Only tests check the reason that a refused table is given, and the id in a `Conflict` from `add` or
  `History.of`.
- Only tests show that revisions play no part in any rule, and that what earlier versions saved still reads.
- Only tests show which episode erasing keeps when a `:starts` rule fitted several, that the same cutoff again
  erases nothing, and that `held_back` gives the same list afterward.
- Only tests show how soon an episode drops out of play, and that lookups, slightly late events, small batches
  and long lists stay cheap in a long history.
