# episodes
Decides from a rule table whether each event continues, reopens, replaces or starts an episode: which
rides are one journey, or which repairs are one claim. It explains each placement, and reports what a
late event, a correction or a withdrawal regroups. It erases old episodes when you ask. It reads no
clock and no files.

Add it with `stet add DIR local/episodes`, where DIR is this folder.

```stet
import local/episodes { Event, History, Rule, Rules }

const day = 24h

fn repair(id: Str, on_day: Int, part: Str) -> Event {
  Event.new(id, Moment.epoch() + day * on_day, "repair", [("part", part)])
}

fn main() {
  repeat = Rule {
    name: "repeat repair",
    action: :continues(:extends(day * 30)),
    when: [:same(:new("part"), :first("part"))],
    max_events: 3,
  }

  var history = History.new(Rules.new([repeat], default_window: day * 30))
  for event in [repair("r1", 0, "pump"), repair("r3", 50, "pump"), repair("r2", 25, "pump")] {
    report = history.add(event) else continue  // It's none for an event that was sent twice.
    Console.print("{report.placement}")
    for change in report.regrouped { Console.print("  so now {change.after}") }
  }

  // The dealer corrects the date of r3, and withdraws r2.
  fixed = Event { ..repair("r3", 45, "pump"), revision: 1 }
  changes = history.apply([:event(fixed), :withdrawal("r2", revision: 1)])
  for id in changes.corrected { Console.print("{id} is corrected") }
  for placement in changes.withdrawn { Console.print("{placement.event} is withdrawn") }
  for change in changes.regrouped { Console.print("  so now {change.after}") }

  // Claims that were over by day 60 may be kept no longer.
  cutoff = Moment.epoch() + day * 60
  for id in history.erase(cutoff) { Console.print("episode {id} is erased") }

  // Erasing may have to keep some of those, so check before you count the limit as met.
  Console.print("over, but still kept: {history.held_back(cutoff)}")
}
```
```text
r1 starts an episode, since no rule applies
r3 starts an episode, since no rule applies
r2 continues r1, by "repeat repair"
  so now r3 continues r1, by "repeat repair"
r3 is corrected
r2 is withdrawn
  so now r3 starts an episode, since no rule applies
episode r1 is erased
over, but still kept: []
```
A History is one subject's, so keep one for each card or machine, as demo/main.stet does.

To save a history, save `history.records()`. To restore it, `apply` that list to a `History.new` with
the same table. Its events alone aren't enough, since a resend could then bring back a withdrawn one.
Restoring reports every episode as created, so don't bill from that report.

Records, placements, episodes, a `Report` and a `BatchReport` can be written as JSON directly, and read
back equal. So can the events and changes in them. Rules and explanations can't be written as JSON.
```stet
text = json.encode(history.records())  // This needs `import json`.
var restored = History.new(rules)
_ = restored.apply(json.decode<List<Record>>(text))
```

## Rules
Events are taken in order of time, then `sequence`, then id. Each goes by the first rule that fits.
If that rule fits several episodes, it takes the one whose latest event is latest. If no rule fits,
the event starts an episode with the table's default window.

Ids are compared as bytes, so r10 comes before r9. If you have only dates, set each event's `sequence`,
or the ids will decide the order within a day, and so which event falls past a count limit.

An episode is *open* through the last instant of its window, unless an event has closed or replaced
it. Its id is that of its first event.

| `action` | Needs | Does |
|-|-|-|
| `:continues(:keeps)` | An open episode | Joins it, and leaves its window alone |
| `:continues(:extends(d))` | An open episode | Joins it, and keeps it open for at least `d` after the event |
| `:continues(:closes)` | An open episode | Joins it and closes it |
| `:reopens(closed_within, open_for)` | One that closed at most `closed_within` ago | Joins it, with a new window |
| `:replaces(closed_within, open_for)` | An open one, or one that closed that recently. With `none`, an open one | Starts an episode in its place. The old one keeps its events, and takes no more |
| `:starts(open_for)` | Nothing, or an open episode if a condition looks at one | Starts an episode, and leaves the others alone |

Every condition in `when` has to hold. Their order never changes a placement, and only decides which
one an explanation gives when several fail. A field is a kind (`:new_kind`, `:first_kind`, `:latest_kind`)
or an attribute (`:new("part")`, `:first("part")`, `:latest("part")`) of the new event, or of the
episode's first or latest one. Values are text, and are compared exactly. No condition holds of a
missing attribute, not even `:none_of` or `:different`. An empty attribute is a value, so two repairs
whose part is "" are of the same part. A blank is best left out.

| Condition | Holds if |
|-|-|
| `:one_of(field, values)`, `:none_of(field, values)` | The field's value is in the list, or isn't |
| `:same(a, b)`, `:different(a, b)` | The two fields are equal, or aren't |
| `:within(d, anchor)`, `:beyond(d, anchor)` | The event is at most, or more than, `d` after the `:first` or `:latest` event |

A rule that continues or reopens may have count limits. `max_events` is the most events that the
episode may have with the new one, and `max_uses` is the most that this rule may add to one episode.
A limit binds only its own rule, so a later rule may still take the episode.

`Rules.new` refuses a repeated name, a negative duration, and a limit on a rule that joins nothing.

## Calls
| Call | What it does |
|-|-|
| `History.new(rules)`, `History.of(rules, events)` | Makes an empty history, or groups events given in any order, as a batch of them would |
| `add(event)` | Adds an event, however late. Returns its placement, the earlier placements that changed, and the ids of the episodes that were created, altered and dissolved |
| `apply(records)` | Applies a batch of events, corrections and withdrawals, all or nothing, and returns one report |
| `erase(cutoff)` | Erases the episodes that were over by then, and returns their ids in the order that they began |
| `held_back(cutoff)` | The ids of the episodes that are over by then but that erasing keeps, in the order that they began |
| `explain(id)` | Says which rules and episodes were tried, why each didn't fit, and what else would have. It's data, and prints as English |
| `placement(id)`, `placements()` | An event's episode, outcome and rule |
| `episode(id)`, `episodes()` | An episode's events, window and ending |
| `open_at(time)` | The ids of the episodes that are open then |
| `event(id)`, `size()` | A standing event, and how many there are |
| `record(id)`, `records()` | An id's standing record, and all of them, withdrawals included, by id as bytes |

`add` returns none for an exact repeat or a stale event. It never corrects or restores, so any other
event whose id has a record fails with `Conflict`.

Placements, explanations and failures print your ids, kinds, names and values escaped as inside a JSON
string, so a line break is `\n` and a quote is `\"`. An explanation prints one line for the placement,
one for each check, and a closing line if `omits_episodes` is true. The data has your text unchanged.

## Records and batches
A `Record` is `:event(event)` or `:withdrawal(id, revision)`. Each has an `id()` and a `revision()`, a
whole number from 0 up. An event's `revision` is 0 unless you set it. For each id, the record with the
highest revision *stands*, whenever it arrived. A lower one is *stale* and is ignored, and an exact
repeat counts once. Revisions play no part in the order of events or in any rule.

A correction is a whole event with a higher revision, such as one more than that of `event(id)`. While
a withdrawal stands, its event is in no episode, count, event lookup or explanation. The withdrawal is
remembered even if the event hasn't arrived, and only an event with a higher revision restores it.

`apply` takes records in any order. If two different ones share an id's highest revision, counting the
history and the batch together, it fails with a `Conflict` that names the lowest such id. Otherwise its
`BatchReport` compares the history before the batch with the history after it:

| List | Has |
|-|-|
| `added` | The placement of each event that's new or restored |
| `withdrawn` | The former placement of each event that's gone |
| `corrected` | The id of each event that now has another time, sequence, kind or attributes |
| `regrouped` | Both placements of each event that's now placed differently, corrected or not |
| `created`, `altered`, `dissolved` | The ids of episodes. Withdrawing an episode's first event dissolves it |

The lists of events are in time order, `withdrawn` as the history was and the others as it is now. A
batch that changes only revisions gives an empty report.

In a program that was written before revisions, a pattern that lists every field of an `Event` now needs
`..`, and a whole `Event` encodes with its `revision`. Saved events read back with revision 0.

## Erasing
An episode is *over* if all its events are before the cutoff, and it isn't open at the cutoff. `erase`
takes such an episode whole, and keeps any other whole, however old its first event is. It gives no
report, since the events and episodes that are kept stay as they were.

Each erased event leaves only a withdrawal, with its id and the largest revision there is. So its time,
kind and attributes are gone from every lookup and explanation, and from `records()`, and no resend or
correction brings it back. The cutoff isn't remembered, so an old event with a new id is taken as usual.

Withdrawals that already stand are left alone. That includes those from earlier versions, whose erasing
left one just above the event's revision, so a higher revision still restores such an event.

- **An erased episode can't be reopened,** or replaced, or joined by a late event. If a rule has a
  `closed_within`, keep the cutoff at least that long before any event that may still arrive.
- **An erased id can't be used again.** Any lower record of it is stale and is ignored, and an event at
  the largest revision is a conflict. Adding one to the revision that `record(id)` gives would overflow.
- **Whatever stores the records must keep that revision exact.** It's 9,223,372,036,854,775,807, which a
  64-bit integer holds. A float doesn't, so JavaScript's `JSON.parse` rounds it.

**Some episodes are kept though they're over,** and aren't among the ids returned:
- One that a kept episode replaced, or that replaced a kept one. So a run of replacements is kept back
  to its start, however old that is, until the last of them is over.
- One that a kept event's `:starts` rule looked at, unless the rule also fitted another that's kept.
  That can form a run too.
- One that has an event whose revision is the largest Int, since no withdrawal can be above that.

Erasing either of the first two would change what's kept. A later call takes them, once nothing that's
kept depends on them.

So an empty list from `erase` doesn't mean that nothing is over. `held_back(cutoff)` lists the episodes
that are kept for any of these reasons. It changes nothing, and gives the same list before and after
erasing at that cutoff. If it's empty, erasing leaves no episode that's over.

## Near misses
When an explanation tries a rule on episodes, it takes those that are in play (see Cost), and also the
rule's *near miss*. That's the most recent episode, not replaced, of which all the rule's conditions on
kinds and attributes hold, as things stood just before the event. Windows, count limits, `:within` and
`:beyond` play no part in finding it. So a pump repair that's two days too late is told when the pump's
claim closed, even if other repairs came between.

A near miss that's out of play is listed only if its latest event is among the 100 events just before
the one explained. It has its place by recency, and the reason that any episode would get. Rules after
the chosen one list only what would have fitted.

## Cost
An event is compared with the episodes that are *in play*: those that are open, or closed recently
enough for some rule. A late one also replays the events after it, so take a backlog with `apply` or
`History.of`. A batch replays once, from the earliest event that it adds, withdraws or revises, even if
only the revision is new. Stale records and repeats replay nothing.

Explaining an event, or asking what was open, costs about what adding an event did
at that point in the history, however many events a window spans. Explaining also looks at up to 100
earlier events for each rule's near miss.

In bench/main.stet, with about ten episodes in play, adding an event in order takes about 1 µs, and
a million events take about a second to group or replay. With a thousand open at once, an event takes
about 16 µs. If episodes never close, or any rule has a very long `closed_within`, they all stay in
play, and each event costs more than the last.

A batch of 100,000 records in any order takes about 0.1 s with a few episodes in play, and correcting
the newest event takes about 2 µs. With a thousand in play they take 2 s and 30 µs. A batch that leaves
100,000 episodes open at once takes about two minutes.

A list in a condition costs about the same to try however long it is. In bench/covered_parts.stet, a batch
of 100,000 with about 720 episodes in play takes 1 to 2 s, wherever its rule has a list of 5,000 parts. But an
explanation holds a copy of the list for each episode that fails it, which for those sizes takes 50 ms.

Erasing looks at every event, even if it erases none, and replays those that are kept after the first
that goes. Erasing half of 100,000 takes under 0.1 s with a few episodes in play. `held_back` looks at
every event too, and replays none. Both are slow if a `:starts` rule looks at very many episodes in play, and
take about 6 s with 20,000 open at once.

## What's proved
These hold for any table and any events.

**Grouping**
- `Rules.new` keeps your rules in your order, and your default window. It accepts every table but
  those listed above. A history keeps the table that it was given.
- Events are taken in order of time, then `sequence`, then id.
- Each event is placed by the first rule that fits, on the most recent episode that it fits, and by
  no rule only if none fits. That's out of all the episodes that haven't been replaced, however old.
  Fitting takes in the rule's window, limits and conditions, as the tables above give them.
- Each event leaves its episode with the window that its rule gives, or else with the default one.
  That includes an event that starts or replaces an episode.
- No event joins an episode against its rule's conditions, past its count limits, or once it has
  been replaced. That goes by the events that the episode really has.
- The order of a rule's conditions never changes a placement (proved.stet).
- Adding a late event gives the same episodes and placements as `History.of` with the whole history.
  In fact, any two histories with the same rules and events are grouped alike (proved.stet).
- `add` keeps every event and adds just the new one. It fails exactly when the id has a record and the
  event is neither stale nor a repeat. If the id has a record, nothing changes.

**Records and batches**
- After a batch, each id's record is the one that it had or one from the batch, and all the others are
  stale or repeats of it. A history has just the events that stand.
- A batch fails exactly when different records share an id's highest revision. It then names the lowest
  such id, and changes nothing. `History.of` keeps and refuses events by the same rule.
- Unless one is refused, two batches leave the same records as one that has all of theirs, in any order.
  A history is grouped and explained as `History.of` its standing events would be (proved.stet).
- `record` gives the standing record, and `records()` lists each once, by id. An empty history with the
  same table accepts that list, and then has the same records, grouping and explanations (proved.stet).
- Each list in a batch's report has just what the table above says, once each. The lists of events are
  in time order.

**Erasing**
- `erase` returns only episodes that were over, each once, in the order that they began. Each of their
  events becomes a withdrawal at the largest revision, and no other record changes.
- Every event that's kept has the placement that it had, and every episode that's kept is as it was.
  A kept event's explanation may change, since it no longer names what was erased.
- An episode that's over is kept only for one of the three reasons under Erasing. Those can keep it
  however old it is, so a call doesn't ensure that everything old is gone.
- Each episode that's over is either erased or listed by `held_back` just before, never both, and nothing
  else is either (proved.stet). That list has each once, in the order that they began.
- An erased event stays gone whatever is sent afterward, since no call displaces a withdrawal at the largest
  revision. Sent at any lower revision, it's ignored, and is never why a batch is refused (proved.stet).

**What the calls return**
- `placement`, `placements` and a report give the episode, outcome and rule name that were chosen.
- `episodes()` lists every event exactly once, in the episode that it was placed in. It and `episode`
  give each episode's events in order, its window, its ending and what it replaces.
- `open_at` lists just the episodes that were open then, the most recent first.
- A report has every event that's now placed differently, once and in time order, with both of its
  placements. It has every episode that was created, altered or dissolved, once and in the right
  list. It has nothing else.
- So until you erase, billing for `created` and refunding `dissolved` leaves each episode paid for once
  (proved.stet). Erasing reports nothing as dissolved. An erased episode's id is never created again, but
  an old event with a new id can start an episode where it would have joined the erased one.
- An explanation has, in order of precedence, what was tried before the choice, the choice, and all
  else that fitted. Each verdict is true, and so are the values, times and limits in it.
  It never leaves out an episode that a rule could have taken, and lists none twice for a rule.
- It names the near miss of each rule that it tries on episodes, up to and including the chosen one,
  within the limit of 100 events. Any other episode that it lists was in play as of the previous event,
  however long ago that was. `omits_episodes` is true just when some episode was out of play by then.
- Records, placements, episodes and both kinds of report read back equal from their JSON (proved.stet).
- `Rules.new`, `History.of`, `add`, `apply`, `erase` and the lookups never panic, unless memory runs out.

**Where the proofs stop**

The claims state these rules in terms of their own, which are in core/conditions.stet, terms.stet,
listing.stet, differences.stet, batch_differences.stet, records.stet, reasons.stet, erasing.stet and
remainder.stet. That those say what this page says is only tested, mostly against a separate plain model
on thousands of random tables and histories.

These are only tested too:
- the English that placements, explanations and failures print as, with its escapes and its lines
- which reason a refused table is given, and which id a `Conflict` from `add` or `History.of` names
- that revisions play no part in any rule, and that records which earlier versions saved still read
- which episode erasing keeps when a `:starts` rule fitted several, that the same cutoff again erases
  nothing, and that `held_back` gives the same list after erasing
- `Event.new` and `Change.is_move`
- how soon an episode that no rule can take drops out of play, after which only a near miss is listed
- that lookups, slightly late events and small batches of recent ones stay cheap in a long history, and that
  long lists do. The times under Cost are only measured.

The order of the ids within `created`, `altered` and `dissolved` isn't promised.
