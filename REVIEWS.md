# Reviews

## 2027-01-09, after erasing was added
**No bug was found.** Seven cases are listed below for the owner to decide.

### What was tried
- README.md's example, in a new project that adds the package. It prints what README.md shows.
- 20,000 random tables and histories, each erased at three rising cutoffs, and then saved as JSON and
  restored. No open episode went, no kept placement changed, and no explanation named an erased episode.
  The same cutoff again erased nothing, and resending everything changed nothing. Some 229,000 later events,
  kept as far from the cutoff as README.md advises, got the reports that they got with nothing erased.
- Saving as JSON and as bytes, with microseconds, the years -221 and 10183, the extreme Ints and odd text.
  All read back exactly.
- Printing ids with control characters, an endless window, and gaps from 1 µs up.
- Speed: the ticket's case 7 (0.1 s), a batch of 200,000 events at one instant (0.5 s), a batch of 500,000
  records of one id (0.1 s), and cases 6 and 7 below.

### For the owner to decide
Each of these was seen. Windows are 30 days, and "repeat" is the ticket's rule, unless a case says otherwise.

1. **Erasing can keep everything, and doesn't say so.** This is NOTES.md's first open question. It breaks a
   retention limit with ordinary tables:
   - After "repeat" comes a rule that `:starts` an episode when the part differs from an open episode's.
     There are 365 repairs, one every 20 days, of three parts in turn. A cutoff a year before the last
     erases none of the 365 episodes, though the oldest ended almost 20 years earlier.
   - Twenty yearly contracts each replace the one before. A cutoff just before the last erases none.

   The call returns an empty list, as it does when nothing is over.
2. **When a `:starts` rule fitted several episodes, erasing keeps the oldest, and the explanation changes.**
   Contracts y0 to y19 come 365 days apart, and each replaces the one before, with a 365-day window. A repair
   r1 is on day 7290. A visit v1 on day 7295 starts a 60-day episode, by a rule that needs an open one begun
   within 365 days. Its explanation has r1 as chosen, and y19 as having lost. A cutoff of day 7330 erases
   just r1, and keeps all twenty contracts, which are over too. Keeping r1 instead would have let them all go.
   The explanation now says that y19 was chosen. NOTES.md allows this.
3. **An erased episode can be billed twice.** r1 on day 0 and r2 on day 25 are reported as creating r1, and
   a cutoff of day 56 erases it. A correction of r1 at revision 2 then reports r1 as created again, with no
   `dissolved` between. A late repair on day 10 creates an episode too, and a sender's withdrawal of r2 at
   revision 1 gives an empty report. The ticket asks for all this, but nothing in a report tells billing
   that the episode was already paid for.
4. **One correction of an erased event holds up its whole batch.** If it has the withdrawal's revision, new
   events in that batch are refused with it, as "two different events have the id". The ticket asks for the
   conflict, and README.md warns of it.
5. **An event at the largest revision is never erased,** and the call doesn't say so. This is NOTES.md's
   second open question.
6. **Erasing is far slower than grouping when many episodes are in play and a `:starts` rule looks at them.**
   The only rule starts a one-day episode when the part differs from an open episode's. Repairs come one a
   second, of seven parts in turn. With 20,000, `History.of` takes 0.25 s, and a cutoff that erases nothing
   takes 11 s. With 50,000 they take 4.6 s and 71 s. The ticket promises speed only with few episodes in
   play, but README.md's Cost doesn't warn of this.
7. **Calls stay slow long after a burst of episodes has closed.** The only rule continues an episode for an
   hour with an event of kind "ping", and the default window is an hour. 100,000 alarms come at one instant.
   Ten days later 100,000 pings begin, one a minute, so just one episode is in play. Adding the pings takes
   0.14 s. Explaining each takes 22 s in all, and so does `open_at` for each. Adding each and correcting it
   at once takes 24 s. Without the alarms, those three take 0.07 s, 0.03 s and 0.4 s. No call takes long by
   itself, and a burst of 1,000 made no difference. But README.md's Cost says that explaining and `open_at`
   cost about what adding did at that point, and here they cost 150 times as much.

## 2027-01-09, a second review of the same code
**One bug was found, and it's about speed.** No wrong answer was found. Five more cases are listed for the owner.

### The bug: a batch takes minutes when a rule begins with a long list of values
**Input.** The default window is 30 days. The only rule continues an episode and extends it by 30 days, for a
repeat repair of a part that's covered. `codes` has 5,000 part numbers, "P00000" to "P04999".
```stet
when: [:one_of(:new("part"), codes), :same(:new("part"), :first("part"))]
```
One `apply` on an empty history has 100,000 repairs, an hour apart. Repair n is of part `codes[n % 5000]`.
About 720 episodes are in play.

**The right answer** comes in seconds. The ticket on batches asks for 100,000 records in "seconds at most", and
TICKET.md excuses only "many thousands of episodes" in play. README.md's Cost gives 2 s with a thousand, and says
nothing of lists or of the order of conditions. With the two conditions swapped, this batch takes 1.2 s.

**What it did.** It took **151 s** in an optimized build, to create the same 100,000 episodes. With parts drawn
at random, it took 136 s against 1.3 s. Smaller cases show it too, with random parts:

| Part numbers | Repairs | In play | As above | Swapped |
|-|-|-|-|-|
| 5,000 | 10,000 | 660 | 13 s | 0.1 s |
| 1,000 | 100,000 | 110 | 5.2 s | 0.3 s |
| 5,000 | 100,000 | 10 | 2.8 s | 0.3 s |

### What was tried
All of it was from a separate project that adds the package.
- A model in Python that predicts every printed line, on 2,200 random tables and histories of up to about 250
  events. Some 50,000 steps mixed `add`, `apply`, `erase`, lookups and restoring from JSON, with many ties, odd
  text, times before 1970 and gaps from 1 µs to years. Every report, conflict, episode and `open_at` agreed, and
  so did each word of 588,000 explanations.
- 200 of those histories, built for JavaScript and for WebAssembly. The output is the same as the native build's.
- `stet release`, which the gate doesn't run. It passes.
- Reading a history's timeline, and building a `Rules` that wasn't checked. Neither compiles.
- Speed, each under 2 s: a million events saved and restored, sent as one-event batches, added after one with a
  mistyped year, spread over 200,000 subjects, or erased as they age by 10,000 calls; withdrawing the first event
  of an episode of a million; a table of 300 rules; a first event of 1 MB; and 200 tasks that share a table.

### For the owner to decide
Each of these was seen. "Repeat" is the ticket's rule, and *the two claims* are the ticket's too.

1. **A second copy of a history reports an erasure as a refund.** Two histories have the two claims. One erases
   at day 56, and its `records()` are applied to the other, as to a standby or a billing service. That report has
   r1 and r2 as withdrawn and r1 as dissolved, which is what the ticket set out to stop. Nothing in a record
   tells an erasure from a withdrawal, and README.md doesn't say that each copy has to erase for itself first.
2. **Restoring reports every episode as created.** Applying the two claims' saved records to an empty history
   gives r1 and r3 as created. A program that bills from every report bills them again at each restart. README.md
   gives this as the way to restore, and doesn't say to ignore that report.
3. **A restore with a changed table regroups without warning.** Repairs on days 0, 25, 50 and 200 are two
   episodes. Restored with 20-day windows they're four, and nothing is reported as regrouped or dissolved.
   README.md does ask for the same table, but the saved records don't say which that was.
4. **Most of the package's data can't be printed or saved as JSON by a caller.** README.md says that "a whole
   `Event` prints", but `"{event}"` doesn't compile in another package, and nor does printing a `Record`, an
   `Episode` or a `BatchReport`. A type that holds a `Rule`, an `Explanation` or a `BatchReport` can't be `Json`,
   so a caller who stores a table or sends a report has to copy it into types of their own. Records can be saved,
   but only inside such a type: `json.encode(history.records())` doesn't compile.
5. **Events that have only a date are slow to add singly.** 20,000 on one date, with random ids and no
   `sequence`, take 32 s by `add`, and 5,000 take 1.2 s. Nearly all count as late, since their ids set the order.
   README.md advises a `sequence`, but only for the sake of the order.
