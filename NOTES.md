# Notes

## Open questions
None.

## What must always hold
1. Every standing event belongs to exactly one episode, and is counted once. A withdrawn or stale one is in no
   episode, count, event lookup or explanation.
2. When several episodes could take an event, the earlier rule wins, and then the more recent episode. The
   order of a rule's conditions never changes a placement.
3. For each id, the record with the highest revision stands, and only the table and the standing records decide
   how a history behaves. However they arrived, whether late, in batches or by restoring, every placement,
   episode and explanation is as if just the standing events had been sent in time order. Revisions play no
   part in that order or in any rule.
4. No event joins an episode against a rule's window, limits or conditions, or joins one that was replaced.
5. The report of an event or a batch names everything that it changed, and nothing else. One that's refused
   changes nothing.
6. An explanation gives the reasons that really decided, and every reason that it gives is true. It names the
   near miss of each rule that it tries on episodes, up to and including the chosen one, if that episode's
   latest event is among the 100 just before the one explained.
7. Whatever text the caller supplies, a printed explanation has one line for the placement, one for each check,
   and at most the closing line.
8. Each episode that's over is either erased whole or listed by `held_back`, never both, and no other episode is
   either. The list is the same before and after erasing at that cutoff.
9. Erasing changes no placement, episode or record that it keeps. An erased event leaves only a withdrawal, at
   the largest revision, so no resend or correction ever brings it back.
10. Events and records that earlier versions saved still read. An event that has no revision gets 0.

## Other rules
- If `Event.new` is given an attribute twice, the last value counts.
- A `max_events` below 2 or a `max_uses` of 0 is accepted, and its rule then never fits.
- A replacement begins its counts afresh.
- The time that an episode has been closed is measured from the end of its window, or from the event that
  closed it.
- If a late event or a correction gives an episode another first event, the report has the old id as dissolved,
  the new one as created, and the other events as regrouped.
- A report also lists an event that stays in its episode with another outcome or rule. `Change.is_move` tells
  the two apart. It's also true of an event whose episode only got a new id.
- A correction alters an episode only if it changes its list of ids, its window, its ending or what it replaces.
- An explanation leaves out episodes that were replaced, and goes by what was in play at the previous event.
- `omits_episodes` and the closing line say that some episode was replaced or out of play, even if each such
  episode is listed as a near miss.
- A printed line ends at a line feed. Only quotes, backslashes and the characters below the space are escaped,
  so U+0085, U+2028 and U+2029 print as they are.
- An event and a withdrawal with the same id and revision are different records, so they conflict.
- The order of an event's attributes makes neither a conflict nor a correction.
- `add` takes an event of any revision if its id has no record.
- `records()` orders ids as bytes, and a conflict's lowest id goes by bytes too.
- A withdrawal is remembered for good, and a higher one takes its place with an empty report.
- Earlier versions erased an event by a withdrawal just above its revision, so a higher one restores such an event.
- If a kept event's `:starts` rule fitted several episodes, erasing needs to keep only one of them. It goes
  from the newest back, and keeps one that's over only if no other is left. So the event's explanation may
  then name another episode as the chosen one.
