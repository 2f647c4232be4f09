# Notes

## Open questions
None.

## What must always hold
1. Every standing event belongs to exactly one episode. A withdrawn or stale one is in no episode, count,
   event lookup or explanation.
2. When several episodes could take an event, the earlier rule wins, and then the more recent episode.
3. A late event gives the same grouping as the whole history in time order. However records are ordered or
   split into batches, if none is refused, every placement, episode and explanation is as if only the
   standing events had ever been sent.
4. No event joins an episode against a rule's window, limits or conditions, or joins one that was
   replaced.
5. The report of a late event or of a batch names everything that it changed, and nothing else.
6. An explanation gives the reasons that really decided, and every reason that it gives is true.
7. No event is counted twice, and an event or a batch that's refused changes nothing.
8. Whatever text the caller supplies, a printed explanation has one line for the placement, one for
   each check, and at most the closing line.
9. An explanation names the near miss of each rule that it tries on episodes, up to and including the
   chosen one, if that episode's latest event is among the 100 just before the one explained.
10. For each id, the record with the highest revision stands, whenever it arrived. Revisions play no part
    in the order of events or in any rule.
11. A history's standing records, applied to an empty one with the same table, give one that behaves alike.
12. Erasing never takes part of an episode, or one that isn't over.
13. Every event that erasing keeps has the placement that it had before, and every episode that it keeps is
    as it was.
14. An erased event leaves only a withdrawal, at the largest revision, so no resend or correction ever
    brings it back. Withdrawals that already stand are left alone, even the lower ones that earlier
    versions left on erasing.
15. Each episode that's over is either erased or listed by `held_back`, never both, and no other episode is
    either. The list is the same before and after erasing at that cutoff.
16. The order of a rule's conditions never changes a placement.

## Other rules
- A replaced episode keeps its events, and never takes another. The new one names it.
- Recency goes by an episode's latest event, and not by when it began or closes.
- A window includes its last instant, so "within 30 days" takes day 30.
- Events at the same time go by the lower `sequence`, and then by the lower id, byte by byte.
- An empty attribute is a value, so two repairs whose part is "" are repairs of the same part.
- A table with a very long `closed_within` may be slow, even if no event uses that rule.
- An event that arrives late and becomes the first of an episode gives the episode its id. The report
  has the old id as dissolved, the new one as created, and the other events as regrouped.
- A report also lists an event that stays in its episode with another outcome or rule.
  `Change.is_move` tells the two apart. It's also true of an event whose episode only got a new id.
- If `Event.new` is given an attribute twice, the last value counts.
- A `max_events` below 2 or a `max_uses` of 0 is accepted, and its rule then never fits.
- A replacement begins its counts afresh.
- The time that an episode has been closed is measured from the end of its window, or from the event
  that closed it.
- An explanation gives one reason for each rule and episode that don't fit. It leaves out episodes that
  were replaced. One that was out of every rule's reach by the previous event is listed only as a near miss.
- If a condition on the new event alone fails, an explanation gives the first of those, once, and tries the
  rule on no episode. That's so even if a condition on an episode comes before it in the rule.
- `omits_episodes` and the closing line say that some episode was replaced or out of reach, even if each
  such episode is listed as a near miss.
- A printed line ends at a line feed. Only quotes, backslashes and the characters below the space are
  escaped, so U+0085, U+2028 and U+2029 print as they are.
- An event and a withdrawal with the same id and revision are different records, so they conflict, in
  `add` too. The conflict's words are still "two different events have the id".
- `add` takes an event of any revision if its id has no record.
- A withdrawal is remembered for good, and a higher one takes its place with an empty report.
- The order of an event's attributes makes neither a conflict nor a correction.
- A correction alters an episode only if it changes its list of ids, its window, its ending or what it
  replaces. One that puts another of its events first gives it a new id, as a late event does.
- With several ids in conflict, `History.of` names the lowest.
- Episodes that replaced one another are erased together or not at all. Erasing just the later one would
  let the earlier one take events again.
- If a kept event's `:starts` rule fitted several episodes, erasing needs to keep only one of them. It goes
  from the newest back, and keeps one that's over only if no other is left. So the event's explanation may
  then name another episode as the chosen one.
