# Notes

## Open questions about the spec
- **What does replacing do to the old episode?** Here the event begins a new episode that names the
  old one. The old one keeps its events, and never takes another.
- **What is recency?** Here it's the episode whose latest event is latest, and not the one that
  began last or closes last.
- **Which of two events at the same time is first?** Arrival can't decide, or a late event would
  group differently. Here it's the lower `sequence`, and then the lower id, byte by byte. So with
  dates alone and no `sequence`, r10 comes before r9, which can change who falls past a count limit.
- **Is an event at the very end of a window inside it?** Here it is, so "within 30 days" takes day 30.
- **Should an explanation always name an episode that was only just missed?** Here it leaves one out
  if an earlier event already found it out of every rule's reach. With a 30-day window, a pump repair
  on day 31 is told when the pump's claim closed, but not if a belt repair came just before it.
- **Is an empty attribute a missing one?** Here it's a value, so two repairs whose part is "" are
  repairs of the same part. A caller has to leave blank attributes out.
- **Does a table with a very long `closed_within` have to be fast?** Here one such rule keeps every
  episode in play, even if no event uses it, so twice the history takes four times as long.

## What must always hold
1. Every event belongs to exactly one episode.
2. When several episodes could take an event, the earlier rule wins, and then the more recent episode.
3. A late event gives the same grouping as the whole history in time order.
4. No event joins an episode against a rule's window, limits or conditions, or joins one that was
   replaced.
5. The report of a late event names everything that it changed, and nothing else.
6. An explanation gives the reasons that really decided.
7. No event is counted twice, and one that's refused changes nothing.
8. Whatever text the caller supplies, a printed explanation has one line for the placement, one for
   each check, and at most the closing line.

## Other rules
- An event that arrives late and becomes the first of an episode gives the episode its id. The report
  has the old id as dissolved, the new one as created, and the other events as regrouped.
- A report also lists an event that stays in its episode with another outcome or rule.
  `Change.is_move` tells the two apart. It's also true of an event whose episode only got a new id.
- If `Event.new` is given an attribute twice, the last value counts.
- A `max_events` below 2 or a `max_uses` of 0 is accepted, and its rule then never fits.
- A replacement begins its counts afresh.
- The time that an episode has been closed is measured from the end of its window, or from the event
  that closed it.
- An explanation gives one reason for each rule and episode that don't fit. It leaves out episodes that
  were replaced, or were out of every rule's reach by the previous event, and says that it did.
- A printed line ends at a line feed. Only quotes, backslashes and the characters below the space are
  escaped, so U+0085, U+2028 and U+2029 print as they are.
- An event can't be removed or corrected. Make a new history from the right events.
