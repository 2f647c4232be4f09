# Notes

## Open questions about the spec
- **What does replacing do to the old episode?** Here the event begins a new episode that names the
  old one. The old one keeps its events, and never takes another.
- **What is recency?** Here it's the episode whose latest event is latest, and not the one that
  began last or closes last.
- **Which of two events at the same time is first?** Arrival can't decide, or a late event would
  group differently. Here it's the lower `sequence`, and then the lower id, byte by byte.
- **Is an event at the very end of a window inside it?** Here it is, so "within 30 days" takes day 30.

## What must always hold
1. Every event belongs to exactly one episode.
2. When several episodes could take an event, the earlier rule wins, and then the more recent episode.
3. A late event gives the same grouping as the whole history in time order.
4. No event joins an episode against a rule's window, limits or conditions, or joins one that was
   replaced.
5. The report of a late event names everything that it changed, and nothing else.
6. An explanation gives the reasons that really decided.
7. No event is counted twice, and one that's refused changes nothing.
