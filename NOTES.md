# Notes

## Open questions about the spec
- **Where does production end and delivery begin?** We take production to be the age that would
  remain if every update arrived the instant it was created, and delivery to be the rest. The other
  reading, in which delivery is the shown update's travel time, would blame a network outage on a
  producer that never stopped. A view is split the same way, with all its inputs arriving instantly.
  Our reading needs to know of updates that haven't arrived. A receiver can't, so it sees lost
  updates, and those still on their way, as slow production. The other reading needs only arrivals.
- **Is an update wasted if it's as old as one already received, or arrives at the same moment as a
  newer one?** We say yes to both, since neither improves freshness.
- **What does "most often to blame" count?** We count the time for which an input was the view's
  oldest, whether or not the view was over its limit. So an input that's a little older most of the
  time is named ahead of one whose outage caused all the time over the limit. The other reading
  counts only that time, and would name nobody for a view that stayed within its limit.

## Rules that must always hold
1. The age at each moment is that of the newest update that had arrived by then.
2. An update older than one already received never improves freshness, and is counted as wasted.
3. The production and delivery shares add up exactly to the total accumulated age, and neither is
   ever negative.
4. Time before a source's first update is reported as unknown, and never as fresh or as stale.
5. A view is exactly as fresh as its oldest input.
6. The source that's blamed is one that was the oldest input for the longest time.
7. The order in which I report updates makes no difference.
8. Windows that are laid end to end add up to the whole window, in times, totals and counts.

## Other rules
- Averages are rounded to the nearest microsecond, and a half is rounded up. The delivery average
  takes what's left, so that the two shares add up to the rounded average too.
- Source names are compared byte for byte, and any text is a name.
- An empty window is allowed, and has no age.
- A query with several faults is refused for the first of these: no inputs, an end before its
  start, a negative limit.
- An input that's named twice counts once.
- Waste is judged for the source alone. An update that freshens its source isn't wasted just because
  another input holds the view back.
