# Notes

## Open questions about the spec
None.

## Rules that must always hold
1. The age at each moment is that of the newest update that had arrived by then.
2. An update older than one already received never improves freshness, and is counted as wasted. So
   is a repeat, and all but the newest of a batch that arrives together.
3. The production and delivery shares add up exactly to the total accumulated age, and neither is
   ever negative.
4. Time before a source's first update is reported as unknown, and never as fresh or as stale. While
   a view is unknown, no input is charged with anything.
5. A view is exactly as fresh as its oldest input.
6. The source that's blamed is one that was the oldest input for the longest time, whether or not
   the view was over its limit.
7. The order in which I report updates makes no difference.
8. Windows that are laid end to end add up to the whole window, in times, totals and counts. For
   breaches, the count that adds up is that of the new ones.
9. Production is what would be left if every update to every input, undelivered ones included,
   arrived the instant it was created. Delivery is the rest. An update that isn't recorded yet looks
   like one that was never sent, so README.md advises ending a live window at least the longest
   delay plus the longest lag in recording ago.
10. Every moment over the limit lies in exactly one breach, and no other moment lies in any. No
    breach is empty, and no two touch. Their lengths add up exactly to the time over the limit that
    measuring gives.
11. Production and delivery add up exactly to each time over the limit, and neither is ever
    negative.
12. The culprit is the input whose own age was over the limit for longest, whether or not it was the
    oldest. On a tie, it's the first named.
13. No window that starts before the cutoff is ever answered.
14. The cutoff never moves back.
15. Forgetting changes no answer for a window that starts at the cutoff or later, whether its
    updates were recorded before the call or after it.
16. A monitor with a steady load, which regularly forgets all but its last few minutes, doesn't keep
    growing. A steady load means a fixed set of names, with clocks that are about right.
17. Each source keeps its newest old arrival, and its newest creation before the cutoff.
18. No source is ever retired.
19. README.md's live loop never names as the cause an input that wasn't over the limit, and never
    passes off unknown time as good news.
20. In both calls, an update that's undelivered, or arrives at or after a window's end, changes only
    the split between production and delivery. One that's created at or after the end changes
    nothing.
21. A monitor that restarts as README.md says gets the answers that it would have had, in every
    field, for each window from the chosen moment on.

## Other rules
- Averages are rounded to the nearest microsecond, and a half is rounded up. The delivery average
  takes what's left, so that the two shares add up to the rounded average too.
- Source names are compared byte for byte, and any text is a name.
- An empty window is allowed, and has no age and no breach.
- A query with several faults is refused for the first of these: no inputs, an end before its start,
  a negative limit, a start before the cutoff. That goes for listing breaches as for measuring.
- An update is old if it arrived before the cutoff, or is undelivered and was created before it.
- A call to forget with an earlier moment forgets by the latest cutoff. An old update that's
  recorded after a call is accepted as usual, and may take up memory until the next one.
- An input that's named twice counts once.
- Waste is judged for the source alone. An update that freshens its source isn't wasted just because
  another input holds the view back.
- A breach's peak is the highest age inside the window, even if it was carried in from a higher one.
- Listing breaches costs about what measuring the same window does, and doesn't grow as inputs times
  breaches when each breach involves few inputs.
- Each query may scan all that its inputs hold. After forgetting, that cost and the history's memory
  depend on the number of sources and the updates that aren't old, and not on those forgotten.
