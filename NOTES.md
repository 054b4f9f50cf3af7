# Notes

## Open questions about the spec
None.

## Rules that must always hold
1. A source's age at each moment is that of the newest update that had arrived by then, and a view
   is exactly as fresh as its oldest input.
2. An update older than one already received never improves freshness, and is counted as wasted. So
   is a repeat, and all but the newest of a batch that arrives together.
3. Production and delivery add up exactly to the total accumulated age, and to each time over the
   limit. Neither is ever negative.
4. Production is what would be left if every update to every input, undelivered ones included,
   arrived the instant it was created, and delivery is the rest. So in both calls, an update that's
   undelivered, or arrives at or after a window's end, changes only that split. One that's created
   at or after the end changes nothing.
5. Time before a source's first update is reported as unknown, and never as fresh or as stale. While
   a view is unknown, no input is charged with anything.
6. The source that's blamed is one that was the oldest input for the longest time, whether or not
   the view was over its limit.
7. The culprit is the input whose own age was over the limit for longest, whether or not it was the
   oldest. On a tie, it's the first named.
8. Every moment over the limit lies in exactly one breach, and no other moment lies in any. No
   breach is empty, and no two touch. Their lengths add up exactly to the time over the limit that
   measuring gives.
9. The order in which updates are recorded makes no difference.
10. Windows that are laid end to end add up to the whole window, in times, totals and counts. For
    breaches, the count that adds up is that of the new ones.
11. The cutoff never moves back, and no window that starts before it is ever answered. Forgetting
    changes no answer for any other window, whether its updates were recorded before the call or
    after it.
12. A monitor with a steady load, which regularly forgets all but its last few minutes, doesn't keep
    growing. A steady load means clocks that are about right and a fixed set of names, since every
    source keeps its newest old arrival and its newest creation before the cutoff for good.
13. A monitor that restarts as README.md says gets the answers that it would have had, in every
    field, for each window from the chosen moment on.
14. README.md's live loop never names as the cause an input that wasn't over the limit, and never
    passes off unknown time as good news.

## Other rules
- Averages are rounded to the nearest microsecond, and a half is rounded up. The delivery average
  takes what's left, so that the two shares add up to the rounded average too.
- Source names are compared byte for byte, and any text is a name.
- An empty window is allowed, and has no age and no breach.
- A call to forget with an earlier moment forgets by the latest cutoff.
- An update that freshens its source isn't wasted just because another input holds the view back.
- A breach's peak is the highest age inside the window, even if it was carried in from a higher one.
