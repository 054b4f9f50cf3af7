# Reviews

## 2027-01-08, after forgetting was added

**No bug found.**

### What was tried
All of it was run from separate projects that import the package.

- 114,000 queries of both calls, on 20,000 random mixes of recording and forgetting, were compared
  in every field with a new model that uses exact fractions and never forgets. None differed. They
  had many ties, repeats, refused updates, windows at the cutoff and a microsecond after it, the
  first and last `Moment`, limits from negative to the longest, and empty or look-alike names.
- A million updates in order, reversed, scrambled and all tied, one busy source among 200,000 quiet
  ones, and a thousand sources that breach together. No call took a second.
- A monitor with lost, slow and replayed updates, which forgets each minute, got through 30 days
  in 8s and at most 13 MB.
- The ticket's cases 1 and 4, the demo, and the three importer scripts, which release the README's
  examples.

### For the owner to decide
These all follow the written rules, but could hurt a user. Times are in seconds.

1. **The README's live loop can name the wrong cause.** It prints "too old for …, because of" with
   `most_to_blame`, which counts time under the limit too. That's right for its own data, but users
   will copy it. Send stock every 20 with no delay, and prices every 1 with a delay of 1, except
   from 40 to 74. From 60 to 120, with a limit of 30, the view is too old for 7 and `most_to_blame`
   is stock, which was never over the limit. `list_breaches` names prices. Should the loop print the
   `culprit`?
2. **One silent or misspelled input hides every breach.** With prices last created at 0 and a limit
   of 5, the view of prices is over the limit for 3,595 of the first hour. Add the name "stok", and
   both calls give no time over the limit, with no breach and no refusal. Only `unknown` shows it,
   and the live loop doesn't read that. Should it?
3. **A monitor that keeps using new names gets slower as well as larger.** With one update a second,
   a new name every 6, and a call to forget each minute, a week took 33s and 23 MB with no query at
   all. Each call visits every name ever used. This bears on the open question in NOTES.md about
   retiring a source.
4. **One cutoff in the future can't be undone.** After a cutoff a year ahead, as from a clock that
   jumps, a call with the right moment changes nothing. Recording goes on being accepted, but every
   window is refused until that year has passed. The ticket asks for this, and the only way out is a
   new history.
5. **A live window blames the wrong side, with no sign of it in the report.** With an update every 1
   that takes 30 to arrive, the last 10 show an average of 30.5 = 25 production + 5.5 delivery. Once
   the updates on their way are recorded, it's 0.5 + 30. The README warns of this.
6. **A sender's fast clock hides staleness.** If that same sender's clock is 20 ahead, the average
   is 10.5, and a limit of 20 shows no breach, though the true age is always 30 or more. The README
   says that timestamps are taken as true.
