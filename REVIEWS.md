# Reviews

## 2027-01-08, after forgetting was added

**No bug found.**

### What was tried
All of it was run from separate projects that import the package.

- 114,000 queries of both calls, on 20,000 random mixes of recording and forgetting, were compared
  in every field with a new model that uses exact fractions and never forgets. None differed. They
  had many ties, repeats, refused updates, windows at the cutoff and a microsecond after it, the
  first and last `Moment`, limits from negative to the longest, and empty or look-alike names.
- A million updates in order, reversed, scrambled and all tied, one busy source among 200,000 quiet
  ones, and a thousand sources that breach together. No call took a second.
- A monitor with lost, slow and replayed updates, which forgets each minute, got through 30 days
  in 8s and at most 13 MB.
- The ticket's cases 1 and 4, the demo, and the three importer scripts, which release the README's
  examples.

### For the owner to decide
These all follow the written rules, but could hurt a user. Times are in seconds.

1. **The README's live loop can name the wrong cause.** It prints "too old for …, because of" with
   `most_to_blame`, which counts time under the limit too. That's right for its own data, but users
   will copy it. Send stock every 20 with no delay, and prices every 1 with a delay of 1, except
   from 40 to 74. From 60 to 120, with a limit of 30, the view is too old for 7 and `most_to_blame`
   is stock, which was never over the limit. `list_breaches` names prices. Should the loop print the
   `culprit`?
2. **One silent or misspelled input hides every breach.** With prices last created at 0 and a limit
   of 5, the view of prices is over the limit for 3,595 of the first hour. Add the name "stok", and
   both calls give no time over the limit, with no breach and no refusal. Only `unknown` shows it,
   and the live loop doesn't read that. Should it?
3. **A monitor that keeps using new names gets slower as well as larger.** With one update a second,
   a new name every 6, and a call to forget each minute, a week took 33s and 23 MB with no query at
   all. Each call visits every name ever used. This bears on the open question in NOTES.md about
   retiring a source.
4. **One cutoff in the future can't be undone.** After a cutoff a year ahead, as from a clock that
   jumps, a call with the right moment changes nothing. Recording goes on being accepted, but every
   window is refused until that year has passed. The ticket asks for this, and the only way out is a
   new history.
5. **A live window blames the wrong side, with no sign of it in the report.** With an update every 1
   that takes 30 to arrive, the last 10 show an average of 30.5 = 25 production + 5.5 delivery. Once
   the updates on their way are recorded, it's 0.5 + 30. The README warns of this.
6. **A sender's fast clock hides staleness.** If that same sender's clock is 20 ahead, the average
   is 10.5, and a limit of 20 shows no breach, though the true age is always 30 or more. The README
   says that timestamps are taken as true.

## 2027-01-08, a second look: other targets, cores, restarts and clocks

**No bug found.**

### What was tried
Again, all of it was run from separate projects that import the package.

- 20,270 queries of both calls were compared in every field, and in `square_seconds()`, with an
  exact model in Python. They ran in a development build, a plain build and a release, and through a
  wrapper from JavaScript, Wasm and Python. None differed. Their times lay around 0, 2^31, 2^32 and
  2^53 microseconds and at both ends of `Moment`, and histories were copied and then changed apart.
- Four cores recorded 800,000 updates into one locked history, and forgot as they went. 64 windows,
  queried in parallel, matched a history that one thread filled and that never forgot.
- A thousand jittery sources at seven limits, two million arrivals in orders that are hard to sort,
  one name repeated a million times, and 200,000 long names that are nearly alike. The slowest
  call took about 1.5s, and listed two million breaches.
- A monitor with an uneven load and refused calls held 4.5 MB after 500 minutes and after 10,000.
- The message of `ArrivedBeforeCreated`, with the widest and narrowest gaps and odd names.
- The README's memory figures are about right, but its 32 bytes for an update leave out spare room.
  A thousand sources took 34 MB for a million updates, and 66 MB for 1.1 million.

### For the owner to decide
These also follow the written rules, and the numbers go on from the six above. Times are in seconds.

7. **A restart makes a stale source look unknown, and its breach vanishes.** A history can't be
   saved as bytes or JSON, and there's no call to read back what it kept. Send stock once at 0, and
   prices every 1. With a limit of 30, all of the second hour is over it. If the monitor restarts at
   3,600, none is, and the hour is unknown. To avoid that, callers have to store updates themselves
   and record them again. The README doesn't mention restarts. Should it, or should a history be
   something that can be saved?
8. **An arrival that's recorded late makes a false breach.** With an update every 1 that takes 1 to
   arrive, and a limit of 30, let the monitor read arrivals from a log that's a minute behind. From
   539 to 599 it lists a new breach of 30, all production. Once the log catches up, there's none.
   The README says to end a live window one delay ago, and that only the split is at risk. That's
   true of updates on their way, but the window must also end before any arrival that isn't recorded
   yet. Should it say so?
9. **A sender's clock that's slightly fast stops the monitor, or makes a false breach.** The README's
   live loop doesn't catch a refusal from `record`, so one update stamped 0.001 after its arrival
   ends it with exit code 1. Catching and dropping the refusal misleads instead. Send every 1 over a
   link that takes 0.02, with the sender's clock 0.05 ahead from 600 on. With a limit of 30, the
   first hour has a breach of 2,971, all production. What should the loop show callers doing?
10. **Undelivered updates that are dated in the future defeat forgetting.** `record` refuses a sender
    whose clock is a year ahead, but `record_undelivered` accepts it, and those updates aren't old
    for a year. With one a second, and a call to forget each minute, a week took 7s and 35 MB. That's
    the ticket's meaning of "old", but this steady load keeps growing, unlike rule 16's.
