# How Stale It Was

`staleness` is a Stet package that measures how old the newest available information was at every
moment, and divides that age between slow production and slow delivery.

Updates can each arrive quickly while the screen still shows old news, because they're sent too
rarely. Tell the package when each update was created and when it arrived, and it tells you which of
the two to fix, and for which source.

## Getting started

In your own project, with this folder's path in place of `DIR`:

    stet add DIR local/staleness

```stet
import local/staleness { History }

fn main() {
  start = Moment.from_seconds(1_800_000_000)

  var history = History.new()
  history.record("stock", created: start, arrived: start + 1s)
  history.record("prices", created: start + 2s, arrived: start + 4s)
  history.record("prices", created: start + 35s, arrived: start + 37s)
  history.record("stock", created: start + 30s, arrived: start + 44s)

  report = history.measure(["prices", "stock"], start, end: start + 60s, limit: 25s)
  Console.print("unknown for {report.unknown}, too old for {report.over_limit}")
  if report.age is some(age) {
    Console.print("average {age.average}, peak {age.peak}")
    Console.print("production {age.average_production}, delivery {age.average_delivery}")
  }

  if report.most_to_blame is some(name) { Console.print("most to blame: {name}") }
}
```

```text
unknown for 4s, too old for 24s
average 23.428571s, peak 44s
production 18.428571s, delivery 5s
most to blame: stock
```

[demo/main.stet](demo/main.stet) is a larger example, which `stet run demo/main.stet` runs. If you
measure as updates come in, read [A live monitor](#a-live-monitor) first.

Your `stet release` proves some of the package's claims again, which can take about a minute the
first time. Stet refuses `must not panic` in a program that calls `measure` or `list_breaches`, so
write `must only panic explicitly` there. The function that makes the call can still say
`claim never panics except ["deep recursion"]`.

## The calls

| Call | What it does |
|-|-|
| `History.new()` | Starts an empty history. |
| `record(source, created, arrived)` | Adds an update, in any order. It fails with `ArrivedBeforeCreated` if `arrived` is before `created`, so correct any known clock skew first. |
| `record_undelivered(source, created)` | Adds an update that was lost or is still on its way. If you leave these out, their gaps look like slow production. If it arrives later, `record` it too. |
| `measure(inputs, start, end, limit)` | Reports on a view of the named sources, from `start` up to but not including `end`. It fails with `InvalidQuery` for the first of these faults: no inputs, `end` before `start`, a negative limit, or `start` before the history's cutoff. |
| `list_breaches(inputs, start, end, limit)` | Lists [each time that the view was over the limit](#breaches), and its cause. It takes the same query as `measure`, and fails in the same way. |
| `forget_before(cutoff)` | [Forgets the updates from before a moment](#forgetting), so that a monitor can stay up. It never fails. |

A view is only as fresh as its oldest input. To measure one source, name only that one, and for a
view made of other views, name all of their sources. An input that's named twice counts once, and a
name that was never recorded is a source that hasn't sent anything yet.

## The report

| Field | Meaning |
|-|-|
| `unknown`, `known` | The time before every input's first update had arrived, and the rest. Ages and blame cover only the known time. |
| `age` | The `average`, its two shares `average_production` and `average_delivery`, and the `peak`. It's none if no time is known. |
| `over_limit` | The time for which the age was greater than the limit. |
| `total` | The age integrated over time. Read it exactly as `doubled_square_micros`, or as a float with `square_seconds()`. |
| `production` | The share of `total` that would remain if every update arrived the instant it was created. Only sending more often reduces it. |
| `delivery` | The rest of `total`, which is there because newer information existed and hadn't arrived. |
| `most_to_blame` | The input that was the oldest for the longest time, or of several, the first that you named. It's none if no time is known. |
| `sources` | For each input, in the order first named: its `name`, its own `unknown` time, the time that it's `blamed` for, and how many updates were `received` in the window and `wasted`. |

An update is wasted if it doesn't make its source fresher: it's no newer than one already received,
or it arrives together with a newer one. Its creation still counts as production, so recording it
can move age from `production` to `delivery`. Inputs that are equally old are each blamed in full,
so blame can add up to more than the known time.

## Breaches

A breach is an unbroken stretch of known time in which the view is over the limit. It starts when
the age reaches the limit, or if it's over already, when the window starts or the view becomes
known. It ends with the window, or when an update brings the age below the limit and not just to it.

```stet
import local/staleness { History }

fn main() {
  start = Moment.from_seconds(1_800_000_000)

  // Stock is sent every 20s. Prices are sent every second, but a minute of them is lost.
  var history = History.new()
  for second in 0..300 {
    created = start + second * 1s
    if second % 20 == 0 { history.record("stock", created, arrived: created) }
    if 100 <= second < 160 {
      history.record_undelivered("prices", created)
    } else {
      history.record("prices", created, arrived: created + 1s)
    }
  }

  view = ["stock", "prices"]
  report = history.list_breaches(view, start, end: start + 5m, limit: 30s)
  Console.print("new breaches: {report.new_breaches}, unknown for {report.unknown}")
  for breach in report.breaches {
    Console.print("{breach.start - start} to {breach.end - start}, peak {breach.peak}")
    for input in breach.inputs {
      time = input.over_limit
      Console.print("  {input.name}: production {time.production}, delivery {time.delivery}")
    }
  }

  if report.culprit is some(name) { Console.print("culprit: {name}") }
  measured = history.measure(view, start, end: start + 5m, limit: 30s)
  if measured.most_to_blame is some(name) { Console.print("most to blame: {name}") }
}
```

```text
new breaches: 1, unknown for 1s
129s to 161s, peak 62s
  prices: production 0s, delivery 32s
culprit: prices
most to blame: stock
```

**The culprit isn't always the one that's most to blame.** Blame counts the time for which an input
was the oldest, even under the limit, so it goes to stock, which is usually a little older. The
culprit is the input whose own age was over the limit for longest, whether or not it was the oldest.
Look at blame to lower the average age, and at the culprit to stop the breaches.

Each time over the limit is a `TimeOver`, whose `total` is the sum of `production`, which would be
over the limit even with instant delivery, and `delivery`. Inputs can be over the limit together, so
their times can add up to more than the view's.

| Field of a `Breach` | Meaning |
|-|-|
| `start`, `end`, `peak` | When it was, and the highest age in it. |
| `length` | Its length, as a `TimeOver`. |
| `is_carried_in` | Whether it starts with the window, and the view was known and over the limit in the microsecond before. |
| `inputs` | A `Charge` for each input whose own age was over the limit during it, in the order first named. That has the input's `name`, and its own time `over_limit`. |
| `culprit` | The one with the most of that time, or of several, the first that you named. |

| Field of a `BreachReport` | Meaning |
|-|-|
| `breaches` | The breaches, in order of time. |
| `unknown` | The time before every input's first update had arrived. No input is charged for it, so check it before you take no breaches for good news. |
| `over_limit` | The time in all the breaches, as a `TimeOver`. |
| `new_breaches` | The number that weren't carried in. Add this up across windows, since a breach that spans two is listed in both. |
| `inputs` | A `Charge` for every input, even one with no time over the limit, in the order first named. |
| `culprit` | The input with the most time in all the breaches, with ties as above. It's none if there's no breach. |

## A live monitor

### The live loop

This loop reports every minute, and keeps ten minutes. It makes up its clock and its updates, so
that it runs at once. It's also in [demo/monitor.stet](demo/monitor.stet).

```stet
import local/staleness { History }

const began = Moment.from_seconds(1_800_000_000)
const limit = 30s
const longest_delay = 1s

data Update { source: Text, created: Moment, arrived: Moment }

// Each minute, records the updates that `fetch` has for it, and reports on a view. `lag` is the
// longest that `fetch` can be behind an update's arrival.
fn monitor(
  edit history: History,
  view: [Str],
  minutes: Int,
  lag: Duration,
  fetch: fn(Int) -> List<Update>,
) {
  var corrected = 0
  for minute in 1..=minutes {
    now = began + minute * 1m
    for update in fetch(minute) {
      history.record(update.source, update.created, update.arrived) catch _ {
        // The sender's clock is fast. Dropping the update could make a false breach.
        history.record(update.source, created: update.arrived, arrived: update.arrived)
        corrected += 1
      }
    }

    // The window ends where the answers are final, and the cutoff stays behind its start.
    end = now - lag - longest_delay
    start = end - 1m
    report = history.list_breaches(view, start, end, limit)
    history.forget_before(end - 10m)

    label = "{start - began} to {end - began}"
    if report.unknown > 0s {
      sources = history.measure(view, start, end, limit).sources
      missing = sources.filter(source => source.unknown > 0s).map(source => source.name)
      Console.print("{label}: unknown for {report.unknown}, waiting for {missing.join(", ")}")
    }

    if report.culprit is some(name) {
      Console.print("{label}: too old for {report.over_limit.total}, because of {name}")
    } else if report.unknown == 0s {
      Console.print("{label}: within the limit")
    }

    if corrected > 0 {
      Console.print("{label}: updates corrected so far: {corrected}")
    }
  }
}

// Prices are sent every second, by a clock that's 2s fast in the twelfth minute. Stock is sent
// every 20s for ten minutes, and then goes quiet.
fn made_up_updates(minute: Int) -> List<Update> {
  var updates = List<Update>()
  for second in (minute - 1) * 60..minute * 60 {
    sent = began + second * 1s
    stamp = if minute == 12 { sent + 2s } else { sent }
    updates.push(Update { source: "prices", created: stamp, arrived: sent + 1s })
    if second % 20 == 0 and minute <= 10 {
      updates.push(Update { source: "stock", created: sent, arrived: sent })
    }
  }

  updates
}

fn main() {
  var history = History.new()
  monitor(edit history, ["prices", "stock"], minutes: 12, lag: 0s, fetch: made_up_updates)
  _ = history.measure(["prices"], start: began, end: began + 1m, limit) catch refusal {
    Console.print("{refusal}")
  }
}
```

```text
-1s to 59s: unknown for 2s, waiting for prices, stock
59s to 119s: within the limit
119s to 179s: within the limit
179s to 239s: within the limit
239s to 299s: within the limit
299s to 359s: within the limit
359s to 419s: within the limit
419s to 479s: within the limit
479s to 539s: within the limit
539s to 599s: within the limit
599s to 659s: too old for 49s, because of stock
659s to 719s: too old for 60s, because of stock
659s to 719s: updates corrected so far: 60
the window starts before the history's cutoff
```

No breach is counted while a view is unknown, so one silent or misspelled input hides the others'
breaches. That's why the loop reports unknown time, and names each input that it's waiting for.

### When to end a window

**End it at least your longest lag plus your longest delay ago.** The delay is from an update's
creation to its arrival, and the lag is from its arrival until you record it. With a log that's a
minute behind and a delay of 1s, end the window 61s ago. In both calls:

- **All but the split between production and delivery is final after one lag,** once you've recorded
  every update that arrived before `end`. Until then, a missing arrival can make a false breach.
  With that log, an update every second and a limit of 30s, the last minute shows one of about 30s.
- **The split is final after one delay more,** once you've also recorded every update that was
  created before `end`. Until then, a slow link looks like slow production. With an update every
  second that takes 30s to arrive, the last 10s show 25s of production, and not the true 0.5s. A
  sender can use `record_undelivered` instead of waiting, and has to for an update that's lost.

### Fast clocks

`record` refuses an update that's stamped after its arrival. Its true creation time can't be known,
and dropping it could make a false breach, so the loop records it as created when it arrived, and
counts it. That has limits:

- A fast clock makes ages look too low, and so can hide a breach. A corrected update seems to have
  taken no time, and a clock that's ahead by no more than the delay isn't noticed at all.
- `record_undelivered` has no arrival to check. An undelivered update that's dated ahead is kept
  until the cutoff passes it, so a clock that's far ahead makes the history grow.

### Forgetting

**After `forget_before`, a window that starts at the cutoff or later gets the answer that it would
have had anyway.** An earlier one is refused with `:starts_before_cutoff`, even if it's empty,
whichever inputs you name.

- An update is old if it arrived before the cutoff, or is undelivered and was created before it. Of
  its old updates, a source keeps just the newest that arrived and the newest creation. So one that
  has gone quiet is still stale, and doesn't become unknown.
- No source is ever forgotten, so a monitor that keeps using new names gets larger and slower.
- `history.cutoff` is the latest cutoff that you've given. It never moves back, so take it from your
  own clock and not from a sender's. After one that's a year ahead, recording still works, but every
  window is refused for that year, and the only way out is a new history.
- You can still record an old update. It counts as usual, and takes up memory until the next call.

### Restarting

**A history lives only in memory,** and you can't save it or read its updates back. A monitor that
starts again with an empty one takes a quiet source for unknown, and its breach vanishes. So store
updates yourself, as you recorded them, with any correction. Choose a moment to go on from, no later
than the start of the first window that you'll ask about, such as the `end` of the last one that you
reported. For each source, you only need:

- Every update that arrived at or after that moment, even if it was created before, and every
  undelivered one that was created at or after it.
- Of those that arrived before it, the one that was created last, however long ago. That isn't
  always the last to arrive.
- Of the undelivered ones that were created before it, the one that was created last.

You can drop the rest, and do so again whenever you move the moment forward. After a restart:

1. Record each stored update once in a new history, in any order, with `record` or
   `record_undelivered` as before.
2. Call `forget_before` with the chosen moment, so that earlier windows are refused. Otherwise
   they'd get wrong answers, from the few updates that you kept.
3. Record the updates from while the monitor was down, and carry on. Any that you miss can make a
   false breach.

Each window that starts at the chosen moment or later then gets the answers that it would have had,
in every field. To go on with the live loop, pass it that history, and set `began` to the chosen
moment plus `lag` and `longest_delay`, so that its first window starts there.

## Time and memory

- **A history** keeps every update until it's told to forget. Each takes 32 bytes, or up to twice
  that with the spare room in its source's lists, and each source takes about 200 more. With a
  thousand sources, a million updates take 33 MB, and 1.1 million take 64 MB.
- **`measure`** scans all that its inputs hold, and sorts the updates in the window, using about 100
  bytes for each. A million from a thousand sources take about a quarter of a second. A short window
  still pays for the whole scan, so unless you forget as you go, a chart's cost grows with the
  square of its length. With an update every second, measuring each minute takes 0.2s for a day, and
  8s for a week.
- **`list_breaches`** also does a few binary searches for each breach, and for each input that's
  listed in one. With few breaches, it takes no longer than `measure`. If each of those million
  updates ends a breach, it takes about three times as long, and 360 MB.
- **`forget_before`** scans all that's held, so call it every so often, and not for each update.
  Afterwards, costs depend only on the number of sources and on the updates that aren't old. With
  ten sources that each send once a second, measuring each minute of a week and keeping ten minutes
  takes about half a second and 4 MB. But each call visits every name that was ever used, so with a
  new name every 6s, a week of forgetting each minute takes about 30s and 23 MB.

## What's proved, and what's tested

[src/meaning.stet](src/meaning.stet) and [src/breach_meaning.stet](src/breach_meaning.stet) define
the answers one microsecond at a time, and [proved.stet](proved.stet) has the laws that follow. For
every history, view and window, it's proved that:

- **Every field of an answer is what those definitions say,** which the tables above put in words.
  The average age is right to the nearest microsecond. Every microsecond over the limit is in
  exactly one breach, and no other is in any. No breach is empty, and no two touch.
- **Production and delivery add up exactly,** as totals, as averages and as times over the limit,
  and neither is ever negative.
- **No answer contradicts itself,** as by an average above the peak, or a breach in unknown time.
  The two calls give the same unknown time, and the breaches add up to `measure`'s `over_limit`.
- **A call is refused exactly when [its table](#the-calls) says so,** for that reason, and then
  changes nothing. Otherwise recording adds just that update, to just that source. Every call ends,
  none panics, and no arithmetic overflows.
- **The order of recording changes no answer.**
- **An overtaken update improves nothing that `measure` reports.** If its source had delivered one
  at least as new by the time that it arrived, it adds one to `received` and `wasted` in the window
  that it arrives in. Beyond that, it can only move age from production to delivery.
- **An update that's undelivered, or arrives at or after `end`, changes only the split.** In
  `measure`, it never moves age back to production. It changes nothing at all if it's created at or
  after `end`, or if its creation was recorded already.
- **The two parts of a window add up to the whole,** wherever it's cut, in every time, total and
  count, for the view and for each input. For breaches, that count is `new_breaches`. The whole's
  peak is the higher of theirs. Averages, `most_to_blame` and `culprit` don't add up, so work them
  out from the added totals and times.
- **Forgetting changes no answer from the cutoff on,** however it's mixed with recording, and the
  cutoff is the latest that was given. Just afterwards, a source holds its updates that aren't old,
  and at most one more arrival and two more creations. That doesn't limit the number of sources.
- **Restarting as above changes no answer** for a window from the chosen moment on that neither
  history's cutoff refuses. Picking out and storing the updates is up to your code.

The proofs show that the code follows the definitions, and not that those are the ones you want.
They take your timestamps as true, and only know of the updates that you've recorded. They assume
the claims of Stet's standard library, and don't rule out running out of memory, or a call made when
the stack is already nearly full. None of these rules is left to a check at run time.

These are only tested: `square_seconds()`, the failures' messages, that an input's time in a
`BreachReport` is the sum of its times in the breaches, and all that the live loop prints. The tests
also compare whole answers with an independent slow model, and run a million updates, a million
breaches and a week of forgetting. That would show a quadratic step, but the figures for time and
memory were only measured.

## Where things are

| Place | What's there |
|-|-|
| [staleness.stet](staleness.stet) | The calls, which are all that a user imports. |
| [src/](src) | The code and the two files of definitions. The code's lemmas are in src/lemmas/, by module. |
| [proved.stet](proved.stet), [src/laws/](src/laws) | The laws, and the terms that they use. Their lemmas are in src/laws/lemmas/, by subject. |
| [tests/](tests) | What `stet test` runs, by subject, with the slow model and helpers in tests/support/. Tests of a module's private parts are beside it, as the live loop's are in [demo/](demo). |
| [test/](test) | What `stet test --scripts` adds: built programs with large inputs, and a release of the first example from another project. |
| [slow/](slow) | The same release for the other two examples. Run these by hand, from this folder. |
| [NOTES.md](NOTES.md) | The rules that must always hold, and the readings of [the spec](SPEC.md) that were chosen. |
