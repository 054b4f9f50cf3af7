// Listing breaches: first cases that were worked out by hand, and then drawn ones.
import random
import staleness { BreachReport, History }
import ./support/events { any_query, busy_events, listed, measured, recorded }
import ./support/helpers { at, charged, feed_of, history_of, outline, outlines, sum }
import ./support/model { Event, Query, at_tick, modeled_breaches }

// Lists the breaches of one source, whose updates are (created, arrived).
fn list_one(updates: [(Int, Int)], start: Int, end: Int, limit: Duration) -> BreachReport {
  feed_of(updates).list_breaches(["feed"], at(start), at(end), limit)
}

const sparse: List<(Int, Int)> = [(0, 1), (10, 12), (30, 31)]

test "each breach is listed in order, with its peak and the two parts of its length" {
  report = list_one(sparse, 0, 40, 8s)
  expect outlines(report) == [
    "8s to 12s, peak 12s, 4s = 2s + 2s",
    "18s to 31s, peak 21s, 13s = 12s + 1s",
    "38s to 40s, peak 10s, 2s = 2s + 0s",
  ]
  expect sum(report.over_limit) == "19s = 16s + 3s"
  expect report.new_breaches == 3 and report.unknown == 1s and report.culprit == "feed"
}

test "a breach that's cut in two is new in the first window, and carried into the second" {
  early = list_one(sparse, 0, 20, 8s)
  expect outlines(early)
    == ["8s to 12s, peak 12s, 4s = 2s + 2s", "18s to 20s, peak 10s, 2s = 2s + 0s"]
  expect sum(early.over_limit) == "6s = 4s + 2s" and early.new_breaches == 2

  late = list_one(sparse, 20, 40, 8s)
  expect outlines(late)
    == ["20s to 31s, peak 21s, 11s = 10s + 1s, carried in", "38s to 40s, peak 10s, 2s = 2s + 0s"]
  expect sum(late.over_limit) == "13s = 12s + 1s" and late.new_breaches == 1
}

test "a breach that's carried in has the peak that it reaches inside the window" {
  updates = [(0, 0), (15, 20)]
  whole = list_one(updates, 0, 25, 3s)
  expect outlines(whole) == ["3s to 25s, peak 20s, 22s = 19s + 3s"] and whole.new_breaches == 1
  expect outlines(list_one(updates, 22, 25, 3s))
    == ["22s to 25s, peak 10s, 3s = 3s + 0s, carried in"]
}

test "a breach that begins just as the window does is new" {
  report = list_one(sparse, 18, 40, 8s)
  expect outline(report.breaches[0]) == "18s to 31s, peak 21s, 13s = 12s + 1s"
  expect report.new_breaches == 2
}

test "an empty window has no breach, even in the middle of one" {
  report = list_one(sparse, 20, 20, 8s)
  expect report.breaches.is_empty() and report.new_breaches == 0 and report.culprit is none
}

test "an update that leaves the age at the limit doesn't end a breach" {
  // The one at 17s is overtaken, and the age only reaches the limit again as the window ends.
  report = list_one([(0, 0), (5, 15), (2, 17), (18, 20)], 0, 28, 10s)
  expect outlines(report) == ["10s to 20s, peak 15s, 10s = 3s + 7s"]
}

test "with a limit of zero, all the known time is one breach" {
  report = list_one([(2, 2), (5, 5)], 0, 9, 0s)
  expect outlines(report) == ["2s to 9s, peak 4s, 7s = 7s + 0s"] and report.unknown == 2s
}

test "a query is refused as it is for measuring" {
  history = history_of([("feed", 2, 2), ("feed", 5, 5)])
  expect history.list_breaches(["feed"], at(0), at(9), each(-1s, -1us)) fails :negative_limit
  expect history.list_breaches(["feed"], at(9), at(0), each(0s, -1s)) fails :ends_before_start
  expect history.list_breaches([], at(each(0, 10)), at(9), each(0s, -1s)) fails :no_inputs
}

test "the longest window and the longest limit there are don't overflow" {
  first = try Moment.checked_from_micros(-(1 << 59))
  last = try Moment.checked_from_micros(1 << 59)
  longest = last - first
  var history = History.new()
  history.record("feed", first, first)

  [whole] = history.list_breaches(["feed"], first, last, 0s).breaches else panic("not one breach")
  expect whole.length.total == longest and whole.peak == longest and not whole.is_carried_in
  expect history.list_breaches(["feed"], first, last, longest - 1us).over_limit.total == 1us
  expect history.list_breaches(["feed"], first, last, longest).breaches.is_empty()

  history.record("feed", at(0), at(0))
  expect history.list_breaches(["feed"], first, last, longest - 1us).breaches.is_empty()
}

// Stock is sent once a minute. Prices are sent every second, but an hour of them never arrives.
fn day_with_outage(records_lost_updates: Bool) -> History {
  var history = History.new()
  for second in 0..86_400 {
    if second % 60 == 0 { history.record("stock", at(second), at(second) + 50ms) }
    if second < 36_000 or second > 39_599 {
      history.record("prices", at(second), at(second) + 200ms)
    } else if records_lost_updates {
      history.record_undelivered("prices", at(second))
    }
  }

  history
}

test "the culprit is the input with the outage, though another is most to blame" {
  history = day_with_outage(records_lost_updates: true)
  report = history.list_breaches(["stock", "prices"], at(0), at(86_400), 120s)
  expect outlines(report) == ["36119s to 39600.2s, peak 3601.2s, 3481.2s = 0s + 3481.2s"]
  expect charged(report.breaches[0].inputs) == ["prices: 3481.2s = 0s + 3481.2s"]
  expect charged(report.inputs) == ["stock: 0s = 0s + 0s", "prices: 3481.2s = 0s + 3481.2s"]
  expect report.breaches[0].culprit == "prices" and report.culprit == "prices"
  expect history.measure(["stock", "prices"], at(0), at(86_400), 120s).most_to_blame == "stock"
}

test "an outage looks like slow production if the lost updates aren't recorded" {
  history = day_with_outage(records_lost_updates: false)
  report = history.list_breaches(["stock", "prices"], at(0), at(86_400), 120s)
  expect outlines(report) == ["36119s to 39600.2s, peak 3601.2s, 3481.2s = 3481s + 200ms"]
}

test "an input counts whether or not it's the oldest, and a tie goes to the first named" {
  history = history_of([
    ("a", 0, 0),
    ("a", 14, 16),
    ("a", 22, 23),
    ("b", 3, 3),
    ("b", 12, 19),
    ("b", 20, 21),
  ])
  report = history.list_breaches(["b", "a", "b"], at(0), at(30), 10s)
  expect outlines(report) == ["10s to 19s, peak 16s, 9s = 4s + 5s"] and report.unknown == 3s
  expect charged(report.breaches[0].inputs) == ["b: 6s = 0s + 6s", "a: 6s = 4s + 2s"]
  expect report.inputs == report.breaches[0].inputs
  expect report.breaches[0].culprit == "b" and report.culprit == "b"

  reversed = history.list_breaches(["a", "b"], at(0), at(30), 10s)
  expect reversed.breaches[0].culprit == "a" and reversed.culprit == "a"
}

test "the report's culprit needn't be that of any one breach" {
  var history = History.new()
  for second in [0, 15, 24] { history.record("a", at(second), at(second)) }
  for second in [0, 9, 15, 30] { history.record("b", at(second), at(second)) }
  for second in [1, 15, 16, 30] { history.record("c", at(second), at(second)) }

  report = history.list_breaches(["a", "b", "c"], at(1), at(32), 10s)
  expect outlines(report)
    == ["10s to 15s, peak 15s, 5s = 5s + 0s", "25s to 30s, peak 15s, 5s = 5s + 0s"]
  expect charged(report.breaches[0].inputs) == ["a: 5s = 5s + 0s", "c: 4s = 4s + 0s"]
  expect charged(report.breaches[1].inputs) == ["b: 5s = 5s + 0s", "c: 4s = 4s + 0s"]
  expect report.breaches.map(breach => breach.culprit) == ["a", "b"]
  expect report.culprit == "c" and report.inputs[2].over_limit.total == 8s
}

test "an input that goes over the limit twice in one breach is listed once, with both times" {
  // "a" is over from 10s to 14s and from 24s to 28s, and "b" bridges the gap.
  history = history_of([("a", 0, 0), ("a", 14, 14), ("a", 28, 28), ("b", 3, 3), ("b", 25, 25)])
  report = history.list_breaches(["a", "b"], at(0), at(30), 10s)
  expect outlines(report) == ["10s to 28s, peak 22s, 18s = 18s + 0s"]
  expect charged(report.breaches[0].inputs) == ["a: 8s = 8s + 0s", "b: 12s = 12s + 0s"]
  expect report.breaches[0].culprit == "b"
}

test "nothing is charged while the view is unknown, and a breach that starts after that is new" {
  start = each(0, 20)
  report = history_of([("a", 0, 0), ("b", 1, 20)]).list_breaches(["a", "b"], at(start), at(25), 10s)
  expect outlines(report) == ["20s to 25s, peak 25s, 5s = 5s + 0s"]
  expect report.unknown == at(20) - at(start) and report.new_breaches == 1
  expect charged(report.inputs) == ["a: 5s = 5s + 0s", "b: 5s = 5s + 0s"]
  expect report.breaches[0].inputs == report.inputs
  expect report.breaches[0].culprit == "a" and report.culprit == "a"
}

test "a silent input leaves the whole window unknown, with no breach and no culprit" {
  report =
    history_of([("a", 0, 0), ("b", 1, 20)]).list_breaches(["a", "silent"], at(0), at(25), 10s)
  expect report.unknown == 25s and report.breaches.is_empty() and report.culprit is none
  expect charged(report.inputs) == ["a: 0s = 0s + 0s", "silent: 0s = 0s + 0s"]
}

test "a list of breaches is the same as the model's" (events: List<Event>, query: Query) {
  expect listed(events, query) == modeled_breaches(events, query)
}

test "the breaches of busy histories agree with the model, and with measuring" {
  var rng = random.new(2), with_several = 0
  for _ in 0..3000 {
    events = busy_events(edit rng)
    query = any_query(edit rng)
    report = listed(events, query)
    expect report == modeled_breaches(events, query)
    expect report.breaches.sum(breach => breach.length.total.micros())
      == measured(events, query).over_limit.micros()
    if report.breaches.size > 1 { with_several += 1 }
  }

  // Otherwise this would say little about which breach an input's time goes to.
  expect with_several >= 100
}

test "the order of recording changes no breach" (seed: u64) {
  var rng = random.new(seed)
  var events = busy_events(edit rng)
  query = any_query(edit rng)
  report = listed(events, query)
  rng.shuffle(edit events)
  expect listed(events, query) == report
}

test "wherever a window is cut, its parts' times over the limit and new breaches add up" (
  seed: u64,
) {
  var rng = random.new(seed)
  events = busy_events(edit rng)
  query = any_query(edit rng)
  history = recorded(events)
  names = query.inputs.map(input => input.name)
  start = at_tick(query.start)
  end = at_tick(query.start + query.length)
  limit = query.limit * 1us
  whole = breach_amounts(history.list_breaches(names, start, end, limit))
  for cut in 0..=query.length {
    early = breach_amounts(history.list_breaches(names, start, start + cut * 1us, limit))
    late = breach_amounts(history.list_breaches(names, start + cut * 1us, end, limit))
    for i, amount in whole { expect early[i] + late[i] == amount }
  }
}

// Every time and count that's given for the whole window.
fn breach_amounts(report: BreachReport) -> List<Int> {
  var all: List<Int> = [report.unknown.micros(), report.new_breaches]
  for time in [report.over_limit] + report.inputs.map(input => input.over_limit) {
    all.extend([time.total.micros(), time.production.micros(), time.delivery.micros()])
  }

  all
}
