// Recording and measuring: first cases that were worked out by hand, and then drawn ones.
import random
import staleness { AccumulatedAge, Age, ArrivedBeforeCreated, History, InvalidQuery, Report }
import ./support/events { any_name, any_query, busy_events, measured, recorded }
import ./support/helpers { at, feed_of, history_of }
import ./support/model { Event, Query, at_tick, modeled }

// Measures one source, whose updates are (created, arrived), against a limit of 5s.
fn measure_one(updates: [(Int, Int)], start: Int, end: Int) -> Report {
  feed_of(updates).measure(["feed"], start: at(start), end: at(end), limit: 5s)
}

test "age grows with the clock, and drops when an update arrives" {
  // It goes from 1s to 7s, and then from 2s to 4s.
  report = measure_one([(0, 1), (5, 7)], 1, 9)
  expect report.total.square_seconds() == 30.0
  expect report.age?.average == 3.75s and report.age?.peak == 7s
  expect report.over_limit == 2s
}

test "time before the first update is unknown, and isn't in any other measure" {
  report = measure_one([(99, 100)], 0, 102)
  expect report.unknown == 100s and report.known == 2s
  expect report.age?.average == 2s and report.age?.peak == 3s and report.over_limit == 0s
}

test "a source that has sent nothing has no age" {
  report = measure_one([], 0, 10)
  expect report.unknown == 10s and report.age is none and report.over_limit == 0s
}

test "an update from before the window goes on aging inside it" {
  report = measure_one([(0, 1)], 10, 20)
  expect report.unknown == 0s and report.age?.average == 15s and report.over_limit == 10s
}

test "a peak that ends as the window starts isn't in it" {
  expect measure_one([(0, 0), (10, 10)], 10, 12).age?.peak == 2s
}

test "an empty window has no age" {
  report = measure_one([(0, 1)], 5, 5)
  expect report.known == 0s and report.unknown == 0s and report.age is none
}

test "the longest window there is doesn't overflow" {
  first = try Moment.checked_from_micros(-(1 << 59))
  last = try Moment.checked_from_micros(1 << 59)
  var history = History.new()
  history.record("feed", first, first)
  report = history.measure(["feed"], first, last, limit: 0s)
  expect report.total.doubled_square_micros == i128(1 << 60) * (1 << 60)
  expect report.age?.average == (last - first) / 2 and report.age?.peak == last - first
  expect report.over_limit == last - first
}

test "square seconds keep their fractions, and go past what 64 bits can hold" {
  // An update that's left for t seconds adds up to t * t / 2.
  expect measure_one([(0, 0)], 0, 1).total.square_seconds() == 0.5
  expect measure_one([(0, 0)], 0, 86_400).total.square_seconds() == 3_732_480_000.0
  expect AccumulatedAge { doubled_square_micros: 1 }.square_seconds() == 5.0e-13
  expect AccumulatedAge { doubled_square_micros: i128(1 << 60) * (1 << 60) }.square_seconds()
    == 6.646139978924579e23
}

test "an update that arrives before it's created is refused, and isn't recorded" {
  var history = History.new()
  refusal = ArrivedBeforeCreated { source: "feed", created: at(3), arrived: at(1) }
  expect history.record("feed", at(3), at(1)) fails ArrivedBeforeCreated { source: "feed", .. }
  expect history.measure(["feed"], at(0), at(9), 5s).age is none
  expect "{refusal}"
    == "an update from feed arrived at 1970-01-01T00:00:01.000Z, 2s before it was created"
}

test "a query that makes no sense is refused" {
  history = History.new()
  expect history.measure([], at(0), at(1), 5s) fails :no_inputs
  expect history.measure(["feed"], at(1), at(0), 5s) fails :ends_before_start
  expect history.measure(["feed"], at(0), at(1), -1us) fails :negative_limit
}

test "a query with several faults is refused for the first of them" {
  history = History.new()
  expect history.measure([], at(1), at(0), each(5s, -1us)) fails :no_inputs
  expect history.measure([], at(0), at(1), -1us) fails :no_inputs
  expect history.measure(["feed"], at(1), at(0), -1us) fails :ends_before_start
}

test "a refused query says what's wrong with it" {
  expect "{InvalidQuery.no_inputs}" == "a view needs at least one input"
  expect "{InvalidQuery.ends_before_start}" == "the window ends before it starts"
  expect "{InvalidQuery.negative_limit}" == "the age limit is negative"
  expect "{InvalidQuery.starts_before_cutoff}" == "the window starts before the history's cutoff"
}

test "updates that are quick but rare are stale because of production" {
  age = try measure_one([(0, 1), (60, 61), (120, 121)], 1, 121).age
  expect age.average_production == 30s and age.average_delivery == 1s
}

test "updates that are frequent but slow are stale because of delivery" {
  age = try measure_one(List.filled_by(100, second => (second, second + 30)), 30, 90).age
  expect age.average_production == 500ms and age.average_delivery == 30s
}

test "an outage is delivery's fault if the source kept producing" {
  backlog = List.filled_by(10, second => (second, if second == 0 { 0 } else { 10 }))
  report = measure_one(backlog, 0, 10)
  expect report.production.square_seconds() == 5.0 and report.delivery.square_seconds() == 45.0
}

test "the first update's time in transit is in neither share" {
  report = measure_one([(0, 8)], 0, 10)
  expect report.production.square_seconds() == 18.0 and report.delivery.square_seconds() == 0.0
}

test "a lost update moves age from production to delivery, and doesn't change the total" {
  var history = history_of([("feed", 0, 0)])
  history.record_undelivered("feed", at(4))
  report = history.measure(["feed"], at(0), at(10), 5s)
  expect report.total.square_seconds() == 50.0 and report.delivery.square_seconds() == 24.0
}

test "production's half microsecond is rounded up, and delivery takes what's left" {
  var history = feed_of([(0, 0)])
  history.record_undelivered("feed", at_tick(1))
  report = history.measure(["feed"], at_tick(0), at_tick(2), 5s)
  expect report.total.doubled_square_micros == 4
  expect report.production.doubled_square_micros == 2 and report.delivery.doubled_square_micros == 2
  expect report.age
    == Age { average: 1us, average_production: 1us, average_delivery: 0s, peak: 2us }
}

test "an update that was recorded on its way counts once when it arrives" {
  var history = history_of([("feed", 0, 0)])
  history.record_undelivered("feed", at(4))
  history.record("feed", at(4), at(7))
  expect history.measure(["feed"], at(0), at(10), 5s) == measure_one([(0, 0), (4, 7)], 0, 10)
}

test "a view is as old as its oldest input, and unknown until it has them all" {
  // Its age follows "a" from 2s to 6s, and then "b" from 4s to 8s.
  history = history_of([("a", 0, 0), ("b", 2, 2), ("a", 6, 6), ("unused", 0, 9)])
  report = history.measure(["a", "b"], at(0), at(10), 5s)
  expect report.unknown == 2s and report.over_limit == 4s
  expect report.age?.average == 5s and report.age?.peak == 8s
}

test "a view's delivery share is only what instant delivery would save" {
  // The update to "stalled" is held up, but the view would still have to wait for "rare".
  history = history_of([("stalled", 0, 0), ("stalled", 9, 99), ("rare", 1, 1)])
  age = try history.measure(["stalled", "rare"], at(10), at(20), 5s).age
  expect age.average_production == 14s and age.average_delivery == 1s
}

test "a view's inputs can be names that were made at run time" {
  names: List<Text> = List.filled_by(2, n => "sensor {n}")
  history = history_of([("sensor 0", 0, 0), ("sensor 1", 3, 3)])
  expect history.measure(names, at(0), at(10), 5s).unknown == 3s
}

test "any text is a name, and names that look alike are different sources" {
  names: List<Text> = ["feed", "Feed", "feed ", "", "f\u{e9}ed", "fe\u{301}ed"]
  var history = History.new()
  for second, name in names { history.record(name, at(second), at(second)) }
  report = history.measure(names, at(0), at(10), 5s)
  expect report.sources.map(source => source.name) == names
  expect report.sources.map(source => source.unknown) == [0s, 1s, 2s, 3s, 4s, 5s]
}

test "an update that's older than one already received is wasted, and improves nothing" {
  before = measure_one([(0, 0), (4, 5)], 0, 10)
  after = measure_one([(0, 0), (4, 5), (2, 7)], 0, 10)
  expect before.sources[0].wasted == 0
  expect after.sources[0].received == 3 and after.sources[0].wasted == 1
  expect after.total == before.total and after.age?.peak == before.age?.peak
}

test "an overtaken update can move age from production to delivery" {
  // With instant delivery, it would have made the source 2s fresher from 2s to 4s.
  before = measure_one([(0, 0), (4, 5)], 0, 10)
  after = measure_one([(0, 0), (4, 5), (2, 7)], 0, 10)
  expect before.production.square_seconds() == 26.0 and before.delivery.square_seconds() == 4.0
  expect after.production.square_seconds() == 22.0 and after.delivery.square_seconds() == 8.0
}

test "repeats are wasted, and so is all but the newest of a batch" {
  expect measure_one([(1, 2), (1, 2), (1, 3)], 0, 10).sources[0].wasted == 2
  expect measure_one([(1, 5), (2, 5), (3, 5)], 0, 10).sources[0].wasted == 2
}

test "an update that freshens its source isn't wasted, even if the view gains nothing" {
  history = history_of([("a", 0, 0), ("b", 1, 1), ("b", 4, 5), ("b", 2, 6)])
  report = history.measure(["a", "b"], at(0), at(10), 5s)
  expect report.unknown == 1s and report.sources.map(source => source.blamed) == [9s, 0s]
  expect report.sources[1].received == 3 and report.sources[1].wasted == 1
}

test "an update is counted in the window that it arrives in" {
  updates = [(3, 4), (1, 5), (2, 10)]
  expect measure_one(updates, 0, 5).sources[0].wasted == 0
  expect measure_one(updates, 5, 10).sources[0].wasted == 1
  expect measure_one(updates, 10, 15).sources[0].wasted == 1
  start = each(0, 5, 10)
  expect measure_one(updates, start, start + 5).sources[0].received == 1
}

test "a report shows which input kept the view unknown, and lists a repeated input once" {
  report = history_of([("a", 0, 1)]).measure(["silent", "a", "silent"], at(0), at(10), 5s)
  expect report.unknown == 10s
  expect report.sources.map(source => "{source.name} {source.unknown}") == ["silent 10s", "a 1s"]
}

test "blame goes by time, and not by the number of turns or the highest peak" {
  // "spiky" is the oldest from 100s to 102s, with two different updates.
  spiky: List<(Str, Int, Int)> = [("spiky", 0, 0), ("spiky", 1, 101), ("spiky", 102, 102)]
  history = history_of(spiky + [("steady", 99, 99)])
  report = history.measure(["spiky", "steady"], at(100), at(110), 5s)
  expect report.sources.map(source => source.blamed) == [2s, 8s]
  expect report.most_to_blame == "steady"
}

test "blame counts time under the limit too" {
  // "flaky" is sent every second, apart from one outage, which causes all the time over the limit.
  var history = History.new()
  for second in 0..3600 {
    if second % 10 == 0 { history.record("steady", at(second), at(second)) }
    if second < 1000 or second >= 1600 { history.record("flaky", at(second), at(second)) }
  }

  report = history.measure(["flaky", "steady"], at(0), at(3600), 30s)
  expect report.over_limit == 571s and report.most_to_blame == "steady"
  expect history.measure(["steady"], at(0), at(3600), 30s).over_limit == 0s
}

test "inputs that are equally old are both blamed, and the first to be named is picked" {
  report = history_of([("a", 0, 1), ("b", 0, 2)]).measure(["b", "a"], at(0), at(10), 5s)
  expect report.sources.map(source => source.blamed) == [8s, 8s]
  expect report.most_to_blame == "b"
}

test "a tie goes to the first of the tied inputs to be named, however often each is named" {
  history = history_of([("a", 0, 0), ("b", 0, 0), ("c", 0, 0), ("fresh", 1, 1)])
  report = history.measure(["fresh", "b", "c", "a", "a", "b"], at(1), at(10), 5s)
  expect report.sources.map(source => source.name) == ["fresh", "b", "c", "a"]
  expect report.sources.map(source => source.blamed) == [0s, 9s, 9s, 9s]
  expect report.most_to_blame == "b"
}

test "nobody is blamed for unknown time" {
  expect history_of([("a", 0, 0)]).measure(["a", "b"], at(0), at(10), 5s).most_to_blame is none
}

test "the README's example" {
  // With instant delivery, it would be 2s fresher from 30s to 35s, and then 30s fresher until 44s.
  history = history_of([("stock", 0, 1), ("prices", 2, 4), ("prices", 35, 37), ("stock", 30, 44)])
  report = history.measure(["prices", "stock"], at(0), at(60), 25s)
  expect report.unknown == 4s and report.over_limit == 24s and report.most_to_blame == "stock"
  expect report.delivery.square_seconds() == 280.0
  age = try report.age
  expect age.average == 23.428571s and age.peak == 44s
  expect age.average_production == 18.428571s and age.average_delivery == 5s
}

test "a report is the same as the model's" (events: List<Event>, query: Query) {
  expect measured(events, query) == modeled(events, query)
}

test "busy histories agree with the model" {
  var rng = random.new(1)
  for _ in 0..1000 {
    events = busy_events(edit rng)
    query = any_query(edit rng)
    expect measured(events, query) == modeled(events, query)
  }
}

test "the order of recording makes no difference" (events: List<Event>, query: Query, seed: u64) {
  var shuffled = copy events, rng = random.new(seed)
  rng.shuffle(edit shuffled)
  expect measured(shuffled, query) == measured(events, query)
}

test "the order of recording makes no difference to a busy history" (seed: u64) {
  var rng = random.new(seed)
  var events = busy_events(edit rng)
  query = any_query(edit rng)
  report = measured(events, query)
  rng.shuffle(edit events)
  expect measured(events, query) == report
}

test "an overtaken update adds one to the waste, and changes nothing else but the shares" (
  seed: u64,
) {
  var rng = random.new(seed)
  query = any_query(edit rng)
  newer = Event { source: any_name(edit rng), created: rng.below(28) - 7, delay: rng.below(7) }
  events = busy_events(edit rng) + [newer]

  // Either gap may be zero, which makes it a repeat or part of a batch.
  created = newer.created - rng.below(4)
  arrived = newer.created + (try newer.delay) + rng.below(4)
  late = Event { source: newer.source, created, delay: arrived - created }

  var expected = measured(events, query)
  for edit source in expected.sources {
    if source.name == late.source.name and query.ticks().has(arrived) {
      source.received += 1
      source.wasted += 1
    }
  }

  after = measured(events + [late], query)
  expect without_shares(after) == without_shares(expected)
  expect after.production.doubled_square_micros <= expected.production.doubled_square_micros
}

fn without_shares(report: Report) -> Report {
  age = report.age.map(summary => Age { ..summary, average_production: 0s, average_delivery: 0s })
  zero = AccumulatedAge { doubled_square_micros: 0 }
  Report { ..report, age, production: zero, delivery: zero }
}

test "windows that are laid end to end add up to the whole" (seed: u64) {
  var rng = random.new(seed)
  events = busy_events(edit rng)
  query = any_query(edit rng)

  // Cuts may coincide, which leaves an empty window between them.
  var cuts = List.filled_by(1 + rng.below(4), _ => rng.below(query.length + 1))
  cuts = (cuts + [0, query.length]).sorted()
  history = recorded(events)
  names = query.inputs.map(input => input.name)
  parts = List.filled_by(cuts.size - 1, i => {
    history.measure(
      names,
      at_tick(query.start + cuts[i]),
      at_tick(query.start + cuts[i + 1]),
      query.limit * 1us,
    )
  })

  whole = measured(events, query)
  for i, amount in amounts(whole) { expect parts.sum(part => amounts(part)[i]) == amount }
  expect parts.filter_map(part => part.age?.peak).max() == whole.age?.peak
}

// Every time, total and count in a report.
fn amounts(report: Report) -> List<Int> {
  times = [report.unknown, report.known, report.over_limit].map(time => time.micros())
  totals =
    [report.total, report.production, report.delivery].map(age => Int(age.doubled_square_micros))
  var all = times + totals
  for source in report.sources {
    all.extend([source.unknown.micros(), source.blamed.micros(), source.received, source.wasted])
  }

  all
}

test "updates that are created once a window has ended change nothing in its report" (seed: u64) {
  var rng = random.new(seed)
  events = busy_events(edit rng)
  query = any_query(edit rng)
  created_in_time = events.filter(event => event.created < query.start + query.length)
  expect measured(events, query) == measured(created_in_time, query)
}
