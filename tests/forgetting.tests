// Forgetting: first cases that were worked out by hand, and then drawn ones.
import random
import staleness { ArrivedBeforeCreated, History, InvalidQuery }
import ./support/events { any_query, busy_events, record }
import ./support/helpers { at, feed_of, outlines }
import ./support/model { Event, Query, Tick, at_tick, modeled, modeled_breaches }

fn feed_after_forgetting(updates: [(Int, Int)], cutoff: Int) -> History {
  var history = feed_of(updates)
  history.forget_before(at(cutoff))
  history
}

fn expect_refusal(
  history: History,
  inputs: [Str],
  start: Int,
  end: Int,
  limit: Duration,
  reason: InvalidQuery,
) {
  expect history.measure(inputs, at(start), at(end), limit) fails reason
  expect history.list_breaches(inputs, at(start), at(end), limit) fails reason
}

const regular: List<(Int, Int)> = [(0, 1), (10, 12), (20, 21), (30, 31)]

fn expect_regular_answers(history: History) {
  report = history.measure(["feed"], at(21), at(41), 8s)
  expect report.unknown == 0s and report.over_limit == 6s
  expect report.age?.average == 6s and report.age?.peak == 11s
  expect report.age?.average_production == 5.5s and report.age?.average_delivery == 500ms
  expect report.sources[0].received == 2 and report.sources[0].wasted == 0

  listed = history.list_breaches(["feed"], at(21), at(41), 8s)
  expect listed.new_breaches == 2
  expect outlines(listed)
    == ["28s to 31s, peak 11s, 3s = 2s + 1s", "38s to 41s, peak 11s, 3s = 3s + 0s"]
}

test "a window after the cutoff is answered" {
  expect_regular_answers(feed_after_forgetting(regular, 15))
}

test "a window that starts before the cutoff is refused, even if it's empty" {
  history = feed_after_forgetting(regular, 15)
  expect_refusal(history, ["feed"], 14, each(41, 14), 8s, :starts_before_cutoff)
}

test "a window may start at the cutoff" {
  history = feed_after_forgetting(regular, 15)
  expect history.measure(["feed"], at(15), at(15), 8s).age is none
  expect history.list_breaches(["feed"], at(15), at(15), 8s).breaches.is_empty()
}

test "the cutoff is the last reason for a refusal" {
  history = feed_after_forgetting(regular, 15)
  expect_refusal(history, [], 14, 41, 8s, :no_inputs)
  expect_refusal(history, ["feed"], 14, 13, 8s, :ends_before_start)
  expect_refusal(history, ["feed"], 14, 41, -1s, :negative_limit)
}

test "the cutoff only moves forward" {
  var history = feed_after_forgetting(regular, 15)
  history.forget_before(at(5))
  expect history.cutoff == at(15)
  expect_refusal(history, ["feed"], 10, 41, 8s, :starts_before_cutoff)

  history.forget_before(at(21))
  history.forget_before(at(21))
  expect_refusal(history, ["feed"], 20, 41, 8s, :starts_before_cutoff)
  expect_regular_answers(history)
}

test "recording accepts and refuses the same updates after forgetting" {
  var history = feed_after_forgetting([], 15)
  for created in [0, 20, 30] { history.record("feed", at(created), at(created + 1)) }
  expect history.record("feed", at(9), at(8)) fails ArrivedBeforeCreated { .. }
  expect_regular_answers(history)
}

test "the cutoff holds for a name that was never recorded" {
  history = feed_after_forgetting(each(regular, []), 15)
  expect history.measure(["other"], at(21), at(41), 8s).unknown == 20s
  expect history.list_breaches(["other"], at(21), at(41), 8s).unknown == 20s
  expect_refusal(history, ["other"], 14, 41, 8s, :starts_before_cutoff)
}

test "an update that arrives after the cutoff is counted, even if it was created before" {
  var history = feed_of([(0, 1), (10, 20), (8, 22)])
  for created in [5, 24] { history.record_undelivered("feed", at(created)) }
  history.forget_before(at(15))

  report = history.measure(["feed"], at(20), at(30), 12s)
  expect report.age?.average == 15s and report.age?.peak == 20s
  expect report.age?.average_production == 6.6s and report.age?.average_delivery == 8.4s
  expect report.sources[0].received == 2 and report.sources[0].wasted == 1

  listed = history.list_breaches(["feed"], at(20), at(30), 12s)
  expect listed.new_breaches == 1 and outlines(listed) == ["22s to 30s, peak 20s, 8s = 2s + 6s"]
}

test "a source that went quiet before the cutoff is still stale, and not unknown" {
  // The newest update isn't the last to arrive.
  history = feed_after_forgetting([(0, 1), (10, 12), (5, 14)], 100)
  report = history.measure(["feed"], at(100), at(110), 8s)
  expect report.unknown == 0s and report.age?.peak == 100s

  listed = history.list_breaches(["feed"], at(100), at(110), 8s)
  expect listed.new_breaches == 0
  expect outlines(listed) == ["100s to 110s, peak 100s, 10s = 10s + 0s, carried in"]
}

test "an update that was lost before the cutoff still puts the fault on delivery" {
  var history = feed_after_forgetting([(0, 1)], 0)
  history.record_undelivered("feed", at(14))
  history.forget_before(at(15))
  expect outlines(history.list_breaches(["feed"], at(15), at(25), 8s))
    == ["15s to 25s, peak 25s, 10s = 3s + 7s, carried in"]
}

test "an update that arrives at the cutoff is wasted if an old one was newer" {
  history = feed_after_forgetting([(10, 12), (8, 15), (9, 15)], 15)
  report = history.measure(["feed"], at(15), at(20), 8s)
  expect report.sources[0].received == 2 and report.sources[0].wasted == 2
}

test "old updates count even if their source is first recorded after the cutoff" {
  var history = feed_after_forgetting([], 100)
  expect history.measure(["feed"], at(100), at(110), 8s).unknown == 10s

  history.record("feed", at(10), at(12))
  history.record_undelivered("feed", at(95))
  listed = history.list_breaches(["feed"], at(100), at(110), 8s)
  expect listed.unknown == 0s
  expect outlines(listed) == ["100s to 110s, peak 100s, 10s = 7s + 3s, carried in"]

  report = history.measure(["feed"], at(100), at(110), 8s)
  history.forget_before(at(50))
  expect history.measure(["feed"], at(100), at(110), 8s) == report
  expect history.list_breaches(["feed"], at(100), at(110), 8s) == listed
  expect_refusal(history, ["feed"], 99, 110, 8s, :starts_before_cutoff)
}

test "a copy of a history records and forgets by itself" {
  original = feed_of([(0, 1)])
  var copied = copy original
  copied.record("feed", at(20), at(21))
  copied.forget_before(at(25))

  expect copied.measure(["feed"], at(25), at(30), 8s).age?.peak == 10s
  expect original.measure(["feed"], at(25), at(30), 8s).age?.peak == 30s
  expect_refusal(copied, ["feed"], 1, 30, 8s, :starts_before_cutoff)
  expect original.cutoff is none
  expect original.measure(["feed"], at(1), at(30), 8s).age?.peak == 30s
}

type Step = record(Event) | forget(Tick)

// The model forgets nothing, and refuses a window that starts before any cutoff that it was given.
fn expect_modeled_answers(steps: [Step], query: Query) {
  var history = History.new(), events = List<Event>(), is_refused = false
  for step in steps {
    match step {
      :record(event) => {
        record(edit history, event)
        events.push(event)
      }
      :forget(cutoff) => {
        history.forget_before(at_tick(cutoff))
        if query.start < cutoff { is_refused = true }
      }
    }
  }

  names = query.inputs.map(input => input.name)
  start = at_tick(query.start)
  end = at_tick(query.start + query.length)
  limit = query.limit * 1us
  if is_refused {
    expect history.measure(names, start, end, limit) fails :starts_before_cutoff
    expect history.list_breaches(names, start, end, limit) fails :starts_before_cutoff
  } else {
    expect history.measure(names, start, end, limit) == modeled(events, query)
    expect history.list_breaches(names, start, end, limit) == modeled_breaches(events, query)
  }
}

test "a history that forgets agrees with the model" (steps: List<Step>, query: Query) {
  expect_modeled_answers(steps, query)
}

test "busy histories that forget agree with the model, in windows around the cutoff" {
  var rng = random.new(3)
  for _ in 0..2000 {
    var steps = busy_events(edit rng).map(event => Step.record(event))
    query = any_query(edit rng)
    for _ in 0..=rng.below(3) {
      cutoff = Tick.of(query.start + 1 - rng.below(6)) else continue
      steps.insert(rng.below(steps.size + 1), :forget(cutoff))
    }

    expect_modeled_answers(steps, query)
  }
}
