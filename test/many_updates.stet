// Measures a million updates in shapes that would take hours if any step were quadratic.
import staleness { History }

const update_count = 1_000_000

data WrongAnswer { source_count: Int }

// The sources take turns to send, one each second, and every update takes 250ms to arrive.
fn check_round_robin(source_count: Int) {
  names = List.filled_by(source_count, n => "sensor {n}")
  var history = History.new()

  // Stepping by a prime visits every second, in a scrambled order.
  for n in 0..=update_count {
    second = n * 611_953 % (update_count + 1)
    created = Moment.from_seconds(second)
    history.record(names[second % source_count], created, arrived: created + 250ms)
  }

  // The window ends as the last update arrives, so it holds a whole number of turns.
  began = Clock.monotonic()
  report = history.measure(names, Moment.epoch(), Moment.from_seconds(update_count) + 250ms, 1s)
  Console.print("{source_count.with_noun("source", "sources")}: {Clock.monotonic() - began}")

  period = source_count * 1s
  is_right = report.age is some(age)
    and age.average_production == period - 500ms
    and age.average_delivery == 250ms
    and age.peak == period + 250ms
    and report.unknown == period - 750ms
    and report.most_to_blame == "sensor 0"

  if not is_right { fail WrongAnswer { source_count } }
}

// Every source sends the same updates, and the later that one is created, the sooner it arrives. So
// all but one are wasted, and the sources tie for blame. Each is named once for each update.
fn check_overtaking(source_count: Int) {
  names = List.filled_by(update_count, n => "sensor {source_count - n % source_count}")
  each_sends = update_count / source_count
  start = Moment.epoch()
  var history = History.new()
  for n, name in names {
    lag = (each_sends - 1 - n / source_count) * 1s
    history.record(name, created: start - lag, arrived: start + lag)
  }

  length = each_sends * 1s
  began = Clock.monotonic()
  report = history.measure(names, start, start + length, 1s)
  Console.print(
    "{source_count.with_noun("source", "sources")}, overtaken: {Clock.monotonic() - began}"
  )

  is_right = report.age?.peak == length
    and report.over_limit == length - 1s
    and report.most_to_blame == names[0]
    and report.sources.map(source => source.name) == names[..source_count]
    and report.sources.all(source => source.blamed == length)
    and report.sources.all(
      source => source.received == each_sends and source.wasted == each_sends - 1
    )

  if not is_right { fail WrongAnswer { source_count } }
}

// The sources take turns to send, and all but the last second is forgotten in one call. The view
// still has the age of the source that has been quiet for longest.
fn check_forgetting(source_count: Int) {
  names = List.filled_by(source_count, n => "sensor {n}")
  var history = History.new()
  for second in 0..update_count {
    created = Moment.from_seconds(second)
    history.record(names[second % source_count], created, arrived: created + 250ms)
  }

  end = Moment.from_seconds(update_count)
  began = Clock.monotonic()
  history.forget_before(end - 1s)
  Console.print(
    "{source_count.with_noun("source", "sources")}, forgetting: {Clock.monotonic() - began}"
  )

  report = history.measure(names, end - 500ms, end, 1s)
  is_right = report.unknown == 0s and report.age?.peak == source_count * 1s
  if not is_right { fail WrongAnswer { source_count } }
}

fn main() {
  for source_count in [1, 1000, 100_000, update_count] { check_round_robin(source_count) }
  for source_count in [1, 100_000] { check_overtaking(source_count) }
  for source_count in [1, 1000, update_count] { check_forgetting(source_count) }
}
