// Keeps histories that forget as they go. The week would take minutes if a query's cost grew with
// what was forgotten. To see the memory that they use, build this and run it by itself.
import staleness { Age, History }

data WrongAnswer { start: Moment }

// Ten sources each send once a second, and every minute is measured as it ends.
fn check_week() {
  names = ["a", "b", "c", "d", "e", "f", "g", "h", "i", "j"]
  expected = Age { average: 1s, average_production: 500ms, average_delivery: 500ms, peak: 1.5s }
  began = Clock.monotonic()
  var history = History.new()
  for minute in 0..7 * 24 * 60 {
    start = Moment.epoch() + minute * 1m
    for second in 0..60 {
      created = start + second * 1s
      for name in names { history.record(name, created, arrived: created + 500ms) }
    }

    end = start + 1m
    report = history.measure(names, start, end, 1.25s)
    is_right = report.age == expected and report.over_limit == 15s
    if minute > 0 and not is_right { fail WrongAnswer { start } }
    history.forget_before(end - 600s)
  }

  Console.print("a week: {Clock.monotonic() - began}")
}

// Each source has one burst and goes quiet. If they kept the room for it, that would be 320 MB.
fn check_bursts() {
  began = Clock.monotonic()
  var history = History.new()
  for n in 0..200 {
    name = "sensor {n}"
    start = Moment.epoch() + n * 1m
    for step in 0..50_000 { history.record(name, start + step * 1ms, start + step * 1ms) }

    history.forget_before(start + 1m)
    report = history.measure([name], start + 1m, start + 2m, 1s)
    if report.age?.peak != 70.001s { fail WrongAnswer { start } }
  }

  Console.print("bursts: {Clock.monotonic() - began}")
}

fn main() {
  check_week()
  check_bursts()
}
