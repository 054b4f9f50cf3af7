// Lists the breaches of a million updates, in shapes that would take hours if the cost grew as
// inputs times breaches, or as the square of either.
import staleness { Breach, BreachReport, Charge, History, TimeOver }

const update_count = 1_000_000

data WrongAnswer { source_count: Int, limit: Duration }

fn all_production(time: Duration) -> TimeOver {
  TimeOver { total: time, production: time, delivery: 0s }
}

// The sources take turns to send, one each second, and every update arrives at once. The window
// starts when each has had a turn.
fn list_round_robin(names: [Str], limit: Duration) -> BreachReport {
  var history = History.new()
  for second in 0..update_count {
    created = Moment.from_seconds(second)
    history.record(names[second % names.size], created, arrived: created)
  }

  began = Clock.monotonic()
  report = history.list_breaches(
    names,
    Moment.from_seconds(names.size),
    Moment.from_seconds(update_count),
    limit,
  )
  sources = names.size.with_noun("source", "sources")
  breaches = report.breaches.size.with_noun("breach", "breaches")
  Console.print("{sources}, {breaches}: {Clock.monotonic() - began}")
  report
}

// Each source is over the limit for the half second before its turn, and no other is.
fn check_short_breaches(source_count: Int) {
  names = List.filled_by(source_count, n => "sensor {n}")
  limit = source_count * 1s - 500ms
  report = list_round_robin(names, limit)

  count = update_count - source_count
  expected = List.filled_by(count, n => {
    end = Moment.from_seconds(source_count + n + 1)
    name = names[(n + 1) % source_count]
    Breach {
      start: end - 500ms,
      end,
      peak: source_count * 1s,
      length: all_production(500ms),
      is_carried_in: false,
      inputs: [Charge { name, over_limit: all_production(500ms) }],
      culprit: name,
    }
  })

  each_input = all_production(count / source_count * 500ms)
  is_right = report.breaches == expected
    and report.new_breaches == count
    and report.unknown == 0s
    and report.over_limit == all_production(count * 500ms)
    and report.inputs == names.map(name => Charge { name, over_limit: each_input })
    and report.culprit == "sensor 0"

  if not is_right { fail WrongAnswer { source_count, limit } }
}

// Each source is over the limit for the two seconds before its turn, so they overlap in one breach.
fn check_long_breach(source_count: Int) {
  names = List.filled_by(source_count, n => "sensor {n}")
  limit = source_count * 1s - 2s
  report = list_round_robin(names, limit)

  seconds = update_count - source_count
  each_input = all_production(seconds / source_count * 2s)
  is_right = report.breaches is [breach]
    and breach.is_carried_in
    and breach.length == all_production(seconds * 1s)
    and breach.inputs == names.map(name => Charge { name, over_limit: each_input })
    and report.inputs == breach.inputs

  if not is_right { fail WrongAnswer { source_count, limit } }
}

fn main() {
  for source_count in [1, 1000, 500_000] { check_short_breaches(source_count) }
  for source_count in [2, 500_000] { check_long_breach(source_count) }
}
