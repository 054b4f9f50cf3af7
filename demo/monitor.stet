import staleness { History }

const began = Moment.from_seconds(1_800_000_000)
const limit = 30s
const longest_delay = 1s

data Update { source: Text, created: Moment, arrived: Moment }

// Each minute, records the updates that `fetch` has for it, and reports on a view. `lag` is the
// longest that `fetch` can be behind an update's arrival.
fn monitor(
  edit history: History,
  view: [Str],
  minutes: Int,
  lag: Duration,
  fetch: fn(Int) -> List<Update>,
) {
  var corrected = 0
  for minute in 1..=minutes {
    now = began + minute * 1m
    for update in fetch(minute) {
      history.record(update.source, update.created, update.arrived) catch _ {
        // The sender's clock is fast. Dropping the update could make a false breach.
        history.record(update.source, created: update.arrived, arrived: update.arrived)
        corrected += 1
      }
    }

    // The window ends where the answers are final, and the cutoff stays behind its start.
    end = now - lag - longest_delay
    start = end - 1m
    report = history.list_breaches(view, start, end, limit)
    history.forget_before(end - 10m)

    label = "{start - began} to {end - began}"
    if report.unknown > 0s {
      sources = history.measure(view, start, end, limit).sources
      missing = sources.filter(source => source.unknown > 0s).map(source => source.name)
      Console.print("{label}: unknown for {report.unknown}, waiting for {missing.join(", ")}")
    }

    if report.culprit is some(name) {
      Console.print("{label}: too old for {report.over_limit.total}, because of {name}")
    } else if report.unknown == 0s {
      Console.print("{label}: within the limit")
    }

    if corrected > 0 {
      Console.print("{label}: updates corrected so far: {corrected}")
    }
  }
}

// Prices are sent every second, by a clock that's 2s fast in the twelfth minute. Stock is sent
// every 20s for ten minutes, and then goes quiet.
fn made_up_updates(minute: Int) -> List<Update> {
  var updates = List<Update>()
  for second in (minute - 1) * 60..minute * 60 {
    sent = began + second * 1s
    stamp = if minute == 12 { sent + 2s } else { sent }
    updates.push(Update { source: "prices", created: stamp, arrived: sent + 1s })
    if second % 20 == 0 and minute <= 10 {
      updates.push(Update { source: "stock", created: sent, arrived: sent })
    }
  }

  updates
}

fn main() {
  var history = History.new()
  monitor(edit history, ["prices", "stock"], minutes: 12, lag: 0s, fetch: made_up_updates)
  _ = history.measure(["prices"], start: began, end: began + 1m, limit) catch refusal {
    Console.print("{refusal}")
  }
}
