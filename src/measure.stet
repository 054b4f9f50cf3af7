// Turns recorded updates into a report.
import ./report { AccumulatedAge, Age, Report }
import ./span { Totals }
import ./timeline { Timeline, Update }
import ./window { Window }

pub fn measure(updates: [Update], window: Window, limit: Duration) -> Report {
  actual = Totals.of(Timeline.of(updates, window).spans(window), limit)
  Report {
    unknown: window.length() - actual.length,
    known: actual.length,
    over_limit: actual.over_limit,
    age: age(actual),
    total: AccumulatedAge { doubled_square_micros: actual.doubled_area },
  }
}

fn age(actual: Totals) -> Age? {
  if actual.length == 0s { return none }
  Age { average: average(actual.doubled_area, actual.length), peak: actual.peak }
}

// Rounds to the nearest microsecond, and a half upward.
fn average(doubled_area: i128, length: Duration) -> Duration {
  micros = i128(length.micros())
  Int((doubled_area + micros) / (2 * micros)) * 1us
}
