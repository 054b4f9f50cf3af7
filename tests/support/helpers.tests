// Shorthand for cases that are worked out by hand, in whole seconds.
import staleness { Breach, BreachReport, Charge, History, TimeOver }

pub fn at(seconds: Int) -> Moment { Moment.from_seconds(seconds) }

// Each update is (source, created, arrived).
pub fn history_of(updates: [(Str, Int, Int)]) -> History {
  var history = History.new()
  for (source, created, arrived) in updates { history.record(source, at(created), at(arrived)) }
  history
}

// A history of one source that's named "feed". Each update is (created, arrived).
pub fn feed_of(updates: [(Int, Int)]) -> History {
  history_of(updates.map(((created, arrived)) => ("feed", created, arrived)))
}

// A whole, its production part and its delivery part.
pub fn sum(time: TimeOver) -> Text { "{time.total} = {time.production} + {time.delivery}" }

pub fn outline(breach: Breach) -> Text {
  times = "{breach.start - at(0)} to {breach.end - at(0)}"
  note = if breach.is_carried_in { ", carried in" } else { "" }
  "{times}, peak {breach.peak}, {sum(breach.length)}{note}"
}

pub fn outlines(report: BreachReport) -> List<Text> { report.breaches.map(outline) }

pub fn charged(inputs: [Charge]) -> List<Text> {
  inputs.map(input => "{input.name}: {sum(input.over_limit)}")
}
