// Turns recorded updates into a report.
import ./report { AccumulatedAge, Age, Report, SourceReport }
import ./span { Span, Totals }
import ./timeline { Timeline, Update }
import ./window { Window }

pub data Input { name: Str, delivered: [Update], instant: [Update] }

pub fn measure(inputs: [Input], window: Window, limit: Duration) -> Report {
  require not inputs.is_empty()

  timelines = inputs.map(input => Timeline.of(input.delivered, window))
  oldest = Timeline.oldest_of(timelines)
  view = oldest.spans(window)
  actual = Totals.of(view, limit)

  // Instant delivery would also end the unknown time sooner, but that time has no age to divide.
  known = oldest.known_part(window)
  instant_timelines = inputs.map(input => Timeline.of(input.instant, known))
  instant = Totals.of(Timeline.oldest_of(instant_timelines).spans(known), limit)

  sources = List.filled_by(inputs.size, i => source_report(inputs[i], timelines[i], view, window))
  Report {
    unknown: window.length() - actual.length,
    known: actual.length,
    over_limit: actual.over_limit,
    age: age(actual, instant),
    total: AccumulatedAge { doubled_square_micros: actual.doubled_area },
    production: AccumulatedAge { doubled_square_micros: instant.doubled_area },
    delivery: AccumulatedAge { doubled_square_micros: actual.doubled_area - instant.doubled_area },
    most_to_blame: most_to_blame(sources),
    sources,
  }
}

fn source_report(input: Input, timeline: Timeline, view: [Span], window: Window) -> SourceReport {
  spans = timeline.spans(window)
  received = input.delivered.count(update => window.has(update.arrived))
  SourceReport {
    name: input.name,
    unknown: timeline.known_part(window).start - window.start,
    blamed: spans.sum(span => span.time_shared_with(view).micros()) * 1us,
    received,
    wasted: received - timeline.steps.count(step => window.has(step.arrived)),
  }
}

fn most_to_blame(sources: [SourceReport]) -> Text? {
  worst = try sources.max_by(source => source.blamed)
  if worst.blamed > 0s { worst.name } else { none }
}

fn age(actual: Totals, instant: Totals) -> Age? {
  if actual.length == 0s { return none }
  average = mean(actual.doubled_area, actual.length)
  average_production = mean(instant.doubled_area, actual.length)

  // If delivery were rounded by itself, the two shares might miss the average by a microsecond.
  average_delivery = average - average_production
  Age { average, average_production, average_delivery, peak: actual.peak }
}

// Rounds to the nearest microsecond, and a half upward.
fn mean(doubled_area: i128, length: Duration) -> Duration {
  micros = i128(length.micros())
  Int((doubled_area + micros) / (2 * micros)) * 1us
}
