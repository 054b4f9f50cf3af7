// Turns recorded updates into a report.
import ./meaning { actual_ages, no_update, shown, shown_instantly }
import ./report { AccumulatedAge, Age, Report, SourceReport }
import ./source { Input }
import ./span { Span, Totals, ages_in, are_in_order }
import ./timeline { Timeline }
import ./view { ViewTimelines }
import ./window { Window }

pub fn measure(inputs: [Input], window: Window, limit: Duration) -> Report {
  require not inputs.is_empty()
  claim meaning.has_right_ages(result, inputs, window, limit)
  claim meaning.adds_up(result, window)
  claim meaning.has_right_sources(result, inputs, window)
  claim meaning.is_most_blamed(result.most_to_blame, result.sources)

  // Taking the timelines apart, here and in `instant_spans`, frees each part after its last use.
  ViewTimelines { view: oldest, inputs: timelines } = take ViewTimelines.actual(inputs, window)
  known = oldest.known_part(window)
  proof meaning.known_ticks_are(inputs, window, known)
  prove oldest.ages(known.start, known.end) == actual_ages(inputs, window)
  view = oldest.spans(window)
  actual = Totals.of(view, limit)
  instant = Totals.of(instant_spans(inputs, known), limit)
  proof meaning.production_is_part_of_total(inputs, window)

  sources = List.filled_by(inputs.size, i => source_report(inputs[i], timelines[i], view, window))
  prove every i, source in sources {
    source.blamed.micros() == meaning.blamed_ticks(inputs[i], inputs, window)
  } by {
    meaning.shared_ticks_are_blamed(inputs[i], inputs, timelines[i], oldest, view, window)
  }

  Report {
    unknown: window.length() - actual.length,
    known: actual.length,
    over_limit: actual.over_limit,
    age: age(actual, instant),
    total: AccumulatedAge { doubled_square_micros: actual.doubled_area },
    production: AccumulatedAge { doubled_square_micros: instant.doubled_area },
    delivery: AccumulatedAge { doubled_square_micros: actual.doubled_area - instant.doubled_area },
    most_to_blame: most_to_blame(sources),
    sources,
  }
}

fn instant_spans(inputs: [Input], known: Window) -> List<Span> {
  require not inputs.is_empty()
  proved require every tick in known.start.micros()..known.end.micros() {
    shown(inputs, tick) != no_update
  }

  claim ages_in(result) == known.ticks().map(tick => tick - shown_instantly(inputs, tick))

  ViewTimelines { view: oldest, .. } = take ViewTimelines.instant(inputs, known)
  prove oldest.known_part(known) == known by {
    spec first = known.start.micros()
    meaning.instant_is_no_older(inputs, first)
  }

  oldest.spans(known)
}

fn source_report(input: Input, timeline: Timeline, view: [Span], window: Window) -> SourceReport {
  proved require every tick: Int {
    if window.has_tick(tick) or window.has_tick(tick + 1) {
      timeline.at(tick) == meaning.newest(input.source.delivered, tick)
    }
  }

  proved require are_in_order(view)
  claim meaning.describes_input(result, input, window)
  claim result.blamed.micros() == timeline.shared_ticks(view, window.start, window.end)

  proof meaning.unknown_ticks_are(input.source.delivered, window, timeline.known_part(window).start)
  received = input.source.delivered.count(update => window.has(update.arrived))
  SourceReport {
    name: input.name,
    unknown: timeline.known_part(window).start - window.start,
    blamed: timeline.time_shared_with(view, window),
    received,
    wasted: received - timeline.improvements(window),
  }
}

fn most_to_blame(sources: [SourceReport]) -> Text? {
  claim meaning.is_most_blamed(result, sources)

  worst = try sources.max_by(source => source.blamed)
  if worst.blamed > 0s { worst.name } else { none }
}

fn age(actual: Totals, instant: Totals) -> Age? {
  proved require 0 <= instant.doubled_area <= actual.doubled_area <= actual.length.micros() << 61

  if actual.length == 0s { return none }
  average = mean(actual.doubled_area, actual.length)
  average_production = mean(instant.doubled_area, actual.length)

  // If delivery were rounded by itself, the two shares might miss the average by a microsecond.
  average_delivery = average - average_production
  Age { average, average_production, average_delivery, peak: actual.peak }
}

// Rounds to the nearest microsecond, and a half upward.
fn mean(doubled_area: i128, length: Duration) -> Duration {
  require length > 0s
  proved require 0 <= doubled_area <= length.micros() << 61
  claim meaning.is_nearest_mean(result, doubled_area, length)

  micros = i128(length.micros())
  Int((doubled_area + micros) / (2 * micros)) * 1us
}
