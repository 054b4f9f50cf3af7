// A report that's right doesn't contradict itself.
part of report_laws

pub proof fn right_report_is_consistent(
  report: Report,
  inputs: [Input],
  window: Window,
  limit: Duration,
) {
  require not inputs.is_empty(), is_right(report, inputs, window, limit)
  claim is_consistent(report, window, limit)

  ages_are_consistent(report, inputs, window, limit)
  blame_is_consistent(report, inputs, window, limit)
  prove every i, source in report.sources {
    source.unknown <= report.unknown and 0 <= source.wasted <= source.received
  } by {
    unknown_input_makes_view_unknown(inputs, i, window.ticks())
    improvements_are_arrivals(
      inputs[i].source.delivered,
      window.start.micros(),
      window.end.micros(),
    )
  }
}

proof fn ages_are_consistent(report: Report, inputs: [Input], window: Window, limit: Duration) {
  require has_right_ages(report, inputs, window, limit)
  claim 0s <= report.over_limit <= report.known
  claim if report.age is some(age) { age.average <= age.peak }
  claim if report.age is some(age) { (report.over_limit > 0s) == (age.peak > limit) }

  if report.age is some(age) {
    integral_is_under_peak(actual_ages(inputs, window), age.peak.micros())
    mean_is_under_peak(age.average, age.peak, report.total.doubled_square_micros, report.known)
  }
}

proof fn integral_is_under_peak(ages: [Int], peak: Int) {
  require every age in ages { age < peak }
  claim doubled_integral(ages) <= (2 * peak - 1) * ages.size
}

proof fn mean_is_under_peak(
  average: Duration,
  peak: Duration,
  doubled_area: Int,
  length: Duration,
) {
  require is_nearest_mean(average, doubled_area, length)
  require doubled_area <= (2 * peak.micros() - 1) * length.micros()
  claim average <= peak
}

proof fn blame_is_consistent(report: Report, inputs: [Input], window: Window, limit: Duration) {
  require not inputs.is_empty(), is_right(report, inputs, window, limit)
  claim every source in report.sources { 0s <= source.blamed <= report.known }
  claim (report.most_to_blame is none) == (report.known == 0s)

  prove every i, source in report.sources { 0s <= source.blamed <= report.known } by {
    blamed_ticks_are_known(inputs[i], inputs, window.ticks())
  }

  if known_ticks(inputs, window).first() is some(tick) {
    prove every i in 0..inputs.size {
      if is_oldest(inputs[i], inputs, tick) { report.sources[i].blamed > 0s }
    }
  }
}

proof fn blamed_ticks_are_known(input: Input, inputs: [Input], ticks: [Int]) {
  claim ticks.count(tick => is_oldest(input, inputs, tick))
    <= ticks.filter(tick => shown(inputs, tick) != no_update).size
}

proof fn unknown_input_makes_view_unknown(inputs: [Input], index: Int, ticks: [Int]) {
  require 0 <= index < inputs.size
  claim ticks.count(tick => newest(inputs[index].source.delivered, tick) == no_update)
      + ticks.count(tick => shown(inputs, tick) != no_update)
    <= ticks.size
}

proof fn improvements_are_arrivals(updates: [Update], start: Int, end: Int) {
  decreases end - start
  claim range_list(start, end).count(tick => newest(updates, tick) > newest(updates, tick - 1))
    <= updates.count(update => start <= update.arrived.micros() < end)

  if start < end {
    improvements_are_arrivals(updates, start, end - 1)

    // The last tick can only be an improvement if an update arrives in it.
    prove updates.count(update => start <= update.arrived.micros() < end)
      == updates.count(update => start <= update.arrived.micros() < end - 1)
        + updates.count(update => update.arrived.micros() == end - 1)
  }
}
