// Every measure of a window can be split at any moment in it.
part of report_laws

pub proof fn reports_join(
  whole: Report,
  first: Report,
  second: Report,
  inputs: [Input],
  window: Window,
  early: Window,
  late: Window,
  limit: Duration,
) {
  require is_cut(window, early, late), is_right(whole, inputs, window, limit)
  require is_right(first, inputs, early, limit), is_right(second, inputs, late, limit)
  claim is_sum(whole, first, second)

  ages_join(inputs, window, early, late)
  peaks_join(
    peak(whole),
    peak(first),
    peak(second),
    actual_ages(inputs, early),
    actual_ages(inputs, late),
  )
  prove every i, source in whole.sources {
    is_source_sum(source, first.sources[i], second.sources[i])
  } by {
    blame_joins(inputs[i], inputs, window, early, late)
    sources_join(source, first.sources[i], second.sources[i], inputs[i], window, early, late)
  }
}

proof fn ticks_join(window: Window, early: Window, late: Window) {
  require is_cut(window, early, late)
  claim window.ticks() == early.ticks() + late.ticks()
}

proof fn ages_join(inputs: [Input], window: Window, early: Window, late: Window) {
  require is_cut(window, early, late)
  claim actual_ages(inputs, window) == actual_ages(inputs, early) + actual_ages(inputs, late)
  claim production_ages(inputs, window)
    == production_ages(inputs, early) + production_ages(inputs, late)

  ticks_join(window, early, late)
}

spec fn is_peak(height: Duration, ages: [Int]) -> Bool {
  if ages.is_empty() { return height == 0s }
  height > 0s and ages.has(height.micros() - 1) and every age in ages { age < height.micros() }
}

proof fn peaks_join(whole: Duration, first: Duration, second: Duration, early: [Int], late: [Int]) {
  require is_peak(whole, early + late), is_peak(first, early), is_peak(second, late)
  claim whole == max(first, second)
}

proof fn blame_joins(input: Input, inputs: [Input], window: Window, early: Window, late: Window) {
  require is_cut(window, early, late)
  claim blamed_ticks(input, inputs, window)
    == blamed_ticks(input, inputs, early) + blamed_ticks(input, inputs, late)
}

proof fn sources_join(
  whole: SourceReport,
  first: SourceReport,
  second: SourceReport,
  input: Input,
  window: Window,
  early: Window,
  late: Window,
) {
  require is_cut(window, early, late), describes_input(whole, input, window)
  require describes_input(first, input, early), describes_input(second, input, late)
  claim whole.unknown.micros() == first.unknown.micros() + second.unknown.micros()
  claim whole.received == first.received + second.received
  claim whole.wasted == first.wasted + second.wasted

  ticks_join(window, early, late)
}
