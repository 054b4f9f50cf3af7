// The times over the limit, and the number of new breaches, can be split at any moment.
part of breach_laws

pub proof fn lists_join(
  whole: BreachReport,
  first: BreachReport,
  second: BreachReport,
  inputs: [Input],
  window: Window,
  early: Window,
  late: Window,
  limit: Duration,
) {
  require is_cut(window, early, late), is_right(whole, inputs, window, limit)
  require is_right(first, inputs, early, limit), is_right(second, inputs, late, limit)
  claim is_sum(whole, first, second)

  prove window.ticks() == early.ticks() + late.ticks() by {
    range_list_join(window.start.micros(), early.end.micros(), window.end.micros())
  }

  new_breaches_are_onsets(whole, inputs, window, limit)
  new_breaches_are_onsets(first, inputs, early, limit)  // Each part counts its own onsets,
  new_breaches_are_onsets(second, inputs, late, limit)  // and so the counts add up.
  counts_join(inputs, early.ticks(), late.ticks(), limit)
  view_times_join(
    whole.over_limit,
    first.over_limit,
    second.over_limit,
    inputs,
    early.ticks(),
    late.ticks(),
    limit,
  )
}

// Whether the view goes over the limit at this tick. Unlike a breach, that's the same in any
// window.
spec fn is_onset(inputs: [Input], tick: Int, limit: Duration) -> Bool {
  is_breached(inputs, tick, limit) and not is_breached(inputs, tick - 1, limit)
}

spec fn onsets(inputs: [Input], ticks: [Int], limit: Duration) -> Int {
  ticks.count(tick => is_onset(inputs, tick, limit))
}

proof fn new_breaches_are_onsets(
  report: BreachReport,
  inputs: [Input],
  window: Window,
  limit: Duration,
) {
  require is_right(report, inputs, window, limit)
  claim report.new_breaches == onsets(inputs, window.ticks(), limit)

  count_same(
    report.breaches,
    breach => not breach.is_carried_in,
    breach => is_onset(inputs, breach.start.micros(), limit),
  )
  onsets_start_breaches(report.breaches, inputs, window, limit)
}

proof fn onsets_start_breaches(
  breaches: [Breach],
  inputs: [Input],
  window: Window,
  limit: Duration,
) {
  require are_the_breaches(breaches, inputs, window, limit)
  decreases breaches.size
  claim breaches.count(breach => is_onset(inputs, breach.start.micros(), limit))
    == onsets(inputs, window.ticks(), limit)

  if breaches.last() is some(last) {
    spec start = last.start.micros()
    earlier = Window { start: window.start, end: last.start }
    onsets_start_breaches(breaches[..breaches.size - 1], inputs, earlier, limit)
    range_list_join(window.start.micros(), start, window.end.micros())
    range_list_join(start, start + 1, window.end.micros())
    prove onsets(inputs, range_list(start + 1, window.end.micros()), limit) == 0
  }
}

proof fn counts_join(inputs: [Input], early: [Int], late: [Int], limit: Duration) {
  claim onsets(inputs, early + late, limit)
    == onsets(inputs, early, limit) + onsets(inputs, late, limit)
  claim (early + late).count(tick => shown(inputs, tick) == no_update)
    == early.count(tick => shown(inputs, tick) == no_update)
      + late.count(tick => shown(inputs, tick) == no_update)
}

proof fn view_times_join(
  whole: TimeOver,
  first: TimeOver,
  second: TimeOver,
  inputs: [Input],
  early: [Int],
  late: [Int],
  limit: Duration,
) {
  require is_view_time(whole, inputs, early + late, limit)
  require is_view_time(first, inputs, early, limit), is_view_time(second, inputs, late, limit)
  claim is_time_sum(whole, first, second)
}
