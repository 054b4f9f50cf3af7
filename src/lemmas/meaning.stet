// Facts about the definitions in meaning.stet, which the proofs of the code use.
part of meaning

pub proof fn instant_is_no_older(inputs: [Input], tick: Int) {
  claim no_update <= shown(inputs, tick) <= shown_instantly(inputs, tick) <= max(tick, no_update)
}

pub proof fn production_is_part_of_total(inputs: [Input], window: Window) {
  spec production = doubled_integral(production_ages(inputs, window))
  spec total = doubled_integral(actual_ages(inputs, window))
  claim 0 <= production <= total <= known_ticks(inputs, window).size << 61

  prove every tick in known_ticks(inputs, window) {
    0 <= tick - shown_instantly(inputs, tick) <= tick - shown(inputs, tick) < 1 << 60
  } by {
    instant_is_no_older(inputs, tick)
  }

  integral_is_bounded(production_ages(inputs, window), actual_ages(inputs, window))
}

proof fn integral_is_bounded(lower: [Int], upper: [Int]) {
  require lower.size == upper.size
    and every i in 0..lower.size { 0 <= lower[i] <= upper[i] < 1 << 60 }
  claim 0 <= doubled_integral(lower) <= doubled_integral(upper) <= upper.size << 61
}

pub proof fn known_ticks_are(inputs: [Input], window: Window, known: Window) {
  require window.start <= known.start and known.end == window.end
  require every tick in window.ticks() {
    known.has_tick(tick) == (shown(inputs, tick) != no_update)
  }

  claim known_ticks(inputs, window) == known.ticks()

  range_list_join(window.start.micros(), known.start.micros(), window.end.micros())
}

pub proof fn unknown_ticks_are(updates: [Update], window: Window, first_known: Moment) {
  require window.start <= first_known <= window.end
  require every tick in window.ticks() {
    (newest(updates, tick) == no_update) == (tick < first_known.micros())
  }

  claim window.ticks().count(tick => newest(updates, tick) == no_update)
    == (first_known - window.start).micros()

  count_below(window.start.micros(), window.end.micros(), first_known.micros())
}

proof fn count_below(low: Int, high: Int, bound: Int) {
  claim range_list(low, high).count(tick => tick < bound) == max(min(high, bound) - low, 0)
}

pub proof fn shared_ticks_are_blamed(
  input: Input,
  inputs: [Input],
  own: Timeline,
  oldest: Timeline,
  view: [Span],
  window: Window,
) {
  require every tick in window.ticks() { own.at(tick) == newest(input.source.delivered, tick) }
  require every tick in window.ticks() { oldest.at(tick) == shown(inputs, tick) }
  require oldest.matches(view, window.start, window.end)
  claim own.shared_ticks(view, window.start, window.end) == blamed_ticks(input, inputs, window)
}
