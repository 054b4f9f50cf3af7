// Takes what the code knows about stretches to what breach_meaning.stet asks for.
part of breaches

spec fn Overage.is_of_view(self, inputs: [Input], window: Window, limit: Duration) -> Bool {
  every tick: Int {
    @actual.has_tick(tick) == (window.has_tick(tick) and is_breached(inputs, tick, limit))
      and @instant.has_tick(tick)
        == (window.has_tick(tick) and is_breached_instantly(inputs, tick, limit))
  }
}

spec fn Overage.is_of_input(
  self,
  input: Input,
  inputs: [Input],
  window: Window,
  limit: Duration,
) -> Bool {
  every tick: Int {
    @actual.has_tick(tick) == (window.has_tick(tick) and is_charged(input, inputs, tick, limit))
      and @instant.has_tick(tick)
        == (window.has_tick(tick) and is_charged_instantly(input, inputs, tick, limit))
  }
}

spec fn are_of_inputs(
  overages: [Overage],
  inputs: [Input],
  window: Window,
  limit: Duration,
) -> Bool {
  overages.size == inputs.size
    and every i in 0..inputs.size { overages[i].is_of_input(inputs[i], inputs, window, limit) }
}

spec fn Overage.has_time(self, time: TimeOver, window: Window) -> Bool {
  time.total.micros() == window.ticks().count(tick => @actual.has_tick(tick))
    and time.production.micros() == window.ticks().count(tick => @instant.has_tick(tick))
    and time.delivery == time.total - time.production
}

spec fn is_inside(piece: Window, window: Window) -> Bool {
  window.start <= piece.start and piece.end <= window.end
}

// The positions of the inputs, among the first few, that were over the limit during a breach.
spec fn involved_in(breach: Stretch, overages: [Overage], count: Int) -> [Int] {
  range_list(0, count).filter(i => is_involved(breach, overages, i))
}

spec fn is_involved(breach: Stretch, overages: [Overage], i: Int) -> Bool {
  0 <= i < overages.size and any stretch in overages[i].actual.list { breach.overlaps(stretch) }
}

proof fn view_time_is_right(
  time: TimeOver,
  view: Overage,
  piece: Window,
  inputs: [Input],
  window: Window,
  limit: Duration,
) {
  require view.is_of_view(inputs, window, limit),
    view.has_time(time, piece),
    is_inside(piece, window)
  claim is_view_time(time, inputs, piece.ticks(), limit)

  prove every tick in piece.ticks() {
    if view.instant.has_tick(tick) { view.actual.has_tick(tick) }
  } by {
    meaning.instant_is_no_older(inputs, tick)
  }

  prove time.production <= time.total
}

proof fn charge_is_right(
  charge: Charge,
  overages: [Overage],
  i: Int,
  piece: Window,
  inputs: [Input],
  window: Window,
  limit: Duration,
) {
  require are_of_inputs(overages, inputs, window, limit),
    0 <= i < inputs.size,
    is_inside(piece, window)
  require charge.name == inputs[i].name, overages[i].has_time(charge.over_limit, piece)
  claim is_charge(charge, inputs[i], inputs, piece.ticks(), limit)

  prove overages[i].is_of_input(inputs[i], inputs, window, limit)
  prove every tick in piece.ticks() {
    if overages[i].instant.has_tick(tick) { overages[i].actual.has_tick(tick) }
  } by {
    charged_instantly_is_charged(inputs, i, tick, limit)
  }

  prove charge.over_limit.production <= charge.over_limit.total
}

proof fn charged_instantly_is_charged(inputs: [Input], i: Int, tick: Int, limit: Duration) {
  require 0 <= i < inputs.size, is_charged_instantly(inputs[i], inputs, tick, limit)
  claim is_charged(inputs[i], inputs, tick, limit)
}

proof fn breached_when_charged(inputs: [Input], tick: Int, limit: Duration) {
  claim is_breached(inputs, tick, limit)
    == any i in 0..inputs.size { is_charged(inputs[i], inputs, tick, limit) }
}

proof fn view_contains_inputs(
  view: Overage,
  overages: [Overage],
  inputs: [Input],
  window: Window,
  limit: Duration,
) {
  require view.is_of_view(inputs, window, limit), are_of_inputs(overages, inputs, window, limit)
  claim every overage in overages { view.actual.contains(overage.actual) }
}

proof fn involved_are_charged(
  breach: Stretch,
  overages: [Overage],
  inputs: [Input],
  window: Window,
  limit: Duration,
) {
  require are_of_inputs(overages, inputs, window, limit), is_inside(breach.window(), window)
  claim involved_in(breach, overages, overages.size)
    == charged_inputs(inputs, breach.window().ticks(), limit)

  prove every i in 0..overages.size {
    is_involved(breach, overages, i) == is_ever_charged(inputs, i, breach.window().ticks(), limit)
  } by {
    overlap_is_a_shared_tick(breach, overages[i].actual)
  }
}

proof fn overlap_is_a_shared_tick(breach: Stretch, inner: Stretches) {
  claim (any stretch in inner.list { breach.overlaps(stretch) })
    == any tick in breach.window().ticks() { inner.has_tick(tick) }

  if inner.list.first_where(stretch => breach.overlaps(stretch)) is some(stretch) {
    spec first = max(breach.start, stretch.start).micros()
    tick_is_listed(breach.window(), first)
  }
}

proof fn breach_has_a_charge(
  charges: [Charge],
  inputs: [Input],
  ticks: [Int],
  tick: Int,
  limit: Duration,
) {
  require are_charges(charges, inputs, ticks, limit),
    ticks.has(tick),
    is_breached(inputs, tick, limit)
  claim any charge in charges { charge.over_limit.total > 0s }

  breached_when_charged(inputs, tick, limit)
}

proof fn window_has_a_charge_if_breached(
  totals: [Charge],
  breaches: [Breach],
  inputs: [Input],
  window: Window,
  limit: Duration,
) {
  require are_the_breaches(breaches, inputs, window, limit), totals.size == inputs.size
  require every i, charge in totals { is_charge(charge, inputs[i], inputs, window.ticks(), limit) }
  claim breaches.is_empty() == every charge in totals { charge.over_limit.total <= 0s }

  if breaches.first() is some(breach) {
    spec tick = breach.start.micros()
    tick_is_listed(window, tick)
    prove is_breached(inputs, tick, limit)
    breached_when_charged(inputs, tick, limit)
  }
}

spec fn stretch_is_right(stretch: Stretch, inputs: [Input], window: Window) -> Bool {
  window.start <= stretch.start
    and stretch.end <= window.end
    and is_peak(stretch.peak, inputs, stretch.start, stretch.end)
}

proof fn unknown_ticks_are(inputs: [Input], window: Window, known: Window) {
  require is_known_part(known, inputs, window)
  claim window.ticks().count(tick => shown(inputs, tick) == no_update)
    == (known.start - window.start).micros()

  meaning.known_ticks_are(inputs, window, known)
}

proof fn tick_is_listed(window: Window, tick: Int) {
  require window.has_tick(tick)
  claim window.ticks().has(tick)

  prove window.ticks()[tick - window.start.micros()] == tick
}

spec fn is_known_part(known: Window, inputs: [Input], window: Window) -> Bool {
  window.start <= known.start
    and known.end == window.end
    and every tick in window.start.micros()..window.end.micros() {
      known.has_tick(tick) == (shown(inputs, tick) != no_update)
    }
}

spec fn Overage.follows(
  self,
  actual: Timeline,
  instant: Timeline,
  limit: Duration,
  known: Window,
) -> Bool {
  opaque
  (every tick: Int {
    @actual.has_tick(tick) == (known.has_tick(tick) and is_over(actual.at(tick), tick, limit))
      and @instant.has_tick(tick)
        == (known.has_tick(tick) and is_over(instant.at(tick), tick, limit))
  })
    and every stretch in @actual.list {
      is_inside(stretch.window(), known) and actual.has_peak_of(stretch)
    }
}

proof fn view_overage_is_right(
  view: Overage,
  actual: Timeline,
  instant: Timeline,
  known: Window,
  inputs: [Input],
  window: Window,
  limit: Duration,
) {
  require is_known_part(known, inputs, window), view.follows(actual, instant, limit, known)
  require every tick in known.start.micros()..known.end.micros() {
    actual.at(tick) == shown(inputs, tick) and instant.at(tick) == shown_instantly(inputs, tick)
  }

  claim view.is_of_view(inputs, window, limit)
  claim every stretch in view.actual.list { stretch_is_right(stretch, inputs, window) }
}
