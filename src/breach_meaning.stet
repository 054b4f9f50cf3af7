// What a list of breaches means, one microsecond at a time, in the terms of meaning.stet. Only
// claims use these definitions.
import ./breach_report { Breach, BreachReport, Charge, TimeOver }
import ./meaning { is_over, is_split, newest, no_update, shown, shown_instantly }
import ./source { Input }
import ./window { Window }

pub spec fn is_breached(inputs: [Input], tick: Int, limit: Duration) -> Bool {
  is_over(shown(inputs, tick), tick, limit)
}

// Nothing counts while the view is unknown, here or in the next two.
pub spec fn is_breached_instantly(inputs: [Input], tick: Int, limit: Duration) -> Bool {
  shown(inputs, tick) != no_update and is_over(shown_instantly(inputs, tick), tick, limit)
}

pub spec fn is_charged(input: Input, inputs: [Input], tick: Int, limit: Duration) -> Bool {
  shown(inputs, tick) != no_update and is_over(newest(input.source.delivered, tick), tick, limit)
}

pub spec fn is_charged_instantly(
  input: Input,
  inputs: [Input],
  tick: Int,
  limit: Duration,
) -> Bool {
  shown(inputs, tick) != no_update and is_over(newest(input.source.instant, tick), tick, limit)
}

// The two parts make up the whole, and neither is negative.
pub spec fn adds_up(time: TimeOver) -> Bool {
  is_split(time.total.micros(), time.production.micros(), time.delivery.micros())
}

pub spec fn is_view_time(time: TimeOver, inputs: [Input], ticks: [Int], limit: Duration) -> Bool {
  time.total.micros() == ticks.count(tick => is_breached(inputs, tick, limit))
    and time.production.micros() == ticks.count(tick => is_breached_instantly(inputs, tick, limit))
    and adds_up(time)
}

pub spec fn is_charge(
  charge: Charge,
  input: Input,
  inputs: [Input],
  ticks: [Int],
  limit: Duration,
) -> Bool {
  time = charge.over_limit
  charge.name == input.name
    and time.total.micros() == ticks.count(tick => is_charged(input, inputs, tick, limit))
    and time.production.micros()
      == ticks.count(tick => is_charged_instantly(input, inputs, tick, limit))
    and adds_up(time)
}

// No input is charged with more than the one that's named, and none before it with as much.
pub spec fn is_culprit(name: Text, charges: [Charge]) -> Bool {
  any i, worst in charges {
    name == worst.name
      and (every other in charges { other.over_limit.total <= worst.over_limit.total })
      and every earlier in 0..i { charges[earlier].over_limit.total < worst.over_limit.total }
  }
}

pub spec fn ticks_of(breach: Breach) -> [Int] {
  range_list(breach.start.micros(), breach.end.micros())
}

// The breaches hold just the ticks that are over the limit. None is empty, and no two touch.
pub spec fn are_the_breaches(
  breaches: [Breach],
  inputs: [Input],
  window: Window,
  limit: Duration,
) -> Bool {
  (every breach in breaches { window.start <= breach.start < breach.end <= window.end })
    and (every j in 0..breaches.size {
      every i in 0..j { breaches[i].end < breaches[j].start }
    })
    and every tick in window.start.micros()..window.end.micros() {
      is_breached(inputs, tick, limit)
        == any breach in breaches { breach.start.micros() <= tick < breach.end.micros() }
    }
}

pub spec fn is_peak(peak: Duration, inputs: [Input], start: Moment, end: Moment) -> Bool {
  (every tick in start.micros()..end.micros() { tick - shown(inputs, tick) < peak.micros() })
    and any tick in start.micros()..end.micros() { tick - shown(inputs, tick) == peak.micros() - 1 }
}

// The positions of the inputs that are charged in any of these ticks.
pub spec fn charged_inputs(inputs: [Input], ticks: [Int], limit: Duration) -> [Int] {
  claim every i in result { 0 <= i < inputs.size }

  range_list(0, inputs.size).filter(i => is_ever_charged(inputs, i, ticks, limit))
}

pub spec fn is_ever_charged(inputs: [Input], position: Int, ticks: [Int], limit: Duration) -> Bool {
  0 <= position < inputs.size
    and any tick in ticks { is_charged(inputs[position], inputs, tick, limit) }
}

pub spec fn are_charges(charges: [Charge], inputs: [Input], ticks: [Int], limit: Duration) -> Bool {
  charged = charged_inputs(inputs, ticks, limit)
  charges.size == charged.size
    and every k, charge in charges { is_charge(charge, inputs[charged[k]], inputs, ticks, limit) }
}

pub spec fn describes_breach(
  breach: Breach,
  inputs: [Input],
  window: Window,
  limit: Duration,
) -> Bool {
  is_peak(breach.peak, inputs, breach.start, breach.end)
    and breach.length.total == breach.end - breach.start
    and is_view_time(breach.length, inputs, ticks_of(breach), limit)
    and breach.is_carried_in
      == (breach.start == window.start and is_breached(inputs, window.start.micros() - 1, limit))
    and are_charges(breach.inputs, inputs, ticks_of(breach), limit)
    and is_culprit(breach.culprit, breach.inputs)
}

pub spec fn has_right_totals(
  report: BreachReport,
  inputs: [Input],
  window: Window,
  limit: Duration,
) -> Bool {
  report.unknown.micros() == window.ticks().count(tick => shown(inputs, tick) == no_update)
    and is_view_time(report.over_limit, inputs, window.ticks(), limit)
    and report.new_breaches == report.breaches.count(breach => not breach.is_carried_in)
    and report.inputs.size == inputs.size
    and (every i, charge in report.inputs {
      is_charge(charge, inputs[i], inputs, window.ticks(), limit)
    })
    and (report.culprit is none) == report.breaches.is_empty()
    and if report.culprit is some(name) { is_culprit(name, report.inputs) }
}

// All that's claimed of a list of breaches.
pub spec fn is_right(
  report: BreachReport,
  inputs: [Input],
  window: Window,
  limit: Duration,
) -> Bool {
  are_the_breaches(report.breaches, inputs, window, limit)
    and (every breach in report.breaches { describes_breach(breach, inputs, window, limit) })
    and has_right_totals(report, inputs, window, limit)
}
