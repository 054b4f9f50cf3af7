// A list of breaches that's right doesn't contradict itself.
part of breach_laws

pub proof fn right_list_is_consistent(
  report: BreachReport,
  inputs: [Input],
  window: Window,
  limit: Duration,
) {
  require is_right(report, inputs, window, limit)
  claim is_consistent(report, window, limit)

  prove every i, input in report.inputs { is_within(input.over_limit, report.over_limit) } by {
    charge_is_within(input, report.over_limit, inputs, i, window.ticks(), limit)
  }

  prove every breach in report.breaches {
    window.start + report.unknown <= breach.start and is_sound_breach(breach, limit)
  } by {
    unknown_time_comes_first(inputs, window, breach.start.micros())
    right_breach_is_sound(breach, inputs, window, limit)
  }
}

proof fn unknown_time_comes_first(inputs: [Input], window: Window, known: Int) {
  require window.has_tick(known), shown(inputs, known) != no_update
  claim window.ticks().count(tick => shown(inputs, tick) == no_update)
    <= known - window.start.micros()

  range_list_join(window.start.micros(), known, window.end.micros())
  prove every tick in known..window.end.micros() { shown(inputs, tick) != no_update } by {
    view_stays_known(inputs, known, tick)
  }
}

proof fn view_stays_known(inputs: [Input], known: Int, later: Int) {
  require known <= later, shown(inputs, known) != no_update
  claim shown(inputs, later) != no_update
}

proof fn right_breach_is_sound(breach: Breach, inputs: [Input], window: Window, limit: Duration) {
  require describes_breach(breach, inputs, window, limit)
  require breach.start < breach.end, is_breached(inputs, breach.start.micros(), limit)
  claim is_sound_breach(breach, limit)

  spec charged = charged_inputs(inputs, ticks_of(breach), limit)
  prove every k, input in breach.inputs {
    input.over_limit.total > 0s and is_within(input.over_limit, breach.length)
  } by {
    charge_is_within(input, breach.length, inputs, charged[k], ticks_of(breach), limit)
  }
}

proof fn charge_is_within(
  charge: Charge,
  view: TimeOver,
  inputs: [Input],
  i: Int,
  ticks: [Int],
  limit: Duration,
) {
  require 0 <= i < inputs.size
  require is_charge(charge, inputs[i], inputs, ticks, limit),
    is_view_time(view, inputs, ticks, limit)
  claim is_within(charge.over_limit, view)

  prove every tick in ticks {
    (if is_charged(inputs[i], inputs, tick, limit) { is_breached(inputs, tick, limit) })
      and if is_charged_instantly(inputs[i], inputs, tick, limit) {
        is_breached_instantly(inputs, tick, limit)
      }
  } by {
    meaning.instant_is_no_older(inputs, tick)
  }
}
