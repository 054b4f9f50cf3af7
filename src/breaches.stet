// Turns recorded updates into a list of the times at which a view was over its limit.
part lemmas/breaches

import ./breach_meaning {
  are_charges, are_the_breaches, charged_inputs, describes_breach, has_right_totals, is_breached,
  is_breached_instantly, is_charge, is_charged, is_charged_instantly, is_culprit, is_ever_charged,
  is_peak, is_view_time,
}
import ./breach_report { Breach, BreachReport, Charge, TimeOver }
import ./meaning { is_over, no_update, shown, shown_instantly }
import ./source { Input }
import ./stretch { Stretch, Stretches }
import ./timeline { Timeline }
import ./view { ViewTimelines }
import ./window { Window }

pub fn list_breaches(inputs: [Input], window: Window, limit: Duration) -> BreachReport {
  require not inputs.is_empty(), limit >= 0s
  claim are_the_breaches(result.breaches, inputs, window, limit)
  claim every breach in result.breaches { describes_breach(breach, inputs, window, limit) }
  claim has_right_totals(result, inputs, window, limit)

  finder = BreachFinder.of(inputs, window, limit)
  breaches = finder.breaches()
  totals = List.filled_by(inputs.size, i => finder.charge(i, window))
  proof window_has_a_charge_if_breached(totals, breaches, inputs, window, limit)

  BreachReport {
    unknown: finder.unknown,
    over_limit: finder.time_in(window),
    new_breaches: breaches.count(breach => not breach.is_carried_in),
    breaches,
    culprit: culprit(totals),
    inputs: totals,
  }
}

// A query, with the times at which its view and each of its inputs were over the limit. Every
// breach and total is read off these.
type BreachFinder {
  inputs: [Input],
  window: Window,
  limit: Duration,
  unknown: Duration,
  // Whether the view was over the limit in the microsecond before the window.
  was_over_before: Bool,
  // When the view was over the limit. Each of its actual stretches is a breach.
  view_overage: Overage,
  // For each input, when its own age was over the limit, whether or not it was the oldest.
  input_overages: List<Overage>,
}
  claim @unknown.micros() == @window.ticks().count(tick => shown(@inputs, tick) == no_update)
  claim if @window.start < @window.end {
    @was_over_before == is_breached(@inputs, @window.start.micros() - 1, @limit)
  }
  claim @view_overage.is_of_view(@inputs, @window, @limit)
  claim are_of_inputs(@input_overages, @inputs, @window, @limit)
  claim every stretch in @view_overage.actual.list { stretch_is_right(stretch, @inputs, @window) }

fn BreachFinder.of(inputs: [Input], window: Window, limit: Duration) -> BreachFinder {
  require not inputs.is_empty(), limit >= 0s
  claim identical(result.inputs, inputs) and result.window == window and result.limit == limit

  actual = ViewTimelines.actual(inputs, window)
  known = actual.view.known_part(window)
  instant = ViewTimelines.instant(inputs, known)

  view_overage = Overage.of(actual.view, instant.view, limit, known)
  input_overages =
    List.filled_by(inputs.size, i => Overage.of(actual.inputs[i], instant.inputs[i], limit, known))
  proof view_overage_is_right(view_overage, actual.view, instant.view, known, inputs, window, limit)
  proof unknown_ticks_are(inputs, window, known)

  BreachFinder {
    inputs,
    window,
    limit,
    unknown: known.start - window.start,
    was_over_before: actual.view.is_over_just_before(window.start, limit),
    view_overage,
    input_overages,
  }
}

fn BreachFinder.breaches(self) -> List<Breach> {
  claim are_the_breaches(result, @inputs, @window, @limit)
  claim every breach in result { describes_breach(breach, @inputs, @window, @limit) }

  proof view_contains_inputs(@view_overage, @input_overages, @inputs, @window, @limit)
  involved = involved_inputs(@view_overage.actual, @input_overages)
  List.filled_by(involved.size, b => @breach(@view_overage.actual.list[b], involved[b]))
}

// For each breach, the positions of the inputs that were over the limit during it. Each input looks
// up its own breaches, since trying every input in every breach would cost their product.
fn involved_inputs(breaches: Stretches, input_overages: [Overage]) -> List<List<Int>> {
  proved require every overage in input_overages { breaches.contains(overage.actual) }
  claim result.size == breaches.list.size
  claim every b in 0..result.size {
    result[b] == involved_in(breaches.list[b], input_overages, input_overages.size)
  }

  var involved = List.filled(breaches.list.size, List<Int>())
  for i, overage in input_overages {
    invariant every b in 0..involved.size {
      involved[b] == involved_in(breaches.list[b], input_overages, i)
    }

    positions = breaches.holding(overage.actual)
    for index, position in positions {
      invariant every b in 0..involved.size {
        involved[b]
          == involved_in(breaches.list[b], input_overages, i)
            + if positions[..index].has(b) { [i] } else { [] }
      }

      involved[position].push(i)
    }
  }

  involved
}

fn BreachFinder.breach(self, stretch: Stretch, involved: [Int]) -> Breach {
  proved require @view_overage.actual.list.has(stretch)
  proved require involved == involved_in(stretch, @input_overages, @input_overages.size)
  claim result.start == stretch.start and result.end == stretch.end
  claim describes_breach(result, @inputs, @window, @limit)

  piece = stretch.window()
  proof involved_are_charged(stretch, @input_overages, @inputs, @window, @limit)
  charges = involved.map(i => @charge(i, piece))
  prove are_charges(charges, @inputs, piece.ticks(), @limit)
  prove every tick in piece.ticks() {
    @view_overage.actual.has_tick(tick) and is_breached(@inputs, tick, @limit)
  }

  proof breach_has_a_charge(charges, @inputs, piece.ticks(), stretch.start.micros(), @limit)

  Breach {
    start: stretch.start,
    end: stretch.end,
    peak: stretch.peak,
    length: @time_in(piece),
    is_carried_in: @was_over_before and stretch.start == @window.start,
    culprit: culprit(charges) else panic("a view is only over its limit when an input is"),
    inputs: charges,
  }
}

fn BreachFinder.time_in(self, piece: Window) -> TimeOver {
  proved require is_inside(piece, @window)
  claim is_view_time(result, @inputs, piece.ticks(), @limit) by {
    view_time_is_right(result, @view_overage, piece, @inputs, @window, @limit)
  }

  @view_overage.time_in(piece)
}

fn BreachFinder.charge(self, position: Int, piece: Window) -> Charge {
  proved require 0 <= position < @inputs.size, is_inside(piece, @window)
  claim is_charge(result, @inputs[position], @inputs, piece.ticks(), @limit) by {
    charge_is_right(result, @input_overages, position, piece, @inputs, @window, @limit)
  }

  Charge { name: @inputs[position].name, over_limit: @input_overages[position].time_in(piece) }
}

fn culprit(charges: [Charge]) -> Text? {
  claim (result is none) == every charge in charges { charge.over_limit.total <= 0s }
  claim if result is some(name) { is_culprit(name, charges) }

  worst = try charges.max_by(charge => charge.over_limit.total)
  if worst.over_limit.total > 0s { worst.name } else { none }
}

// When an age is over the limit, and when it would be even with instant delivery.
type Overage { actual: Stretches, instant: Stretches }

fn Overage.of(actual: Timeline, instant: Timeline, limit: Duration, known: Window) -> Overage {
  require limit >= 0s
  claim result.follows(actual, instant, limit, known)

  Overage {
    actual: actual.stretches_over(limit, known),
    instant: instant.stretches_over(limit, known),
  }
}

fn Overage.time_in(self, window: Window) -> TimeOver {
  claim @has_time(result, window)

  total = @actual.time_in(window)
  production = @instant.time_in(window)
  TimeOver { total, production, delivery: total - production }
}
