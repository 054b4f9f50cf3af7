// Turns recorded updates into a list of the times at which a view was over its limit.
import ./report { Breach, BreachReport, Charge, TimeOver }
import ./source { Input }
import ./stretch { Stretches }
import ./timeline { Timeline }
import ./window { Window }

pub fn list_breaches(inputs: [Input], window: Window, limit: Duration) -> BreachReport {
  require not inputs.is_empty()

  timelines = inputs.map(input => Timeline.of(input.source.delivered, window))
  oldest = Timeline.oldest_of(timelines)

  // Nothing is over the limit while the view is unknown, even if instant delivery would end that.
  known = oldest.known_part(window)
  instant = inputs.map(input => Timeline.of(input.source.instant, known))
  view = Overage.of(oldest, Timeline.oldest_of(instant), limit, known)
  own = List.filled_by(inputs.size, i => Overage.of(timelines[i], instant[i], limit, known))

  was_over = oldest.is_over_just_before(window.start, limit)
  involved = involved_inputs(view.actual, own)
  breaches = List.filled_by(involved.size, b => {
    stretch = view.actual.list[b]
    charges = involved[b].map(i => charge(inputs[i], own[i], stretch.window()))
    Breach {
      start: stretch.start,
      end: stretch.end,
      peak: stretch.peak,
      length: view.time_in(stretch.window()),
      is_carried_in: was_over and stretch.start == window.start,
      culprit: culprit(charges) else panic("a view is only over its limit when an input is"),
      inputs: charges,
    }
  })

  totals = List.filled_by(inputs.size, i => charge(inputs[i], own[i], window))
  BreachReport {
    unknown: known.start - window.start,
    over_limit: view.time_in(window),
    new_breaches: breaches.count(breach => not breach.is_carried_in),
    breaches,
    culprit: culprit(totals),
    inputs: totals,
  }
}

// For each breach, the positions of the inputs that were over the limit during it. Each input looks
// up its own breaches, since trying every input in every breach would cost their product.
fn involved_inputs(breaches: Stretches, own: [Overage]) -> List<List<Int>> {
  var involved = List.filled(breaches.list.size, List<Int>())
  for i, overage in own {
    for b in breaches.holding(overage.actual) { involved[b].push(i) }
  }

  involved
}

fn charge(input: Input, own: Overage, window: Window) -> Charge {
  Charge { name: input.name, over_limit: own.time_in(window) }
}

fn culprit(charges: [Charge]) -> Text? {
  worst = try charges.max_by(each => each.over_limit.total)
  if worst.over_limit.total > 0s { worst.name } else { none }
}

// When an age is over the limit, and when it would be even with instant delivery.
type Overage { actual: Stretches, instant: Stretches }

fn Overage.of(actual: Timeline, instant: Timeline, limit: Duration, known: Window) -> Overage {
  Overage {
    actual: actual.stretches_over(limit, known),
    instant: instant.stretches_over(limit, known),
  }
}

fn Overage.time_in(self, window: Window) -> TimeOver {
  total = @actual.time_in(window)
  production = @instant.time_in(window)
  TimeOver { total, production, delivery: total - production }
}
