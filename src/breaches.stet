// Turns recorded updates into a list of the times at which a view was over its limit.
import ./report { Breach, BreachReport, TimeOver }
import ./source { Input }
import ./stretch { Stretches }
import ./timeline { Timeline }
import ./window { Window }

pub fn list_breaches(inputs: [Input], window: Window, limit: Duration) -> BreachReport {
  require not inputs.is_empty()

  timelines = inputs.map(input => Timeline.of(input.source.delivered, window))
  oldest = Timeline.oldest_of(timelines)

  // Nothing is over the limit while the view is unknown, even if instant delivery would end that.
  known = oldest.known_part(window)
  instant = inputs.map(input => Timeline.of(input.source.instant, known))
  view = Overage.of(oldest, Timeline.oldest_of(instant), limit, known)

  was_over = oldest.is_over_just_before(window.start, limit)
  breaches = view.actual.list.map(stretch => Breach {
    start: stretch.start,
    end: stretch.end,
    peak: stretch.peak,
    length: view.time_in(stretch.window()),
    is_carried_in: was_over and stretch.start == window.start,
  })

  BreachReport {
    unknown: known.start - window.start,
    over_limit: view.time_in(window),
    new_breaches: breaches.count(breach => not breach.is_carried_in),
    breaches,
  }
}

// When an age is over the limit, and when it would be even with instant delivery.
type Overage { actual: Stretches, instant: Stretches }

fn Overage.of(actual: Timeline, instant: Timeline, limit: Duration, known: Window) -> Overage {
  Overage {
    actual: actual.stretches_over(limit, known),
    instant: instant.stretches_over(limit, known),
  }
}

fn Overage.time_in(self, window: Window) -> TimeOver {
  total = @actual.time_in(window)
  production = @instant.time_in(window)
  TimeOver { total, production, delivery: total - production }
}
