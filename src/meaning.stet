// What the measures mean, one microsecond at a time. Only claims use these definitions. A tick is a
// microsecond, counted from the epoch.
part lemmas/meaning

import ./report { Report, SourceReport }
import ./source { Input, Source }
import ./span { Span, shows }
import ./timeline { Timeline }
import ./update { Update }
import ./window { Window }

// Stands for "no update yet". It's earlier than any Moment.
pub const no_update = -(1 << 60)

// When the newest of the updates that had arrived by this tick was created.
pub spec fn newest(updates: [Update], tick: Int) -> Int {
  claim every update in updates {
    if update.arrived.micros() <= tick { update.created.micros() <= result }
  }

  claim result == no_update or any update in updates {
    update.arrived.micros() <= tick and update.created.micros() == result
  }

  claim result == no_update or -(1 << 59) <= result <= tick

  last = updates.last() else return no_update
  earlier = newest(updates[..updates.size - 1], tick)
  if last.arrived.micros() <= tick { max(earlier, last.created.micros()) } else { earlier }
}

// A list's `min` is ordinary code, so it would limit the list's size, and a program that imports
// this package can't prove that limit in our lemmas.
spec fn earliest(ticks: [Int]) -> Int {
  claim every tick in ticks { result <= tick }
  claim if ticks.is_empty() { result == no_update } else { ticks.has(result) }

  last = ticks.last() else return no_update
  if ticks.size == 1 { last } else { min(earliest(ticks[..ticks.size - 1]), last) }
}

// When the oldest thing that a view shows at this tick was created. That's `no_update` until every
// input has had one.
pub spec fn shown(inputs: [Input], tick: Int) -> Int {
  earliest(inputs.map(input => newest(input.source.delivered, tick)))
}

// The same, if every update had arrived as soon as it was created.
pub spec fn shown_instantly(inputs: [Input], tick: Int) -> Int {
  earliest(inputs.map(input => newest(input.source.instant, tick)))
}

// Whether an update that was created at one tick is over the limit during another. An age that
// starts a tick at the limit is over it for the rest of that tick.
pub spec fn is_over(created: Int, tick: Int, limit: Duration) -> Bool {
  created != no_update and tick - created >= limit.micros()
}

pub spec fn known_ticks(inputs: [Input], window: Window) -> [Int] {
  window.ticks().filter(tick => shown(inputs, tick) != no_update)
}

// A view's age at the start of each tick in which it has one.
pub spec fn actual_ages(inputs: [Input], window: Window) -> [Int] {
  known_ticks(inputs, window).map(tick => tick - shown(inputs, tick))
}

pub spec fn production_ages(inputs: [Input], window: Window) -> [Int] {
  known_ticks(inputs, window).map(tick => tick - shown_instantly(inputs, tick))
}

// Twice the integral over some ticks, given the age at the start of each. During a tick, the age
// grows evenly from `age` to `age + 1`.
pub spec fn doubled_integral(ages: [Int]) -> Int { ages.sum(age => 2 * age + 1) }

// Whether an average is within half a microsecond of the exact one.
pub spec fn is_nearest_mean(average: Duration, doubled_area: Int, length: Duration) -> Bool {
  -length.micros() < 2 * average.micros() * length.micros() - doubled_area <= length.micros()
}

// Each measure is what it would be if the age were looked up in every microsecond.
pub spec fn has_right_ages(
  report: Report,
  inputs: [Input],
  window: Window,
  limit: Duration,
) -> Bool {
  ages = actual_ages(inputs, window)
  report.known.micros() == ages.size
    and report.over_limit.micros() == ages.count(age => age >= limit.micros())
    and report.total.doubled_square_micros == doubled_integral(ages)
    and report.production.doubled_square_micros == doubled_integral(production_ages(inputs, window))
    and (report.age is none) == ages.is_empty()
    and if report.age is some(summary) {
      ages.has(summary.peak.micros() - 1)
        and (every age in ages { age < summary.peak.micros() })
        and is_nearest_mean(summary.average, report.total.doubled_square_micros, report.known)
        and is_nearest_mean(
          summary.average_production, report.production.doubled_square_micros, report.known,
        )
    }
}

// The parts make up the whole, and none of them is negative.
pub spec fn adds_up(report: Report, window: Window) -> Bool {
  is_split(window.length().micros(), report.known.micros(), report.unknown.micros())
    and is_split(
      report.total.doubled_square_micros, report.production.doubled_square_micros,
      report.delivery.doubled_square_micros,
    )
    and if report.age is some(age) {
      is_split(age.average.micros(), age.average_production.micros(), age.average_delivery.micros())
    }
}

pub spec fn is_split(whole: Int, first: Int, second: Int) -> Bool {
  first >= 0 and second >= 0 and first + second == whole
}

pub spec fn is_oldest(input: Input, inputs: [Input], tick: Int) -> Bool {
  shown(inputs, tick) != no_update and newest(input.source.delivered, tick) == shown(inputs, tick)
}

pub spec fn blamed_ticks(input: Input, inputs: [Input], window: Window) -> Int {
  window.ticks().count(tick => is_oldest(input, inputs, tick))
}

// Each time that a source gets fresher, one update is the cause. All the others are wasted.
pub spec fn describes_input(report: SourceReport, input: Input, window: Window) -> Bool {
  updates = input.source.delivered
  improvements = window.ticks().count(tick => newest(updates, tick) > newest(updates, tick - 1))
  report.name == input.name
    and report.unknown.micros() == window.ticks().count(tick => newest(updates, tick) == no_update)
    and report.received == updates.count(update => window.has_tick(update.arrived.micros()))
    and report.wasted == report.received - improvements
}

pub spec fn has_right_sources(report: Report, inputs: [Input], window: Window) -> Bool {
  report.sources.size == inputs.size and every i, source in report.sources {
    describes_input(source, inputs[i], window)
      and source.blamed.micros() == blamed_ticks(inputs[i], inputs, window)
  }
}

// No input is blamed for longer than the one that's named, and none before it for as long.
pub spec fn is_most_blamed(name: Text?, sources: [SourceReport]) -> Bool {
  if sources.all(source => source.blamed <= 0s) { return name is none }
  any i, worst in sources {
    name == worst.name
      and sources.all(other => other.blamed <= worst.blamed)
      and every earlier in 0..i { sources[earlier].blamed < worst.blamed }
  }
}

// All that's claimed of a report's values, under one name for the laws that compare two reports.
pub spec fn is_right(report: Report, inputs: [Input], window: Window, limit: Duration) -> Bool {
  has_right_ages(report, inputs, window, limit)
    and adds_up(report, window)
    and has_right_sources(report, inputs, window)
    and is_most_blamed(report.most_to_blame, report.sources)
}

pub spec fn arrivals_from(updates: [Update], cutoff: Moment) -> [Update] {
  updates.filter(update => update.arrived >= cutoff)
}

// Forgetting loses no update that isn't old, and no freshness from just before the cutoff on.
pub spec fn loses_nothing(kept: [Update], updates: [Update], cutoff: Moment) -> Bool {
  arrivals_from(kept, cutoff) == arrivals_from(updates, cutoff) and every tick: Int {
    if tick >= cutoff.micros() - 1 { newest(kept, tick) == newest(updates, tick) }
  }
}

// What's left of a source once it has forgotten. Only one old arrival is left, and each creation
// before the cutoff is either the newest or that of an arrival that's left.
pub spec fn is_left_of(kept: Source, source: Source, cutoff: Moment) -> Bool {
  loses_nothing(kept.delivered, source.delivered, cutoff)
    and loses_nothing(kept.instant, source.instant, cutoff)
    and kept.delivered.size <= arrivals_from(source.delivered, cutoff).size + 1
    and kept.instant.size
      <= arrivals_from(source.instant, cutoff).size
        + 1
        + kept.delivered.count(update => update.created < cutoff)
}

// Where a name first comes in a query.
pub spec fn first_mention(names: [Str], name: Str) -> Int { names.find(name) else names.size }

// Whether a list has just these names, once each, in the order in which they're first mentioned.
pub spec fn lists_in_order(listed: [Str], names: [Str]) -> Bool {
  (every name in names { listed.has(name) })
    and (every name in listed { names.has(name) })
    and every j in 0..listed.size {
      every i in 0..j {
        first_mention(names, listed[i]) < first_mention(names, listed[j])
      }
    }
}
