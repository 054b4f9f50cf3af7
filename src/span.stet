// The arithmetic of age. Age is a sawtooth, which grows with the clock and drops when a newer
// update arrives, and a span is one of its teeth.

part lemmas/span

import ./meaning { doubled_integral }

// From `start` until `end`, the freshest update is the one that was created at `created`.
pub data Span { created: Moment, start: Moment, end: Moment } where created <= start < end

// The age at the start of each of its ticks.
pub spec fn Span.ages(self) -> [Int] {
  range_list(@start.micros() - @created.micros(), @end.micros() - @created.micros())
}

pub spec fn ages_in(spans: [Span]) -> [Int] { spans.flat_map(span => span.ages()) }

pub spec fn Span.has_tick(self, tick: Int) -> Bool { @start.micros() <= tick < @end.micros() }

pub spec fn are_in_order(spans: [Span]) -> Bool {
  every j in 0..spans.size {
    every i in 0..j { spans[i].created < spans[j].created }
  }
}

// Whether the freshest update at this tick is one that was created at that moment.
pub spec fn shows(spans: [Span], tick: Int, created: Int) -> Bool {
  any span in spans { span.has_tick(tick) and span.created.micros() == created }
}

pub fn Span.length(self) -> Duration { @end - @start }

pub fn Span.peak(self) -> Duration { @end - @created }

pub fn Span.time_over(self, limit: Duration) -> Duration {
  claim result.micros() == @ages().count(age => age >= limit.micros()) by {
    count_from((@start - @created).micros(), @peak().micros(), limit.micros())
  }

  if @peak() <= limit { 0s } else { min(@peak() - limit, @length()) }
}

// Twice the integral of the age, in square microseconds. Doubling makes it a whole number.
pub fn Span.doubled_area(self) -> i128 {
  // No age is more than 2^60 microseconds, which is why a window's total fits in an i128.
  claim 0 <= result <= @length().micros() << 61
  claim result == doubled_integral(@ages()) by {
    sum_of_odd_numbers((@start - @created).micros(), @peak().micros())
  }

  i128((@start - @created).micros() + @peak().micros()) * @length().micros()
}

// How much of this span a view spent at the same age.
pub fn Span.time_shared_with(self, view: [Span]) -> Duration {
  proved require are_in_order(view)
  claim result.micros() == range_list(@start.micros(), @end.micros())
    .count(tick => shows(view, tick, @created.micros()))

  other = view.get(view.partition_point(span => span.created < @created)) else return 0s
  if other.created != @created { return 0s }
  proof count_overlap(@start.micros(), @end.micros(), other)
  max(min(@end, other.end) - max(@start, other.start), 0s)
}

// The measures of several spans that don't overlap.
pub data Totals {
  length: Duration = 0s,
  peak: Duration = 0s,
  over_limit: Duration = 0s,
  doubled_area: i128 = 0,
}

pub spec fn Totals.describes(self, ages: [Int], limit: Duration) -> Bool {
  @length.micros() == ages.size
    and @doubled_area == doubled_integral(ages)
    and @over_limit.micros() == ages.count(age => age >= limit.micros())
    and (every age in ages { age < @peak.micros() })
    and if ages.is_empty() { @peak == 0s } else { ages.has(@peak.micros() - 1) }
}

pub fn Totals.of(spans: [Span], limit: Duration) -> Totals {
  // A Duration stops growing at this length, which no window exceeds.
  proved require ages_in(spans).size <= 1 << 60
  claim result.describes(ages_in(spans), limit)

  var totals = Totals {}
  for index, span in spans {
    invariant totals.describes(ages_in(spans[..index]), limit)
    invariant 0 <= totals.doubled_area <= totals.length.micros() << 61

    prove ages_in(spans) == ages_in(spans[..index + 1]) + ages_in(spans[index + 1..])

    totals.length += span.length()
    totals.peak = max(totals.peak, span.peak())
    totals.over_limit += span.time_over(limit)
    totals.doubled_area += span.doubled_area()
  }

  totals
}
