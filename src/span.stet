// The arithmetic of age. Age is a sawtooth, which grows with the clock and drops when a newer
// update arrives, and a span is one of its teeth.

// A stretch of time in which the freshest update is the one that was created at `created`.
pub data Span { created: Moment, start: Moment, end: Moment } where created <= start < end

pub fn Span.length(self) -> Duration { @end - @start }

pub fn Span.peak(self) -> Duration { @end - @created }

pub fn Span.time_over(self, limit: Duration) -> Duration {
  if @peak() <= limit { 0s } else { min(@peak() - limit, @length()) }
}

// Twice the integral of the age, in square microseconds. Doubling makes it a whole number.
pub fn Span.doubled_area(self) -> i128 {
  i128((@start - @created).micros() + @peak().micros()) * @length().micros()
}

// How much of this span a view spent at the same age. The view's spans have to be in order.
pub fn Span.time_shared_with(self, view: [Span]) -> Duration {
  other = view.get(view.partition_point(span => span.created < @created)) else return 0s
  if other.created != @created { return 0s }
  max(min(@end, other.end) - max(@start, other.start), 0s)
}

// The measures of several spans that don't overlap.
pub data Totals {
  length: Duration = 0s,
  peak: Duration = 0s,
  over_limit: Duration = 0s,
  doubled_area: i128 = 0,
}

pub fn Totals.of(spans: [Span], limit: Duration) -> Totals {
  var totals = Totals {}
  for span in spans {
    totals.length += span.length()
    totals.peak = max(totals.peak, span.peak())
    totals.over_limit += span.time_over(limit)
    totals.doubled_area += span.doubled_area()
  }

  totals
}
