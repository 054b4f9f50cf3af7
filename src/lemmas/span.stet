part of span

proof fn count_from(low: Int, high: Int, limit: Int) {
  require low <= high
  claim range_list(low, high).count(age => age >= limit) == max(high - max(low, limit), 0)
}

proof fn sum_of_odd_numbers(low: Int, high: Int) {
  require low <= high
  claim doubled_integral(range_list(low, high)) == (low + high) * (high - low)
}

proof fn count_overlap(low: Int, high: Int, span: Span) {
  require low <= high
  claim range_list(low, high).count(tick => span.has_tick(tick))
    == max(min(high, span.end.micros()) - max(low, span.start.micros()), 0)
}
