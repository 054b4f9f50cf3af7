part of stretch

spec fn Stretches.covered_ticks(self, count: Int, window: Window) -> Int {
  window.ticks().count(tick => any i in 0..min(count, @list.size) { @list[i].has_tick(tick) })
}

proof fn next_stretch_adds_its_overlap(stretches: Stretches, index: Int, window: Window) {
  require 0 <= index < stretches.list.size

  spec next = stretches.list[index]
  claim stretches.covered_ticks(index + 1, window)
    == stretches.covered_ticks(index, window)
      + max(min(next.end, window.end).micros() - max(next.start, window.start).micros(), 0)

  count_overlap(window.start.micros(), window.end.micros(), next)
}

proof fn count_overlap(low: Int, high: Int, stretch: Stretch) {
  require low <= high
  claim range_list(low, high).count(tick => stretch.has_tick(tick))
    == max(min(high, stretch.end.micros()) - max(low, stretch.start.micros()), 0)
}
