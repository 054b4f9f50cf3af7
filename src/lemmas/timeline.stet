part of timeline

proof fn steps_are_rises(timeline: Timeline, start: Int, end: Int) {
  decreases end - start
  claim timeline.steps.count(step => start <= step.arrived.micros() < end)
    == timeline.rising_ticks(start, end)

  if start < end { steps_are_rises(timeline, start, end - 1) }
}
