// The breaches' lengths add up to the time over the limit that measuring gives.
part of breach_laws

pub proof fn right_reports_agree(
  listed: BreachReport,
  measured: Report,
  inputs: [Input],
  window: Window,
  limit: Duration,
) {
  require is_right(listed, inputs, window, limit), meaning.is_right(measured, inputs, window, limit)
  claim agrees_with(listed, measured)

  same_counts(inputs, window.ticks(), limit)
  lengths_add_up(listed.breaches, inputs, window, limit)
  prove every breach in listed.breaches {
    breach.length.total.micros() == breach.end.micros() - breach.start.micros()
  }
}

proof fn same_counts(inputs: [Input], ticks: [Int], limit: Duration) {
  spec known = ticks.filter(tick => shown(inputs, tick) != no_update)
  claim known.map(tick => tick - shown(inputs, tick)).count(age => age >= limit.micros())
    == ticks.count(tick => is_breached(inputs, tick, limit))
  claim known.size + ticks.count(tick => shown(inputs, tick) == no_update) == ticks.size
}

// Takes off the last breach, along with the window from its start onward.
proof fn lengths_add_up(breaches: [Breach], inputs: [Input], window: Window, limit: Duration) {
  require are_the_breaches(breaches, inputs, window, limit)
  decreases breaches.size
  claim breaches.sum(breach => breach.end.micros() - breach.start.micros())
    == window.ticks().count(tick => is_breached(inputs, tick, limit))

  if breaches.last() is some(last) {
    earlier = Window { start: window.start, end: last.start }
    without_last_breach(breaches, inputs, window, limit)
    lengths_add_up(breaches[..breaches.size - 1], inputs, earlier, limit)
    range_list_join(window.start.micros(), last.start.micros(), window.end.micros())
    range_list_join(last.start.micros(), last.end.micros(), window.end.micros())
    prove ticks_of(last).count(tick => is_breached(inputs, tick, limit)) == ticks_of(last).size
  }
}

proof fn without_last_breach(breaches: [Breach], inputs: [Input], window: Window, limit: Duration) {
  require are_the_breaches(breaches, inputs, window, limit), not breaches.is_empty()

  spec last = breaches[breaches.size - 1]
  claim are_the_breaches(
    breaches[..breaches.size - 1],
    inputs,
    Window { start: window.start, end: last.start },
    limit,
  )
  claim every tick in last.start.micros()..window.end.micros() {
    is_breached(inputs, tick, limit) == (tick < last.end.micros())
  }
}
