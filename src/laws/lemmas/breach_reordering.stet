// A list of breaches only depends on how its inputs look in its window, and so not on their
// updates' order.
part of breach_laws

pub proof fn same_list(
  first: BreachReport,
  second: BreachReport,
  a: [Input],
  b: [Input],
  window: Window,
  limit: Duration,
) {
  require is_right(first, a, window, limit), is_right(second, b, window, limit)
  require a.size == b.size
  require every i in 0..a.size {
    a[i].name == b[i].name and likeness.are_interchangeable(a[i].source, b[i].source, window)
  }

  claim first == second

  views_are_alike(a, b, window)
  same_bounds(first.breaches, second.breaches, a, window, limit)
  prove every k in 0..first.breaches.size { first.breaches[k] == second.breaches[k] } by {
    same_breach(first.breaches[k], second.breaches[k], a, b, window, limit)
  }

  same_totals(first, second, a, b, window, limit)
}

// Two views look the same in a window and just before it, and so does each of their inputs.
spec fn are_alike(a: [Input], b: [Input], window: Window) -> Bool {
  first = window.start.micros() - 1
  end = window.end.micros()
  have_same_ages(a, b, window)
    and (every tick in first..end { shown_instantly(a, tick) == shown_instantly(b, tick) })
    and every i in 0..a.size {
      likeness.have_same_newest(a[i].source.instant, b[i].source.instant, window)
    }
}

proof fn views_are_alike(a: [Input], b: [Input], window: Window) {
  require a.size == b.size
  require every i in 0..a.size {
    a[i].name == b[i].name and likeness.are_interchangeable(a[i].source, b[i].source, window)
  }

  claim are_alike(a, b, window)

  prove every tick in window.start.micros() - 1..window.end.micros() {
    shown_instantly(a, tick) == shown_instantly(b, tick)
  } by {
    prove a.map(input => newest(input.source.instant, tick))
      == b.map(input => newest(input.source.instant, tick))
  }
}

// There's only one way to cut the time over the limit into breaches that don't touch.
proof fn same_bounds(
  first: [Breach],
  second: [Breach],
  inputs: [Input],
  window: Window,
  limit: Duration,
) {
  require are_the_breaches(first, inputs, window, limit),
    are_the_breaches(second, inputs, window, limit)
  decreases first.size
  claim first.size == second.size
  claim every k in 0..first.size {
    first[k].start == second[k].start and first[k].end == second[k].end
  }

  if first.last() is some(last) { prove is_breached(inputs, last.start.micros(), limit) }
  if second.last() is some(last) { prove is_breached(inputs, last.start.micros(), limit) }
  if first.last() is some(last) and second.last() is some(other) {
    breach_starts_at_onset(first, first.size - 1, inputs, window, limit)
    breach_starts_at_onset(second, second.size - 1, inputs, window, limit)
    prove is_breached(inputs, last.end.micros() - 1, limit)
      and is_breached(inputs, other.end.micros() - 1, limit)
    earlier = Window { start: window.start, end: last.start }
    same_bounds(first[..first.size - 1], second[..second.size - 1], inputs, earlier, limit)
  }
}

proof fn same_breach(
  first: Breach,
  second: Breach,
  a: [Input],
  b: [Input],
  window: Window,
  limit: Duration,
) {
  require are_alike(a, b, window), window.start <= first.start < first.end <= window.end
  require first.start == second.start, first.end == second.end
  require describes_breach(first, a, window, limit), describes_breach(second, b, window, limit)
  claim first == second

  piece = Window { start: first.start, end: first.end }

  same_view_time(first.length, second.length, a, b, piece, limit)
  same_charges(first.inputs, second.inputs, a, b, piece, limit)
}

proof fn same_totals(
  first: BreachReport,
  second: BreachReport,
  a: [Input],
  b: [Input],
  window: Window,
  limit: Duration,
) {
  require are_alike(a, b, window), first.breaches == second.breaches
  require has_right_totals(first, a, window, limit), has_right_totals(second, b, window, limit)
  claim first == second

  same_view_time(first.over_limit, second.over_limit, a, b, window, limit)
  prove every i in 0..a.size { first.inputs[i] == second.inputs[i] } by {
    same_charge(first.inputs[i], second.inputs[i], a, b, i, window, limit)
  }
}

proof fn same_view_time(
  first: TimeOver,
  second: TimeOver,
  a: [Input],
  b: [Input],
  piece: Window,
  limit: Duration,
) {
  spec ticks = piece.ticks()

  require are_alike(a, b, piece),
    is_view_time(first, a, ticks, limit),
    is_view_time(second, b, ticks, limit)

  claim first == second

  count_same(ticks, tick => is_breached(a, tick, limit), tick => is_breached(b, tick, limit))
}

proof fn same_charges(
  first: [Charge],
  second: [Charge],
  a: [Input],
  b: [Input],
  piece: Window,
  limit: Duration,
) {
  spec ticks = piece.ticks()

  require are_alike(a, b, piece),
    are_charges(first, a, ticks, limit),
    are_charges(second, b, ticks, limit)

  claim first == second

  same_charged_inputs(a, b, piece, limit)
  spec charged = charged_inputs(a, ticks, limit)
  prove every k in 0..first.size { first[k] == second[k] } by {
    same_charge(first[k], second[k], a, b, charged[k], piece, limit)
  }
}

proof fn same_charged_inputs(a: [Input], b: [Input], piece: Window, limit: Duration) {
  spec ticks = piece.ticks()

  require have_same_ages(a, b, piece)

  claim charged_inputs(a, ticks, limit) == charged_inputs(b, ticks, limit)

  filter_same(
    range_list(0, a.size),
    i => is_ever_charged(a, i, ticks, limit),
    i => is_ever_charged(b, i, ticks, limit),
  )
}

proof fn same_charge(
  first: Charge,
  second: Charge,
  a: [Input],
  b: [Input],
  i: Int,
  piece: Window,
  limit: Duration,
) {
  spec ticks = piece.ticks()

  require are_alike(a, b, piece), 0 <= i < a.size
  require is_charge(first, a[i], a, ticks, limit), is_charge(second, b[i], b, ticks, limit)

  claim first == second

  same_charged_ticks(a, b, i, piece, limit)
}

proof fn same_charged_ticks(a: [Input], b: [Input], i: Int, piece: Window, limit: Duration) {
  require are_alike(a, b, piece), 0 <= i < a.size
  claim every tick in piece.ticks() {
    is_charged(a[i], a, tick, limit) == is_charged(b[i], b, tick, limit)
      and is_charged_instantly(a[i], a, tick, limit) == is_charged_instantly(b[i], b, tick, limit)
  }
}
