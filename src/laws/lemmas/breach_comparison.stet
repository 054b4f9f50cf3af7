// How the lists of breaches of two views compare. If the views agree as delivered, only the split
// can differ, and if they agree with instant delivery too, nothing can. Most lemmas here say both.
part of breach_laws

pub proof fn compare_lists(
  first: BreachReport,
  second: BreachReport,
  a: [Input],
  b: [Input],
  window: Window,
  limit: Duration,
) {
  require is_right(first, a, window, limit), is_right(second, b, window, limit)
  require agree_as_delivered(a, b, window)
  claim differ_only_in_split(first, second)
  claim if agree_if_instant(a, b, window) { first == second }

  same_shown(a, b, window)
  same_bounds(first.breaches, second.breaches, a, window, limit)
  prove every k in 0..first.breaches.size {
    is_same_but_for_split(first.breaches[k], second.breaches[k])
      and if agree_if_instant(a, b, window) { first.breaches[k] == second.breaches[k] }
  } by {
    compare_breaches(first.breaches[k], second.breaches[k], a, b, window, limit)
  }

  compare_totals(first, second, a, b, window, limit)
}

// There's only one way to cut the time over the limit into breaches that don't touch.
proof fn same_bounds(
  first: [Breach],
  second: [Breach],
  inputs: [Input],
  window: Window,
  limit: Duration,
) {
  require are_the_breaches(first, inputs, window, limit),
    are_the_breaches(second, inputs, window, limit)
  decreases first.size
  claim first.size == second.size
  claim every k in 0..first.size {
    first[k].start == second[k].start and first[k].end == second[k].end
  }

  if first.last() is some(last) { prove is_breached(inputs, last.start.micros(), limit) }
  if second.last() is some(last) { prove is_breached(inputs, last.start.micros(), limit) }
  if first.last() is some(last) and second.last() is some(other) {
    breach_starts_at_onset(first, first.size - 1, inputs, window, limit)
    breach_starts_at_onset(second, second.size - 1, inputs, window, limit)
    prove is_breached(inputs, last.end.micros() - 1, limit)
      and is_breached(inputs, other.end.micros() - 1, limit)
    earlier = Window { start: window.start, end: last.start }
    same_bounds(first[..first.size - 1], second[..second.size - 1], inputs, earlier, limit)
  }
}

proof fn breach_starts_at_onset(
  breaches: [Breach],
  b: Int,
  inputs: [Input],
  window: Window,
  limit: Duration,
) {
  require are_the_breaches(breaches, inputs, window, limit), 0 <= b < breaches.size

  spec start = breaches[b].start.micros()
  claim is_breached(inputs, start, limit)
  claim start == window.start.micros() or not is_breached(inputs, start - 1, limit)
}

proof fn compare_breaches(
  first: Breach,
  second: Breach,
  a: [Input],
  b: [Input],
  window: Window,
  limit: Duration,
) {
  require agree_as_delivered(a, b, window), window.start <= first.start < first.end <= window.end
  require first.start == second.start, first.end == second.end
  require describes_breach(first, a, window, limit), describes_breach(second, b, window, limit)
  claim is_same_but_for_split(first, second)
  claim if agree_if_instant(a, b, window) { first == second }

  piece = Window { start: first.start, end: first.end }
  same_shown(a, b, window)
  compare_view_times(first.length, second.length, a, b, piece, limit)
  compare_charged_inputs(first.inputs, second.inputs, a, b, piece, limit)
}

proof fn compare_totals(
  first: BreachReport,
  second: BreachReport,
  a: [Input],
  b: [Input],
  window: Window,
  limit: Duration,
) {
  require agree_as_delivered(a, b, window), first.breaches.size == second.breaches.size
  require every k in 0..first.breaches.size {
    is_same_but_for_split(first.breaches[k], second.breaches[k])
  }

  require has_right_totals(first, a, window, limit), has_right_totals(second, b, window, limit)
  claim differ_only_in_split(first, second)
  claim if agree_if_instant(a, b, window) {
    first.over_limit == second.over_limit and first.inputs == second.inputs
  }

  same_shown(a, b, window)
  compare_view_times(first.over_limit, second.over_limit, a, b, window, limit)
  prove every i in 0..a.size {
    has_same_total(first.inputs[i], second.inputs[i])
      and if agree_if_instant(a, b, window) { first.inputs[i] == second.inputs[i] }
  } by {
    compare_charges(first.inputs[i], second.inputs[i], a, b, i, window, limit)
  }

  same_new_breaches(first.breaches, second.breaches)
  if first.culprit is some(name) and second.culprit is some(other) {
    same_culprit(name, other, first.inputs, second.inputs)
  }
}

proof fn compare_view_times(
  first: TimeOver,
  second: TimeOver,
  a: [Input],
  b: [Input],
  piece: Window,
  limit: Duration,
) {
  spec ticks = piece.ticks()

  require agree_as_delivered(a, b, piece)
  require is_view_time(first, a, ticks, limit), is_view_time(second, b, ticks, limit)

  claim first.total == second.total
  claim if agree_if_instant(a, b, piece) { first == second }

  same_shown(a, b, piece)
  count_same(ticks, tick => is_breached(a, tick, limit), tick => is_breached(b, tick, limit))
  if agree_if_instant(a, b, piece) { same_shown_instantly(a, b, piece) }
}

proof fn compare_charged_inputs(
  first: [Charge],
  second: [Charge],
  a: [Input],
  b: [Input],
  piece: Window,
  limit: Duration,
) {
  spec ticks = piece.ticks()

  require agree_as_delivered(a, b, piece)
  require are_charges(first, a, ticks, limit), are_charges(second, b, ticks, limit)

  claim have_same_totals(first, second)
  claim if agree_if_instant(a, b, piece) { first == second }

  same_charged_inputs(a, b, piece, limit)
  spec charged = charged_inputs(a, ticks, limit)
  prove every k in 0..first.size {
    has_same_total(first[k], second[k])
      and if agree_if_instant(a, b, piece) { first[k] == second[k] }
  } by {
    compare_charges(first[k], second[k], a, b, charged[k], piece, limit)
  }
}

proof fn same_charged_inputs(a: [Input], b: [Input], piece: Window, limit: Duration) {
  spec ticks = piece.ticks()

  require agree_as_delivered(a, b, piece)

  claim charged_inputs(a, ticks, limit) == charged_inputs(b, ticks, limit)

  same_shown(a, b, piece)
  filter_same(
    range_list(0, a.size),
    i => is_ever_charged(a, i, ticks, limit),
    i => is_ever_charged(b, i, ticks, limit),
  )
}

proof fn compare_charges(
  first: Charge,
  second: Charge,
  a: [Input],
  b: [Input],
  i: Int,
  piece: Window,
  limit: Duration,
) {
  spec ticks = piece.ticks()

  require agree_as_delivered(a, b, piece), 0 <= i < a.size
  require is_charge(first, a[i], a, ticks, limit), is_charge(second, b[i], b, ticks, limit)

  claim has_same_total(first, second)
  claim if agree_if_instant(a, b, piece) { first == second }

  same_charged_ticks(a, b, i, piece, limit)
}

proof fn same_charged_ticks(a: [Input], b: [Input], i: Int, piece: Window, limit: Duration) {
  require agree_as_delivered(a, b, piece), 0 <= i < a.size
  claim every tick in piece.ticks() {
    is_charged(a[i], a, tick, limit) == is_charged(b[i], b, tick, limit)
  }

  claim if agree_if_instant(a, b, piece) {
    every tick in piece.ticks() {
      is_charged_instantly(a[i], a, tick, limit) == is_charged_instantly(b[i], b, tick, limit)
    }
  }
}

proof fn same_culprit(name: Text, other: Text, a: [Charge], b: [Charge]) {
  require is_culprit(name, a), is_culprit(other, b), have_same_totals(a, b)
  claim name == other
}

proof fn same_new_breaches(a: [Breach], b: [Breach]) {
  require a.size == b.size, every k in 0..a.size { a[k].is_carried_in == b[k].is_carried_in }
  claim a.count(breach => not breach.is_carried_in) == b.count(breach => not breach.is_carried_in)
}
