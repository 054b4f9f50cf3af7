// But for its split, a list of breaches only depends on what had arrived at each tick.
part of breach_laws

pub proof fn same_list_but_for_split(
  first: BreachReport,
  second: BreachReport,
  a: [Input],
  b: [Input],
  window: Window,
  limit: Duration,
) {
  require is_right(first, a, window, limit), is_right(second, b, window, limit)
  require likeness.agree_as_delivered(a, b, window)
  claim differ_only_in_split(first, second)

  ages_are_the_same(a, b, window)
  same_bounds(first.breaches, second.breaches, a, window, limit)
  prove every k in 0..first.breaches.size {
    is_same_but_for_split(first.breaches[k], second.breaches[k])
  } by {
    same_breach_but_for_split(first.breaches[k], second.breaches[k], a, b, window, limit)
  }

  same_totals_but_for_split(first, second, a, b, window, limit)
}

// Two views have the same age in a window and just before it, and so does each of their inputs.
spec fn have_same_ages(a: [Input], b: [Input], window: Window) -> Bool {
  likeness.agree_as_delivered(a, b, window)
    and every tick in window.start.micros() - 1..window.end.micros() {
      shown(a, tick) == shown(b, tick)
    }
}

proof fn ages_are_the_same(a: [Input], b: [Input], window: Window) {
  require likeness.agree_as_delivered(a, b, window)
  claim have_same_ages(a, b, window)
}

proof fn same_breach_but_for_split(
  first: Breach,
  second: Breach,
  a: [Input],
  b: [Input],
  window: Window,
  limit: Duration,
) {
  require have_same_ages(a, b, window), window.start <= first.start < first.end <= window.end
  require first.start == second.start, first.end == second.end
  require describes_breach(first, a, window, limit), describes_breach(second, b, window, limit)
  claim is_same_but_for_split(first, second)

  piece = Window { start: first.start, end: first.end }
  same_charged_inputs(a, b, piece, limit)
  spec charged = charged_inputs(a, piece.ticks(), limit)
  prove every k in 0..first.inputs.size {
    first.inputs[k].name == second.inputs[k].name
      and first.inputs[k].over_limit.total == second.inputs[k].over_limit.total
  } by {
    same_charged_total(first.inputs[k], second.inputs[k], a, b, charged[k], piece, limit)
  }
}

proof fn same_totals_but_for_split(
  first: BreachReport,
  second: BreachReport,
  a: [Input],
  b: [Input],
  window: Window,
  limit: Duration,
) {
  require have_same_ages(a, b, window), first.breaches.size == second.breaches.size
  require every k in 0..first.breaches.size {
    is_same_but_for_split(first.breaches[k], second.breaches[k])
  }

  require has_right_totals(first, a, window, limit), has_right_totals(second, b, window, limit)
  claim differ_only_in_split(first, second)

  spec ticks = window.ticks()
  count_same(ticks, tick => is_breached(a, tick, limit), tick => is_breached(b, tick, limit))
  prove every i in 0..a.size {
    first.inputs[i].name == second.inputs[i].name
      and first.inputs[i].over_limit.total == second.inputs[i].over_limit.total
  } by {
    same_charged_total(first.inputs[i], second.inputs[i], a, b, i, window, limit)
  }

  same_new_breaches(first.breaches, second.breaches)
  if first.culprit is some(name) and second.culprit is some(other) {
    same_culprit(name, other, first.inputs, second.inputs)
  }
}

proof fn same_charged_total(
  first: Charge,
  second: Charge,
  a: [Input],
  b: [Input],
  i: Int,
  piece: Window,
  limit: Duration,
) {
  spec ticks = piece.ticks()

  require have_same_ages(a, b, piece), 0 <= i < a.size
  require is_charge(first, a[i], a, ticks, limit), is_charge(second, b[i], b, ticks, limit)

  claim first.name == second.name and first.over_limit.total == second.over_limit.total
}

proof fn same_culprit(name: Text, other: Text, a: [Charge], b: [Charge]) {
  require is_culprit(name, a), is_culprit(other, b), have_same_totals(a, b)
  claim name == other
}

proof fn same_new_breaches(a: [Breach], b: [Breach]) {
  require a.size == b.size, every k in 0..a.size { a[k].is_carried_in == b[k].is_carried_in }
  claim a.count(breach => not breach.is_carried_in) == b.count(breach => not breach.is_carried_in)
}
