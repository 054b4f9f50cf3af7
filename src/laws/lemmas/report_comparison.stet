// How the reports of two views compare, given how alike the views are.
part of report_laws

pub proof fn same_report(
  first: Report,
  second: Report,
  a: [Input],
  b: [Input],
  window: Window,
  limit: Duration,
) {
  require is_right(first, a, window, limit), is_right(second, b, window, limit)
  require a.size == b.size
  require every i in 0..a.size {
    a[i].name == b[i].name and are_interchangeable(a[i].source, b[i].source, window)
  }

  claim first == second

  same_freshness(first, second, a, b, window, limit)
  same_production(a, b, window)

  prove every i in 0..a.size { first.sources[i] == second.sources[i] } by {
    same_improvements(first.sources[i], second.sources[i], a[i], b[i], window)
  }
}

pub proof fn same_freshness(
  first: Report,
  second: Report,
  a: [Input],
  b: [Input],
  window: Window,
  limit: Duration,
) {
  require is_right(first, a, window, limit), is_right(second, b, window, limit)
  require agree_as_delivered(a, b, window)
  claim are_equally_fresh(first, second)

  same_ages(a, b, window)
  if first.age is some(age) and second.age is some(other) {
    only_one_nearest_mean(
      age.average, other.average, first.total.doubled_square_micros, first.known,
    )
  }

  same_most_blamed(first, second)
}

proof fn same_ages(a: [Input], b: [Input], window: Window) {
  require agree_as_delivered(a, b, window)
  claim known_ticks(a, window) == known_ticks(b, window)
  claim actual_ages(a, window) == actual_ages(b, window)
  claim every i in 0..a.size {
    blamed_ticks(a[i], a, window) == blamed_ticks(b[i], b, window)
  }

  same_shown(a, b, window)
  same_known(a, b, window.ticks())
}

proof fn same_known(a: [Input], b: [Input], ticks: [Int]) {
  require every tick in ticks { shown(a, tick) == shown(b, tick) }
  claim ticks.filter(tick => shown(a, tick) != no_update)
    == ticks.filter(tick => shown(b, tick) != no_update)
}

proof fn only_one_nearest_mean(a: Duration, b: Duration, doubled_area: Int, length: Duration) {
  require is_nearest_mean(a, doubled_area, length), is_nearest_mean(b, doubled_area, length)
  claim a == b
}

proof fn same_most_blamed(a: Report, b: Report) {
  require meaning.is_most_blamed(a.most_to_blame, a.sources)
  require meaning.is_most_blamed(b.most_to_blame, b.sources)
  require a.sources.size == b.sources.size
  require every i in 0..a.sources.size {
    a.sources[i].name == b.sources[i].name and a.sources[i].blamed == b.sources[i].blamed
  }

  claim a.most_to_blame == b.most_to_blame
}

proof fn same_production(a: [Input], b: [Input], window: Window) {
  require agree_as_delivered(a, b, window), agree_if_instant(a, b, window)
  claim production_ages(a, window) == production_ages(b, window)

  same_ages(a, b, window)
  same_shown_instantly(a, b, window)
}

proof fn same_improvements(
  first: SourceReport,
  second: SourceReport,
  a: Input,
  b: Input,
  window: Window,
) {
  require describes_input(first, a, window), describes_input(second, b, window)
  require have_same_newest(a.source.delivered, b.source.delivered, window)
  claim first.received - first.wasted == second.received - second.wasted
}

pub proof fn production_never_rises(a: [Input], b: [Input], window: Window) {
  require agree_as_delivered(a, b, window)
  require every i in 0..a.size {
    every update in a[i].source.instant { b[i].source.instant.has(update) }
  }

  claim doubled_integral(production_ages(b, window)) <= doubled_integral(production_ages(a, window))

  same_ages(a, b, window)
  prove every tick in known_ticks(a, window) {
    shown_instantly(a, tick) <= shown_instantly(b, tick)
  } by {
    instant_view_is_no_older(a, b, tick)
  }
}

proof fn instant_view_is_no_older(a: [Input], b: [Input], tick: Int) {
  require a.size == b.size
  require every i in 0..a.size {
    every update in a[i].source.instant { b[i].source.instant.has(update) }
  }

  claim shown_instantly(a, tick) <= shown_instantly(b, tick)
}

pub proof fn extra_updates_are_wasted(
  before: SourceReport,
  after: SourceReport,
  a: Input,
  b: Input,
  extra: [Update],
  window: Window,
) {
  require describes_input(before, a, window), describes_input(after, b, window)
  require b.source.delivered == a.source.delivered + extra
  require have_same_newest(a.source.delivered, b.source.delivered, window)
  claim wastes_more(before, after, extra.count(update => window.has_tick(update.arrived.micros())))

  same_improvements(before, after, a, b, window)
}
