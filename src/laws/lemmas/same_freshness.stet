// A report's ages and blame depend only on each input's newest update at each tick.
part of report_laws

// The tick before the window counts, since it decides what's wasted and what's carried in.
pub spec fn have_same_newest(a: [Update], b: [Update], window: Window) -> Bool {
  every tick: Int {
    if window.start.micros() - 1 <= tick < window.end.micros() {
      newest(a, tick) == newest(b, tick)
    }
  }
}

pub spec fn show_the_same(a: [Input], b: [Input], window: Window) -> Bool {
  a.size == b.size and every i in 0..a.size {
    a[i].name == b[i].name
      and have_same_newest(a[i].source.delivered, b[i].source.delivered, window)
  }
}

pub proof fn same_freshness(
  first: Report,
  second: Report,
  a: [Input],
  b: [Input],
  window: Window,
  limit: Duration,
) {
  require is_right(first, a, window, limit), is_right(second, b, window, limit)
  require show_the_same(a, b, window)
  claim are_equally_fresh(first, second)

  same_ages(a, b, window)
  if first.age is some(age) and second.age is some(other) {
    only_one_nearest_mean(
      age.average, other.average, first.total.doubled_square_micros, first.known,
    )
  }

  same_most_blamed(first, second)
}

proof fn same_ages(a: [Input], b: [Input], window: Window) {
  require show_the_same(a, b, window)
  claim known_ticks(a, window) == known_ticks(b, window)
  claim actual_ages(a, window) == actual_ages(b, window)
  claim every i in 0..a.size {
    blamed_ticks(a[i], a, window) == blamed_ticks(b[i], b, window)
  }

  prove every tick in window.ticks() { shown(a, tick) == shown(b, tick) } by {
    prove a.map(input => newest(input.source.delivered, tick))
      == b.map(input => newest(input.source.delivered, tick))
  }

  same_known(a, b, window.ticks())
}

proof fn same_known(a: [Input], b: [Input], ticks: [Int]) {
  require every tick in ticks { shown(a, tick) == shown(b, tick) }
  claim ticks.filter(tick => shown(a, tick) != no_update)
    == ticks.filter(tick => shown(b, tick) != no_update)
}

proof fn only_one_nearest_mean(a: Duration, b: Duration, doubled_area: Int, length: Duration) {
  require is_nearest_mean(a, doubled_area, length), is_nearest_mean(b, doubled_area, length)
  claim a == b
}

proof fn same_most_blamed(a: Report, b: Report) {
  require meaning.is_most_blamed(a.most_to_blame, a.sources)
  require meaning.is_most_blamed(b.most_to_blame, b.sources)
  require a.sources.size == b.sources.size
  require every i in 0..a.sources.size {
    a.sources[i].name == b.sources[i].name and a.sources[i].blamed == b.sources[i].blamed
  }

  claim a.most_to_blame == b.most_to_blame
}
