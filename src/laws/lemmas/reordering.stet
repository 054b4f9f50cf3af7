// A report only depends on how its inputs look in its window, and so not on their updates' order.
part of report_laws

pub proof fn same_report(
  first: Report,
  second: Report,
  a: [Input],
  b: [Input],
  window: Window,
  limit: Duration,
) {
  require is_right(first, a, window, limit), is_right(second, b, window, limit)
  require a.size == b.size
  require every i in 0..a.size {
    a[i].name == b[i].name and look_alike(a[i].source, b[i].source, window)
  }

  claim first == second

  same_freshness(first, second, a, b, window, limit)
  same_production(a, b, window)

  prove every i in 0..a.size { first.sources[i] == second.sources[i] } by {
    same_improvements(first.sources[i], second.sources[i], a[i], b[i], window)
  }
}

// Two sources agree on all that a query about this window depends on.
pub spec fn look_alike(a: Source, b: Source, window: Window) -> Bool {
  have_same_newest(a.delivered, b.delivered, window)
    and have_same_newest(a.instant, b.instant, window)
    and a.delivered.count(update => window.has_tick(update.arrived.micros()))
      == b.delivered.count(update => window.has_tick(update.arrived.micros()))
}

pub spec fn is_reordering(a: Source, b: Source) -> Bool {
  is_permutation(a.delivered, b.delivered) and is_permutation(a.instant, b.instant)
}

pub proof fn reordering_looks_alike(a: Source, b: Source, window: Window) {
  require is_reordering(a, b)
  claim look_alike(a, b, window)

  same_newest(a.delivered, b.delivered)  // This covers the ages.
  same_newest(a.instant, b.instant)      // This covers undelivered updates.
}

pub proof fn same_newest(a: [Update], b: [Update]) {
  require is_permutation(a, b)
  claim every tick: Int { newest(a, tick) == newest(b, tick) }
}

proof fn same_production(a: [Input], b: [Input], window: Window) {
  require show_the_same(a, b, window)
  require every i in 0..a.size {
    have_same_newest(a[i].source.instant, b[i].source.instant, window)
  }

  claim production_ages(a, window) == production_ages(b, window)

  same_ages(a, b, window)
  prove every tick in window.ticks() { shown_instantly(a, tick) == shown_instantly(b, tick) } by {
    prove a.map(input => newest(input.source.instant, tick))
      == b.map(input => newest(input.source.instant, tick))
  }
}

proof fn same_improvements(
  first: SourceReport,
  second: SourceReport,
  a: Input,
  b: Input,
  window: Window,
) {
  require describes_input(first, a, window), describes_input(second, b, window)
  require have_same_newest(a.source.delivered, b.source.delivered, window)
  claim first.received - first.wasted == second.received - second.wasted
}

pub proof fn reordered_parts<T: Exact>(a: [T], b: [T], updates: fn(T) -> [Update]) {
  require is_permutation(a, b)
  claim is_permutation(a.flat_map(updates), b.flat_map(updates))

  prove every update in a.flat_map(updates) + b.flat_map(updates) {
    a.flat_map(updates).count_of(update) == b.flat_map(updates).count_of(update)
  } by {
    count_in_parts(a, updates, update)
    count_in_parts(b, updates, update)  // Both counts are sums over the same items.

    // A sum is the same in any order.
    permutation_sum(a, b, item => updates(item).count_of(update))
  }
}

proof fn count_in_parts<T: Exact>(items: [T], updates: fn(T) -> [Update], update: Update) {
  claim items.flat_map(updates).count_of(update)
    == items.sum(item => updates(item).count_of(update))
}
