// What one more update does to a report, if it doesn't make its source any fresher.
part of report_laws

// An update that's no newer than one which had arrived by then makes no difference at any time.
pub proof fn overtaken_update_changes_nothing(updates: [Update], late: Update) {
  require any other in updates {
    other.arrived <= late.arrived and other.created >= late.created
  }

  claim every tick: Int { newest(updates + [late], tick) == newest(updates, tick) }
}

pub proof fn production_never_rises(a: [Input], b: [Input], window: Window) {
  require show_the_same(a, b, window)
  require every i in 0..a.size {
    every update in a[i].source.instant { b[i].source.instant.has(update) }
  }

  claim meaning.doubled_integral(production_ages(b, window))
    <= meaning.doubled_integral(production_ages(a, window))

  same_ages(a, b, window)
  prove every tick in known_ticks(a, window) {
    shown_instantly(a, tick) <= shown_instantly(b, tick)
  } by {
    instant_view_is_no_older(a, b, tick)
  }

  integral_grows(production_ages(b, window), production_ages(a, window))
}

proof fn instant_view_is_no_older(a: [Input], b: [Input], tick: Int) {
  require a.size == b.size
  require every i in 0..a.size {
    every update in a[i].source.instant { b[i].source.instant.has(update) }
  }

  claim shown_instantly(a, tick) <= shown_instantly(b, tick)
}

proof fn integral_grows(lower: [Int], upper: [Int]) {
  require lower.size == upper.size and every i in 0..lower.size { lower[i] <= upper[i] }
  claim meaning.doubled_integral(lower) <= meaning.doubled_integral(upper)
}

pub proof fn extra_updates_are_wasted(
  before: SourceReport,
  after: SourceReport,
  a: Input,
  b: Input,
  extra: [Update],
  window: Window,
) {
  require describes_input(before, a, window), describes_input(after, b, window)
  require b.source.delivered == a.source.delivered + extra
  require have_same_newest(a.source.delivered, b.source.delivered, window)
  claim wastes_more(before, after, extra.count(update => window.has_tick(update.arrived.micros())))

  same_improvements(before, after, a, b, window)
}
