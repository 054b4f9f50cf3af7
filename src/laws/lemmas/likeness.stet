// The ways in which two sources or views can be alike in a window. Each law that compares two
// histories first shows one of these, and report_comparison.stet and breach_comparison.stet then
// say how the answers compare.
import ../../meaning { newest, shown, shown_instantly }
import ../../source { Input, Source }
import ../../update { Update }
import ../../window { Window }

// The tick before the window counts, since it decides what's wasted and what's carried in.
pub spec fn have_same_newest(a: [Update], b: [Update], window: Window) -> Bool {
  every tick: Int {
    if window.start.micros() - 1 <= tick < window.end.micros() {
      newest(a, tick) == newest(b, tick)
    }
  }
}

// Two views have the same inputs, and each input has the same age in both.
pub spec fn agree_as_delivered(a: [Input], b: [Input], window: Window) -> Bool {
  a.size == b.size and every i in 0..a.size {
    a[i].name == b[i].name
      and have_same_newest(a[i].source.delivered, b[i].source.delivered, window)
  }
}

// Each input would have the same age in both if every update arrived as soon as it was created.
pub spec fn agree_if_instant(a: [Input], b: [Input], window: Window) -> Bool {
  a.size == b.size and every i in 0..a.size {
    have_same_newest(a[i].source.instant, b[i].source.instant, window)
  }
}

// No query about this window can tell two sources apart.
pub spec fn are_interchangeable(a: Source, b: Source, window: Window) -> Bool {
  have_same_newest(a.delivered, b.delivered, window)
    and have_same_newest(a.instant, b.instant, window)
    and a.delivered.count(update => window.has_tick(update.arrived.micros()))
      == b.delivered.count(update => window.has_tick(update.arrived.micros()))
}

pub proof fn same_shown(a: [Input], b: [Input], window: Window) {
  require agree_as_delivered(a, b, window)
  claim every tick in window.start.micros() - 1..window.end.micros() {
    shown(a, tick) == shown(b, tick)
  }
}

pub proof fn same_shown_instantly(a: [Input], b: [Input], window: Window) {
  require agree_if_instant(a, b, window)
  claim every tick in window.start.micros() - 1..window.end.micros() {
    shown_instantly(a, tick) == shown_instantly(b, tick)
  }
}
