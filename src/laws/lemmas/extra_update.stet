// What one more update does to the answers, if it doesn't make its source any fresher.
import ../../../staleness { History }
import ../../meaning { newest }
import ../../update { Update }
import ../../window { Window }
import ../breach_laws
import ../calls { Call, gains }
import ../report_laws { are_equally_fresh, shifts_only_to_delivery, wastes_more }
import ./likeness { agree_as_delivered, have_same_newest }

pub proof fn overtaken_update_changes_no_age(updates: [Update], late: Update) {
  require any other in updates {
    other.arrived <= late.arrived and other.created >= late.created
  }

  claim every tick: Int { newest(updates + [late], tick) == newest(updates, tick) }
}

pub proof fn call_improves_nothing(
  history: History,
  changed: History,
  call: Call,
  names: [Str],
  window: Window,
  limit: Duration,
) {
  require gains(changed, history, call), changed.cutoff == history.cutoff
  require every name: Text {
    have_same_newest(history.source(name).delivered, changed.source(name).delivered, window)
  }

  claim if history.measure(names, window.start, window.end, limit) returns before {
    after = changed.measure(names, window.start, window.end, limit)
    are_equally_fresh(before, after)
      and shifts_only_to_delivery(before, after)
      and every i, input in before.sources {
        wastes_more(input, after.sources[i], arrivals_in(window, call, input.name))
      }
  }

  claim if history.list_breaches(names, window.start, window.end, limit) returns before {
    after = changed.list_breaches(names, window.start, window.end, limit)
    breach_laws.differ_only_in_split(before, after)
  }

  a = history.inputs(names)
  b = changed.inputs(names)
  prove agree_as_delivered(a, b, window)
  if history.measure(names, window.start, window.end, limit) returns before
      and changed.measure(names, window.start, window.end, limit) returns after {
    report_laws.same_freshness(before, after, a, b, window, limit)
    report_laws.production_never_rises(a, b, window)
    prove every i, input in before.sources {
      wastes_more(input, after.sources[i], arrivals_in(window, call, input.name))
    } by {
      spec extra = call.delivered(a[i].name)
      report_laws.extra_updates_are_wasted(input, after.sources[i], a[i], b[i], extra, window)
    }
  }

  if history.list_breaches(names, window.start, window.end, limit) returns before
      and changed.list_breaches(names, window.start, window.end, limit) returns after {
    breach_laws.compare_lists(before, after, a, b, window, limit)
  }
}

spec fn arrivals_in(window: Window, call: Call, name: Str) -> Int {
  call.delivered(name).count(update => window.has_tick(update.arrived.micros()))
}
