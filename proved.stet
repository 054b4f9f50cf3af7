// The laws about several calls, each stated on the real methods of a History. This file is only
// here for its proofs, and the package's users can't import it.
//
// A law is its `require` and `claim` lines. What follows them is its proof. The terms that they use
// are defined in src/laws, where `twins_after` also claims what any mix of calls does to the cutoff
// and to the amount that's held.
import ./src/laws/breach_laws
import ./src/laws/calls { Call, history_after, with_call }
import ./src/laws/lemmas/extra_update
import ./src/laws/lemmas/forgetting
import ./src/laws/lemmas/histories { same_answers }
import ./src/laws/lemmas/reordering
import ./src/laws/lemmas/restarting
import ./src/laws/report_laws { are_equally_fresh, shifts_only_to_delivery, wastes_more }
import ./src/laws/stored { is_enough }
import ./src/laws/twins { Step, accepted_calls, twins_after }
import ./src/update { Update }
import ./src/window { Window }
import ./staleness { History }

// No answer contradicts itself, as by a peak over the limit with no time over it, or by a breach in
// unknown time.
pub proof fn every_answer_is_consistent(
  history: History,
  names: [Str],
  window: Window,
  limit: Duration,
) {
  claim if history.measure(names, window.start, window.end, limit) returns report {
    report_laws.is_consistent(report, window, limit)
  }

  claim if history.list_breaches(names, window.start, window.end, limit) returns report {
    breach_laws.is_consistent(report, window, limit)
  }

  if history.measure(names, window.start, window.end, limit) returns report {
    report_laws.right_report_is_consistent(report, history.inputs(names), window, limit)
  }

  if history.list_breaches(names, window.start, window.end, limit) returns report {
    breach_laws.right_list_is_consistent(report, history.inputs(names), window, limit)
  }
}

// The breaches' lengths add up to the time over the limit that measuring gives.
pub proof fn breaches_agree_with_measuring(
  history: History,
  names: [Str],
  window: Window,
  limit: Duration,
) {
  claim if history.list_breaches(names, window.start, window.end, limit) returns listed {
    breach_laws.agrees_with(listed, history.measure(names, window.start, window.end, limit))
  }

  if history.list_breaches(names, window.start, window.end, limit) returns listed
      and history.measure(names, window.start, window.end, limit) returns measured {
    breach_laws.right_reports_agree(listed, measured, history.inputs(names), window, limit)
  }
}

// Two windows that are laid end to end add up to the whole. Nothing is lost or counted twice, not
// even a new breach.
pub proof fn adjacent_windows_add_up(
  history: History,
  names: [Str],
  early: Window,
  late: Window,
  limit: Duration,
) {
  require early.end == late.start
  claim if history.measure(names, early.start, late.end, limit) returns whole {
    first = history.measure(names, early.start, early.end, limit)
    second = history.measure(names, late.start, late.end, limit)
    report_laws.is_sum(whole, first, second)
  }

  claim if history.list_breaches(names, early.start, late.end, limit) returns whole {
    first = history.list_breaches(names, early.start, early.end, limit)
    second = history.list_breaches(names, late.start, late.end, limit)
    breach_laws.is_sum(whole, first, second)
  }

  inputs = history.inputs(names)
  window = Window { start: early.start, end: late.end }
  if history.measure(names, early.start, late.end, limit) returns whole
      and history.measure(names, early.start, early.end, limit) returns first
      and history.measure(names, late.start, late.end, limit) returns second {
    report_laws.reports_join(whole, first, second, inputs, window, early, late, limit)
  }

  if history.list_breaches(names, early.start, late.end, limit) returns whole
      and history.list_breaches(names, early.start, early.end, limit) returns first
      and history.list_breaches(names, late.start, late.end, limit) returns second {
    breach_laws.lists_join(whole, first, second, inputs, window, early, late, limit)
  }
}

// The same calls in any order give the same answers, in every field.
pub proof fn order_of_recording_changes_no_answer(
  calls: [Call],
  reordered: [Call],
  names: [Str],
  window: Window,
  limit: Duration,
) {
  spec a = history_after(calls)
  spec b = history_after(reordered)

  require is_permutation(calls, reordered)

  claim if a.measure(names, window.start, window.end, limit) returns report {
    b.measure(names, window.start, window.end, limit) == report
  }

  claim if a.list_breaches(names, window.start, window.end, limit) returns report {
    b.list_breaches(names, window.start, window.end, limit) == report
  }

  reordering.histories_are_interchangeable(a, b, calls, reordered, window)
  same_answers(a, b, names, window, limit)
}

// An update that's no newer than one which had arrived by then improves nothing. It's counted as
// wasted once, against its own source, in a window that it arrives in.
pub proof fn overtaken_update_is_wasted(
  history: History,
  source: Text,
  late: Update,
  names: [Str],
  window: Window,
  limit: Duration,
) {
  spec call = Call { source, created: late.created, arrived: late.arrived }

  require any other in history.source(source).delivered {
    other.arrived <= late.arrived and other.created >= late.created
  }

  claim if history.measure(names, window.start, window.end, limit) returns before {
    after = with_call(history, call).measure(names, window.start, window.end, limit)
    are_equally_fresh(before, after)
      and shifts_only_to_delivery(before, after)
      and every i, input in before.sources {
        is_counted = input.name == source and window.start <= late.arrived < window.end
        wastes_more(input, after.sources[i], if is_counted { 1 } else { 0 })
      }
  }

  extra_update.overtaken_update_changes_no_age(history.source(source).delivered, late)
  extra_update.call_improves_nothing(history, with_call(history, call), call, names, window, limit)
}

// An update that's undelivered, or arrives once a window has ended, changes only the split. It's
// neither received nor wasted, and can move age from production to delivery, but never back.
pub proof fn late_update_changes_only_the_split(
  history: History,
  call: Call,
  names: [Str],
  window: Window,
  limit: Duration,
) {
  require call.misses(window)
  claim if history.measure(names, window.start, window.end, limit) returns before {
    after = with_call(history, call).measure(names, window.start, window.end, limit)
    are_equally_fresh(before, after)
      and shifts_only_to_delivery(before, after)
      and every i, input in before.sources { wastes_more(input, after.sources[i], 0) }
  }

  claim if history.list_breaches(names, window.start, window.end, limit) returns before {
    after = with_call(history, call).list_breaches(names, window.start, window.end, limit)
    breach_laws.differ_only_in_split(before, after)
  }

  extra_update.call_improves_nothing(history, with_call(history, call), call, names, window, limit)
}

// An update that's created once a window has ended changes nothing, in either call. Nor does one
// that misses the window, if its creation was recorded already.
pub proof fn later_update_changes_nothing(
  history: History,
  call: Call,
  names: [Str],
  window: Window,
  limit: Duration,
) {
  spec creation = Update { created: call.created, arrived: call.created }

  require call.created >= window.end
    or (call.misses(window) and history.source(call.source).instant.has(creation))

  claim if history.measure(names, window.start, window.end, limit) returns before {
    with_call(history, call).measure(names, window.start, window.end, limit) == before
  }

  claim if history.list_breaches(names, window.start, window.end, limit) returns before {
    with_call(history, call).list_breaches(names, window.start, window.end, limit) == before
  }

  same_answers(history, with_call(history, call), names, window, limit)
}

// However recording and forgetting are mixed, the answers are those that keeping everything gives.
// So forgetting hides no breach, and makes no old one look new.
pub proof fn forgetting_changes_no_answer(
  steps: [Step],
  names: [Str],
  window: Window,
  limit: Duration,
) {
  spec a = twins_after(steps).forgetful
  spec b = twins_after(steps).complete

  claim if a.measure(names, window.start, window.end, limit) returns report {
    b.measure(names, window.start, window.end, limit) == report
  }

  claim if a.list_breaches(names, window.start, window.end, limit) returns report {
    b.list_breaches(names, window.start, window.end, limit) == report
  }

  if a.cutoff is some(cutoff) and window.start < cutoff { return }
  forgetting.twins_are_interchangeable(twins_after(steps), window)
  same_answers(a, b, names, window, limit)
}

// A monitor that restarts gets the answers of one that never stopped. Its steps are all those since
// the restart: recording what it stored, forgetting, and whatever it has done since.
pub proof fn restarting_changes_no_answer(
  unbroken: [Step],
  restarted: [Step],
  moment: Moment,
  names: [Str],
  window: Window,
  limit: Duration,
) {
  spec a = twins_after(unbroken).forgetful
  spec b = twins_after(restarted).forgetful

  require is_enough(accepted_calls(restarted), accepted_calls(unbroken), moment)
  require moment <= window.start
  require every step in restarted {
    if step is :forget(cutoff) { cutoff <= window.start }
  }

  claim if a.measure(names, window.start, window.end, limit) returns report {
    b.measure(names, window.start, window.end, limit) == report
  }

  claim if a.list_breaches(names, window.start, window.end, limit) returns report {
    b.list_breaches(names, window.start, window.end, limit) == report
  }

  if a.cutoff is some(cutoff) and window.start < cutoff { return }
  restarting.histories_are_interchangeable(
    twins_after(unbroken),
    twins_after(restarted),
    accepted_calls(unbroken),
    accepted_calls(restarted),
    moment,
    window,
  )
  same_answers(a, b, names, window, limit)
}
