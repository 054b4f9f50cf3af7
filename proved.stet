// Laws about several calls, each stated on the real `record` and `measure`. This file is only here
// for its proofs, and the package's users can't import it.
import ./src/comparison
import ./src/timeline { Update }
import ./src/window { Window }
import ./staleness { History }

// One call of `record`, or of `record_undelivered` if there's no arrival.
pub data Call { source: Text, created: Moment, arrived: Moment? }

// Makes the calls on a new history, and carries on past any that are refused.
pub fn history_after(calls: [Call]) -> History {
  claim holds_just(result, calls)

  var history = History.new()
  for index, call in calls {
    invariant holds_just(history, calls[..index])

    if call.arrived is some(arrived) {
      history.record(call.source, call.created, arrived) catch _ {}
    } else {
      history.record_undelivered(call.source, call.created)
    }
  }

  history
}

// Every name has the updates that were recorded under it and no others, even one that's never used.
spec fn holds_just(history: History, calls: [Call]) -> Bool {
  every name: Text {
    history.source(name).delivered == calls.flat_map(call => call.delivered(name))
      and history.source(name).instant == calls.flat_map(call => call.instant(name))
  }
}

spec fn Call.delivered(self, name: Str) -> [Update] {
  arrived = @arrived else return []
  if @source != name or arrived < @created { return [] }
  [Update { created: @created, arrived }]
}

spec fn Call.instant(self, name: Str) -> [Update] {
  if @source != name or (@arrived is some(arrived) and arrived < @created) { return [] }
  [Update { created: @created, arrived: @created }]
}

// The same calls in any order give the same report, in every field.
pub proof fn order_of_recording_changes_no_report(
  calls: [Call],
  reordered: [Call],
  names: [Str],
  window: Window,
  limit: Duration,
) {
  require is_permutation(calls, reordered)
  claim if history_after(calls).measure(names, window.start, window.end, limit) returns report {
    history_after(reordered).measure(names, window.start, window.end, limit) == report
  }

  a = history_after(calls)
  b = history_after(reordered)
  prove every name: Text { comparison.is_reordering(a.source(name), b.source(name)) } by {
    comparison.reordered_parts(calls, reordered, call => call.delivered(name))
    comparison.reordered_parts(calls, reordered, call => call.instant(name))
  }

  if a.measure(names, window.start, window.end, limit) returns first
      and b.measure(names, window.start, window.end, limit) returns second {
    comparison.same_report(first, second, a.inputs(names), b.inputs(names), window, limit)
  }
}
