// Calls that record an update, as values that a law can be about.
import ../../staleness { History }
import ../update { Update }
import ../window { Window }

// One call of `record`, or of `record_undelivered` if there's no arrival.
pub data Call { source: Text, created: Moment, arrived: Moment? }

pub spec fn Call.is_accepted(self) -> Bool {
  if @arrived is some(arrived) { @created <= arrived }
}

pub spec fn Call.is_old(self, moment: Moment) -> Bool { (@arrived else @created) < moment }

// It's undelivered, or arrives at or after the window's end.
pub spec fn Call.misses(self, window: Window) -> Bool {
  if @arrived is some(arrived) { arrived >= window.end }
}

// What the call adds to the arrivals of the source with this name.
pub spec fn Call.delivered(self, name: Str) -> [Update] {
  arrived = @arrived else return []
  if @source != name or arrived < @created { return [] }
  [Update { created: @created, arrived }]
}

// What it adds to that source's creations.
pub spec fn Call.instant(self, name: Str) -> [Update] {
  if @source != name or (@arrived is some(arrived) and arrived < @created) { return [] }
  [Update { created: @created, arrived: @created }]
}

// Makes the calls on a new history, and carries on past any that are refused.
pub fn history_after(calls: [Call]) -> History {
  claim holds_just(result, calls) and result.cutoff is none

  var history = History.new()
  for index, call in calls {
    invariant holds_just(history, calls[..index]) and history.cutoff is none

    make_call(edit history, call)
  }

  history
}

// Every name has the updates that were recorded under it and no others, even one that's never used.
pub spec fn holds_just(history: History, calls: [Call]) -> Bool {
  every name: Text {
    history.source(name).delivered == calls.flat_map(call => call.delivered(name))
      and history.source(name).instant == calls.flat_map(call => call.instant(name))
  }
}

// A claim can't make a call that edits a history, so this makes it on a copy.
pub fn with_call(take history: History, call: Call) -> History {
  make_call(edit history, call)
  history
}

pub fn make_call(edit history: History, call: Call) {
  claim history.cutoff == old history.cutoff
  claim gains(history, old history, call)

  if call.arrived is some(arrived) {
    history.record(call.source, call.created, arrived) catch _ {}
  } else {
    history.record_undelivered(call.source, call.created)
  }
}

pub spec fn gains(after: History, before: History, call: Call) -> Bool {
  every name: Text {
    after.source(name).delivered == before.source(name).delivered + call.delivered(name)
      and after.source(name).instant == before.source(name).instant + call.instant(name)
  }
}
