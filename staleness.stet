// Measures how old the newest available information was at every moment, and divides that age
// between slow production and slow delivery.

pub module

import ./src/measure { measure }
import ./src/report
import ./src/source { Input, Source }
import ./src/timeline { Update }
import ./src/window { Window }

pub type Report = report.Report
pub type SourceReport = report.SourceReport
pub type Age = report.Age
pub type AccumulatedAge = report.AccumulatedAge

// An update can't arrive before it's created, so the two clocks must disagree. Accepting it would
// make its age negative, and cancel real staleness out of the average.
pub data ArrivedBeforeCreated { source: Text, created: Moment, arrived: Moment }

ArrivedBeforeCreated is Shown {
  fn text(self) -> Text {
    "an update from {@source} arrived at {@arrived}, {@created - @arrived} before it was created"
  }
}

pub type InvalidQuery = no_inputs | ends_before_start | negative_limit

InvalidQuery is Shown {
  fn text(self) -> Text {
    match self {
      :no_inputs => "a view needs at least one input"
      :ends_before_start => "the window ends before it starts"
      :negative_limit => "the age limit is negative"
    }
  }
}

const silent_source = Source.new()

// The updates of any number of sources, each known by its name.
pub type History { sources: Map<Text, Source> }

pub fn History.new() -> History { History { sources: Map() } }

// Records one update. Updates may be recorded in any order, and a new name starts a new source.
pub fn History.record(edit self, source: Str, created: Moment, arrived: Moment)
    fails ArrivedBeforeCreated {
  if arrived < created { fail ArrivedBeforeCreated { source, created, arrived } }
  @sources.get_or_insert(source, Source.new()).record(Update { created, arrived })
}

// Records an update that was lost or is still on its way. Otherwise the gap that it leaves would
// look like slow production. If it does arrive, call `record` as usual.
pub fn History.record_undelivered(edit self, source: Str, created: Moment) {
  @sources.get_or_insert(source, Source.new()).record_creation(created)
}

// Measures a view that's only as fresh as the oldest of its inputs, from `start` up to but not
// including `end`. To measure a source by itself, make it the only input.
pub fn History.measure(self, inputs: [Str], start: Moment, end: Moment, limit: Duration) -> Report
    fails InvalidQuery {
  if inputs.is_empty() { fail :no_inputs }
  if end < start { fail :ends_before_start }
  if limit < 0s { fail :negative_limit }
  measure(Set.of(inputs).keys().map(name => @input(name)), Window { start, end }, limit)
}

// A name that was never recorded isn't refused, since a source that's silent looks just the same.
fn History.input(self, name: Str) -> Input {
  Input { name, source: @sources.get(name) else silent_source }
}
