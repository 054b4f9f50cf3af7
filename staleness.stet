// Measures how old the newest available information was at every moment, and divides that age
// between slow production and slow delivery.

pub module

must not panic
must terminate

import ./src/breach_meaning
import ./src/breach_report
import ./src/breaches { list_breaches }
import ./src/meaning
import ./src/measure { measure }
import ./src/report
import ./src/source { Input, Source }
import ./src/update { Update }
import ./src/window { Window }

pub type Report = report.Report
pub type SourceReport = report.SourceReport
pub type Age = report.Age
pub type AccumulatedAge = report.AccumulatedAge
pub type BreachReport = breach_report.BreachReport
pub type Breach = breach_report.Breach
pub type Charge = breach_report.Charge
pub type TimeOver = breach_report.TimeOver

// An update can't arrive before it's created, so the two clocks must disagree. Accepting it would
// make its age negative, and cancel real staleness out of the average.
pub data ArrivedBeforeCreated { source: Text, created: Moment, arrived: Moment }

ArrivedBeforeCreated is Shown {
  fn text(self) -> Text {
    "an update from {@source} arrived at {@arrived}, {@created - @arrived} before it was created"
  }
}

pub type InvalidQuery = no_inputs | ends_before_start | negative_limit | starts_before_cutoff

InvalidQuery is Shown {
  fn text(self) -> Text {
    match self {
      :no_inputs => "a view needs at least one input"
      :ends_before_start => "the window ends before it starts"
      :negative_limit => "the age limit is negative"
      :starts_before_cutoff => "the window starts before the history's cutoff"
    }
  }
}

const silent_source = Source.new()

// The updates of any number of sources, each known by its name.
pub type History {
  sources: Map<Text, Source>,
  // The latest moment that `forget_before` has been given, or none if it was never called.
  pub readonly cutoff: Moment?,
}
  // The cutoff never moves back.
  claim every method {
    if (old self).cutoff is some(before) { @cutoff is some(after) and before <= after }
  }

pub fn History.new() -> History {
  claim result.sources.is_empty() and result.cutoff is none

  History { sources: Map(), cutoff: none }
}

// Records one update. Updates may be recorded in any order, and a new name starts a new source.
pub fn History.record(edit self, source: Str, created: Moment, arrived: Moment)
    fails ArrivedBeforeCreated {
  spec before = (old self).source(source)
  claim fails == (arrived < created)
  claim if fails ArrivedBeforeCreated(refusal) {
    refusal == ArrivedBeforeCreated { source, created, arrived }
  }

  claim if fails { identical(self, old self) }
  claim if succeeds {
    @source(source).delivered == before.delivered + [Update { created, arrived }]
  }

  claim if succeeds {
    @source(source).instant == before.instant + [Update { created, arrived: created }]
  }

  claim @differs_only_in(source, old self)

  if arrived < created { fail ArrivedBeforeCreated { source, created, arrived } }
  @sources.get_or_insert(source, Source.new()).record(Update { created, arrived })
}

// Records an update that was lost or is still on its way. Otherwise the gap that it leaves would
// look like slow production. If it does arrive, call `record` as usual.
pub fn History.record_undelivered(edit self, source: Str, created: Moment) {
  spec before = (old self).source(source)
  claim @source(source).delivered == before.delivered
  claim @source(source).instant == before.instant + [Update { created, arrived: created }]
  claim @differs_only_in(source, old self)

  @sources.get_or_insert(source, Source.new()).record_creation(created)
}

// Moves the cutoff forward to this moment, unless it's later already, and forgets the updates from
// before it. A window that starts before the cutoff is refused from then on, and any other gets the
// answer that it would have had.
pub fn History.forget_before(edit self, cutoff: Moment) {
  claim @cutoff == if old @cutoff is some(before) and before > cutoff { before } else { cutoff }
  claim @sources.size == old @sources.size
  claim @cutoff is some(moment) and every name: Text {
    meaning.is_left_of(@source(name), (old self).source(name), moment)
  }

  latest = max(cutoff, @cutoff else cutoff)
  @cutoff = latest
  for _, edit source in @sources { source.forget_before(latest) }
}

// Measures a view that's only as fresh as the oldest of its inputs, from `start` up to but not
// including `end`. To measure a source by itself, make it the only input.
pub fn History.measure(self, inputs: [Str], start: Moment, end: Moment, limit: Duration) -> Report
    fails InvalidQuery {
  claim if @refusal(inputs, start, end, limit) is some(reason) { fails reason } else { succeeds }
  claim if succeeds {
    meaning.has_right_ages(result, @inputs(inputs), Window { start, end }, limit)
  }

  claim if succeeds { meaning.adds_up(result, Window { start, end }) }
  claim if succeeds {
    meaning.has_right_sources(result, @inputs(inputs), Window { start, end })
  }

  claim if succeeds {
    meaning.lists_in_order(result.sources.map(source => source.name), inputs)
  }

  claim if succeeds { meaning.is_most_blamed(result.most_to_blame, result.sources) }

  @check_query(inputs, start, end, limit)
  measure(@inputs(inputs), Window { start, end }, limit)
}

// Lists the unbroken stretches in which a view was over its limit, and what caused each. It takes
// the same query as `measure`.
pub fn History.list_breaches(
  self,
  inputs: [Str],
  start: Moment,
  end: Moment,
  limit: Duration,
) -> BreachReport fails InvalidQuery {
  claim if @refusal(inputs, start, end, limit) is some(reason) { fails reason } else { succeeds }
  claim if succeeds {
    breach_meaning.is_right(result, @inputs(inputs), Window { start, end }, limit)
  }

  claim if succeeds {
    meaning.lists_in_order(result.inputs.map(input => input.name), inputs)
  }

  @check_query(inputs, start, end, limit)
  list_breaches(@inputs(inputs), Window { start, end }, limit)
}

// The first of a query's faults, if it has any. This is what both queries claim, so keep it apart
// from `check_query`, which is the code that it checks.
spec fn History.refusal(
  self,
  inputs: [Str],
  start: Moment,
  end: Moment,
  limit: Duration,
) -> InvalidQuery? {
  if inputs.is_empty() { return :no_inputs }
  if end < start { return :ends_before_start }
  if limit < 0s { return :negative_limit }
  if @cutoff is some(cutoff) and start < cutoff { :starts_before_cutoff } else { none }
}

fn History.check_query(self, inputs: [Str], start: Moment, end: Moment, limit: Duration)
    fails InvalidQuery {
  if inputs.is_empty() { fail :no_inputs }
  if end < start { fail :ends_before_start }
  if limit < 0s { fail :negative_limit }
  if @cutoff is some(cutoff) and start < cutoff { fail :starts_before_cutoff }
}

// This and `source` are internal so that proved.stet can use them. The package's users can't.
internal fn History.inputs(self, names: [Str]) -> List<Input> {
  claim meaning.lists_in_order(result.map(input => input.name), names)
  claim result.is_empty() == names.is_empty()
  claim every input in result { identical(input.source, @source(input.name)) }

  Set.of(names).keys().map(name => Input { name, source: @source(name) })
}

// A name that was never recorded isn't refused, since a source that's silent looks just the same.
internal fn History.source(self, name: Str) -> read Source { @sources.get(name) else silent_source }

spec fn History.differs_only_in(self, source: Str, before: History) -> Bool {
  @cutoff == before.cutoff and every name: Text {
    name == source or identical(@sources.get(name), before.sources.get(name))
  }
}
