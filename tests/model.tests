// Compares the package with a slow model, which looks at every update in every microsecond.
import random
import staleness {
  AccumulatedAge, Age, Breach, BreachReport, Charge, History, Report, SourceReport, TimeOver,
}

// Times are in microseconds. The ranges are small so that ties are common.
type Name = a | b | c | d | e
type Tick = Int where -10 <= it <= 20
type Ticks = Int where 0 <= it <= 12
data Event { source: Name, created: Tick, delay: Ticks? }  // One with no delay never arrives.
data Query { inputs: List<Name>, start: Tick, length: Ticks, limit: Ticks } where inputs.size > 0

fn at_tick(tick: Int) -> Moment { Moment.epoch() + tick * 1us }

fn Query.ticks(self) -> List<Int> { List.filled_by(@length, offset => @start + offset) }

fn Query.distinct_inputs(self) -> List<Name> {
  var names = List<Name>()
  for input in @inputs { names.push_unique(input) }
  names
}

fn Event.has_arrived_by(self, tick: Int) -> Bool {
  @delay is some(delay) and @created + delay <= tick
}

fn age_of(events: [Event], source: Name, tick: Int) -> Int? {
  events
    .filter(event => event.source == source and event.has_arrived_by(tick))
    .map(event => tick - event.created)
    .min()
}

fn view_age(events: [Event], inputs: [Name], tick: Int) -> Int? {
  var oldest = 0
  for input in inputs { oldest = max(oldest, try age_of(events, input, tick)) }
  oldest
}

fn is_oldest(events: [Event], inputs: [Name], source: Name, tick: Int) -> Bool {
  view_age(events, inputs, tick) is some(age) and age_of(events, source, tick) == age
}

// A microsecond that starts at age n has an average age of n + 1/2.
fn accumulated(ages: [Int]) -> AccumulatedAge {
  AccumulatedAge { doubled_square_micros: ages.sum(age => 2 * age + 1) }
}

fn average(ages: [Int]) -> Duration {
  mean = F64(ages.sum()) / F64(ages.size) + 0.5
  (mean.round().to_int() else panic("there are no ages")) * 1us
}

fn modeled_source(events: [Event], query: Query, source: Name) -> SourceReport {
  var received = 0, wasted = 0
  for index, event in events {
    arrived = event.created + (event.delay else continue)
    if event.source != source or not query.ticks().has(arrived) { continue }
    received += 1
    if is_wasted(events, index, arrived) { wasted += 1 }
  }

  SourceReport {
    name: source.name,
    unknown: query.ticks().count(tick => age_of(events, source, tick) is none) * 1us,
    blamed: query.ticks().count(tick => is_oldest(events, query.inputs, source, tick)) * 1us,
    received,
    wasted,
  }
}

fn is_wasted(events: [Event], index: Int, arrived: Int) -> Bool {
  event = events[index]
  for other_index, other in events {
    if other.source != event.source or not other.has_arrived_by(arrived) { continue }
    came_first = other.has_arrived_by(arrived - 1) or other_index < index
    if other.created > event.created or (other.created == event.created and came_first) {
      return true
    }
  }

  false
}

fn modeled(events: [Event], query: Query) -> Report {
  undelayed = events.map(event => Event { ..event, delay: 0 })
  var ages = List<Int>(), production = List<Int>(), delivery = 0
  for tick in query.ticks() {
    age = view_age(events, query.inputs, tick) else continue
    best = view_age(undelayed, query.inputs, tick) else panic("what has arrived was created")
    ages.push(age)
    production.push(best)
    delivery += age - best
  }

  sources = query.distinct_inputs().map(input => modeled_source(events, query, input))
  worst = sources.first_where(source => sources.all(other => other.blamed <= source.blamed))
  Report {
    unknown: (query.length - ages.size) * 1us,
    known: ages.size * 1us,
    over_limit: ages.count(age => F64(age) + 0.5 > F64(query.limit)) * 1us,
    age: ages.max().map(oldest => Age {
      average: average(ages),
      average_production: average(production),
      average_delivery: average(ages) - average(production),
      peak: (oldest + 1) * 1us,
    }),
    total: accumulated(ages),
    production: accumulated(production),
    delivery: AccumulatedAge { doubled_square_micros: 2 * delivery },
    most_to_blame: if ages.is_empty() { none } else { worst?.name },
    sources,
  }
}

fn history_of(events: [Event]) -> History {
  var history = History.new()
  for event in events { record(edit history, event) }
  history
}

fn record(edit history: History, event: Event) {
  if event.delay is some(delay) {
    history.record(event.source.name, at_tick(event.created), at_tick(event.created + delay))
  } else {
    history.record_undelivered(event.source.name, at_tick(event.created))
  }
}

fn measured(events: [Event], query: Query) -> Report {
  history = history_of(events)
  end = at_tick(query.start + query.length)
  history.measure(
    query.inputs.map(input => input.name),
    at_tick(query.start),
    end,
    query.limit * 1us,
  )
}

test "a report is the same as the model's" (events: List<Event>, query: Query) {
  expect measured(events, query) == modeled(events, query)
}

test "the order of recording makes no difference" (events: List<Event>, query: Query, seed: u64) {
  var shuffled = copy events, rng = random.new(seed)
  rng.shuffle(edit shuffled)
  expect measured(shuffled, query) == measured(events, query)
}

test "busy histories agree with the model" {
  var rng = random.new(1)
  for _ in 0..1000 {
    events = busy_events(edit rng)
    query = any_query(edit rng)
    expect measured(events, query) == modeled(events, query)
  }
}

test "the order of recording makes no difference to a busy history" (seed: u64) {
  var rng = random.new(seed)
  var events = busy_events(edit rng)
  query = any_query(edit rng)
  report = measured(events, query)
  rng.shuffle(edit events)
  expect measured(events, query) == report
}

test "an overtaken update adds one to the waste, and changes nothing else but the shares" (
  seed: u64,
) {
  var rng = random.new(seed)
  query = any_query(edit rng)
  newer = Event { source: any_name(edit rng), created: rng.below(28) - 7, delay: rng.below(7) }
  events = busy_events(edit rng) + [newer]

  // Either gap may be zero, which makes it a repeat or part of a batch.
  created = newer.created - rng.below(4)
  arrived = newer.created + (try newer.delay) + rng.below(4)
  late = Event { source: newer.source, created, delay: arrived - created }

  var expected = measured(events, query)
  for edit source in expected.sources {
    if source.name == late.source.name and query.ticks().has(arrived) {
      source.received += 1
      source.wasted += 1
    }
  }

  after = measured(events + [late], query)
  expect without_shares(after) == without_shares(expected)
  expect after.production.doubled_square_micros <= expected.production.doubled_square_micros
}

fn without_shares(report: Report) -> Report {
  age = report.age.map(summary => Age { ..summary, average_production: 0s, average_delivery: 0s })
  Report { ..report, age, production: accumulated([]), delivery: accumulated([]) }
}

test "windows that are laid end to end add up to the whole" (seed: u64) {
  var rng = random.new(seed)
  events = busy_events(edit rng)
  query = any_query(edit rng)

  // Cuts may coincide, which leaves an empty window between them.
  var cuts = List.filled_by(1 + rng.below(4), _ => rng.below(query.length + 1))
  cuts = (cuts + [0, query.length]).sorted()
  history = history_of(events)
  names = query.inputs.map(input => input.name)
  parts = List.filled_by(cuts.size - 1, i => {
    history.measure(
      names,
      at_tick(query.start + cuts[i]),
      at_tick(query.start + cuts[i + 1]),
      query.limit * 1us,
    )
  })

  whole = measured(events, query)
  for i, amount in amounts(whole) { expect parts.sum(part => amounts(part)[i]) == amount }
  expect parts.filter_map(part => part.age?.peak).max() == whole.age?.peak
}

test "updates that are created once a window has ended change nothing in its report" (seed: u64) {
  var rng = random.new(seed)
  events = busy_events(edit rng)
  query = any_query(edit rng)
  created_in_time = events.filter(event => event.created < query.start + query.length)
  expect measured(events, query) == measured(created_in_time, query)
}

// Every time, total and count in a report.
fn amounts(report: Report) -> List<Int> {
  times = [report.unknown, report.known, report.over_limit].map(time => time.micros())
  totals =
    [report.total, report.production, report.delivery].map(age => Int(age.doubled_square_micros))
  var all = times + totals
  for source in report.sources {
    all.extend([source.unknown.micros(), source.blamed.micros(), source.received, source.wasted])
  }

  all
}

// Whether the oldest of some inputs is over the limit in the middle of a microsecond.
fn is_over(events: [Event], inputs: [Name], tick: Int, limit: Ticks) -> Bool {
  view_age(events, inputs, tick) is some(age) and F64(age) + 0.5 > F64(limit)
}

fn modeled_time(events: [Event], inputs: [Name], ticks: [Int], limit: Ticks) -> TimeOver {
  undelayed = events.map(event => Event { ..event, delay: 0 })
  over = ticks.filter(tick => is_over(events, inputs, tick, limit))
  TimeOver {
    total: over.size * 1us,
    production: over.count(tick => is_over(undelayed, inputs, tick, limit)) * 1us,
    delivery: over.count(tick => not is_over(undelayed, inputs, tick, limit)) * 1us,
  }
}

fn modeled_charges(events: [Event], query: Query, ticks: [Int]) -> List<Charge> {
  query.distinct_inputs().map(input => Charge {
    name: input.name,
    over_limit: modeled_time(events, [input], ticks, query.limit),
  })
}

fn modeled_culprit(charges: [Charge]) -> Text? {
  charges.first_where(
    one => charges.all(other => other.over_limit.total <= one.over_limit.total)
  )?.name
}

fn modeled_breach(events: [Event], query: Query, ticks: [Int]) -> Breach {
  inputs = modeled_charges(events, query, ticks).filter(charge => charge.over_limit.total > 0s)
  oldest = ticks.filter_map(tick => view_age(events, query.inputs, tick)).max() else panic("no age")
  Breach {
    start: at_tick(ticks[0]),
    end: at_tick(ticks[0] + ticks.size),
    peak: (oldest + 1) * 1us,
    length: modeled_time(events, query.inputs, ticks, query.limit),
    is_carried_in: ticks[0] == query.start
      and is_over(events, query.inputs, query.start - 1, query.limit),
    culprit: modeled_culprit(inputs) else panic("no input is over the limit"),
    inputs,
  }
}

fn modeled_breaches(events: [Event], query: Query) -> BreachReport {
  over = query.ticks().filter(tick => is_over(events, query.inputs, tick, query.limit))
  var runs = List<List<Int>>()
  for tick in over {
    if over.has(tick - 1) { runs[runs.size - 1].push(tick) } else { runs.push([tick]) }
  }

  breaches = runs.map(ticks => modeled_breach(events, query, ticks))
  inputs = modeled_charges(events, query, over)
  BreachReport {
    breaches,
    unknown: query.ticks().count(tick => view_age(events, query.inputs, tick) is none) * 1us,
    over_limit: modeled_time(events, query.inputs, over, query.limit),
    new_breaches: over.count(tick => not is_over(events, query.inputs, tick - 1, query.limit)),
    inputs,
    culprit: if over.is_empty() { none } else { modeled_culprit(inputs) },
  }
}

fn listed(events: [Event], query: Query) -> BreachReport {
  names = query.inputs.map(input => input.name)
  end = at_tick(query.start + query.length)
  history_of(events).list_breaches(names, at_tick(query.start), end, query.limit * 1us)
}

test "a list of breaches is the same as the model's" (events: List<Event>, query: Query) {
  expect listed(events, query) == modeled_breaches(events, query)
}

test "the breaches of busy histories agree with the model, and with measuring" {
  var rng = random.new(2), with_several = 0
  for _ in 0..3000 {
    events = busy_events(edit rng)
    query = any_query(edit rng)
    report = listed(events, query)
    expect report == modeled_breaches(events, query)
    expect report.breaches.sum(breach => breach.length.total.micros())
      == measured(events, query).over_limit.micros()
    if report.breaches.size > 1 { with_several += 1 }
  }

  // Otherwise this would say little about which breach an input's time goes to.
  expect with_several >= 100
}

test "the order of recording changes no breach" (seed: u64) {
  var rng = random.new(seed)
  var events = busy_events(edit rng)
  query = any_query(edit rng)
  report = listed(events, query)
  rng.shuffle(edit events)
  expect listed(events, query) == report
}

test "wherever a window is cut, its parts' times over the limit and new breaches add up" (
  seed: u64,
) {
  var rng = random.new(seed)
  events = busy_events(edit rng)
  query = any_query(edit rng)
  history = history_of(events)
  names = query.inputs.map(input => input.name)
  start = at_tick(query.start)
  end = at_tick(query.start + query.length)
  limit = query.limit * 1us
  whole = breach_amounts(history.list_breaches(names, start, end, limit))
  for cut in 0..=query.length {
    early = breach_amounts(history.list_breaches(names, start, start + cut * 1us, limit))
    late = breach_amounts(history.list_breaches(names, start + cut * 1us, end, limit))
    for i, amount in whole { expect early[i] + late[i] == amount }
  }
}

// Every time and count that's given for the whole window.
fn breach_amounts(report: BreachReport) -> List<Int> {
  var all: List<Int> = [report.unknown.micros(), report.new_breaches]
  for time in [report.over_limit] + report.inputs.map(input => input.over_limit) {
    all.extend([time.total.micros(), time.production.micros(), time.delivery.micros()])
  }

  all
}

type Step = record(Event) | forget(Tick)

// The model forgets nothing, and refuses a window that starts before any cutoff that it was given.
fn expect_modeled_answers(steps: [Step], query: Query) {
  var history = History.new(), events = List<Event>(), is_refused = false
  for step in steps {
    match step {
      :record(event) => {
        record(edit history, event)
        events.push(event)
      }
      :forget(cutoff) => {
        history.forget_before(at_tick(cutoff))
        if query.start < cutoff { is_refused = true }
      }
    }
  }

  names = query.inputs.map(input => input.name)
  start = at_tick(query.start)
  end = at_tick(query.start + query.length)
  limit = query.limit * 1us
  if is_refused {
    expect history.measure(names, start, end, limit) fails :starts_before_cutoff
    expect history.list_breaches(names, start, end, limit) fails :starts_before_cutoff
  } else {
    expect history.measure(names, start, end, limit) == modeled(events, query)
    expect history.list_breaches(names, start, end, limit) == modeled_breaches(events, query)
  }
}

test "a history that forgets agrees with the model" (steps: List<Step>, query: Query) {
  expect_modeled_answers(steps, query)
}

test "busy histories that forget agree with the model, in windows around the cutoff" {
  var rng = random.new(3)
  for _ in 0..2000 {
    var steps = busy_events(edit rng).map(event => Step.record(event))
    query = any_query(edit rng)
    for _ in 0..=rng.below(3) {
      cutoff = Tick.of(query.start + 1 - rng.below(6)) else continue
      steps.insert(rng.below(steps.size + 1), :forget(cutoff))
    }

    expect_modeled_answers(steps, query)
  }
}

// Generated lists are mostly short, and leave most of a window unknown.
fn busy_events(edit rng: random.Rng) -> List<Event> {
  List.filled_by(rng.below(80), _ => {
    delay: Ticks? = if rng.below(5) == 0 { none } else { rng.below(13) }
    Event { source: any_name(edit rng), created: rng.below(31) - 10, delay }
  })
}

fn any_query(edit rng: random.Rng) -> Query {
  Query {
    inputs: List.filled_by(1 + rng.below(6), _ => any_name(edit rng)),
    start: rng.below(31) - 10,
    length: rng.below(13),
    limit: rng.below(13),
  }
}

fn any_name(edit rng: random.Rng) -> Name { Name.all[rng.below(Name.all.size)] }
