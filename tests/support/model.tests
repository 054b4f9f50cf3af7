// A slow model of both queries, which looks at every update in every microsecond. It shares only
// the answers' types with the package, so that one slip can't change both.
import staleness {
  AccumulatedAge, Age, Breach, BreachReport, Charge, Report, SourceReport, TimeOver,
}

// Times are in microseconds. The ranges are small so that ties are common.
pub type Name = a | b | c | d | e
pub type Tick = Int where -10 <= it <= 20
pub type Ticks = Int where 0 <= it <= 12

// One with no delay never arrives.
pub data Event { source: Name, created: Tick, delay: Ticks? }

pub data Query { inputs: List<Name>, start: Tick, length: Ticks, limit: Ticks }
  where inputs.size > 0

pub fn at_tick(tick: Int) -> Moment { Moment.epoch() + tick * 1us }

pub fn Query.ticks(self) -> List<Int> { List.filled_by(@length, offset => @start + offset) }

fn Query.distinct_inputs(self) -> List<Name> {
  var names = List<Name>()
  for input in @inputs { names.push_unique(input) }
  names
}

fn Event.has_arrived_by(self, tick: Int) -> Bool {
  @delay is some(delay) and @created + delay <= tick
}

fn age_of(events: [Event], source: Name, tick: Int) -> Int? {
  events
    .filter(event => event.source == source and event.has_arrived_by(tick))
    .map(event => tick - event.created)
    .min()
}

fn view_age(events: [Event], inputs: [Name], tick: Int) -> Int? {
  var oldest = 0
  for input in inputs { oldest = max(oldest, try age_of(events, input, tick)) }
  oldest
}

fn is_oldest(events: [Event], inputs: [Name], source: Name, tick: Int) -> Bool {
  view_age(events, inputs, tick) is some(age) and age_of(events, source, tick) == age
}

// A microsecond that starts at age n has an average age of n + 1/2.
fn accumulated(ages: [Int]) -> AccumulatedAge {
  AccumulatedAge { doubled_square_micros: ages.sum(age => 2 * age + 1) }
}

fn average(ages: [Int]) -> Duration {
  mean = F64(ages.sum()) / F64(ages.size) + 0.5
  (mean.round().to_int() else panic("there are no ages")) * 1us
}

fn modeled_source(events: [Event], query: Query, source: Name) -> SourceReport {
  var received = 0, wasted = 0
  for index, event in events {
    arrived = event.created + (event.delay else continue)
    if event.source != source or not query.ticks().has(arrived) { continue }
    received += 1
    if is_wasted(events, index, arrived) { wasted += 1 }
  }

  SourceReport {
    name: source.name,
    unknown: query.ticks().count(tick => age_of(events, source, tick) is none) * 1us,
    blamed: query.ticks().count(tick => is_oldest(events, query.inputs, source, tick)) * 1us,
    received,
    wasted,
  }
}

fn is_wasted(events: [Event], index: Int, arrived: Int) -> Bool {
  event = events[index]
  for other_index, other in events {
    if other.source != event.source or not other.has_arrived_by(arrived) { continue }
    came_first = other.has_arrived_by(arrived - 1) or other_index < index
    if other.created > event.created or (other.created == event.created and came_first) {
      return true
    }
  }

  false
}

pub fn modeled(events: [Event], query: Query) -> Report {
  undelayed = events.map(event => Event { ..event, delay: 0 })
  var ages = List<Int>(), production = List<Int>(), delivery = 0
  for tick in query.ticks() {
    age = view_age(events, query.inputs, tick) else continue
    best = view_age(undelayed, query.inputs, tick) else panic("what has arrived was created")
    ages.push(age)
    production.push(best)
    delivery += age - best
  }

  sources = query.distinct_inputs().map(input => modeled_source(events, query, input))
  worst = sources.first_where(source => sources.all(other => other.blamed <= source.blamed))
  Report {
    unknown: (query.length - ages.size) * 1us,
    known: ages.size * 1us,
    over_limit: ages.count(age => F64(age) + 0.5 > F64(query.limit)) * 1us,
    age: ages.max().map(oldest => Age {
      average: average(ages),
      average_production: average(production),
      average_delivery: average(ages) - average(production),
      peak: (oldest + 1) * 1us,
    }),
    total: accumulated(ages),
    production: accumulated(production),
    delivery: AccumulatedAge { doubled_square_micros: 2 * delivery },
    most_to_blame: if ages.is_empty() { none } else { worst?.name },
    sources,
  }
}

// Whether the oldest of some inputs is over the limit in the middle of a microsecond.
fn is_over(events: [Event], inputs: [Name], tick: Int, limit: Ticks) -> Bool {
  view_age(events, inputs, tick) is some(age) and F64(age) + 0.5 > F64(limit)
}

fn modeled_time(events: [Event], inputs: [Name], ticks: [Int], limit: Ticks) -> TimeOver {
  undelayed = events.map(event => Event { ..event, delay: 0 })
  over = ticks.filter(tick => is_over(events, inputs, tick, limit))
  TimeOver {
    total: over.size * 1us,
    production: over.count(tick => is_over(undelayed, inputs, tick, limit)) * 1us,
    delivery: over.count(tick => not is_over(undelayed, inputs, tick, limit)) * 1us,
  }
}

fn modeled_charges(events: [Event], query: Query, ticks: [Int]) -> List<Charge> {
  query.distinct_inputs().map(input => Charge {
    name: input.name,
    over_limit: modeled_time(events, [input], ticks, query.limit),
  })
}

fn modeled_culprit(charges: [Charge]) -> Text? {
  charges.first_where(
    one => charges.all(other => other.over_limit.total <= one.over_limit.total)
  )?.name
}

fn modeled_breach(events: [Event], query: Query, ticks: [Int]) -> Breach {
  inputs = modeled_charges(events, query, ticks).filter(charge => charge.over_limit.total > 0s)
  oldest = ticks.filter_map(tick => view_age(events, query.inputs, tick)).max() else panic("no age")
  Breach {
    start: at_tick(ticks[0]),
    end: at_tick(ticks[0] + ticks.size),
    peak: (oldest + 1) * 1us,
    length: modeled_time(events, query.inputs, ticks, query.limit),
    is_carried_in: ticks[0] == query.start
      and is_over(events, query.inputs, query.start - 1, query.limit),
    culprit: modeled_culprit(inputs) else panic("no input is over the limit"),
    inputs,
  }
}

pub fn modeled_breaches(events: [Event], query: Query) -> BreachReport {
  over = query.ticks().filter(tick => is_over(events, query.inputs, tick, query.limit))
  var runs = List<List<Int>>()
  for tick in over {
    if over.has(tick - 1) { runs[runs.size - 1].push(tick) } else { runs.push([tick]) }
  }

  breaches = runs.map(ticks => modeled_breach(events, query, ticks))
  inputs = modeled_charges(events, query, over)
  BreachReport {
    breaches,
    unknown: query.ticks().count(tick => view_age(events, query.inputs, tick) is none) * 1us,
    over_limit: modeled_time(events, query.inputs, over, query.limit),
    new_breaches: over.count(tick => not is_over(events, query.inputs, tick - 1, query.limit)),
    inputs,
    culprit: if over.is_empty() { none } else { modeled_culprit(inputs) },
  }
}
