// Draws the model's events and queries, and gives them to the real package.
import random
import staleness { BreachReport, History, Report }
import ./model { Event, Name, Query, Ticks, at_tick }

// Generated lists are mostly short, and leave most of a window unknown.
pub fn busy_events(edit rng: random.Rng) -> List<Event> {
  List.filled_by(rng.below(80), _ => {
    delay: Ticks? = if rng.below(5) == 0 { none } else { rng.below(13) }
    Event { source: any_name(edit rng), created: rng.below(31) - 10, delay }
  })
}

pub fn any_query(edit rng: random.Rng) -> Query {
  Query {
    inputs: List.filled_by(1 + rng.below(6), _ => any_name(edit rng)),
    start: rng.below(31) - 10,
    length: rng.below(13),
    limit: rng.below(13),
  }
}

pub fn any_name(edit rng: random.Rng) -> Name { Name.all[rng.below(Name.all.size)] }

pub fn recorded(events: [Event]) -> History {
  var history = History.new()
  for event in events { record(edit history, event) }
  history
}

pub fn record(edit history: History, event: Event) {
  if event.delay is some(delay) {
    history.record(event.source.name, at_tick(event.created), at_tick(event.created + delay))
  } else {
    history.record_undelivered(event.source.name, at_tick(event.created))
  }
}

pub fn measured(events: [Event], query: Query) -> Report {
  history = recorded(events)
  end = at_tick(query.start + query.length)
  history.measure(
    query.inputs.map(input => input.name),
    at_tick(query.start),
    end,
    query.limit * 1us,
  )
}

pub fn listed(events: [Event], query: Query) -> BreachReport {
  names = query.inputs.map(input => input.name)
  end = at_tick(query.start + query.length)
  recorded(events).list_breaches(names, at_tick(query.start), end, query.limit * 1us)
}
