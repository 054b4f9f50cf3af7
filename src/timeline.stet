// Works out which update was the freshest at each moment.
part lemmas/timeline

import ./meaning { is_over, newest, no_update }
import ./span { Span, ages_in, are_in_order, shows }
import ./stretch { Stretch, Stretches }
import ./update { Update, sift }
import ./window { Window }

// The updates that improved freshness. Each is the freshest from its arrival until the next one's.
pub type Timeline { pub readonly steps: List<Update> = [] }
  claim every j in 0..@steps.size {
    every i in 0..j {
      @steps[i].created < @steps[j].created and @steps[i].arrived < @steps[j].arrived
    }
  }

pub spec fn Timeline.at(self, tick: Int) -> Int { newest(@steps, tick) }

// Returns a timeline that's right in the window and just before it, from updates in any order.
pub fn Timeline.of(updates: [Update], window: Window) -> Timeline {
  claim every tick: Int {
    if window.has_tick(tick) or window.has_tick(tick + 1) {
      result.at(tick) == newest(updates, tick)
    }
  }

  relevant = in_order_of_arrival(updates, window)
  var timeline = Timeline {}
  for index, update in relevant {
    invariant every tick: Int { timeline.at(tick) == newest(relevant[..index], tick) }

    timeline.receive(update)
  }

  timeline
}

// Returns just the updates that can matter in the window, which saves sorting a long history to
// measure a short window.
fn in_order_of_arrival(updates: [Update], window: Window) -> List<Update> {
  claim every j in 0..result.size {
    every i in 0..j { result[i].arrived <= result[j].arrived }
  }

  claim every tick: Int {
    if window.has_tick(tick) or window.has_tick(tick + 1) {
      newest(result, tick) == newest(updates, tick)
    }
  }

  var sifted = sift(updates, window.start, window.end)

  // At the front, it leaves a list that was in order still in order, which is quick to sort.
  if sifted.carried_in is some(update) { sifted.arrivals.insert(0, update) }
  sifted.arrivals.sort_by_int(update => update.arrived.micros())
  sifted.arrivals
}

// Returns the timeline of a view, which is only as fresh as the oldest of its inputs. Merging by
// halves visits each step about log2(inputs.size) times.
pub fn Timeline.oldest_of(inputs: [Timeline]) -> Timeline {
  require not inputs.is_empty()
  decreases inputs.size
  claim every tick: Int {
    every input in inputs { result.at(tick) <= input.at(tick) }
  }

  claim every tick: Int {
    any input in inputs { result.at(tick) == input.at(tick) }
  }

  if inputs.size == 1 { return inputs[0] }
  half = inputs.size / 2
  older_of(Timeline.oldest_of(inputs[..half]), Timeline.oldest_of(inputs[half..]))
}

fn older_of(left: Timeline, right: Timeline) -> Timeline {
  claim every tick: Int { result.at(tick) == min(left.at(tick), right.at(tick)) }

  var merged = Timeline {}, i = 0, j = 0
  while i < left.steps.size and j < right.steps.size {
    decreases left.steps.size + right.steps.size - i - j

    invariant every tick: Int { merged.at(tick) <= min(left.at(tick), right.at(tick)) }
    invariant every tick: Int {
      merged.at(tick) == min(left.at(tick), right.at(tick))
        or (left.has_reached(i, tick) and right.has_reached(j, tick))
    }

    a = left.steps[i]
    b = right.steps[j]

    // Once both have arrived, the view is as fresh as the older, until that one is replaced.
    merged.receive(Update {
      created: min(a.created, b.created),
      arrived: max(a.arrived, b.arrived),
    })

    if a.created <= b.created { i += 1 } else { j += 1 }
  }

  merged
}

spec fn Timeline.has_reached(self, index: Int, tick: Int) -> Bool {
  0 <= index < @steps.size and @steps[index].arrived.micros() <= tick
}

fn Timeline.receive(edit self, update: Update) {
  require if @steps.last() is some(last) { last.arrived <= update.arrived }
  claim every step in @steps { step == update or (old @steps).has(step) }
  claim every tick: Int { @at(tick) == newest(old @steps + [update], tick) }

  if not update.is_newer_than(@steps.last()) { return }

  // An update that's replaced at the moment when it arrives was never the freshest.
  if @steps.last()?.arrived == update.arrived { _ = @steps.pop() }
  @steps.push(update)
}

// Returns what's left of the window once the first update has arrived.
pub fn Timeline.known_part(self, window: Window) -> Window {
  claim window.start <= result.start and result.end == window.end
  claim every tick: Int {
    result.has_tick(tick) == (window.has_tick(tick) and @at(tick) != no_update)
  }

  Window { start: @start_of(0, window), end: window.end }
}

// When a step takes over within the window. A step past the last one starts as the window ends.
fn Timeline.start_of(self, index: Size, window: Window) -> Moment {
  step = @steps.get(index) else return window.end
  min(max(step.arrived, window.start), window.end)
}

// The age at the start of each tick between two moments.
pub spec fn Timeline.ages(self, start: Moment, end: Moment) -> [Int] {
  range_list(start.micros(), end.micros()).map(tick => tick - @at(tick))
}

// Whether the spans show what this timeline does between two moments, and nothing outside them.
pub spec fn Timeline.matches(self, spans: [Span], start: Moment, end: Moment) -> Bool {
  every tick: Int {
    every created: Int {
      shows(spans, tick, created)
        == (start.micros() <= tick < end.micros() and @at(tick) == created and created != no_update)
    }
  }
}

// Returns the spans that cover the window, apart from any time before the first update.
pub fn Timeline.spans(self, window: Window) -> List<Span> {
  claim ages_in(result) == @ages(@known_part(window).start, window.end)
  claim are_in_order(result) and @matches(result, window.start, window.end)

  var spans = List<Span>()
  for index, step in @steps {
    invariant ages_in(spans) == @ages(@start_of(0, window), @start_of(index, window))
    invariant are_in_order(spans) and @matches(spans, window.start, @start_of(index, window))
    invariant every span in spans { index > 0 and span.created <= @steps[index - 1].created }

    start = @start_of(index, window)
    end = @start_of(index + 1, window)

    if start < end { spans.push(Span { created: step.created, start, end }) }
  }

  spans
}

// The time in the window for which a view was exactly as old as this timeline.
pub fn Timeline.time_shared_with(self, view: [Span], window: Window) -> Duration {
  proved require are_in_order(view)
  claim result.micros() == @shared_ticks(view, window.start, window.end)

  var total = 0s
  for index, step in @steps {
    invariant total.micros() == @shared_ticks(view, window.start, @start_of(index, window))

    start = @start_of(index, window)
    end = @start_of(index + 1, window)
    prove every tick in start.micros()..end.micros() { @at(tick) == step.created.micros() }
    prove @shared_ticks(view, window.start, end) == total.micros() + @shared_ticks(view, start, end)
    if start < end {
      total += Span { created: step.created, start, end }.time_shared_with(view)
    }
  }

  total
}

pub spec fn Timeline.shared_ticks(self, view: [Span], start: Moment, end: Moment) -> Int {
  range_list(start.micros(), end.micros()).count(tick => shows(view, tick, @at(tick)))
}

// How many times it gets fresher in the window.
pub fn Timeline.improvements(self, window: Window) -> Int {
  claim result == @rising_ticks(window.start.micros(), window.end.micros()) by {
    steps_are_rises(self, window.start.micros(), window.end.micros())
  }

  @steps.count(step => window.has(step.arrived))
}

pub spec fn Timeline.rising_ticks(self, start: Int, end: Int) -> Int {
  range_list(start, end).count(tick => @at(tick) > @at(tick - 1))
}

// Whether a stretch's peak is the highest age that this timeline reaches in it.
pub spec fn Timeline.has_peak_of(self, stretch: Stretch) -> Bool {
  (every tick in stretch.start.micros()..stretch.end.micros() {
    tick - @at(tick) < stretch.peak.micros()
  })
    and any tick in stretch.start.micros()..stretch.end.micros() {
      tick - @at(tick) == stretch.peak.micros() - 1
    }
}

// Returns the times in the window at which the age is over the limit.
pub fn Timeline.stretches_over(self, limit: Duration, window: Window) -> Stretches {
  require limit >= 0s
  claim every tick: Int {
    result.has_tick(tick) == (window.has_tick(tick) and is_over(@at(tick), tick, limit))
  }

  claim every stretch in result.list { window.start <= stretch.start and stretch.end <= window.end }
  claim every stretch in result.list { @has_peak_of(stretch) }

  var stretches = Stretches.new()
  for index, step in @steps {
    invariant every tick: Int {
      stretches.has_tick(tick)
        == (window.start.micros() <= tick < @start_of(index, window).micros()
          and is_over(@at(tick), tick, limit))
    }

    invariant every stretch in stretches.list {
      window.start <= stretch.start and stretch.end <= @start_of(index, window)
    }

    invariant every stretch in stretches.list { @has_peak_of(stretch) }

    prove every tick in @start_of(index, window).micros()..@start_of(index + 1, window).micros() {
      @at(tick) == step.created.micros()
    }

    // A limit that would be reached after the last Moment is clamped to it, and so starts nothing.
    start = max(@start_of(index, window), step.created + limit)
    end = @start_of(index + 1, window)
    if start < end {
      next = Stretch { start, end, peak: end - step.created }
      prove @at(end.micros() - 1) == step.created.micros()
      prove @has_peak_of(next)
      stretches.add(next)
    }
  }

  stretches
}

// Whether there was an age in the microsecond before a moment, and it was over the limit.
pub fn Timeline.is_over_just_before(self, moment: Moment, limit: Duration) -> Bool {
  claim result == is_over(@at(moment.micros() - 1), moment.micros() - 1, limit)

  freshest = @steps.last_where(step => step.arrived < moment) else return false
  moment - freshest.created > limit
}
