// The times at which an age is over a limit.
part lemmas/stretch

import ./window { Window }

// An unbroken time over the limit, and the age that was reached in it.
pub data Stretch { start: Moment, end: Moment, peak: Duration } where start < end

pub fn Stretch.window(self) -> Window { Window { start: @start, end: @end } }

pub spec fn Stretch.has_tick(self, tick: Int) -> Bool { @start.micros() <= tick < @end.micros() }

pub spec fn Stretch.overlaps(self, other: Stretch) -> Bool {
  @start < other.end and other.start < @end
}

// Stretches in order of time, of which no two touch.
pub type Stretches { pub readonly list: List<Stretch> = [] }
  claim every j in 0..@list.size {
    every i in 0..j { @list[i].end < @list[j].start }
  }

pub fn Stretches.new() -> Stretches { Stretches {} }

pub spec fn Stretches.has_tick(self, tick: Int) -> Bool {
  any stretch in @list { stretch.has_tick(tick) }
}

// Whether each of some inner stretches lies inside one of these.
pub spec fn Stretches.contains(self, inner: Stretches) -> Bool {
  every tick: Int {
    if inner.has_tick(tick) { @has_tick(tick) }
  }
}

// Adds a later stretch, and joins it to the last one if they touch.
pub fn Stretches.add(edit self, next: Stretch) {
  require if @list.last() is some(last) { last.end <= next.start }
  claim every tick: Int {
    @has_tick(tick) == ((old self).has_tick(tick) or next.has_tick(tick))
  }

  if @list.last() is some(last) and last.end == next.start {
    @list[@list.size - 1] = Stretch { ..last, end: next.end, peak: max(last.peak, next.peak) }
  } else {
    @list.push(next)
  }
}

// How much of a window they cover. This only visits the stretches that reach into it.
pub fn Stretches.time_in(self, window: Window) -> Duration {
  claim result.micros() == window.ticks().count(tick => @has_tick(tick))

  var total = 0s
  for index in @first_ending_after(window.start)..@list.size {
    invariant total.micros() == @covered_ticks(index, window)

    proof next_stretch_adds_its_overlap(self, index, window)
    stretch = @list[index]
    if stretch.start >= window.end { break }
    total += min(stretch.end, window.end) - max(stretch.start, window.start)
  }

  total
}

// Returns the positions of the stretches that hold any of some inner ones, once each.
pub fn Stretches.holding(self, inner: Stretches) -> List<Int> {
  proved require @contains(inner)
  claim every position in result { 0 <= position < @list.size }
  claim every j in 0..result.size {
    every i in 0..j { result[i] < result[j] }
  }

  claim every position, outer in @list {
    result.has(position) == any stretch in inner.list { outer.overlaps(stretch) }
  }

  var positions = List<Int>()
  for index, stretch in inner.list {
    invariant every position in positions {
      0 <= position < @list.size and index > 0 and @list[position].start < inner.list[index - 1].end
    }

    invariant every position, outer in @list {
      positions.has(position) == any seen in inner.list[..index] { outer.overlaps(seen) }
    }

    position = @first_ending_after(stretch.start)
    prove inner.has_tick(stretch.start.micros())
    prove if stretch.has_tick(@list[position].end.micros()) {
      inner.has_tick(@list[position].end.micros())
    }

    // The tick after an outer stretch is in none, so an inner one can't reach into the next.
    prove stretch.end <= @list[position].end
    if positions.last() != position { positions.push(position) }
  }

  positions
}

fn Stretches.first_ending_after(self, moment: Moment) -> Int {
  claim 0 <= result <= @list.size
  claim every i, stretch in @list { (i < result) == (stretch.end <= moment) }

  @list.partition_point(stretch => stretch.end <= moment)
}
