// The times at which an age is over a limit.
import ./window { Window }

// An unbroken time over the limit, and the age that was reached in it.
pub data Stretch { start: Moment, end: Moment, peak: Duration } where start < end

pub fn Stretch.window(self) -> Window { Window { start: @start, end: @end } }

// Stretches in order of time, of which no two touch.
pub type Stretches { pub readonly list: List<Stretch> = [] }
  claim every j in 0..@list.size {
    every i in 0..j { @list[i].end < @list[j].start }
  }

pub fn Stretches.new() -> Stretches { Stretches {} }

// Adds a later stretch, and joins it to the last one if they touch.
pub fn Stretches.add(edit self, next: Stretch) {
  require if @list.last() is some(last) { last.end <= next.start }

  if @list.last() is some(last) and last.end == next.start {
    @list[@list.size - 1] = Stretch { ..last, end: next.end, peak: max(last.peak, next.peak) }
  } else {
    @list.push(next)
  }
}

// How much of a window they cover. This only visits the stretches that reach into it.
pub fn Stretches.time_in(self, window: Window) -> Duration {
  var total = 0s
  for index in @first_ending_after(window.start)..@list.size {
    stretch = @list[index]
    if stretch.start >= window.end { break }
    total += min(stretch.end, window.end) - max(stretch.start, window.start)
  }

  total
}

// Returns the positions of the stretches that hold any of some inner ones, once each.
pub fn Stretches.holding(self, inner: Stretches) -> List<Int> {
  var positions = List<Int>()
  for stretch in inner.list {
    position = @first_ending_after(stretch.start)
    if positions.last() != position { positions.push(position) }
  }

  positions
}

fn Stretches.first_ending_after(self, moment: Moment) -> Int {
  @list.partition_point(stretch => stretch.end <= moment)
}
