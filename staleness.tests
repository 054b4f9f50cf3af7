// What a history holds, which its users can't see.
import ./tests/support/helpers { at }

// The number of arrivals and of creations.
fn History.held(self, name: Str) -> (Int, Int) {
  (@source(name).delivered.size, @source(name).instant.size)
}

fn History.record_seconds(edit self, name: Str, start: Int, end: Int) {
  for second in start..end {
    @record(name, at(second), at(second + 2))
    @record_undelivered(name, at(second))
  }
}

test "every source keeps one old arrival and two old creations, however many it had" {
  var history = History.new()
  history.record_seconds("few", 0, 3)
  history.record_seconds("many", 0, 900)
  history.forget_before(at(1000))
  expect history.held("few") == (1, 2) and history.held("many") == (1, 2)
}

test "a call with the same or an earlier moment forgets what was recorded since the last" {
  var history = History.new()
  history.forget_before(at(1000))
  history.record_seconds("feed", 0, 900)
  history.forget_before(at(each(5, 1000)))
  expect history.held("feed") == (1, 2)
}

test "a steady load holds the same amount after every call" {
  var history = History.new()
  history.record_seconds("feed", 0, 120)
  for minute in 2..100 {
    history.record_seconds("feed", minute * 60, minute * 60 + 60)
    for _ in 0..2 {
      history.forget_before(at(minute * 60))

      // Two updates were on their way at the cutoff.
      expect history.held("feed") == (60 + 2 + 1, 120 + 2 + 2)
    }
  }
}
