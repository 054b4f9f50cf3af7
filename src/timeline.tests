fn updates(seconds: [(Int, Int)]) -> List<Update> {
  seconds.map(((created, arrived)) => {
    Update { created: Moment.from_seconds(created), arrived: Moment.from_seconds(arrived) }
  })
}

// The timeline from 10s to 20s, of updates that are given as (created, arrived).
fn timeline(seconds: [(Int, Int)]) -> Timeline {
  window = Window { start: Moment.from_seconds(10), end: Moment.from_seconds(20) }
  Timeline.of(updates(seconds), window)
}

test "updates are put in order of arrival" {
  expect timeline([(14, 15), (10, 10), (11, 12)]).steps == updates([(10, 10), (11, 12), (14, 15)])
}

test "an update that's overtaken or repeated isn't a step" {
  expect timeline([(11, 16), (12, 13), (12, 14)]).steps == updates([(12, 13)])
}

test "only the newest of a batch is a step" {
  expect timeline([(11, 15), (13, 15), (12, 15)]).steps == updates([(13, 15)])
}

test "the newest update from before the window is kept, even if it wasn't the last to arrive" {
  expect timeline([(1, 2), (5, 6), (3, 9), (4, 12), (19, 20)]).steps == updates([(5, 6)])
}
