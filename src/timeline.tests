import ../tests/support/helpers { at }

fn updates(seconds: [(Int, Int)]) -> List<Update> {
  seconds.map(((created, arrived)) => Update { created: at(created), arrived: at(arrived) })
}

fn between(start: Int, end: Int) -> Window { Window { start: at(start), end: at(end) } }

// The timeline from 10s to 20s, of updates that are given as (created, arrived).
fn timeline(seconds: [(Int, Int)]) -> Timeline { Timeline.of(updates(seconds), between(10, 20)) }

test "updates are put in order of arrival" {
  expect timeline([(14, 15), (10, 10), (11, 12)]).steps == updates([(10, 10), (11, 12), (14, 15)])
}

test "an update that's overtaken or repeated isn't a step" {
  expect timeline([(11, 16), (12, 13), (12, 14)]).steps == updates([(12, 13)])
}

test "only the newest of a batch is a step" {
  expect timeline([(11, 15), (13, 15), (12, 15)]).steps == updates([(13, 15)])
}

test "the newest update from before the window is kept, even if it wasn't the last to arrive" {
  expect timeline([(1, 2), (5, 6), (3, 9), (4, 12), (19, 20)]).steps == updates([(5, 6)])
}

// The (start, end, peak) of each stretch from 10s to 20s in which the age is over 3s.
fn stretches(seconds: [(Int, Int)]) -> List<(Int, Int, Int)> {
  timeline(seconds)
    .stretches_over(3s, between(10, 20)).list
    .map(stretch => (stretch.start.seconds(), stretch.end.seconds(), stretch.peak.seconds()))
}

test "a stretch runs from when the age reaches the limit until an update brings it below" {
  expect stretches([(9, 9), (13, 14)]) == [(12, 14, 5), (16, 20, 7)]
}

test "an update that leaves the age at the limit or over it doesn't end a stretch" {
  expect stretches([(0, 0), (9, 12), (10, 15), (18, 18)]) == [(10, 18, 12)]
}

test "an age that only reaches the limit makes no stretch" {
  expect stretches([(8, 8), (11, 11), (14, 14), (17, 17)]).is_empty()
}

test "only the parts of stretches that are inside a window count toward its time" {
  over = timeline([(9, 9), (13, 14)]).stretches_over(3s, between(10, 20))
  expect over.time_in(between(0, 99)) == 6s and over.time_in(between(13, 17)) == 2s
  expect over.time_in(between(14, 16)) == 0s and over.time_in(between(17, 17)) == 0s
}
