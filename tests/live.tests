// What the README advises a live monitor to do.
import staleness { History }

fn at(seconds: Int) -> Moment { Moment.from_seconds(seconds) }

test "a window is final once its updates are recorded, and a later one may have a false breach" {
  var history = History.new()
  for second in 0..540 { history.record("feed", at(second), at(second + 1)) }

  report = history.measure(["feed"], at(479), at(539), 30s)
  listed = history.list_breaches(["feed"], at(479), at(539), 30s)
  expect report.age?.average == 1.5s and listed.breaches.is_empty()
  expect report.age?.average_production == 500ms and report.age?.average_delivery == 1s

  too_soon = history.list_breaches(["feed"], at(539), at(599), 30s)
  expect too_soon.new_breaches == 1
  expect too_soon.breaches.map(breach => (breach.start, breach.end)) == [(at(569), at(599))]

  for second in 540..600 { history.record("feed", at(second), at(second + 1)) }
  expect history.measure(["feed"], at(479), at(539), 30s) == report
  expect history.list_breaches(["feed"], at(479), at(539), 30s) == listed
  expect history.list_breaches(["feed"], at(539), at(599), 30s).breaches.is_empty()
}
