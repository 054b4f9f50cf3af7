// What a window shows before all of its updates are recorded, which the README warns of.
import staleness { History }
import ./support/helpers { at, feed_of }

test "a window is final once its updates are recorded, and a later one may have a false breach" {
  var history = History.new()
  for second in 0..540 { history.record("feed", at(second), at(second + 1)) }

  report = history.measure(["feed"], at(479), at(539), 30s)
  listed = history.list_breaches(["feed"], at(479), at(539), 30s)
  expect report.age?.average == 1.5s and listed.breaches.is_empty()
  expect report.age?.average_production == 500ms and report.age?.average_delivery == 1s

  too_soon = history.list_breaches(["feed"], at(539), at(599), 30s)
  expect too_soon.new_breaches == 1
  expect too_soon.breaches.map(breach => (breach.start, breach.end)) == [(at(569), at(599))]

  for second in 540..600 { history.record("feed", at(second), at(second + 1)) }
  expect history.measure(["feed"], at(479), at(539), 30s) == report
  expect history.list_breaches(["feed"], at(479), at(539), 30s) == listed
  expect history.list_breaches(["feed"], at(539), at(599), 30s).breaches.is_empty()
}

test "updates that are on their way count as production until they're recorded" {
  // One is sent every second, and takes 30s. By 600s, only the first 571 have arrived.
  updates = List.filled_by(600, second => (second, second + 30))
  so_far = try feed_of(updates[..571]).measure(["feed"], at(590), at(600), 5s).age
  settled = try feed_of(updates).measure(["feed"], at(590), at(600), 5s).age
  expect so_far.average_production == 25s and so_far.average_delivery == 5.5s
  expect settled.average_production == 500ms and settled.average_delivery == 30s
}
