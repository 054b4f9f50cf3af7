// Follows the README's steps for a restart.
import random
import staleness { History, TimeOver }
import ./support/helpers { at }

// One call of `record`, or of `record_undelivered` if there's no arrival. Times are in seconds.
data Update { source: Text, created: Int, arrived: Int? }

fn record_all(edit history: History, updates: [Update]) {
  for update in updates {
    if update.arrived is some(arrived) {
      history.record(update.source, at(update.created), at(arrived))
    } else {
      history.record_undelivered(update.source, at(update.created))
    }
  }
}

fn Update.is_old(self, moment: Int) -> Bool { (@arrived else @created) < moment }

// What the README says to store in order to go on from a moment.
fn to_store(updates: [Update], moment: Int) -> List<Update> {
  var stored = updates.filter(update => not update.is_old(moment))
  old_updates = updates.filter(update => update.is_old(moment))
  for _, alike in old_updates.group_by(update => (update.source, update.arrived is none)) {
    if alike.max_by(update => update.created) is some(newest) { stored.push(newest) }
  }

  stored
}

// What the README says to do after a restart.
fn restart(stored: [Update], moment: Int) -> History {
  var history = History.new()
  record_all(edit history, stored)
  history.forget_before(at(moment))
  history
}

test "a quiet source's breach outlives a restart" {
  prices = List.filled_by(7200, t => Update { source: "prices", created: t, arrived: t + 1 })
  stock: List<Update> = [
    Update { source: "stock", created: 0, arrived: 0 },
    Update { source: "stock", created: 3590, arrived: none },
  ]

  stored = to_store(stock + prices[..3600], 3600)
  var history = restart(stored, 3600)
  record_all(edit history, prices[3600..])

  view = ["stock", "prices"]
  report = history.measure(view, at(3600), at(7200), 30s)
  expect report.unknown == 0s and report.age?.average == 5400s and report.age?.peak == 7200s
  expect report.age?.average_production == 1810s and report.age?.average_delivery == 3590s

  listed = history.list_breaches(view, at(3600), at(7200), 30s)
  expect listed.breaches is [breach] and breach.is_carried_in and breach.culprit == "stock"
  expect listed.over_limit == TimeOver { total: 3600s, production: 3580s, delivery: 20s }
  expect listed.inputs[0].over_limit == listed.over_limit

  expect history.measure(view, at(3599), at(7200), 30s) fails :starts_before_cutoff
  expect history.list_breaches(view, at(3599), at(7200), 30s) fails :starts_before_cutoff

  // Both of stock's, and the prices that arrive at 3599 and 3600.
  expect stored.size == 4
}

// The ranges are small, so that many are created or arrive just at the chosen moment.
fn drawn_updates(edit rng: random.Rng) -> List<Update> {
  List.filled_by(rng.below(20), _ => {
    created = rng.below(30)
    arrived: Int? = if rng.below(3) == 0 { none } else { created + rng.below(10) }
    Update { source: if rng.below(2) == 0 { "a" } else { "b" }, created, arrived }
  })
}

test "restarts change no answer from the chosen moment on, and earlier windows are refused" (
  seed: u64,
) {
  var rng = random.new(seed), moment = 0
  var unbroken = History.new(), restarted = History.new(), stored = List<Update>()
  for _ in 0..3 {
    moment += rng.below(10)
    stored = to_store(stored, moment)
    rng.shuffle(edit stored)
    restarted = restart(stored, moment)

    updates = drawn_updates(edit rng)
    record_all(edit unbroken, updates)
    record_all(edit restarted, updates)
    stored.extend(updates)

    views: List<List<Text>> = [["a"], ["b", "a"]]
    for view in views {
      for start in [at(moment), at(moment + rng.below(10))] {
        end = start + rng.below(20) * 1s
        limit = rng.below(10) * 1s
        expect restarted.measure(view, start, end, limit)
          == unbroken.measure(view, start, end, limit)
        expect restarted.list_breaches(view, start, end, limit)
          == unbroken.list_breaches(view, start, end, limit)
      }

      early = at(moment) - 1us
      expect restarted.measure(view, early, at(moment), 0s) fails :starts_before_cutoff
      expect restarted.list_breaches(view, early, at(moment), 0s) fails :starts_before_cutoff
    }
  }
}
