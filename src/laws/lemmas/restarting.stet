// From the chosen moment on, no query can tell that a source was given only some of its updates.
import ../../meaning { arrivals_from }
import ../../source { Source }
import ../../update { Update }
import ../../window { Window }
import ../calls { Call, holds_just }
import ../stored { is_enough, recent }
import ../twins { Twins }
import ./forgetting { twins_are_interchangeable, window_has_no_old_arrival }
import ./likeness { are_interchangeable, have_same_newest }
import ./reordering { reordered_parts }

pub proof fn histories_are_interchangeable(
  original: Twins,
  rebuilt: Twins,
  calls: [Call],
  stored: [Call],
  moment: Moment,
  window: Window,
) {
  require original.agree(), holds_just(original.complete, calls)
  require rebuilt.agree(), holds_just(rebuilt.complete, stored)
  require is_enough(stored, calls, moment), every call in calls { call.is_accepted() }
  require moment <= window.start
  require if original.forgetful.cutoff is some(cutoff) { cutoff <= window.start }
  require if rebuilt.forgetful.cutoff is some(cutoff) { cutoff <= window.start }
  claim every name: Text {
    are_interchangeable(original.forgetful.source(name), rebuilt.forgetful.source(name), window)
  } by {
    enough_covers(stored, calls, name, moment)
    enough_has_every_arrival(stored, calls, name, moment)
    spec kept = rebuilt.complete.source(name)
    cover_is_interchangeable(kept, original.complete.source(name), moment, window)
  }

  twins_are_interchangeable(original, window)
  twins_are_interchangeable(rebuilt, window)
}

// Nothing is made up, and each update is either kept, or no newer than an old one that is.
spec fn covers(kept: [Update], updates: [Update], moment: Moment) -> Bool {
  (every update in kept { updates.has(update) }) and every update in updates {
    kept.has(update)
      or any other in kept { other.arrived < moment and other.created >= update.created }
  }
}

proof fn cover_is_interchangeable(kept: Source, complete: Source, moment: Moment, window: Window) {
  require covers(kept.delivered, complete.delivered, moment)
  require covers(kept.instant, complete.instant, moment)
  require is_permutation(
    arrivals_from(kept.delivered, moment),
    arrivals_from(complete.delivered, moment),
  )

  require moment <= window.start
  claim are_interchangeable(kept, complete, window)

  cover_has_same_newest(kept.delivered, complete.delivered, moment, window)  // This covers ages.
  cover_has_same_newest(kept.instant, complete.instant, moment, window)  // This covers the split.
  window_has_no_old_arrival(kept.delivered, moment, window)
  window_has_no_old_arrival(complete.delivered, moment, window)  // So both count the same.
}

proof fn cover_has_same_newest(kept: [Update], updates: [Update], moment: Moment, window: Window) {
  require covers(kept, updates, moment), moment <= window.start
  claim have_same_newest(kept, updates, window)
}

proof fn enough_covers(stored: [Call], calls: [Call], name: Str, moment: Moment) {
  require is_enough(stored, calls, moment), every call in calls { call.is_accepted() }
  claim covers(
    stored.flat_map(call => call.delivered(name)),
    calls.flat_map(call => call.delivered(name)),
    moment,
  )

  claim covers(
    stored.flat_map(call => call.instant(name)),
    calls.flat_map(call => call.instant(name)),
    moment,
  )

  prove every call in calls { call.is_old(moment) or stored.has(call) }
}

proof fn enough_has_every_arrival(stored: [Call], calls: [Call], name: Str, moment: Moment) {
  require is_permutation(recent(stored, moment), recent(calls, moment))
  claim is_permutation(
    arrivals_from(stored.flat_map(call => call.delivered(name)), moment),
    arrivals_from(calls.flat_map(call => call.delivered(name)), moment),
  )

  arrivals_are_recent(stored, name, moment)
  arrivals_are_recent(calls, name, moment)  // So both sides come from the same calls.
  reordered_parts(recent(stored, moment), recent(calls, moment), call => call.delivered(name))
}

proof fn arrivals_are_recent(calls: [Call], name: Str, moment: Moment) {
  claim arrivals_from(calls.flat_map(call => call.delivered(name)), moment)
    == recent(calls, moment).flat_map(call => call.delivered(name))

  if not calls.is_empty() { arrivals_are_recent(calls[..calls.size - 1], name, moment) }
}
