// From the chosen moment on, no query can tell that a source was given only some of its updates.
import ../../meaning { arrivals_from }
import ../../source { Source }
import ../../update { Update }
import ../../window { Window }
import ./forgetting { window_has_no_old_arrival }
import ./likeness { are_interchangeable, have_same_newest }

// Nothing is made up, and each update is either kept, or no newer than an old one that is.
pub spec fn covers(kept: [Update], updates: [Update], moment: Moment) -> Bool {
  (every update in kept { updates.has(update) }) and every update in updates {
    kept.has(update)
      or any other in kept { other.arrived < moment and other.created >= update.created }
  }
}

pub proof fn cover_is_interchangeable(
  kept: Source,
  complete: Source,
  moment: Moment,
  window: Window,
) {
  require covers(kept.delivered, complete.delivered, moment)
  require covers(kept.instant, complete.instant, moment)
  require is_permutation(
    arrivals_from(kept.delivered, moment),
    arrivals_from(complete.delivered, moment),
  )

  require moment <= window.start
  claim are_interchangeable(kept, complete, window)

  cover_has_same_newest(kept.delivered, complete.delivered, moment, window)
  cover_has_same_newest(kept.instant, complete.instant, moment, window)  // This covers the split.
  window_has_no_old_arrival(kept.delivered, moment, window)
  window_has_no_old_arrival(complete.delivered, moment, window)  // So both count the same.
}

proof fn cover_has_same_newest(kept: [Update], updates: [Update], moment: Moment, window: Window) {
  require covers(kept, updates, moment), moment <= window.start
  claim have_same_newest(kept, updates, window)
}
