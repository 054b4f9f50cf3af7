// From its cutoff on, no query can tell a source that has forgotten from one that hasn't.
import ../../meaning { arrivals_from, is_left_of, loses_nothing }
import ../../source { Source }
import ../../update { Update }
import ../../window { Window }
import ../twins { Twins }
import ./likeness { are_interchangeable }

// Without a cutoff, nothing has been forgotten.
pub spec fn stands_in_for(kept: Source, complete: Source, cutoff: Moment?) -> Bool {
  if cutoff is some(moment) {
    loses_nothing(kept.delivered, complete.delivered, moment)
      and loses_nothing(kept.instant, complete.instant, moment)
  } else {
    kept.delivered == complete.delivered and kept.instant == complete.instant
  }
}

pub proof fn twins_are_interchangeable(twins: Twins, window: Window) {
  spec kept = twins.forgetful

  require twins.agree(), if kept.cutoff is some(cutoff) { cutoff <= window.start }

  claim every name: Text {
    are_interchangeable(kept.source(name), twins.complete.source(name), window)
  } by {
    stand_in_is_interchangeable(kept.source(name), twins.complete.source(name), kept.cutoff, window)
  }
}

proof fn stand_in_is_interchangeable(
  kept: Source,
  complete: Source,
  cutoff: Moment?,
  window: Window,
) {
  require stands_in_for(kept, complete, cutoff)
  require if cutoff is some(moment) { moment <= window.start }
  claim are_interchangeable(kept, complete, window)

  if cutoff is some(moment) {
    window_has_no_old_arrival(kept.delivered, moment, window)  // No old arrival counts in either.
    window_has_no_old_arrival(complete.delivered, moment, window)  // So both count the same.
  }
}

pub proof fn window_has_no_old_arrival(updates: [Update], cutoff: Moment, window: Window) {
  require cutoff <= window.start
  claim updates.count(update => window.has_tick(update.arrived.micros()))
    == arrivals_from(updates, cutoff).count(update => window.has_tick(update.arrived.micros()))
}

pub proof fn recording_loses_nothing(
  kept: [Update],
  complete: [Update],
  extra: [Update],
  cutoff: Moment,
) {
  require loses_nothing(kept, complete, cutoff)
  claim loses_nothing(kept + extra, complete + extra, cutoff)
}

// Forgetting twice leaves what forgetting once by the later cutoff could.
pub proof fn forgetting_again(
  kept: Source,
  before: Source,
  complete: Source,
  earlier: Moment?,
  cutoff: Moment,
) {
  require stands_in_for(before, complete, earlier), is_left_of(kept, before, cutoff)
  require if earlier is some(moment) { moment <= cutoff }
  claim is_left_of(kept, complete, cutoff)

  if earlier is some(moment) {
    later_cutoff_loses_nothing(before.delivered, complete.delivered, moment, cutoff)
    later_cutoff_loses_nothing(before.instant, complete.instant, moment, cutoff)
  }
}

proof fn later_cutoff_loses_nothing(
  kept: [Update],
  complete: [Update],
  earlier: Moment,
  cutoff: Moment,
) {
  require loses_nothing(kept, complete, earlier), earlier <= cutoff
  claim loses_nothing(kept, complete, cutoff)

  later_arrivals(kept, earlier, cutoff)
  later_arrivals(complete, earlier, cutoff)
}

proof fn later_arrivals(updates: [Update], earlier: Moment, cutoff: Moment) {
  require earlier <= cutoff
  claim arrivals_from(arrivals_from(updates, earlier), cutoff) == arrivals_from(updates, cutoff)
}
