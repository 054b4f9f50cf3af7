// One update, and which of a source's updates can matter when.
import ./meaning { arrivals_from }

// When a piece of information was created, and when it arrived.
pub data Update { created: Moment, arrived: Moment } where created <= arrived

// Any update is newer than none.
pub fn Update.is_newer_than(self, other: Update?) -> Bool {
  if other is some(update) { @created > update.created } else { true }
}

// The updates that can matter from some moment on.
pub data Sifted {
  // The newest that arrived before the moment, which sets the age until a newer one arrives.
  carried_in: Update?,
  // Those that arrive from then on, in the order given.
  arrivals: List<Update>,
}

// Leaves out arrivals from `end` on, if there is one. It's inline so that no caller's loop has to
// test for that.
pub inline fn sift(updates: [Update], start: Moment, end: Moment?) -> Sifted {
  claim result.arrivals == arrivals_from(updates, start).filter(kept => kept.arrives_before(end))
  claim if result.carried_in is some(kept) { updates.has(kept) and kept.arrived < start }
  claim every update in updates {
    if update.arrived < start { not update.is_newer_than(result.carried_in) }
  }

  var arrivals = List<Update>()
  var carried_in: Update? = none
  for index, update in updates {
    invariant arrivals
      == arrivals_from(updates[..index], start).filter(kept => kept.arrives_before(end))

    // The update that's carried in arrived before the start.
    invariant if carried_in is some(kept) { updates.has(kept) and kept.arrived < start }

    // So far, no newer one did.
    invariant every seen in updates[..index] {
      if seen.arrived < start { not seen.is_newer_than(carried_in) }
    }

    if update.arrived >= start and update.arrives_before(end) {
      arrivals.push(update)
    } else if update.arrived < start and update.is_newer_than(carried_in) {
      carried_in = update
    }
  }

  Sifted { carried_in, arrivals }
}

fn Update.arrives_before(self, end: Moment?) -> Bool {
  if end is some(moment) { @arrived < moment } else { true }
}
