// What the measures mean, one microsecond at a time. Only claims use these definitions. A tick is a
// microsecond, counted from the epoch.
import ./timeline { Update }

// Stands for "no update yet". It's earlier than any Moment.
pub const no_update = -(1 << 60)

// When the newest of the updates that had arrived by this tick was created.
pub spec fn newest(updates: [Update], tick: Int) -> Int {
  claim every update in updates {
    if update.arrived.micros() <= tick { update.created.micros() <= result }
  }

  claim result == no_update or any update in updates {
    update.arrived.micros() <= tick and update.created.micros() == result
  }

  claim result == no_update or -(1 << 59) <= result <= tick

  last = updates.last() else return no_update
  earlier = newest(updates[..updates.size - 1], tick)
  if last.arrived.micros() <= tick { max(earlier, last.created.micros()) } else { earlier }
}

// Twice the integral over some ticks, given the age at the start of each. During a tick, the age
// grows evenly from `age` to `age + 1`.
pub spec fn doubled_integral(ages: [Int]) -> Int { ages.sum(age => 2 * age + 1) }

// An update that's no newer than one which had arrived by then makes no difference at any time.
pub proof fn overtaken_update_changes_nothing(updates: [Update], late: Update) {
  require any other in updates {
    other.arrived <= late.arrived and other.created >= late.created
  }

  claim every tick: Int { newest(updates + [late], tick) == newest(updates, tick) }
}

// One more update never makes a source older, or unknown again.
pub proof fn extra_update_never_hurts(updates: [Update], extra: Update, tick: Int) {
  claim newest(updates + [extra], tick) >= newest(updates, tick)
}

pub proof fn order_changes_nothing(updates: [Update], reordered: [Update], tick: Int) {
  require is_permutation(updates, reordered)
  claim newest(updates, tick) == newest(reordered, tick)
}
