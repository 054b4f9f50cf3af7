// Which updates a monitor has to store in order to restart.
import ./calls { Call }

// What the README says to store: each update that isn't old, and of a source's old ones, the last
// created that arrived and the last created that didn't. Other old ones may be there too.
pub spec fn is_enough(stored: [Call], calls: [Call], moment: Moment) -> Bool {
  (every kept in stored { calls.has(kept) })
    and is_permutation(recent(stored, moment), recent(calls, moment))
    and every call in calls {
      if call.is_old(moment) {
        any kept in stored { can_replace(kept, call, moment) }
      }
    }
}

pub spec fn recent(calls: [Call], moment: Moment) -> [Call] {
  calls.filter(call => not call.is_old(moment))
}

spec fn can_replace(kept: Call, other: Call, moment: Moment) -> Bool {
  kept.is_old(moment)
    and kept.source == other.source
    and (kept.arrived is none) == (other.arrived is none)
    and kept.created >= other.created
}
