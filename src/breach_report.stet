// What `list_breaches` returns.

// A time over the limit, and the two parts that add up to it.
pub data TimeOver {
  total: Duration,
  // The part that would be over the limit even if every update arrived as soon as it was created.
  production: Duration,
  delivery: Duration,
}

// The view's known time in which one input's own age was over the limit, oldest or not.
pub data Charge { name: Text, over_limit: TimeOver }

// An unbroken stretch of known time in which a view was over its limit, cut off at the window's
// ends.
pub data Breach {
  start: Moment,
  end: Moment,
  peak: Duration,
  length: TimeOver,
  // Whether it starts with the window, and the view was over the limit in the microsecond before.
  is_carried_in: Bool,
  // Just the inputs that were over the limit during it, in the order that they were named.
  inputs: List<Charge>,
  // The one that was over the limit for longest, or the first of them if there's a tie.
  culprit: Text,
}

pub data BreachReport {
  // In order of time. None is empty, and no two touch.
  breaches: List<Breach>,
  // The time before every input had delivered its first update, which is in no breach.
  unknown: Duration,
  over_limit: TimeOver,
  // The number of breaches that weren't carried in.
  new_breaches: Int,
  // One for each input, in the order that they were named, with its time in all the breaches.
  inputs: List<Charge>,
  // The input with the most of that time, or the first of them if there's a tie. This is none if
  // there's no breach.
  culprit: Text?,
}
