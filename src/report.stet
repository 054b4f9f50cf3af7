// What `measure` returns.

// Age added up over time. Two seconds at an average age of three seconds are six square seconds.
// It's kept as twice the number of square microseconds, since that's always a whole number.
pub data AccumulatedAge { doubled_square_micros: i128 }

// The same amount as a float, which is convenient but not exact.
pub fn AccumulatedAge.square_seconds(self) -> F64 { F64(@doubled_square_micros) / 2.0e12 }

// The age during the known time.
pub data Age {
  average: Duration,
  // These two add up to the average.
  average_production: Duration,
  average_delivery: Duration,
  // The age that was reached just before an update arrived, or at the end of the window.
  peak: Duration,
}

pub data SourceReport {
  name: Text,
  // The time in the window before this source's first update arrived.
  unknown: Duration,
  // The view's known time in which no other input was older. Inputs that tie each get all of it.
  blamed: Duration,
  // The number of its updates that arrived in the window.
  received: Int,
  // How many of those didn't make the source any fresher.
  wasted: Int,
}

pub data Report {
  // The time before every input had delivered its first update. Ages and blame leave it out.
  unknown: Duration,
  // The rest of the window.
  known: Duration,
  // The known time in which the age was greater than the limit.
  over_limit: Duration,
  // This is none if there's no known time.
  age: Age?,
  total: AccumulatedAge,
  // The share of the total that would remain if every update arrived as soon as it was created.
  production: AccumulatedAge,
  // The rest, which is there because newer information existed and hadn't arrived.
  delivery: AccumulatedAge,
  // The input that was blamed for longest, or the first of them to be named if there's a tie. This
  // is none if there's no known time.
  most_to_blame: Text?,
  // One for each input, in the order that they were named.
  sources: List<SourceReport>,
}
