// What a measurement returns.

// Age added up over time. Two seconds at an average age of three seconds are six square seconds.
// It's kept as twice the number of square microseconds, since that's always a whole number.
pub data AccumulatedAge { doubled_square_micros: i128 }

// The same amount as a float, which is convenient but not exact.
pub fn AccumulatedAge.square_seconds(self) -> F64 { F64(@doubled_square_micros) / 2.0e12 }

// The age during the known time.
pub data Age {
  average: Duration,
  // These two add up to the average.
  average_production: Duration,
  average_delivery: Duration,
  // The age that was reached just before an update arrived, or at the end of the window.
  peak: Duration,
}

pub data Report {
  // The time before the first update arrived. No other measure includes it.
  unknown: Duration,
  // The rest of the window.
  known: Duration,
  // The known time in which the age was greater than the limit.
  over_limit: Duration,
  // This is none if there's no known time.
  age: Age?,
  total: AccumulatedAge,
  // The share of the total that would remain if every update arrived as soon as it was created.
  production: AccumulatedAge,
  // The rest, which is there because newer information existed and hadn't arrived.
  delivery: AccumulatedAge,
}
