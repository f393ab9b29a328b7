// What a caller is told about the values and the changes.
//
// The code counts in three ways, each from 0, and keeps one word for each:
// - A *position* counts every accepted value. Everything in this file is in positions.
// - An *index* counts only the values that were taken in. A field that holds one says so in its
//   name.
// - A *place* is where an item is in a list, such as that of the hypotheses. It's usually called
//   `at`.

pub data Observation<Value: Plain> { position: Size, value: Value }

// A confirmed change. Positions count observations from 0.
pub data Change {
  // The most probable position of the new regime's first value.
  start: Size,

  // The probability that the regime began from `earliest_start` to `supported_since`, inclusive.
  support: F64,
  earliest_start: Size,

  // The first and last observations of the confirmation period.
  supported_since: Size,
  confirmed_at: Size,
}

// What one observation did. `Value` has a default for callers that just write `Update`.
pub data Update<Value: Plain = F64> {
  // The change that was confirmed, by this observation or one that waited for it. No other update
  // reports it.
  change: Change? = none,

  // The total probability of the hypotheses that were pruned, or 0 if none was.
  discarded: F64 = 0.0,

  // The waiting values that this observation showed to be outliers, in order.
  outliers: List<Observation<Value>> = [],
}
