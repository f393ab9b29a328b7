// What a detector needs to know about one kind of observation.

// How values behave within a regime, and what to expect of a regime before any have been seen.
pub trait Model: Owned + Copy {
  type Value: Plain

  // All that the model needs to remember about one regime's values.
  type Summary: Owned + Copy

  // Returns false for a value that the model can't describe. The other members never get one.
  accepts(value: Self.Value) -> Bool

  // Returns true only if the two values are equal. That lets a detector be sure that values which
  // are all the same are no change, however the likelihoods round. A model may leave it out.
  are_surely_equal(_a: Self.Value, _b: Self.Value) -> Bool { false }

  // Says whether the value is more than `limit` standard deviations from what was expected. Only a
  // detector that sets outliers aside asks. A model may leave it out, and then no value is wild.
  is_wild(self, _value: Self.Value, _expected: Prediction, _limit: F64) -> Bool { false }

  // Says what it means for a summary to be of exactly these values. Only proofs use it.
  spec summarizes(summary: Self.Summary, values: [Self.Value]) -> Bool

  // Returns the summary of no values.
  empty_summary() -> Self.Summary

  // Returns the summary of the same values and one more.
  extended(summary: Self.Summary, value: Self.Value) -> Self.Summary

  // Returns the natural logarithm of the probability, or the density, of the regime's next value.
  // It has to be finite.
  log_likelihood(self, summary: Self.Summary, value: Self.Value) -> F64

  // Predicts the regime's next value. The mean or the variance may be infinite.
  predict(self, summary: Self.Summary) -> Prediction
}

// For yes-or-no outcomes, a yes counts as 1 and a no as 0, so `mean` is the chance of a yes.
pub data Prediction { mean: F64, variance: F64 }

pub fn Prediction.standard_deviation(self) -> F64 { @variance.sqrt() }

pub data InvalidSetting { name: Text, allowed: Text }

InvalidSetting is Shown {
  fn text(self) -> Text { "{@name} must be {@allowed}" }
}

// The models multiply and divide up to four settings and values. With these limits, the results
// stay well inside the range of an F64.
pub const min_scale = 1e-50
pub const max_scale = 1e50

pub type Scale = F64 where min_scale <= it <= max_scale

pub fn checked_scale(name: Str, value: F64) -> Scale fails InvalidSetting {
  Scale.of(value) else fail InvalidSetting { name, allowed: "from 1e-50 to 1e50" }
}
