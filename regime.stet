// Bayesian online change-point detection: how long has the current regime lasted?

pub module

import ./inference/beliefs { Beliefs, Capacity, ExpectedGap, most_probable }
import ./models/counts
import ./models/measurements
import ./models/model
import ./models/outcomes

pub trait Model = model.Model

pub type Counts = counts.Counts
pub type CountSummary = counts.CountSummary
pub type Hypothesis<Summary: Owned + Copy> = beliefs.Hypothesis<Summary>
pub type InvalidSetting = model.InvalidSetting
pub type Measurements = measurements.Measurements
pub type MeasurementSummary = measurements.MeasurementSummary
pub type Outcomes = outcomes.Outcomes
pub type OutcomeSummary = outcomes.OutcomeSummary

// The model can't describe the value, which would have been observation number `position`.
pub data InvalidValue { position: Int }

InvalidValue is Shown {
  fn text(self) -> Text { "observation {@position} is outside the model's range" }
}

// What one observation did.
pub data Update {
  // The probability of the hypothesis that was pruned, or 0 if none was.
  discarded: F64,
}

pub type Detector<M: Model> {
  beliefs: Beliefs<M>,

  // The sum of every update's `discarded`. On a long stream it can pass 1.
  pub readonly total_discarded: F64 = 0.0,
}

// `expected_gap` is the number of observations that you expect between changes, on average.
// `max_hypotheses` bounds the memory, and the work for each value.
pub fn Detector.new(take model: M, expected_gap: F64, max_hypotheses: Int = 200) -> Detector<M>
    fails InvalidSetting {
  gap = ExpectedGap.of(expected_gap)
    else fail InvalidSetting { name: "expected_gap", allowed: "finite and more than 1" }

  capacity = Capacity.of(max_hypotheses)
    else fail InvalidSetting { name: "max_hypotheses", allowed: "at least 1" }

  Detector { beliefs: Beliefs.new(model, gap, capacity) }
}

// Takes in the next value.
pub fn Detector.observe(edit self, value: M.Value) -> ignorable Update fails InvalidValue {
  claim fails == not M.accepts(value)
  claim if fails { identical(self, old self) }

  if not M.accepts(value) { fail InvalidValue { position: @observed() } }
  discarded = @beliefs.observe(value)
  @total_discarded += discarded
  Update { discarded }
}

// Returns the number of values so far, which is also the position of the next one.
pub fn Detector.observed(self) -> Size { @beliefs.observed }

// Returns every hypothesis, the earliest start first.
pub fn Detector.hypotheses(self) -> [Hypothesis<M.Summary>] { @beliefs.hypotheses }

// Returns the most probable hypothesis, or none before the first value.
pub fn Detector.most_likely(self) -> Hypothesis<M.Summary>? {
  if @hypotheses().is_empty() { return none }
  @hypotheses()[most_probable(@hypotheses())]
}
