// This file is only here for its proofs. Generic code is proved for the types that it's given, so
// this gives it each of the package's models, and says which values each of them takes.

import ./regime { Counts, Detector, Measurements, Model, Outcomes, SetAside, Update }

claim every a: F64, b: F64 { Measurements.are_surely_equal(a, b) == (a == b) }
claim every a: Int, b: Int { Counts.are_surely_equal(a, b) == (a == b) }
claim every a: Bool, b: Bool { Outcomes.are_surely_equal(a, b) == (a == b) }

pub fn new_for_measurements(
  model: Measurements,
  gap: F64,
  capacity: Int,
  support: F64,
  period: Int,
  outliers: SetAside?,
) -> Detector<Measurements> {
  Detector.new(model, gap, capacity, support, period, outliers)
}

pub fn new_for_counts(
  model: Counts,
  gap: F64,
  capacity: Int,
  support: F64,
  period: Int,
  outliers: SetAside?,
) -> Detector<Counts> {
  Detector.new(model, gap, capacity, support, period, outliers)
}

pub fn new_for_outcomes(
  model: Outcomes,
  gap: F64,
  capacity: Int,
  support: F64,
  period: Int,
  outliers: SetAside?,
) -> Detector<Outcomes> {
  Detector.new(model, gap, capacity, support, period, outliers)
}

pub fn observe_measurement(edit detector: Detector<Measurements>, value: F64) -> Update<F64> {
  claim succeeds == (-1e50 <= value <= 1e50)

  detector.observe(value)
}

pub fn observe_count(edit detector: Detector<Counts>, value: Int) -> Update<Int> {
  claim succeeds == (value >= 0)

  detector.observe(value)
}

pub fn observe_outcome(edit detector: Detector<Outcomes>, value: Bool) -> Update<Bool> {
  claim succeeds

  // A yes or a no is never wild, so it's taken in.
  claim detector.observed() == old detector.observed() + 1
  claim if old detector.waiting().is_empty() {
    detector.waiting().is_empty() and detector.outlier_count() == old detector.outlier_count()
  }

  detector.observe(value)
}

pub fn prune_each_model(
  edit measurements: Detector<Measurements>,
  edit counts: Detector<Counts>,
  edit outcomes: Detector<Outcomes>,
  position: Int,
) {
  measurements.prune_before(position)
  counts.prune_before(position)
  outcomes.prune_before(position)
}

pub fn ask_each_model(
  measurements: Detector<Measurements>,
  counts: Detector<Counts>,
  outcomes: Detector<Outcomes>,
  count: Size,
  confidence: F64,
) {
  ask(measurements, count, confidence)
  ask(counts, count, confidence)
  ask(outcomes, count, confidence)
}

fn ask<M: Model>(detector: Detector<M>, count: Size, confidence: F64) {
  _ = detector.most_likely()
  _ = detector.likely_starts(count)
  _ = detector.relevant_past(confidence)
}
