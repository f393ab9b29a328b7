// Values that are outside their model's range.

import regime { Change, Counts, Detector, Hypothesis, InvalidValue, Measurements, Model }
import ./support/helpers { after }

// A Detector has no ==, because of its proof-only history.
fn state<M: Model>(detector: Detector<M>) -> (Size, List<Hypothesis<M.Summary>>, Change?, F64) {
  (detector.observed(), detector.hypotheses(), detector.last_change, detector.total_discarded)
}

test "a measurement that isn't a usable number is refused, and changes nothing" {
  var detector = Detector.new(Measurements(0.0, 10.0, 1.0), 100.0)
  detector.observe(1.0)
  before = detector
  bad = each(F64.nan(), F64.infinity(), -F64.infinity(), 1.1e50, -1.1e50)
  expect detector.observe(bad) fails InvalidValue { position: 1 }
  expect state(detector) == state(before)
}

test "a negative count is refused, and changes nothing" {
  var detector = Detector.new(Counts(5.0), 100.0)
  detector.observe(0)
  before = detector
  expect detector.observe(-1) fails InvalidValue { position: 1 }
  expect state(detector) == state(before)
}

test "a value that would be refused has no likelihood" {
  detector = after(Detector.new(Counts(5.0), 10.0), [1, 2])
  expect detector.log_likelihood(-1) fails InvalidValue { position: 2 }
}

test "a refused value's message says what was wrong" {
  expect InvalidValue { position: 3 }.text() == "observation 3 is outside the model's range"
}
