// Whatever a detector accepts, it must go on giving usable answers. These use the ends of every
// range, where an overflow or a NaN would show.

import regime { Counts, Detector, Measurements, Model, Outcomes, SetAside }
import ./support/schedule { Requests, due }

type Pick = Int where 0 <= it <= 4
type Picks = List<Pick> where it.size <= 12

fn expect_usable<M: Model>(take model: M, values: [M.Value], gap_pick: Pick, capacity: Int) {
  gap = [1.0 + F64.epsilon(), 2.0, 100.0, 1e18, F64.max_value()][gap_pick]
  expect_usable_answers(Detector.new(model, gap, capacity, 0.5, confirmation_period: 1), values)

  for limit in [2.0, F64.max_value()] {
    rule = SetAside { limit, longest_burst: 1 }
    expect_usable_answers(Detector.new(model, gap, capacity, 0.5, 2, rule), values)
  }

  detector = Detector.new(model, gap, capacity, 0.5, 2, SetAside { longest_burst: 1 })
  expect_usable_answers(detector, values, Requests { interval: 3, kept: 2 })
}

fn expect_usable_answers<M: Model>(
  take detector: Detector<M>,
  values: [M.Value],
  requests: Requests? = none,
) {
  var last_start = 0
  for value in values {
    expect detector.log_likelihood(value).is_finite()
    waited = detector.waiting().size
    update = detector.observe(value)
    taken_in = waited + 1 - update.outliers.size - detector.waiting().size
    expect 0.0 <= update.discarded <= (0.5 + 1e-12) * F64(taken_in)
    if due(requests, detector.observed()) is some(position) {
      expect 0.0 <= detector.prune_before(position) < 1.0
    }

    expect detector.hypotheses().sum(each => each.probability()).is_near(1.0, 1e-12)
    expect detector.hypotheses().all(each => 0.0 <= each.probability() <= 1.0)
    expect 1 <= detector.relevant_past(1.0) <= detector.observed()

    prediction = detector.predict()
    expect prediction.mean.is_finite() and prediction.standard_deviation().is_finite()
    if update.change is some(change) {
      expect change.start > last_start
      last_start = change.start
    }
  }
}

const scales = [1e-50, 1e-9, 1.0, 1e9, 1e50]
const levels = [0.0, 5e-324, 1.0, 1e50, -1e50]

test "extreme measurements" (picks: Picks, typical: Pick, gap: Pick) {
  model = Measurements(levels[typical], each(1e-50, 1e50), each(1e-50, 1.0, 1e50))
  expect_usable(model, picks.map(pick => levels[pick]), gap, each(1, 5))
}

test "extreme counts" (picks: Picks, typical: Pick, gap: Pick) {
  counts = [0, 1, 1000, 1 << 53, Int.max_value()]
  model = Counts(scales[typical], each(1e-50, 1.0, 1e50))
  expect_usable(model, picks.map(pick => counts[pick]), gap, each(1, 5))
}

test "extreme outcomes" (picks: Picks, weight: Pick, gap: Pick) {
  model = Outcomes(each(1e-50, 0.5, 1.0 - F64.epsilon()), scales[weight])
  expect_usable(model, picks.map(pick => pick % 2 == 0), gap, each(1, 5))
}
