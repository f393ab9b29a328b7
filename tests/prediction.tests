// bayes.tests checks the likelihood of each next value. These check that a prediction has that
// distribution's mean and variance.

import regime { Counts, Detector, Measurements, Model, Outcomes, Prediction }
import ./support/helpers { after }

// It has so little room that the longer streams here are pruned.
fn small<M: Model>(take model: M) -> Detector<M> { Detector.new(model, 10.0, max_hypotheses: 6) }

// `masses` holds pairs of a value and its probability.
fn expect_moments(prediction: Prediction, masses: [(F64, F64)], tolerance: F64) {
  mean = masses.sum(((value, mass)) => value * mass)
  variance = masses.sum(((value, mass)) => (value - mean).powi(2) * mass)
  expect masses.sum(((_, mass)) => mass).is_near(1.0, tolerance)
  expect prediction.mean.is_near(mean, tolerance)
  expect prediction.variance.is_near(variance, tolerance)
}

test "the prediction of an outcome is the chance of a yes" (values: List<Bool>) {
  detector = after(small(Outcomes(0.3)), values)
  yes = detector.log_likelihood(true).exp()
  no = detector.log_likelihood(false).exp()
  expect_moments(detector.predict(), [(1.0, yes), (0.0, no)], 1e-12)
}

test "the prediction of a count has the blend's mean and variance" {
  detector = after(small(Counts(5.0)), [2, 3, 1, 2, 4, 9, 12, 8][..each(0..=8)])
  masses = List.filled_by(400, count => (F64(count), detector.log_likelihood(count).exp()))
  expect_moments(detector.predict(), masses, 1e-10)
}

test "the prediction of a measurement has the blend's mean and variance" {
  values = [0.5, -1.0, 0.2, 0.0, 0.7, 4.0, 3.1, 4.4]
  detector = after(small(Measurements(1.0, 3.0, 1.0)), values[..each(0, 1, 6, 8)])

  // Integrating over sinh(u) reaches far into the heavy tails in few steps.
  masses = List.filled_by(1500, step => {
    u = F64(step - 750) * 0.025
    (u.sinh(), detector.log_likelihood(u.sinh()).exp() * u.cosh() * 0.025)
  })

  expect_moments(detector.predict(), masses, 1e-8)
}

test "before any value, the prediction is the model's own guess" {
  detector = after(small(Measurements(typical: 20.0, spread: 4.0, noise: 3.0)), [])
  expect detector.predict().mean == 20.0
  expect detector.predict().standard_deviation().is_near(5.0, 1e-12)
  expect detector.predict_if_unchanged() is none
}

test "before any value, a count's prediction is the model's guess, with Poisson's own scatter" {
  typical = each(1e-3, 5.0, 1e9)
  spread = each(1e-3, 5.0, 1e9)
  prediction = after(small(Counts(typical, spread)), []).predict()
  expect (prediction.mean / typical).is_near(1.0, 1e-12)
  expect (prediction.variance / (spread * spread + typical)).is_near(1.0, 1e-12)
}

test "if the regime goes on, only the hypotheses predict the next outcome" (values: List<Bool>) {
  detector = after(small(Outcomes()), [true] + values)
  yes = detector.hypotheses().sum(each => {
    each.probability() * F64(each.summary.yes_count + 1) / F64(each.summary.size + 2)
  })

  prediction = try detector.predict_if_unchanged()
  expect_moments(prediction, [(1.0, yes), (0.0, 1.0 - yes)], 1e-12)
}

test "only the full blend leans toward what a new regime would bring" {
  detector = after(small(Measurements(0.0, 1000.0, 1.0)), List.filled(30, 500.0))
  expect detector.predict_if_unchanged() is some(level) and level.mean.is_near(500.0, 0.01)
  expect detector.predict().mean.is_near(450.0, 0.01)
}
