// Compares the detector with Bayes' rule, applied to every way of cutting a short stream into
// regimes. That shares neither the recursion nor the summaries, since it scores a whole regime at
// once by the textbook formula for its evidence.

import math { tau }
import regime { Counts, Detector, Measurements, Model, Outcomes }
import ./support/blind { Blind }

// Returns the joint probability of the values and each start of the last regime.
fn joint_by_start<T: Plain>(values: [T], gap: F64, evidence: fn([T]) -> F64) -> List<F64> {
  var joint = List.filled(values.size, 0.0)
  for cuts in 0..(1 << (values.size - 1)) {
    var start = 0, weight = 1.0
    for at in 1..values.size {
      if ((cuts >> (at - 1)) & 1) == 1 {
        weight *= evidence(values[start..at]) / gap
        start = at
      } else {
        weight *= 1.0 - 1.0 / gap
      }
    }

    joint[start] += weight * evidence(values[start..])
  }

  joint
}

fn expect_bayes<M: Model>(take model: M, values: [M.Value], evidence: fn([M.Value]) -> F64) {
  gap = each(1.5, 20.0)
  var detector = Detector.new(model, gap), log_evidence = 0.0
  for at, value in values {
    log_evidence += detector.log_likelihood(value)
    detector.observe(value)
    joint = joint_by_start(values[..at + 1], gap, evidence)
    expect log_evidence.is_near(joint.sum().ln(), 1e-10)
    expect detector.hypotheses().size == joint.size
    for start, hypothesis in detector.hypotheses() {
      expect hypothesis.start == start
      expect hypothesis.probability().is_near(joint[start] / joint.sum(), 1e-10)
    }
  }
}

fn beta(a: F64, b: F64) -> F64 { a.gamma() * b.gamma() / (a + b).gamma() }

type Short<T: Plain> = List<T> where it.size <= 8

test "outcomes follow Bayes' rule" (values: Short<Bool>) {
  expect_bayes(Outcomes(0.25, weight: 6.0), values, run => {
    beta(1.5 + F64(run.count(x => x)), 4.5 + F64(run.count(x => not x))) / beta(1.5, 4.5)
  })
}

// In Murphy's "Conjugate Bayesian analysis of the Gaussian distribution" (2007), this is equation
// 95, with a prior of μ = 3, κ = (2 / 8)^2, α = 2 and β = 2^2.
fn normal_evidence(run: [F64]) -> F64 {
  n = F64(run.size)
  kappa = 0.0625 + n
  alpha = 2.0 + n / 2.0
  squares = run.sum(x => x * x) + 0.0625 * 9.0 - (0.0625 * 3.0 + run.sum()).powi(2) / kappa
  alpha.gamma() * 16.0 / (4.0 + squares / 2.0).pow(alpha) * (0.0625 / kappa).sqrt()
    / tau.pow(n / 2.0)
}

test "measurements follow Bayes' rule" (values: Short<i8>) {
  model = Measurements(typical: 3.0, spread: 8.0, noise: 2.0)
  expect_bayes(model, values.map(x => F64(x) / 4.0), normal_evidence)
}

// The prior is a gamma distribution with shape 4 and rate 2 / 3, so its mean is 6 and its standard
// deviation is 3.
fn poisson_evidence(run: [Int]) -> F64 {
  shape = 4.0 + F64(run.sum())
  rate = 2.0 / 3.0
  var evidence = rate.powi(4) / 6.0 * shape.gamma() / (rate + F64(run.size)).pow(shape)
  for count in run { evidence /= F64(count + 1).gamma() }
  evidence
}

test "counts follow Bayes' rule" (values: Short<u8>) {
  expect_bayes(Counts(6.0, spread: 3.0), values.map(x => Int(x) % 20), poisson_evidence)
}

// The tests above can't tell one tiny probability from another, so this one compares ratios.
test "the chance of a change is 1 in the expected gap, however long that is" {
  gap = each(1.001, 1e3, 1e9, 1e300)
  var detector = Detector.new(Blind {}, gap)
  for _ in 0..2 { detector.observe(true) }
  expect (detector.hypotheses()[1].probability() * gap).is_near(1.0, 1e-12)
}
