// Compares the detector with Bayes' rule, applied to every way of cutting a short stream into
// regimes. That shares neither the recursion nor the summaries, since it scores a whole regime at
// once by the textbook formula for its evidence.

import regime { Detector, Outcomes }

// Returns the joint probability of the values and each start of the last regime.
fn joint_by_start<T: Plain>(values: [T], gap: F64, evidence: fn([T]) -> F64) -> List<F64> {
  var joint = List.filled(values.size, 0.0)
  for cuts in 0..(1 << (values.size - 1)) {
    var start = 0, weight = 1.0
    for at in 1..values.size {
      if ((cuts >> (at - 1)) & 1) == 1 {
        weight *= evidence(values[start..at]) / gap
        start = at
      } else {
        weight *= 1.0 - 1.0 / gap
      }
    }

    joint[start] += weight * evidence(values[start..])
  }

  joint
}

fn expect_bayes<M: regime.Model>(take model: M, values: [M.Value], evidence: fn([M.Value]) -> F64) {
  gap = each(1.5, 20.0)
  var detector = Detector.new(model, gap)
  for at, value in values {
    detector.observe(value)
    joint = joint_by_start(values[..at + 1], gap, evidence)
    expect detector.hypotheses().size == joint.size
    for start, hypothesis in detector.hypotheses() {
      expect hypothesis.start == start
      expect hypothesis.probability().is_near(joint[start] / joint.sum(), 1e-10)
    }
  }
}

fn beta(a: F64, b: F64) -> F64 { a.gamma() * b.gamma() / (a + b).gamma() }

type Short<T: Plain> = List<T> where it.size <= 8

test "outcomes follow Bayes' rule" (values: Short<Bool>) {
  expect_bayes(Outcomes(0.25, weight: 6.0), values, run => {
    beta(1.5 + F64(run.count(x => x)), 4.5 + F64(run.count(x => not x))) / beta(1.5, 4.5)
  })
}
