// A model that learns nothing from its values, for tests that need exact ties. With an expected gap
// of 2, the starts have probabilities 1/2 and 1/2 after two values, and 1/4, 1/4 and 1/2 after
// three.

import regime { Detector, Model, Prediction }

pub data Blind {}

pub Blind is Model {
  Value = Bool
  Summary = Int

  fn accepts(_value: Bool) -> Bool { true }

  spec fn summarizes(summary: Int, values: [Bool]) -> Bool { summary == values.size }

  fn empty_summary() -> Int { 0 }

  fn extended(summary: Int, _value: Bool) -> Int { summary + 1 }

  fn log_likelihood(self, _summary: Int, _value: Bool) -> F64 { (0.5).ln() }

  fn predict(self, _summary: Int) -> Prediction { Prediction { mean: 0.5, variance: 0.25 } }
}

test "the two earliest starts tie exactly" {
  var detector = Detector.new(Blind {}, 2.0)
  for _ in 0..each(2, 3) { detector.observe(true) }
  expect detector.hypotheses()[0].log_probability == detector.hypotheses()[1].log_probability
}
