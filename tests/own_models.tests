// Models of a user's own, which can do what the package's three never do.

import regime { Detector, Model, Prediction, SetAside }
import sim
import tasks
import ./support/blind { Blind }
import ./support/helpers { after, announced, changes, feed, pairs, repeated }
import ./support/plain_outliers { OutlierSettings, Runs, compare, expand }
import ./support/settings { Settings }
import ./support/waits { WaitSummary, Waits }

fn after_forty_waits() -> Detector<Waits> {
  after(Detector.new(Waits { shape: 2.0 }, 100.0, outliers: SetAside {}), repeated([0.5, 1.5], 20))
}

test "only the prediction that allows for a change has a new regime's infinite variance" {
  detector = after_forty_waits()
  next = try detector.predict_if_unchanged()
  expect next.mean.is_near(1.004, 5e-4) and next.variance.is_near(1.097, 5e-4)
  expect detector.predict().variance == F64.infinity()
}

test "a glitch in waiting times is set aside" {
  var detector = after_forty_waits()
  updates = feed(edit detector, [1000.0] + repeated([1.5, 0.5], 20))
  expect pairs(updates[1].outliers) == [(40, 1000.0)] and detector.outlier_count() == 1
  expect changes(updates).is_empty()
}

// Waiting times, but with any prediction at all for a regime that has no values.
data OddStart { first: Prediction }

const usual = Waits { shape: 2.0 }

OddStart is Model {
  Value = F64
  Summary = WaitSummary

  fn accepts(value: F64) -> Bool { Waits.accepts(value) }

  spec fn summarizes(summary: WaitSummary, values: [F64]) -> Bool { summary.size == values.size }

  fn empty_summary() -> WaitSummary { Waits.empty_summary() }

  fn extended(summary: WaitSummary, value: F64) -> WaitSummary { Waits.extended(summary, value) }

  fn log_likelihood(self, summary: WaitSummary, value: F64) -> F64 {
    usual.log_likelihood(summary, value)
  }

  fn predict(self, summary: WaitSummary) -> Prediction {
    if summary.size == 0 { @first } else { usual.predict(summary) }
  }
}

test "if the regime goes on, the prediction is the blend of just the hypotheses'" (
  waits: List<u8>,
  mean: F64,
) {
  first = Prediction {
    mean: each(mean, F64.infinity(), F64.nan()),
    variance: each(1.0, F64.infinity(), F64.nan()),
  }

  var detector = Detector.new(OddStart { first }, 10.0, 6)
  feed(edit detector, [1.0] + waits.map(wait => F64(wait)))
  var first_moment = 0.0, second_moment = 0.0
  for each in detector.hypotheses() {
    part = usual.predict(each.summary)
    first_moment += each.probability() * part.mean
    second_moment += each.probability() * (part.variance + part.mean.powi(2))
  }

  next = try detector.predict_if_unchanged()
  expect (next.mean / first_moment).is_near(1.0, 1e-12)
  expect ((next.variance + next.mean.powi(2)) / second_moment).is_near(1.0, 1e-12)
}

// At a shape of 1 or less, even the mean can be infinite. At the largest gap, weights round to 0.
test "a model that predicts no NaN never gets one" (waits: List<u8>) {
  var detector = Detector.new(Waits { shape: each(0.5, 1.0, 2.0) }, each(10.0, F64.max_value()), 6)
  for wait in waits {
    detector.observe(F64(wait).powi(20))
    for next in [detector.predict(), try detector.predict_if_unchanged()] {
      expect not next.mean.is_nan() and not next.variance.is_nan()
    }
  }
}

test "a model of your own that learns nothing never announces a change" (settings: Settings) {
  expect announced(settings.detector(Blind {}), List.filled_by(200, at => at >= 100)).is_empty()
}

test "a model of your own has no wild values, unless it says which" {
  var detector = Detector.new(Blind {}, 100.0, outliers: SetAside {})
  feed(edit detector, [false, true, false, true])
  expect detector.waiting().is_empty() and detector.outlier_count() == 0
}

// A model of a sensor that reads `dropout` when it fails, and whose values are otherwise ignored.
data Flaky { dropout: Int }

Flaky is Model {
  Value = Int
  Summary = Int

  fn accepts(_value: Int) -> Bool { true }

  fn is_wild(self, value: Int, _expected: Prediction, _limit: F64) -> Bool { value == @dropout }

  spec fn summarizes(summary: Int, values: [Int]) -> Bool { summary == values.size }

  fn empty_summary() -> Int { 0 }

  fn extended(summary: Int, _value: Int) -> Int { summary + 1 }

  fn log_likelihood(self, _summary: Int, _value: Int) -> F64 { 0.0 }

  fn predict(self, _summary: Int) -> Prediction { Prediction { mean: 0.0, variance: 1.0 } }
}

test "a model of your own can say which values are wild" (settings: OutlierSettings, runs: Runs) {
  compare(settings, Flaky { dropout: -1 }, expand(runs, [0, 1, 99, -1]), (value, _) => {
    if value == -1 { F64.infinity() } else { 0.0 }
  })
}

// A switch that stays put within a regime. Its summary is the regime's latest value.
data Switch {}

Switch is Model {
  Value = Bool
  Summary = Bool?

  fn accepts(_value: Bool) -> Bool { true }

  spec fn summarizes(summary: Bool?, values: [Bool]) -> Bool { summary == values.last() }

  fn empty_summary() -> Bool? { none }

  fn extended(_summary: Bool?, value: Bool) -> Bool? { value }

  fn log_likelihood(self, summary: Bool?, value: Bool) -> F64 {
    yes = @predict(summary).mean
    (if value { yes } else { 1.0 - yes }).ln()
  }

  fn predict(self, summary: Bool?) -> Prediction {
    is_on = summary else return Prediction { mean: 0.5, variance: 0.25 }
    Prediction { mean: if is_on { 1.0 } else { 0.0 }, variance: 0.0 }
  }
}

test "a value that's impossible under one hypothesis panics" {
  var detector = Detector.new(Switch {}, 100.0)
  detector.observe(false)
  expect detector.log_likelihood(true).is_finite()
  sim.allow_panics(1)
  expect tasks.isolated(() => {
    var doomed = copy detector
    doomed.observe(true)
  }) fails tasks.StopReport { .. }
}
