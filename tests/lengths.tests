// How long the regime has lasted: `chance_lasted` and `relevant_past`.

import regime { Detector, Measurements, Outcomes }
import sim
import tasks
import ./support/blind { Blind }
import ./support/helpers { after }

test "the chance of a length adds up the hypotheses that are that long" (values: List<Bool>) {
  detector = after(Detector.new(Outcomes(), 10.0, 8), values)
  expect detector.chance_lasted(0) == 1.0
  for length in 1..=values.size + 1 {
    long_enough = detector.hypotheses().filter(each => each.summary.size >= length)
    expect detector.chance_lasted(length)
      .is_near(long_enough.sum(each => each.probability()), 1e-12)
  }
}

test "the relevant past is the longest that's likely enough" (values: List<Bool>) {
  detector = after(Detector.new(Outcomes(), 10.0, each(1, 8, 200)), values)
  confidence = each(1e-9, 0.5, 0.9, 1.0)
  length = detector.relevant_past(confidence)
  expect detector.chance_lasted(length) >= confidence
  expect detector.chance_lasted(length + 1) < confidence
}

test "the relevant past shrinks at a change, and then grows again" {
  var detector = Detector.new(Measurements(0.0, 50.0, 1.0), 1000.0)
  for at in 0..80 {
    detector.observe(F64(at % 3) + if at < 50 { 0.0 } else { 30.0 })
    expect detector.relevant_past() == if at < 50 { at + 1 } else { at - 49 }
  }
}

test "a length that has exactly the confidence is likely enough" {
  var detector = Detector.new(Blind {}, 2.0)
  for _ in 0..2 { detector.observe(true) }
  expect detector.chance_lasted(2) == 0.5
  expect detector.relevant_past(0.5) == 2
  expect detector.relevant_past(0.5 + F64.epsilon()) == 1
}

test "a confidence that isn't more than 0 and at most 1 is the caller's bug" {
  var detector = Detector.new(Outcomes(), 10.0)
  for _ in 0..each(0, 3) { detector.observe(true) }
  confidence = each(0.0, -0.5, 1.0 + F64.epsilon(), F64.nan())
  sim.allow_panics(1)
  expect tasks.isolated(() => detector.relevant_past(confidence)) fails tasks.StopReport { .. }
}
