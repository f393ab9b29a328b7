import regime { Detector, Outcomes }
import sim
import tasks
import ./support/blind { Blind }

test "a length that has exactly the confidence is likely enough" {
  var detector = Detector.new(Blind {}, 2.0)
  for _ in 0..2 { detector.observe(true) }
  expect detector.chance_lasted(2) == 0.5
  expect detector.relevant_past(0.5) == 2
  expect detector.relevant_past(0.5 + F64.epsilon()) == 1
}

test "a confidence that isn't more than 0 and at most 1 is the caller's bug" {
  var detector = Detector.new(Outcomes(), 10.0)
  for _ in 0..each(0, 3) { detector.observe(true) }
  confidence = each(0.0, -0.5, 1.0 + F64.epsilon(), F64.nan())
  sim.allow_panics(1)
  expect tasks.isolated(() => detector.relevant_past(confidence)) fails tasks.StopReport { .. }
}
