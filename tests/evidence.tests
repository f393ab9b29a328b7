// A change needs evidence in the values. Probability that comes from the expected gap isn't enough.

import regime { Change, Counts, Detector, Model, Outcomes }

fn announced<M: Model>(take detector: Detector<M>, values: [M.Value]) -> List<Change> {
  var running = take detector, changes = List<Change>()
  for value in values {
    if running.observe(value).change is some(change) { changes.push(change) }
  }

  changes
}

test "a rare event that never happens isn't a change" {
  expect announced(Detector.new(Outcomes(0.01), 100.0), List.filled(5000, false)).size == 0
  expect announced(Detector.new(Outcomes(0.99), 100.0), List.filled(5000, true)).size == 0
  expect announced(Detector.new(Counts(0.01), 100.0), List.filled(5000, 0)).size == 0
}

test "a burst of failures is two changes, and the quiet on either side is none" {
  values = List.filled_by(4050, at => 1000 <= at < 1050)
  changes = announced(Detector.new(Outcomes(0.01), 100.0), values)
  expect changes.map(change => change.start) == [1000, 1050]
  expect changes[0].confirmed_at <= 1008 and changes[1].confirmed_at <= 1060
}
