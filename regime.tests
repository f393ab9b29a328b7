test "a new detector has no hypotheses, and the first value certainly begins a regime" {
  var detector = Detector.new(Outcomes(), 100.0)
  expect detector.most_likely() is none
  detector.observe(true)
  expect detector.observed() == 1
  expect detector.hypotheses().map(each => (each.start, each.probability())) == [(0, 1.0)]
}

test "the most likely start is where the outcomes flipped" {
  var detector = Detector.new(Outcomes(), 100.0)
  for at in 0..50 { detector.observe(at >= 30) }
  expect detector.most_likely()?.start == 30
  expect detector.most_likely()?.summary == OutcomeSummary { size: 20, yes_count: 20 }
}

test "the expected gap has to be finite and more than 1" {
  gap = each(1.0, 0.0, -5.0, F64.infinity(), F64.nan())
  expect Detector.new(Outcomes(), gap) fails InvalidSetting { name: "expected_gap", .. }
}

test "a measurement that isn't a usable number is refused, and changes nothing" {
  var detector = Detector.new(Measurements(0.0, 10.0, 1.0), 100.0)
  detector.observe(1.0)
  before = detector
  bad = each(F64.nan(), F64.infinity(), -F64.infinity(), 1.1e50, -1.1e50)
  expect detector.observe(bad) fails InvalidValue { position: 1 }
  expect detector == before
}

test "a negative count is refused, and changes nothing" {
  var detector = Detector.new(Counts(5.0), 100.0)
  detector.observe(0)
  before = detector
  expect detector.observe(-1) fails InvalidValue { position: 1 }
  expect detector == before
}
