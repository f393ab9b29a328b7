import ./tests/support/helpers { after }

test "a new detector has no hypotheses, and the first value certainly begins a regime" {
  var detector = Detector.new(Outcomes(), 100.0)
  expect detector.most_likely() is none
  detector.observe(true)
  expect detector.observed() == 1
  expect detector.hypotheses().map(each => (each.start, each.probability())) == [(0, 1.0)]
}

test "the most likely start is where the outcomes flipped" {
  var detector = Detector.new(Outcomes(), 100.0)
  for at in 0..50 { detector.observe(at >= 30) }
  expect detector.most_likely()?.start == 30
  expect detector.most_likely()?.summary == OutcomeSummary { size: 20, yes_count: 20 }
}

test "the expected gap has to be finite and more than 1" {
  gap = each(1.0, 0.0, -5.0, F64.infinity(), F64.nan())
  expect Detector.new(Outcomes(), gap) fails InvalidSetting { name: "expected_gap", .. }
}

// A Detector has no ==, because of its proof-only history.
fn state<M: Model>(detector: Detector<M>) -> (Size, List<Hypothesis<M.Summary>>, Change?, F64) {
  (detector.observed(), detector.hypotheses(), detector.last_change, detector.total_discarded)
}

test "a measurement that isn't a usable number is refused, and changes nothing" {
  var detector = Detector.new(Measurements(0.0, 10.0, 1.0), 100.0)
  detector.observe(1.0)
  before = detector
  bad = each(F64.nan(), F64.infinity(), -F64.infinity(), 1.1e50, -1.1e50)
  expect detector.observe(bad) fails InvalidValue { position: 1 }
  expect state(detector) == state(before)
}

test "a negative count is refused, and changes nothing" {
  var detector = Detector.new(Counts(5.0), 100.0)
  detector.observe(0)
  before = detector
  expect detector.observe(-1) fails InvalidValue { position: 1 }
  expect state(detector) == state(before)
}

test "likely starts are the most probable ones, in order" (values: List<Bool>) {
  detector = after(Detector.new(Outcomes(), 10.0, 8), values)
  count = each(0, 1, 3, 100)
  likely = detector.likely_starts(count)
  ranked = detector.hypotheses().map(each => each.log_probability).sorted().reversed()
  expect likely.map(each => each.log_probability) == ranked.first_items(count)
  expect likely.all(each => detector.hypotheses().has(each))
  expect count == 0 or likely.first() == detector.most_likely()
}

test "the chance of a length adds up the hypotheses that are that long" (values: List<Bool>) {
  detector = after(Detector.new(Outcomes(), 10.0, 8), values)
  expect detector.chance_lasted(0) == 1.0
  for length in 1..=values.size + 1 {
    long_enough = detector.hypotheses().filter(each => each.summary.size >= length)
    expect detector.chance_lasted(length)
      .is_near(long_enough.sum(each => each.probability()), 1e-12)
  }
}

test "the relevant past is the longest that's likely enough" (values: List<Bool>) {
  detector = after(Detector.new(Outcomes(), 10.0, each(1, 8, 200)), values)
  confidence = each(1e-9, 0.5, 0.9, 1.0)
  length = detector.relevant_past(confidence)
  expect detector.chance_lasted(length) >= confidence
  expect detector.chance_lasted(length + 1) < confidence
}

test "the relevant past shrinks at a change, and then grows again" {
  var detector = Detector.new(Measurements(0.0, 50.0, 1.0), 1000.0)
  for at in 0..80 {
    detector.observe(F64(at % 3) + if at < 50 { 0.0 } else { 30.0 })
    expect detector.relevant_past() == if at < 50 { at + 1 } else { at - 49 }
  }
}

test "a detector's defaults are those in README.md" {
  detector = Detector.new(Outcomes(), 100.0)
  expect detector.tracker.beliefs.capacity == 200
  expect detector.tracker.confirmer.min_support == 0.9 and detector.tracker.confirmer.period == 5
}

test "the default confidence for the relevant past is 0.9" {
  // After two yeses, the chance that both are in one regime is 4 * (gap - 1) / (4 * gap - 1).
  for (gap, length) in [(7.74, 1), (7.76, 2)] {
    var detector = Detector.new(Outcomes(), gap)
    for _ in 0..2 { detector.observe(true) }
    expect detector.relevant_past() == length
  }
}

test "the models' defaults are those in README.md" {
  expect Counts(7.0) == Counts(7.0, spread: 7.0)
  expect Outcomes() == Outcomes(typical: 0.5, weight: 2.0)
}

test "a failure's message says what was wrong" {
  expect InvalidValue { position: 3 }.text() == "observation 3 is outside the model's range"
  message = {
    _ = Detector.new(Outcomes(), 1.0)
    ""
  } catch e {
    e.text()
  }

  expect message == "expected_gap must be finite and more than 1"
}
