// A change needs evidence in the values. Probability that comes from the expected gap isn't enough.

import random
import regime { Counts, Detector, Measurements, Model, Outcomes }
import ../support/helpers { announced, poisson }
import ../support/settings { Pick, Settings }

test "a rare event that never happens isn't a change" {
  expect announced(Detector.new(Outcomes(0.01), 100.0), List.filled(5000, false)).size == 0
  expect announced(Detector.new(Outcomes(0.99), 100.0), List.filled(5000, true)).size == 0
  expect announced(Detector.new(Counts(0.01), 100.0), List.filled(5000, 0)).size == 0
}

test "a burst of failures is two changes, and the quiet on either side is none" {
  values = List.filled_by(4050, at => 1000 <= at < 1050)
  changes = announced(Detector.new(Outcomes(0.01), 100.0), values)
  expect changes.map(change => change.start) == [1000, 1050]
  expect changes[0].confirmed_at <= 1008 and changes[1].confirmed_at <= 1060
}

test "the evidence has to reach 100, as in the example in NOTES.md" {
  // The ratio is 99.5 after 197 noes, and 100.5 after 199.
  noes = each(197, 199)
  detector = Detector.new(Outcomes(0.01), 100.0, confirmation_period: 1)
  changes = announced(detector, List.filled(noes, false) + [true])
  expect changes.map(change => change.start) == if noes == 199 { [199].list() } else { [] }
}

fn expect_no_change<M: Model>(settings: Settings, take model: M, value: M.Value) {
  expect announced(settings.detector(model), List.filled(200, value)).is_empty()
}

test "values that are all the same are never a change" (
  settings: Settings,
  typical: Pick,
  scale: Pick,
  value: Pick,
) {
  guess = [0.001, 0.05, 0.5, 0.999][typical]
  width = [0.001, 0.1, 2.0, 1000.0][scale]
  expect_no_change(settings, Outcomes(guess, width), value % 2 == 1)
  expect_no_change(settings, Counts(guess, width), value * value)
  expect_no_change(settings, Measurements(guess, width, 1.0), F64(value * value))
}

// Each run is of one value. A start that's well inside a run is one that the values don't show.
fn expect_changes_only_between_runs<M: Model>(take model: M, even: M.Value, odd: M.Value) {
  var rng = random.new(each(0..12)), values = List<M.Value>(), edges = List<Int>()
  for run in 0..7 {
    edges.push(values.size)
    length = if run == 6 { 1500 } else if rng.chance(0.5) { 1 + rng.below(6) } else { 700 }
    values.grow_by(length, if run % 2 == 0 { even } else { odd })
  }

  for change in announced(Detector.new(model, 100.0), values) {
    expect edges.any(edge => (change.start - edge).abs() <= 5)
  }
}

test "no change is announced inside a run of one value, before or after a real change" {
  match each("outcomes", "counts", "measurements") {
    "outcomes" => expect_changes_only_between_runs(Outcomes(0.01), false, true)
    "counts" => expect_changes_only_between_runs(Counts(0.01), 0, 1)
    else => expect_changes_only_between_runs(Measurements(0.0, 0.1, 1.0), 0.0, 5.0)
  }
}

// Returns the average number of announcements in 20 streams of 5,000 values.
fn false_alarms<M: Model>(model: M, draw: fn(edit random.Rng) -> M.Value) -> F64 {
  var rng = random.new(1), total = 0
  for _ in 0..20 {
    values = List.filled_by(5000, _ => draw(edit rng))
    total += announced(Detector.new(model, 100.0), values).size
  }

  F64(total) / 20.0
}

test "steady rare counts seldom raise an alarm" {
  expect false_alarms(Counts(0.05), (edit rng) => poisson(edit rng, 0.05)) <= 3.0
}

test "steady rare outcomes seldom raise an alarm" {
  expect false_alarms(Outcomes(0.05, weight: 20.0), (edit rng) => rng.chance(0.05)) <= 3.0
}

// The rest are changes that the values do show, which mustn't be lost to the need for evidence.

test "rare counts that become common are announced promptly" {
  values = List.filled_by(1100, at => Int(if at < 1000 { at % 20 == 9 } else { at % 2 == 0 }))
  changes = announced(Detector.new(Counts(0.05), 100.0), values)
  expect changes.map(change => change.start) == [1000]
  expect changes[0].confirmed_at <= 1020
}

test "a shift as small as the noise is announced promptly" {
  var rng = random.new(1), confirmations = List<Int>()
  for _ in 0..100 {
    values = List.filled_by(600, at => rng.normal() + if at < 300 { 20.0 } else { 21.0 })
    changes = announced(Detector.new(Measurements(20.0, 10.0, 1.0), 250.0), values)
    found = changes.first_where(change => (change.start - 300).abs() <= 40)
    confirmations.push(found?.confirmed_at else 600)
  }

  expect confirmations.count(at => at < 600) >= 97
  expect confirmations.sorted()[50] <= 332
}

test "one wild value is a change, however long the calm before it" {
  var rng = random.new(each(0..3))
  calm = each(30, 300, 3000)
  wild = each(28.0, 40.0, 1000.0)
  readings = List.filled_by(calm + 50, at => if at == calm { wild } else { 20.0 + rng.normal() })
  changes = announced(Detector.new(Measurements(20.0, 10.0, 1.0), 100.0), readings)
  expect changes.any(change => calm <= change.start <= calm + 5)
}

// These counts are so far from what the models expect that rounding alone can make a ratio of 100.
test "rounding doesn't make a change out of values that are all the same" {
  (typical, spread, count) = each(
    (4e17, 1.0, 1_000_000_000_000_000_000),
    (5e18, 10.0, Int.max_value()),
    (1e20, 10.0, Int.max_value()),
  )

  detector = Detector.new(Counts(typical, spread), 10.0, 20, 0.5, 1)
  expect announced(detector, List.filled(100, count)).is_empty()
}
