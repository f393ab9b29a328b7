// Runs whole detectors on noisy streams whose changes are known.

import random
import regime { Change, Counts, Detector, Measurements, Outcomes }
import ../support/helpers { announced, poisson }

// Every stream here changes at 100 and at 200.
fn expect_both_changes(changes: [Change], tolerance: Int) {
  expect changes.size == 2
  for at, change in changes { expect (change.start - 100 * (at + 1)).abs() <= tolerance }
}

fn stream<T: Plain>(draw: fn(edit random.Rng, Bool) -> T) -> List<T> {
  var rng = random.new(each(0..5)), values = List<T>()
  for at in 0..300 { values.push(draw(edit rng, 100 <= at < 200)) }
  values
}

test "a shift in level and its end are each announced once" {
  values = stream((edit rng, is_changed) => rng.normal() + if is_changed { 3.0 } else { 0.0 })
  expect_both_changes(announced(Detector.new(Measurements(0.0, 5.0, 1.0), 200.0), values), 3)
}

test "a change in noise alone is announced" {
  values = stream((edit rng, is_changed) => rng.normal() * if is_changed { 5.0 } else { 1.0 })
  expect_both_changes(announced(Detector.new(Measurements(0.0, 5.0, 2.0), 200.0), values), 8)
}

test "a change in a count's rate is announced" {
  values = stream((edit rng, is_changed) => poisson(edit rng, if is_changed { 12.0 } else { 4.0 }))
  expect_both_changes(announced(Detector.new(Counts(5.0), 200.0), values), 3)
}

test "a change in the chance of a yes is announced" {
  values = stream((edit rng, is_changed) => rng.chance(if is_changed { 0.8 } else { 0.1 }))
  expect_both_changes(announced(Detector.new(Outcomes(), 200.0), values), 8)
}

test "a steady stream has no announcements" {
  expect announced(
    Detector.new(Measurements(0.0, 5.0, 1.0), 200.0),
    stream((edit rng, _) => rng.normal()),
  ).is_empty()
}

test "a stream that's stuck at one value has no announcements" {
  expect announced(Detector.new(Measurements(0.0, 5.0, 1.0), 200.0), List.filled(300, 2.5))
    .is_empty()
  expect announced(Detector.new(Counts(5.0), 200.0), List.filled(300, 0)).is_empty()
  expect announced(Detector.new(Outcomes(), 200.0), List.filled(300, true)).is_empty()
}
