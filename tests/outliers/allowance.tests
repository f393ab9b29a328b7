// Wild values that keep coming use up the allowance of outliers. They're then a change, even with
// ordinary values between them.

import regime { Counts, Detector, Measurements, SetAside }
import ../support/helpers { calm, changes, feed, recurring, repeated, sensor }

test "every other reading going wild is one change" {
  var detector = sensor(SetAside {})
  updates = feed(edit detector, calm + repeated([19.0, 30.0, 21.0, 30.0], 250))
  expect detector.outlier_count() <= 20
  expect changes(updates) is [change] and change.start >= 40 and change.confirmed_at <= 100

  next = try detector.predict_if_unchanged()
  expect next.mean.is_near(25.0, 0.5) and 4.5 <= next.standard_deviation() <= 5.5
}

test "two readings in three going wild is one change" {
  var detector = sensor(SetAside {})
  updates = feed(edit detector, calm + repeated([19.0, 30.0, 30.0, 21.0, 30.0, 30.0], 166))
  expect detector.outlier_count() <= 20
  expect changes(updates) is [change] and change.confirmed_at <= 100
}

test "a sensor that reads whole numbers has its scatter taken in" {
  var detector = sensor(SetAside {})
  feed(edit detector, List.filled(40, 20.0) + repeated([20.0, 21.0, 20.0, 19.0], 250))
  expect detector.outlier_count() <= 20
  expect detector.predict_if_unchanged() is some(next) and 0.6 <= next.standard_deviation() <= 0.8
}

type Burst = Int where 1 <= it <= 19
type Spacing = Int where 1 <= it <= 5

fn patient_sensor(longest_burst: Int) -> Detector<Measurements> {
  model = Measurements(20.0, 10.0, 1.0)
  Detector.new(model, 1000.0, 20, confirmation_period: 20, outliers: SetAside { longest_burst })
}

test "bursts of any length stop being outliers if they keep coming" (
  longest: Burst,
  wild: Burst,
  ordinary: Spacing,
) {
  // The slowest of these is one wild value in 6, which README.md gives this long.
  soon = 60 * longest
  readings = recurring(min(wild, longest), ordinary, soon + 300)
  var detector = patient_sensor(longest)
  feed(edit detector, calm + readings[..soon])
  late = feed(edit detector, readings[soon..]).flat_map(update => update.outliers)
  expect late.all(outlier => outlier.value != 30.0)

  // Once 30 is the level, the old readings are the glitches, if they're rare enough.
  expect late.is_empty() or min(wild, longest) >= 10 * ordinary
}

test "ten outliers use up the allowance, and it takes ten ordinary values in a row to earn one" {
  var detector = sensor(SetAside {})
  feed(edit detector, calm + repeated([0.0, 0.0, 20.0], 5))
  expect detector.outlier_count() == 10

  // The half that's left is given up.
  detector.observe(1e3)
  expect detector.waiting().is_empty()

  ordinary = each(9, 10)
  feed(edit detector, List.filled(ordinary, 1e3) + [1e6])
  expect detector.waiting().size == Int(ordinary == 10)
}

test "glitches are set aside for ever if there are ten ordinary values for each" (burst: Burst) {
  var detector = patient_sensor(burst)
  updates = feed(edit detector, calm + recurring(burst, 10 * burst, 8 * 11 * burst))
  expect detector.outlier_count() == 8 * burst and changes(updates).is_empty()
}

test "a lone burst of the longest is set aside, however long that is" {
  model = Measurements(20.0, 10.0, 1.0)
  longest_burst = each(19, Int.max_value() - 1)
  var detector = Detector.new(
    model,
    1000.0,
    confirmation_period: longest_burst + 1,
    outliers: SetAside { longest_burst },
  )
  expect changes(feed(edit detector, calm + List.filled(19, 0.0) + calm)).is_empty()
  expect detector.outlier_count() == 19
}

test "real changes don't use up the allowance" {
  var detector = sensor(SetAside {})
  for level in 0..10 {
    feed(edit detector, calm[..12].map(reading => reading + 20.0 * F64(level % 2)))
  }

  feed(edit detector, [0.0, 0.0, 40.0])
  expect detector.outlier_count() == 2
}

test "a wild count is taken in at once when the allowance has run out" {
  var detector = Detector.new(Counts(5.0), 100.0, outliers: SetAside {})
  updates = feed(edit detector, List.filled(40, 5) + repeated([5, 30], 12))
  outliers = updates.flat_map(update => update.outliers)
  expect outliers.map(each => each.position) == List.filled_by(11, at => 41 + 2 * at)
  expect detector.waiting().is_empty() and detector.most_likely()?.start == 63
  expect changes(updates).is_empty()
}
