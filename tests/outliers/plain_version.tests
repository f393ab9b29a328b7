// A detector that sets outliers aside has to agree with a plain one, given only the values taken
// in.

import random
import regime { Counts }
import ../support/plain_outliers { OutlierSettings, Runs, compare, compare_readings, expand }
import ../support/schedule { Few, Requests }

test "measurements agree with the plain detector" (settings: OutlierSettings, runs: Runs) {
  compare_readings(settings, expand(runs, [20.0, 23.0, each(0.0, -1e50), F64.nan()]))
}

test "requests to prune agree with the plain detector" (
  settings: OutlierSettings,
  runs: Runs,
  interval: Few,
  kept: Few,
) {
  requests = Requests { interval, kept }
  compare_readings(settings, expand(runs, [20.0, 23.0, 0.0, F64.nan()]), requests)
}

test "counts agree with the plain detector" (settings: OutlierSettings, runs: Runs) {
  counts = expand(runs, [0, 3, each(30, Int.max_value()), -1])
  compare(settings, Counts(0.5, 5.0), counts, (value, expected) => {
    (F64(value) - expected.mean).abs() / max(expected.variance, 1.0).sqrt()
  })
}

test "glitchy streams that keep changing agree with the plain detector" {
  var rng = random.new(each(0..3))
  readings = List.filled_by(400, at => {
    if rng.chance(0.15) { 0.0 } else { [20.0, 28.0, 25.0, 45.0][at / 25 % 4] + rng.normal() }
  })

  settings = OutlierSettings {
    gap: 3,
    capacity: each(2, 3),
    limit: each(0, 2),
    burst: each(0, 1, 3),
    has_spare_period: each(false, true),
  }

  reference = compare_readings(settings, readings)
  expect reference.changes.size >= 5 and reference.outliers.size >= 5
}
