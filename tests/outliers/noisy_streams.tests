// Runs detectors on noisy readings, of which some drop to zero.

import random
import regime { Detector, Measurements, SetAside }
import ../support/helpers { announced }

fn glitchy(edit rng: random.Rng, level: F64, count: Size, chance: F64 = 0.01) -> List<F64> {
  List.filled_by(count, _ => if rng.chance(chance) { 0.0 } else { level + rng.normal() })
}

fn steady_sensor(outliers: SetAside? = none) -> Detector<Measurements> {
  Detector.new(Measurements(20.0, 10.0, 1.0), 250.0, outliers: outliers)
}

test "glitches in a steady stream are seldom announced" {
  set_time_limit(120s)
  var rng = random.new(1), total = 0
  for _ in 0..100 {
    total += announced(steady_sensor(SetAside {}), glitchy(edit rng, 20.0, 2000)).size
  }

  expect total <= 20
}

test "glitches as common as 1 in 20 are still set aside" {
  set_time_limit(120s)
  var rng = random.new(1), total = 0
  for _ in 0..100 {
    total += announced(steady_sensor(SetAside {}), glitchy(edit rng, 20.0, 2000, chance: 0.05)).size
  }

  expect total <= 60
}

test "with the setting off, about every glitch is announced" {
  var rng = random.new(1), total = 0
  for _ in 0..10 {
    total += announced(steady_sensor(), glitchy(edit rng, 20.0, 2000)).size
  }

  expect 150 <= total <= 230
}

test "a real change among glitches is still announced" {
  var rng = random.new(1), found = 0
  for _ in 0..100 {
    readings = glitchy(edit rng, 20.0, 300) + glitchy(edit rng, 22.0, 300)
    if announced(steady_sensor(SetAside {}), readings)
        .any(change => (change.start - 300).abs() <= 40) {
      found += 1
    }
  }

  expect found >= 97
}
