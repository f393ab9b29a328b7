// Runs a million measurements through a detector with the default settings. The level moves by 4
// standard deviations every 1,000 values, on top of an offset that would expose lost precision.

import random
import regime { Detector, Measurements }

const length = 1_000_000
const gap = 1000
const offset = 1e9

fn main() -> u8 {
  var rng = random.new(1)
  var detector = Detector.new(Measurements(offset, spread: 5.0, noise: 1.0), F64(gap))
  var found = Set<Int>(), repeats = 0, false_alarms = 0, misjudged = 0, drift = 0.0
  began = Clock.monotonic()
  for at in 0..length {
    // A regime has just ended, so all of it, and no more, should be the relevant past.
    if at > 0 and at % gap == 0 {
      if (detector.relevant_past(0.5) - gap).abs() > 10 { misjudged += 1 }
      drift += (detector.hypotheses().sum(each => each.probability()) - 1.0).abs()
    }

    level = offset + 4.0 * F64(at / gap % 2)
    change = detector.observe(level + rng.normal()).change else continue
    nearest = (change.start + gap / 2) / gap
    if nearest == 0 or (change.start - nearest * gap).abs() > 10 {
      false_alarms += 1
    } else if found.has(nearest) {
      repeats += 1
    } else {
      found.add(nearest)
    }
  }

  changes = length / gap - 1
  Console.print("{found.size} of {changes} changes, {repeats} repeats, {false_alarms} false alarms")
  Console.print("{misjudged} lengths misjudged, and the totals were off 1 by {drift} in all")
  Console.print("{(Clock.monotonic() - began) / length} a value")

  // Noise really can look like a change, so one false alarm in a hundred regimes is allowed.
  is_good = found.size == changes and repeats == 0 and false_alarms <= changes / 100
  is_accurate = misjudged <= changes / 100 and drift <= 1e-14 * F64(changes)
  if is_good and is_accurate { 0 } else { 1 }
}
