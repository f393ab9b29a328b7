// Runs a million measurements through a detector with the default settings. The level moves by 4
// standard deviations every 1,000 values, on top of an offset that would expose lost precision.

import random
import regime { Detector, Measurements }
import ./score { Score }

const length = 1_000_000
const gap = 1000
const offset = 1e9

fn main() -> u8 {
  var rng = random.new(1)
  var detector = Detector.new(Measurements(offset, spread: 5.0, noise: 1.0), F64(gap))
  var score = Score(length, gap), misjudged = 0, drift = 0.0
  began = Clock.monotonic()
  for at in 0..length {
    // A regime has just ended, so all of it, and no more, should be the relevant past.
    if at > 0 and at % gap == 0 {
      if (detector.relevant_past(0.5) - gap).abs() > 10 { misjudged += 1 }
      drift += (detector.hypotheses().sum(each => each.probability()) - 1.0).abs()
    }

    level = offset + 4.0 * F64(at / gap % 2)
    change = detector.observe(level + rng.normal()).change else continue
    score.add(change.start)
  }

  Console.print("{score}")
  Console.print("{misjudged} lengths misjudged, and the totals were off 1 by {drift} in all")
  Console.print("{(Clock.monotonic() - began) / length} a value")

  changes = score.real_changes()
  is_accurate = misjudged <= changes / 100 and drift <= 1e-14 * F64(changes)
  if score.is_good() and is_accurate { 0 } else { 1 }
}
