// Runs a million measurements through a detector that sets outliers aside. The level moves by 8
// standard deviations every 1,000 values, and every 97th reading drops to zero.

import random
import regime { Detector, Measurements, SetAside }
import ./score { Score }

const length = 1_000_000
const gap = 1000
const glitch_every = 97

fn is_glitch(at: Int) -> Bool { at % glitch_every == glitch_every - 1 }

// A glitch just before a change, or among its first three values, joins its burst and is taken in.
fn joins_a_change(at: Int) -> Bool { gap - 1 <= at < length - 1 and (at + 1) % gap < 4 }

fn main() -> u8 {
  var rng = random.new(1)
  var detector = Detector.new(Measurements(50.0, 10.0, 1.0), F64(gap), outliers: SetAside {})
  var score = Score(length, gap), lone_glitches = 0, glitches = 0, others = 0
  began = Clock.monotonic()
  for at in 0..length {
    if is_glitch(at) and not joins_a_change(at) { lone_glitches += 1 }
    level = 50.0 + 8.0 * F64(at / gap % 2)
    update = detector.observe(if is_glitch(at) { 0.0 } else { level + rng.normal() })
    for outlier in update.outliers {
      is_lone = is_glitch(outlier.position) and not joins_a_change(outlier.position)
      if is_lone { glitches += 1 } else { others += 1 }
    }

    change = update.change else continue
    score.add(change.start)
  }

  Console.print("{score}")
  Console.print("{glitches} of {lone_glitches} lone glitches reported, and {others} other outliers")
  Console.print("{(Clock.monotonic() - began) / length} a value")

  // Noise really can be wild, but seldom.
  are_outliers_right = glitches == lone_glitches and others <= length / 5000
  is_counted = detector.outlier_count() == glitches + others and detector.observed() == length
  if score.is_good() and are_outliers_right and is_counted { 0 } else { 1 }
}
