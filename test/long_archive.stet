// Runs a million measurements through a detector, and every 130 values prunes the starts before the
// latest 100. The level moves by 4 standard deviations every 1,000 values, so the most probable
// start is usually an archived one.

import random
import regime { Detector, Measurements }

const length = 1_000_000
const gap = 1000
const archive_every = 130
const records_kept = 100

fn main() -> u8 {
  var rng = random.new(1)
  var detector = Detector.new(Measurements(0.0, spread: 5.0, noise: 1.0), F64(gap))
  var found = Set<Int>(), repeats = 0, false_alarms = 0, bad_requests = 0
  began = Clock.monotonic()
  for at in 0..length {
    if at > 0 and at % archive_every == 0 {
      best = detector.most_likely()?.start
      position = at - records_kept
      detector.prune_before(position)
      is_right = detector.most_likely()?.start == best
        and detector.hypotheses().all(each => each.start >= position or each.start == best)
        and detector.hypotheses().sum(each => each.probability()).is_near(1.0, 1e-14)
      if not is_right { bad_requests += 1 }
    }

    change = detector.observe(4.0 * F64(at / gap % 2) + rng.normal()).change else continue
    nearest = (change.start + gap / 2) / gap
    if nearest == 0 or (change.start - nearest * gap).abs() > 10 {
      false_alarms += 1
    } else if found.has(nearest) {
      repeats += 1
    } else {
      found.add(nearest)
    }
  }

  changes = length / gap - 1
  Console.print("{found.size} of {changes} changes, {repeats} repeats, {false_alarms} false alarms")
  Console.print("{bad_requests} requests went wrong")
  Console.print("{(Clock.monotonic() - began) / length} a value")

  // Noise really can look like a change, so one false alarm in a hundred regimes is allowed.
  is_good = found.size == changes and repeats == 0 and false_alarms <= changes / 100
  if is_good and bad_requests == 0 { 0 } else { 1 }
}
