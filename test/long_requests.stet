// Runs a million measurements through a detector, and every 130 values prunes the starts before the
// latest 100. The level moves by 4 standard deviations every 1,000 values, so the most probable
// start is usually before the request's position.

import random
import regime { Detector, Measurements }
import ./score { Score }

const length = 1_000_000
const gap = 1000
const request_every = 130
const records_kept = 100

fn main() -> u8 {
  var rng = random.new(1)
  var detector = Detector.new(Measurements(0.0, spread: 5.0, noise: 1.0), F64(gap))
  var score = Score(length, gap), bad_requests = 0
  began = Clock.monotonic()
  for at in 0..length {
    if at > 0 and at % request_every == 0 {
      best = detector.most_likely()?.start
      position = at - records_kept
      detector.prune_before(position)
      is_right = detector.most_likely()?.start == best
        and detector.hypotheses().all(each => each.start >= position or each.start == best)
        and detector.hypotheses().sum(each => each.probability()).is_near(1.0, 1e-14)
      if not is_right { bad_requests += 1 }
    }

    change = detector.observe(4.0 * F64(at / gap % 2) + rng.normal()).change else continue
    score.add(change.start)
  }

  Console.print("{score}")
  Console.print("{bad_requests} requests went wrong")
  Console.print("{(Clock.monotonic() - began) / length} a value")

  if score.is_good() and bad_requests == 0 { 0 } else { 1 }
}
