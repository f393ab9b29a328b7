// Which starts survive when the set of hypotheses is full.

import random
import regime { Counts, Detector, Measurements, Model, Outcomes }
import ../support/blind { Blind }

test "of two that are equally improbable, the later start is dropped" {
  var detector = Detector.new(Blind {}, 2.0, max_hypotheses: 2)
  for _ in 0..2 { detector.observe(true) }
  expect detector.observe(true).discarded.is_near(0.25, 1e-15)
  expect detector.hypotheses().map(each => each.start) == [0, 2]
}

test "with room for one, a tie keeps the earlier start" {
  var detector = Detector.new(Blind {}, 2.0, max_hypotheses: 1)
  for _ in 0..5 { detector.observe(true) }
  expect detector.hypotheses().map(each => each.start) == [0]
}

// With these seeds, always pruning the least probable hypothesis misses the second change by
// hundreds of values.
test "guesses at an old, blurred change don't crowd out the next one" {
  var rng = random.new(each(19, 118, 165))
  var detector = Detector.new(Outcomes(), 100_000.0, max_hypotheses: 32)
  for (chance, length) in [(0.05, 3000), (0.2, 3000), (0.9, 50)] {
    for _ in 0..length { detector.observe(rng.chance(chance)) }
  }

  expect detector.most_likely() is some(best) and (best.start - 6000).abs() <= 10
}

// Some changes take hundreds of values to show. Until then their start is among the least probable,
// and pruning mustn't make them impossible to find.

test "a rare failure that stops is noticed, with the default settings" {
  // One value in 200 is a yes, and the last of them is number 19,900. With room for every
  // hypothesis, the change is confirmed at 22,824.
  var detector = Detector.new(Outcomes(), 10_000.0)
  for at in 0..26_000 { detector.observe(at < 20_000 and at % 200 == 100) }
  expect detector.last_change is some(change) and (change.start - 20_000).abs() <= 400
  expect (detector.relevant_past(0.5) - 6000).abs() <= 400
}

// The stream changes halfway. By its end the evidence is overwhelming, so the detector has to know
// that the first half is over, and roughly when it ended.
fn expect_noticed<M: Model>(take model: M, length: Int, draw: fn(Bool) -> M.Value) {
  var detector = Detector.new(model, F64(length), max_hypotheses: each(24, 64))
  for at in 0..2 * length { detector.observe(draw(at >= length)) }
  expect (detector.relevant_past(0.5) - length).abs() <= length / 4
  expect detector.last_change is not none
}

test "a change is noticed however slowly its evidence comes" {
  var rng = random.new(each(0..6))
  rarity = 100 + rng.below(300)
  factor = each(0.0, 0.25, 3.0)
  chance = 1.0 / F64(rarity)
  match each("outcomes", "counts", "measurements") {
    "outcomes" => expect_noticed(Outcomes(), 150 * rarity, is_changed => {
      rng.chance(if is_changed { factor * chance } else { chance })
    })

    "counts" => expect_noticed(Counts(1.0), 150 * rarity, is_changed => {
      Int(rng.chance(if is_changed { factor * chance } else { chance }))
    })

    else => expect_noticed(Measurements(0.0, 100.0, 1.0), 150 * rarity, is_changed => {
      rng.normal() + if is_changed { 2.0 * (factor - 1.0) * chance.sqrt() } else { 0.0 }
    })
  }
}
