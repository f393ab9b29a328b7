import random
import regime { Detector, Outcomes }

type Capacity = Int where 1 <= it <= 9
type Guess { start: Int, probability: F64 }

// Applies Bayes' rule to the latest value, for the default model of outcomes. It goes back to the
// values themselves, and uses no summary.
fn reweighed(guesses: [Guess], values: [Bool], gap: F64) -> List<Guess> {
  now = values.size - 1
  var next = guesses.map(guess => {
    same = values[guess.start..now].count(value => value == values[now])
    chance = F64(same + 1) / F64(now - guess.start + 2)
    Guess { ..guess, probability: guess.probability * (1.0 - 1.0 / gap) * chance }
  })

  next.push(Guess { start: now, probability: 0.5 / gap })
  total = next.sum(guess => guess.probability)
  next.map(guess => Guess { ..guess, probability: guess.probability / total })
}

test "pruning keeps the best, reports what it drops, and rescales the rest" (
  values: List<Bool>,
  capacity: Capacity,
) {
  gap = each(2.0, 30.0)
  var detector = Detector.new(Outcomes(), gap, capacity)
  var guesses = List<Guess>(), total_discarded = 0.0
  for at, value in values {
    unpruned = reweighed(guesses, values[..at + 1], gap)
    update = detector.observe(value)
    kept = unpruned.filter(guess => detector.hypotheses().any(each => each.start == guess.start))
    expect detector.hypotheses().size == kept.size and kept.size == min(at + 1, capacity)

    best = unpruned.map(guess => guess.probability).max() else panic("there's always a new guess")
    expect kept.any(guess => guess.probability.is_near(best, 1e-12))

    share = kept.sum(guess => guess.probability)
    total_discarded += 1.0 - share
    expect update.discarded.is_near(1.0 - share, 1e-12)
    expect detector.total_discarded.is_near(total_discarded, 1e-9)

    guesses = kept.map(guess => Guess { ..guess, probability: guess.probability / share })
    for place, hypothesis in detector.hypotheses() {
      since = values[hypothesis.start..at + 1]
      expect hypothesis.probability().is_near(guesses[place].probability, 1e-12)
      expect hypothesis.summary.size == since.size
      expect hypothesis.summary.yes_count == since.count(is_yes => is_yes)
    }
  }
}

// With these seeds, always pruning the least probable hypothesis misses the second change by
// hundreds of values.
test "guesses at an old, blurred change don't crowd out the next one" {
  var rng = random.new(each(19, 118, 165))
  var detector = Detector.new(Outcomes(), 100_000.0, max_hypotheses: 32)
  for (chance, length) in [(0.05, 3000), (0.2, 3000), (0.9, 50)] {
    for _ in 0..length { detector.observe(rng.chance(chance)) }
  }

  expect detector.most_likely() is some(best) and (best.start - 6000).abs() <= 10
}

test "there has to be room for one hypothesis" {
  expect Detector.new(Outcomes(), 10.0, each(0, -1)) fails regime.InvalidSetting {
    name: "max_hypotheses",
    ..,
  }
}
