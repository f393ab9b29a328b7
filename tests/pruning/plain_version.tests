// Compares pruning, of a full set and on request, with a plain version that uses no summaries.

import random
import regime { Detector, Outcomes }
import ../support/schedule { Few, Requests, due }

type Capacity = Int where 1 <= it <= 9
type Guess { start: Int, probability: F64 }

// Applies Bayes' rule to the latest value, for the default model of outcomes. It goes back to the
// values themselves, and uses no summary.
fn reweighed(guesses: [Guess], values: [Bool], gap: F64) -> List<Guess> {
  now = values.size - 1
  var next = guesses.map(guess => {
    same = values[guess.start..now].count(value => value == values[now])
    chance = F64(same + 1) / F64(now - guess.start + 2)
    Guess { ..guess, probability: guess.probability * (1.0 - 1.0 / gap) * chance }
  })

  next.push(Guess { start: now, probability: 0.5 / gap })
  total = next.sum(guess => guess.probability)
  next.map(guess => Guess { ..guess, probability: guess.probability / total })
}

// Returns the starts that bridge a gap. It asks for wider gaps until no more than a quarter do.
fn bridges(starts: [Int]) -> List<Int> {
  if starts.size < 8 { return [] }
  lengths = starts.map(start => starts[starts.size - 1] + 1 - start)
  var factor = 2
  loop {
    var found = List<Int>()
    for at in 1..starts.size - 1 {
      if lengths[at - 1] >= factor * lengths[at + 1] { found.push(starts[at]) }
    }

    if found.size <= starts.size / 4 { return found }
    factor += 1
  }
}

// Returns the starts that pruning may drop. There's only one unless guesses tie, and then it's up
// to rounding, which isn't the same here as in the detector.
fn least_useful(guesses: [Guess]) -> List<Int> {
  spared = bridges(guesses.map(guess => guess.start))
  older = guesses.first_items(guesses.size - guesses.size / 4)
    .filter(guess => not spared.has(guess.start))
  least = older.map(guess => guess.probability).min() else panic("there's always a new guess")
  older.filter(guess => guess.probability <= least * (1.0 + 1e-12)).map(guess => guess.start)
}

// Asks the detector to prune, and returns the guesses that should remain.
fn expect_plain_request(
  edit detector: Detector<Outcomes>,
  guesses: [Guess],
  position: Int,
) -> List<Guess> {
  before = detector
  kept =
    guesses.filter(guess => guess.start >= position or guess.start == before.most_likely()?.start)
  share = kept.sum(guess => guess.probability)
  discarded = detector.prune_before(position)
  expect discarded.is_near(1.0 - share, 1e-12)
  expect detector.total_discarded == before.total_discarded + discarded
  expect detector.observed() == before.observed() and detector.last_change == before.last_change
  expect detector.hypotheses().map(each => each.start) == kept.map(guess => guess.start)
  for place, hypothesis in detector.hypotheses() {
    expect hypothesis.probability().is_near(kept[place].probability / share, 1e-12)
    expect before.hypotheses()
      .any(each => each.start == hypothesis.start and each.summary == hypothesis.summary)
  }

  kept.map(guess => Guess { ..guess, probability: guess.probability / share })
}

fn expect_plain_pruning(values: [Bool], capacity: Int, requests: Requests? = none) {
  gap = each(2.0, 30.0)
  var detector = Detector.new(Outcomes(), gap, capacity)
  var guesses = List<Guess>(), total_discarded = 0.0
  for at, value in values {
    unpruned = reweighed(guesses, values[..at + 1], gap)
    update = detector.observe(value)
    kept = unpruned.filter(guess => detector.hypotheses().any(each => each.start == guess.start))
    expect detector.hypotheses().size == kept.size and kept.size == min(unpruned.size, capacity)
    for dropped in unpruned.filter(guess => not kept.has(guess)) {
      expect least_useful(unpruned).has(dropped.start)
    }

    best = unpruned.map(guess => guess.probability).max() else panic("there's always a new guess")
    expect kept.any(guess => guess.probability.is_near(best, 1e-12))

    share = kept.sum(guess => guess.probability)
    total_discarded += 1.0 - share
    expect update.discarded.is_near(1.0 - share, 1e-12)
    expect detector.total_discarded.is_near(total_discarded, 1e-9)

    guesses = kept.map(guess => Guess { ..guess, probability: guess.probability / share })
    for place, hypothesis in detector.hypotheses() {
      since = values[hypothesis.start..at + 1]
      expect hypothesis.probability().is_near(guesses[place].probability, 1e-12)
      expect hypothesis.summary.size == since.size
      expect hypothesis.summary.yes_count == since.count(is_yes => is_yes)
    }

    if due(requests, at + 1) is some(position) {
      guesses = expect_plain_request(edit detector, guesses, position)
      total_discarded = detector.total_discarded
    }
  }
}

test "pruning drops the least useful, keeps the best, reports the loss, and rescales the rest" (
  values: List<Bool>,
  capacity: Capacity,
) {
  expect_plain_pruning(values, capacity)
}

test "pruning agrees with the plain version when it's also asked for" (
  values: List<Bool>,
  capacity: Capacity,
  interval: Few,
  kept: Few,
) {
  expect_plain_pruning(values, capacity, Requests { interval, kept })
}

test "pruning agrees with the plain version on a longer stream, with more room" {
  var rng = random.new(7), values = List<Bool>()
  for at in 0..150 {
    values.push(rng.chance(if at / 50 == 1 { 0.9 } else { 0.2 }))
  }

  requests: Requests? =
    each(none, Requests { interval: 20, kept: 20 }, Requests { interval: 7, kept: 2 })
  expect_plain_pruning(values, each(11, 12, 40), requests)
}
