// Requests to prune can lose a change's true start, and spare an earlier one that's then announced.
// The change still mustn't be announced again.

import random
import regime { Detector, Measurements }
import ../support/helpers { announced, calm, sensor, timeline }
import ../support/schedule { Requests }

fn calm_but_for(odd: F64, odd_at: Int, length: Size) -> List<F64> {
  List.filled_by(length, at => if at == odd_at { odd } else { calm[at % 2] })
}

fn stepped(readings: [F64], start: Size, step: F64) -> List<F64> {
  readings[..start] + readings[start..].map(reading => reading + step)
}

test "a step is announced once at most, though only a few records are kept" {
  readings = stepped(calm_but_for(each(25.0, 24.0), 399, 1500), 700, each(1.0, 1.5))
  expect announced(sensor(), readings, Requests { kept: each(10, 5), until: 900 }).size <= 1
}

test "with no requests, that step is dated well" {
  readings = stepped(calm_but_for(25.0, 399, 1500), 700, 1.0)
  expect timeline(announced(sensor(), readings)) == [(701, 727)]
}

test "a later change is still announced, on time" {
  readings = stepped(stepped(calm_but_for(25.0, 399, 1500), 700, 1.0), 1200, 10.0)
  changes = announced(sensor(), readings, Requests { kept: 10, until: 900 })
  expect changes.count(change => change.confirmed_at < 1200) <= 1
  expect timeline(changes.filter(change => change.confirmed_at >= 1200)) == [(1200, 1204)]
}

fn one_of<T: Plain>(edit rng: random.Rng, choices: [T]) -> T { choices[rng.below(choices.size)] }

// One odd reading makes an early start the most probable for a moment, so that a request spares it.
test "no schedule of requests gets a step announced twice" {
  var rng = random.new(each(0..10))
  for _ in 0..30 {
    odd_at = 50 + rng.below(100)
    start = odd_at + 10 + rng.below(150)
    odd = 23.5 + 2.0 * rng.float()
    step = one_of(edit rng, [1.0, 1.5, 2.0, -1.5])
    readings = stepped(calm_but_for(odd, odd_at, start + 400), start, step)

    gap = one_of(edit rng, [100.0, 1000.0])
    detector = Detector.new(Measurements(20.0, 10.0, 1.0), gap, one_of(edit rng, [4, 10, 30]))
    requests = Requests { kept: 1 + rng.below(20), until: odd_at + 1 + rng.below(400) }
    changes = announced(detector, readings, requests)
    expect changes.count(change => change.confirmed_at >= start) <= 1
  }
}

test "a change that follows right on the last is still announced" {
  second = each(45, 46, 50)
  readings = stepped(stepped(calm + calm, 40, 10.0), second, 10.0)
  changes = announced(sensor(), readings, Requests { kept: each(1, 3, 10) })
  expect timeline(changes) == [(40, 44), (second, second + 4)]
}

test "a slight change is still dated well, if enough records are kept" {
  var rng = random.new(1), found = 0
  kept = each(90, 30)
  for _ in 0..100 {
    readings = stepped(List.filled_by(900, _ => 20.0 + rng.normal()), 600, 1.0)
    changes = announced(sensor(), readings, Requests { kept })
    found += Int(changes.any(change => (change.start - 600).abs() <= 40))
  }

  expect found >= 95
}

test "a step back to the old level is announced, though the step up was dated too early" {
  readings = stepped(stepped(calm_but_for(25.0, 399, 1500), 700, 1.0), 1200, -1.0)
  changes = announced(sensor(), readings, Requests { kept: 10, until: 900 })
  expect changes is [up, down] and up.start == 400 and (down.start - 1200).abs() <= 5
}
