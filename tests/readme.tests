// README.md's examples, and then the cases that it gives under "Limits".

import random
import regime { Change, Counts, Detector, Measurements, Outcomes, SetAside }
import ./support/helpers {
  after, announced, around, calm, changes, feed, first_example, positions, recurring, repeated,
  sensor, starts, timeline,
}
import ./support/schedule { Requests }
import ./support/waits { Waits }

test "the first example in README.md gives the answers that it shows" {
  model = Measurements(typical: 20.0, spread: 10.0, noise: 1.0)
  var detector = Detector.new(model, expected_gap: 100.0), changes = List<(Int, Int)>()
  for reading in first_example {
    if detector.observe(reading).change is some(change) {
      changes.push((change.start, change.confirmed_at))
    }
  }

  expect changes == [(6, 10)]
  expect detector.relevant_past() == 6
  expect detector.predict().mean.to_fixed(1) == "26.1"
}

test "the example of setting outliers aside gives the answers that it shows" {
  model = Measurements(typical: 20.0, spread: 10.0, noise: 1.0)
  var detector = Detector.new(model, expected_gap: 100.0, outliers: SetAside {})
  var lines = List<Text>()
  for reading in [20.1, 19.4, 20.6, 20.2, 0.0, 19.8, 20.3, 26.2, 25.7, 26.5, 25.9, 26.1, 26.4] {
    update = detector.observe(reading)
    for outlier in update.outliers {
      lines.push("set aside {outlier.value} at {outlier.position}")
    }

    if update.change is some(change) {
      lines.push("changed at {change.start}, confirmed at {change.confirmed_at}")
    }
  }

  expect lines == ["set aside 0 at 4", "changed at 7, confirmed at 11"]
  expect detector.relevant_past() == 6
}

test "the example of a request to prune gives the answer that it shows" {
  var detector = after(sensor(), first_example)
  expect detector.prune_before(6).is_near(1.98e-6, 5e-9)
    and starts(detector) == [6, 7, 8, 9, 10, 11]
}

test "the example of a model of your own gives the answer that it shows" {
  detector = Detector.new(Waits { shape: 2.0 }, expected_gap: 100.0)
  expect timeline(announced(detector, List.filled(30, 0.5) + List.filled(10, 8.0))) == [(30, 34)]
}

test "counts that surge and keep moving are only announced as measurements" {
  counts = List.filled(300, 100) + repeated([300, 500], 500)
  var as_counts = Detector.new(Counts(100.0), 100.0)
  expect changes(feed(edit as_counts, counts)).is_empty() and as_counts.relevant_past() == 1

  var as_measurements = Detector.new(Measurements(100.0, 100.0, 10.0), 100.0)
  updates = feed(edit as_measurements, counts.map(count => F64(count)))
  expect changes(updates).map(change => (change.start, change.confirmed_at)) == [(300, 305)]
}

const brief_spell = List.filled(300, 5) + List.filled(7, 10) + List.filled(1000, 5)

test "a brief regime is announced after it's over, and only the most likely start shows its end" {
  var detector = Detector.new(Counts(5.0), 100.0)
  early = feed(edit detector, brief_spell[..=320])
  expect changes(early) is [Change { start: 300, earliest_start: 1, confirmed_at: 308, .. }]
  expect detector.most_likely()?.start == 0

  expect changes(feed(edit detector, brief_spell[321..])).is_empty()
  expect detector.most_likely()?.start == 0 and detector.last_change?.start == 300
}

test "if the old start was pruned, the predicted level still shows that a brief regime is over" {
  var detector = Detector.new(Counts(5.0), 100.0)
  (kept, start) = each((101, 307), (6, 300))
  feed(edit detector, brief_spell, Requests { kept })
  expect detector.last_change?.start == 300 and detector.most_likely()?.start == start
  expect detector.predict_if_unchanged() is some(next) and next.mean.is_near(5.0, 0.05)
}

test "far from the typical level, a change is found very late" {
  var far = sensor(), near = sensor()
  readings = around(20.0, 300) + around(1000.0, 300) + around(1005.0, 2000)
  expect positions(changes(feed(edit far, readings)))
    == [(300, 1, 300, 304), (627, 301, 2239, 2243)]
  expect positions(changes(feed(edit near, around(20.0, 600) + around(25.0, 40))))
    == [(600, 1, 601, 605)]
}

test "a blatant change is announced if the period is as short as README.md advises" {
  gap = each(10.0, 100.0, 1000.0)
  min_support = each(0.5, 0.9, 0.99, 0.999)
  period = 1 + (gap * (1.0 - min_support)).floor().to_int_clamped(0, 1000)
  var detector = Detector.new(Outcomes(), gap, 200, min_support, period)
  for at in 0..220 + period { detector.observe(at >= 200) }
  expect detector.last_change?.start == 200
}

// The stream is a fifth as long as that of README.md's trial, so it has 19 changes.
test "frequent requests can hide a slow change" {
  var rng = random.new(2)
  values = List.filled_by(20_000, at => rng.chance(if at / 1000 % 2 == 0 { 0.05 } else { 0.0 }))
  requests: Requests? = each(none, Requests { kept: 100 })
  found = announced(Detector.new(Outcomes(0.05), 1000.0), values, requests)
  regimes = Set.of(found.map(change => change.confirmed_at / 1000).filter(number => number > 0))
  expect if requests is none { regimes.size == 19 } else { regimes.size <= 9 }
}

test "a request just after an odd reading shortens the relevant past" {
  readings = around(20.0, 200) + [25.0] + calm
  (asked_after, start, length) = each((201, 201, 40), (241, 0, 241))
  var detector = after(sensor(), readings[..asked_after])
  detector.prune_before(100)
  feed(edit detector, readings[asked_after..])
  expect detector.most_likely()?.start == start and detector.relevant_past() == length
  expect detector.last_change is none
}

test "a glitch in the first value is announced, even with outliers set aside" {
  var detector = sensor(SetAside {})
  expect positions(changes(feed(edit detector, [0.0] + calm))) == [(1, 1, 1, 5)]
  expect detector.outlier_count() == 0
}

test "one wild value in 10 is taken in at last, and one in 11 never is" {
  ordinary = each(9, 10)
  var detector = sensor(SetAside {}, max_hypotheses: 20)
  feed(edit detector, calm + recurring(1, ordinary, 2200))
  expect detector.outlier_count() == if ordinary == 9 { 91 } else { 200 }
}

test "a change whose values are partly ordinary can come in two stages" {
  var detector = sensor(SetAside {})
  updates = feed(edit detector, calm + repeated([18.0, 25.0], 200))
  expect changes(updates).map(change => change.start) == [40, 63] and detector.outlier_count() == 11
}
