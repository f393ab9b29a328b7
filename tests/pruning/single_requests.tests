// Worked examples of what one request to prune does.

import regime { Change, Counts, Detector, InvalidSetting, Outcomes, SetAside }
import ../support/blind { Blind }
import ../support/helpers {
  after, around, calm, changes, feed, first_example, pairs, positions, sensor, starts,
}

test "the loss is reported, the rest are rescaled, and the prediction follows" {
  var detector = Detector.new(Outcomes(), 2.0)
  feed(edit detector, [false, false, true])
  expect detector.prune_before(1).is_near(2.0 / 11.0, 1e-15) and starts(detector) == [1, 2]
  expect detector.hypotheses()[0].probability().is_near(2.0 / 9.0, 1e-15)
  expect detector.hypotheses()[1].probability().is_near(7.0 / 9.0, 1e-15)
  expect detector.predict_if_unchanged() is some(next) and next.mean.is_near(17.0 / 27.0, 1e-15)

  expect detector.prune_before(2).is_near(2.0 / 9.0, 1e-15)
  expect detector.total_discarded.is_near(40.0 / 99.0, 1e-15)
}

test "a start at the position stays, and asking again changes nothing" {
  before = after(sensor(), first_example)
  var detector = copy before
  expect detector.prune_before(6).is_near(1.98e-6, 5e-9)
    and starts(detector) == [6, 7, 8, 9, 10, 11]
  expect detector.observed() == 12 and detector.relevant_past() == 6
  expect detector.last_change == before.last_change and detector.chance_lasted(7) == 0.0

  pruned = detector
  expect detector.prune_before(each(6, 0)) == 0.0
  expect detector.hypotheses() == pruned.hypotheses()
  expect detector.total_discarded == pruned.total_discarded
}

test "a request neither advances a confirmation period nor restarts it" {
  var detector = after(sensor(), calm + [29.0, 31.0, 29.0])
  expect detector.prune_before(40).is_near(1.13e-4, 5e-7) and starts(detector) == [40, 41, 42]
  updates = feed(edit detector, calm[1..23].map(reading => reading + 10.0))
  expect changes(updates) is [Change { start: 40, supported_since: 40, confirmed_at: 44, .. }]
}

test "a pending change is announced on time, though a start after its own was pruned" {
  var detector = after(sensor(), calm + [29.0, 31.0, 29.0])
  detector.prune_before(42)
  expect starts(detector) == [40, 42]
  updates = feed(edit detector, calm[1..23].map(reading => reading + 10.0))
  expect changes(updates) is [Change { start: 40, confirmed_at: 44, .. }]
}

test "later values prune nothing until the set is full again" {
  var detector = after(sensor(max_hypotheses: 10), calm + [29.0, 31.0, 29.0, 31.0, 29.0])
  expect detector.prune_before(40).is_near(2.40e-5, 5e-8)
    and starts(detector) == [40, 41, 42, 43, 44]
  expect feed(edit detector, [31.0, 29.0, 31.0, 29.0, 31.0]).all(update => update.discarded == 0.0)
  expect detector.observe(29.0).discarded.is_near(2.27e-4, 5e-7)
  expect detector.hypotheses().size == 10
}

test "the position may be an outlier's, and a waiting value goes on waiting" {
  var detector = after(sensor(SetAside {}), calm + [0.0, 19.0, 29.0, 31.0, 29.0, 31.0, 29.0, 0.0])
  expect detector.prune_before(40).is_near(2.88e-7, 5e-10)
  expect starts(detector) == [41, 42, 43, 44, 45, 46]
  detector.prune_before(42)
  expect starts(detector) == [42, 43, 44, 45, 46]
  expect pairs(detector.waiting()) == [(47, 0.0)] and detector.outlier_count() == 1
  expect pairs(detector.observe(31.0).outliers) == [(47, 0.0)]
}

test "a position that no value has is refused, and changes nothing" {
  var unused = sensor()
  expect unused.prune_before(0) fails InvalidSetting { name: "position", .. }

  var detector = after(sensor(), first_example)
  position = each(12, 1000, Int.max_value(), -1, Int.min_value())
  expect detector.prune_before(position) fails InvalidSetting { name: "position", .. }
  expect detector.hypotheses() == after(sensor(), first_example).hypotheses()
  expect detector.hypotheses().size == 12 and detector.total_discarded == 0.0
}

test "the most probable start is spared, but no bridge is, nor the newest quarter" {
  var detector = after(sensor(max_hypotheses: each(16, 200)), calm)
  lost = detector.hypotheses().filter(each => 0 < each.start < 39).sum(each => each.probability())
  expect detector.prune_before(39) == lost and starts(detector) == [0, 39]

  pruned = detector
  expect detector.prune_before(39) == 0.0 and detector.hypotheses() == pruned.hypotheses()
  expect changes(feed(edit detector, calm)).is_empty()
}

test "of two that tie for the most probable, the earlier is spared" {
  var detector = Detector.new(Blind {}, 2.0)
  feed(edit detector, [true, true])
  expect detector.prune_before(1) == 0.0 and starts(detector) == [0, 1]
}

test "one hypothesis remains if every start is before the position, which doesn't last" {
  var detector = after(sensor(SetAside {}), calm + [29.0, 31.0])
  detector.prune_before(41)
  expect detector.hypotheses().map(each => (each.start, each.probability())) == [(0, 1.0)]
  updates = feed(edit detector, [29.0, 31.0, 29.0])
  expect starts(detector) == [0, 40, 41, 42, 43, 44]
  expect changes(updates) is [Change { start: 40, confirmed_at: 44, .. }]
}

test "starts are pruned even if their probabilities round to 0" {
  var detector = Detector.new(Counts(5.0), 100.0)
  feed(edit detector, [5, 5, 5, 1_000_000])
  expect detector.prune_before(3) == 0.0 and starts(detector) == [3]
}

test "a change lapses if its only evidence was a pruned start's" {
  var detector = after(sensor(), calm + calm + calm + [28.0] + calm[..3])
  position = each(120, 121)
  detector.prune_before(position)
  expect changes(feed(edit detector, calm[3..10])).size == Int(position == 120)
}

test "a change's positions count the outliers, before a request and after it" {
  var detector = sensor(SetAside {})
  level = around(20.0, 20)
  early = feed(edit detector, level + [0.0] + level + around(30.0, 4) + [0.0] + around(30.0, 16))
  expect detector.prune_before(45).is_near(0.00157, 5e-6)

  updates = early + feed(edit detector, [90.0] + around(30.0, 4) + around(40.0, 10))
  expect pairs(updates.flat_map(update => update.outliers)) == [(20, 0.0), (45, 0.0), (62, 90.0)]
  expect positions(changes(updates)) == [(41, 1, 41, 46), (67, 42, 67, 71)]
  expect detector.relevant_past() == 10
}

test "a change needs the second ratio only once a request has removed something" {
  readings = calm + around(24.0, 8) + around(26.0, 80)
  var unasked = sensor()
  expect positions(changes(feed(edit unasked, readings))) == [(40, 1, 41, 45), (47, 42, 75, 79)]

  var intact = after(sensor(), readings[..10])
  expect intact.prune_before(1) == 0.0 and intact.hypotheses().size == 10
  expect positions(changes(feed(edit intact, readings[10..])))
    == [(40, 1, 41, 45), (47, 42, 75, 79)]

  var pruned = after(sensor(), readings[..10])
  expect pruned.prune_before(2).is_near(0.00254, 5e-6)
  expect positions(changes(feed(edit pruned, readings[10..])))
    == [(40, 1, 41, 45), (47, 42, 85, 89)]
}
