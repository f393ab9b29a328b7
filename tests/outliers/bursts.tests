// Worked examples of one burst of wild values, which waits, and is then set aside or taken in.

import regime { Change, Counts, Detector, InvalidValue, Outcomes, SetAside, Update }
import ../support/helpers { calm, changes, feed, pairs, sensor }

test "a burst of two is reported, and is no change" {
  readings = calm + [0.0, 90.0] + calm[..10]
  var detector = sensor(SetAside {})
  updates = feed(edit detector, readings)
  expect pairs(updates[42].outliers) == [(40, 0.0), (41, 90.0)]
  expect updates.sum(update => update.outliers.size) == 2 and changes(updates).is_empty()
  expect detector.relevant_past() == 52
  expect detector.most_likely() is some(best) and best.start == 0 and best.summary.size == 50

  var plain = sensor()
  expect changes(feed(edit plain, readings)).map(each => (each.start, each.confirmed_at))
    == [(42, 46)]
  expect plain.relevant_past() == 10
}

test "a real change waits, and is then taken in whole" {
  var detector = sensor(SetAside {})
  early = feed(edit detector, [20.1, 19.4, 20.6, 20.2, 0.0, 19.8, 20.3, 26.2, 25.7])
  expect pairs(early[5].outliers) == [(4, 0.0)]
  expect pairs(detector.waiting()) == [(7, 26.2), (8, 25.7)]
  expect detector.observe(26.5).outliers.is_empty() and detector.waiting().is_empty()

  late = feed(edit detector, [25.9, 26.1, 26.4])
  expect changes(early + late).map(each => (each.start, each.confirmed_at)) == [(7, 11)]
  expect detector.relevant_past() == 6 and detector.predict().mean.to_fixed(1) == "26.1"
}

test "an outlier neither advances a confirmation period nor restarts it" {
  readings = calm + [29.0, 31.0, 29.0, 31.0, 0.0, 29.0]
  var detector = sensor(SetAside {})
  updates = feed(edit detector, readings)
  expect pairs(updates[45].outliers) == [(44, 0.0)]
  expect updates[45].change is some(Change { start: 40, supported_since: 40, confirmed_at: 45, .. })
  expect detector.relevant_past() == 6 and detector.most_likely()?.summary.size == 5

  var plain = sensor()
  expect changes(feed(edit plain, readings)).is_empty()
}

test "a change is confirmed at the value that completed its period, even if that value waited" {
  var detector = sensor(SetAside { limit: 2.0 })
  updates = feed(edit detector, calm + [29.0, 31.0, 29.0, 31.0, 33.0, 33.0, 33.0])
  expect changes(updates[..46]).is_empty()
  expect updates[46].change is some(Change { start: 40, confirmed_at: 44, .. })
}

test "a burst that's too long can still be a change" {
  var detector = sensor(SetAside {})
  updates = feed(edit detector, calm + [0.0, 0.0, 0.0] + calm[..10])
  expect detector.outlier_count() == 0 and changes(updates).map(each => each.start) == [43]
}

test "a change near the limit can lose its first value, and be dated late" {
  var detector = sensor(SetAside {})
  updates = feed(edit detector, calm + [25.0, 23.5] + calm[..10].map(reading => reading + 4.0))
  expect pairs(updates[41].outliers) == [(40, 25.0)]
  expect changes(updates).map(each => each.start) == [41]
}

test "a glitch just before a change is taken in with it" {
  var detector = sensor(SetAside {})
  feed(edit detector, calm + [0.0, 29.0, 31.0])
  expect detector.outlier_count() == 0 and detector.waiting().is_empty()
}

test "a waiting value has a position and no effect, and a refused value leaves it waiting" {
  var detector = sensor(SetAside {})
  feed(edit detector, calm)
  before = detector
  expect detector.observe(0.0) == Update { change: none, discarded: 0.0, outliers: [] }
  expect pairs(detector.waiting()) == [(40, 0.0)] and detector.outlier_count() == 0
  expect detector.observed() == 41 and detector.relevant_past() == 41
  expect detector.predict() == before.predict()
  expect detector.predict_if_unchanged() == before.predict_if_unchanged()

  for _ in 0..each(1, 3) {
    expect detector.observe(F64.nan()) fails InvalidValue { position: 41 }
  }

  expect pairs(detector.waiting()) == [(40, 0.0)]
  expect pairs(detector.observe(19.0).outliers) == [(40, 0.0)]
  expect detector.waiting().is_empty() and detector.outlier_count() == 1
}

test "the update that takes in a burst reports all that pruning discarded" {
  var detector = sensor(SetAside {}, max_hypotheses: 10), plain = sensor(max_hypotheses: 10)
  updates = feed(edit detector, calm + [29.0, 31.0, 29.0])
  plain_updates = feed(edit plain, calm + [29.0, 31.0, 29.0])
  expect updates[40].discarded == 0.0 and updates[41].discarded == 0.0
  expect updates[42].outliers.is_empty() and updates[42].discarded.is_near(5.97e-11, 5e-14)
  expect updates[42].discarded == plain_updates[40..].sum(update => update.discarded)
  expect detector.hypotheses() == plain.hypotheses()
}

test "a rare count isn't wild until it's more than the limit from the mean" {
  var detector = Detector.new(Counts(0.05), 100.0, outliers: SetAside {})
  feed(edit detector, List.filled(40, 0))
  count = each(4, 5)
  detector.observe(count)
  expect detector.waiting().size == Int(count == 5)
  expect pairs(detector.observe(0).outliers) == if count == 5 { [(40, 5)].list() } else { [] }
}

test "outcomes never wait" {
  values = List.filled_by(4050, at => 1000 <= at < 1050)
  var detector = Detector.new(Outcomes(0.01), 100.0, outliers: SetAside {})
  var plain = Detector.new(Outcomes(0.01), 100.0), starts = List<Size>()
  for value in values {
    update = detector.observe(value)
    expect update == plain.observe(value) and detector.waiting().is_empty()
    if update.change is some(change) { starts.push(change.start) }
  }

  expect starts == [1000, 1050]
}

test "the first value is never wild" {
  var detector = sensor(SetAside {})
  detector.observe(1e9)
  expect detector.waiting().is_empty() and detector.most_likely()?.summary.mean == 1e9
}

test "a copy of a detector decides for itself what becomes of the waiting values" {
  var original = sensor(SetAside {})
  feed(edit original, calm + [29.0, 31.0])
  var copied = copy original
  expect pairs(original.observe(19.0).outliers) == [(40, 29.0), (41, 31.0)]
  expect original.last_change is none

  updates = feed(edit copied, [29.0, 31.0, 29.0])
  expect changes(updates) is [Change { start: 40, confirmed_at: 44, .. }]
  expect copied.outlier_count() == 0
}
