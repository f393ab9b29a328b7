// README.md warns that these go unannounced, and says how to see them.

import regime { Change, Counts, Detector, Measurements }
import ./support/helpers { around, changes, feed, positions, repeated, sensor }
import ./support/schedule { Requests }

test "counts that surge and keep moving are only announced as measurements" {
  counts = List.filled(300, 100) + repeated([300, 500], 500)
  var as_counts = Detector.new(Counts(100.0), 100.0)
  expect changes(feed(edit as_counts, counts)).is_empty() and as_counts.relevant_past() == 1

  var as_measurements = Detector.new(Measurements(100.0, 100.0, 10.0), 100.0)
  updates = feed(edit as_measurements, counts.map(count => F64(count)))
  expect changes(updates).map(change => (change.start, change.confirmed_at)) == [(300, 305)]
}

const brief_spell = List.filled(300, 5) + List.filled(7, 10) + List.filled(1000, 5)

test "a brief regime is announced after it's over, and only the most likely start shows its end" {
  var detector = Detector.new(Counts(5.0), 100.0)
  early = feed(edit detector, brief_spell[..=320])
  expect changes(early) is [Change { start: 300, earliest_start: 1, confirmed_at: 308, .. }]
  expect detector.most_likely()?.start == 0

  expect changes(feed(edit detector, brief_spell[321..])).is_empty()
  expect detector.most_likely()?.start == 0 and detector.last_change?.start == 300
}

test "if the old start was pruned, the predicted level still shows that a brief regime is over" {
  var detector = Detector.new(Counts(5.0), 100.0)
  (kept, start) = each((101, 307), (6, 300))
  feed(edit detector, brief_spell, Requests { kept })
  expect detector.last_change?.start == 300 and detector.most_likely()?.start == start
  expect detector.predict_if_unchanged() is some(next) and next.mean.is_near(5.0, 0.05)
}

test "far from the typical level, a change is found very late" {
  var far = sensor(), near = sensor()
  readings = around(20.0, 300) + around(1000.0, 300) + around(1005.0, 2000)
  expect positions(changes(feed(edit far, readings)))
    == [(300, 1, 300, 304), (627, 301, 2239, 2243)]
  expect positions(changes(feed(edit near, around(20.0, 600) + around(25.0, 40))))
    == [(600, 1, 601, 605)]
}
