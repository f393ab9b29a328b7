// README.md warns that these go unannounced, and says how to see them.

import regime { Counts, Detector, Measurements }
import ./frequent_outliers { repeated }
import ./outliers { changes, feed }

test "counts that surge and keep moving are only announced as measurements" {
  counts = List.filled(300, 100) + repeated([300, 500], 500)
  var as_counts = Detector.new(Counts(100.0), 100.0)
  expect changes(feed(edit as_counts, counts)).is_empty() and as_counts.relevant_past() == 1

  var as_measurements = Detector.new(Measurements(100.0, 100.0, 10.0), 100.0)
  updates = feed(edit as_measurements, counts.map(count => F64(count)))
  expect changes(updates).map(change => (change.start, change.confirmed_at)) == [(300, 305)]
}
