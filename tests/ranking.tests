import regime { Detector, Measurements }
import ./support/blind { Blind }

test "in a tie, the earlier start counts as more probable" {
  var detector = Detector.new(Blind {}, 2.0)
  for _ in 0..2 { detector.observe(true) }
  expect detector.most_likely()?.start == 0
  detector.observe(true)
  expect detector.likely_starts(3).map(each => each.start) == [2, 0, 1]
}

test "starts are still ranked when their probabilities are too small for a float" {
  var detector = Detector.new(Measurements(0.0, 1.0, 1.0), 100.0)
  for value in List.filled(20, 0.0) + [1e50] { detector.observe(value) }
  ranked = detector.likely_starts(21)
  expect ranked.count(each => each.probability() == 0.0) >= 10
  expect ranked.map(each => each.start) == List.filled_by(21, at => 20 - at)
}
