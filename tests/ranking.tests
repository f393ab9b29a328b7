// Which starts are the most likely: `most_likely` and `likely_starts`.

import regime { Detector, Measurements, OutcomeSummary, Outcomes }
import ./support/blind { Blind }
import ./support/helpers { after }

test "a new detector has no hypotheses, and the first value certainly begins a regime" {
  var detector = Detector.new(Outcomes(), 100.0)
  expect detector.most_likely() is none
  detector.observe(true)
  expect detector.observed() == 1
  expect detector.hypotheses().map(each => (each.start, each.probability())) == [(0, 1.0)]
}

test "the most likely start is where the outcomes flipped" {
  var detector = Detector.new(Outcomes(), 100.0)
  for at in 0..50 { detector.observe(at >= 30) }
  expect detector.most_likely()?.start == 30
  expect detector.most_likely()?.summary == OutcomeSummary { size: 20, yes_count: 20 }
}

test "likely starts are the most probable ones, in order" (values: List<Bool>) {
  detector = after(Detector.new(Outcomes(), 10.0, 8), values)
  count = each(0, 1, 3, 100)
  likely = detector.likely_starts(count)
  ranked = detector.hypotheses().map(each => each.log_probability).sorted().reversed()
  expect likely.map(each => each.log_probability) == ranked.first_items(count)
  expect likely.all(each => detector.hypotheses().has(each))
  expect count == 0 or likely.first() == detector.most_likely()
}

test "in a tie, the earlier start counts as more probable" {
  var detector = Detector.new(Blind {}, 2.0)
  for _ in 0..2 { detector.observe(true) }
  expect detector.most_likely()?.start == 0
  detector.observe(true)
  expect detector.likely_starts(3).map(each => each.start) == [2, 0, 1]
}

test "starts are still ranked when their probabilities are too small for a float" {
  var detector = Detector.new(Measurements(0.0, 1.0, 1.0), 100.0)
  for value in List.filled(20, 0.0) + [1e50] { detector.observe(value) }
  ranked = detector.likely_starts(21)
  expect ranked.count(each => each.probability() == 0.0) >= 10
  expect ranked.map(each => each.start) == List.filled_by(21, at => 20 - at)
}
