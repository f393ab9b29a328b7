// Some changes take hundreds of values to show. Until then their start is among the least probable,
// and pruning mustn't make them impossible to find.

import regime { Detector, Outcomes }

test "a rare failure that stops is noticed, with the default settings" {
  // One value in 200 is a yes, and the last of them is number 19,900. With room for every
  // hypothesis, the change is confirmed at 22,824.
  var detector = Detector.new(Outcomes(), 10_000.0)
  for at in 0..26_000 { detector.observe(at < 20_000 and at % 200 == 100) }
  expect detector.last_change is some(change) and (change.start - 20_000).abs() <= 400
  expect (detector.relevant_past(0.5) - 6000).abs() <= 400
}
