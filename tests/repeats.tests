// The starts after an announced change always hold a little probability each. Together that can be
// enough support, though the detector's best guess is still the change that it has announced.

import regime { Detector, Outcomes }

// Returns the starts that are announced for 200 noes and then 200 yeses.
fn announced_for_a_flip(gap: F64, min_support: F64, period: Int) -> List<Int> {
  var detector = Detector.new(Outcomes(), gap, 200, min_support, period), starts = List<Int>()
  for at in 0..400 {
    if detector.observe(at >= 200).change is some(change) { starts.push(change.start) }
  }

  starts
}

test "one flip is announced once, with a short gap and little support" {
  expect announced_for_a_flip(10.0, 0.5, 5) == [200]
}
