// The starts after an announced change always hold a little probability each. Together that can be
// enough support, though the detector's best guess is still the change that it has announced.

import regime { Detector, Outcomes }
import ../support/helpers { announced }

// Returns the starts that are announced for 200 noes and then 200 yeses.
fn announced_for_a_flip(gap: F64, min_support: F64, period: Int) -> List<Int> {
  detector = Detector.new(Outcomes(), gap, 200, min_support, period)
  announced(detector, List.filled_by(400, at => at >= 200)).map(change => change.start)
}

test "one flip is announced once, with a short gap and little support" {
  expect announced_for_a_flip(10.0, 0.5, 5) == [200]
}

test "one flip is never announced twice, whatever the settings" {
  gap = each(3.0, 7.0, 10.0, 15.0, 100.0)
  starts = announced_for_a_flip(gap, each(0.5, 0.6, 0.75, 0.9), each(1, 2, 5, 20))
  expect not (starts.has(200) and starts.has(201))

  // At a shorter gap than this, a new regime is probable even in the middle of a run.
  if gap >= 10.0 { expect starts.is_empty() or starts == [200] }
}

test "nothing is announced while the best guess is a change that's already known" (runs: List<u8>) {
  var detector = Detector.new(Outcomes(), each(8.0, 30.0), 50, each(0.5, 0.7), each(1, 3))
  var known = 0
  for at, run in runs {
    for _ in 0..=run % 32 {
      change = detector.observe(at % 2 == 0).change else continue
      expect detector.most_likely() is some(best) and best.start > known
      known = change.supported_since
    }
  }
}
