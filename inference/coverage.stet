// A change whose evidence comes slowly has an improbable start for a long time. It can only be
// found if a hypothesis near that start is still there when the evidence arrives.

import ./beliefs { Hypothesis }

// The newest hypothesis has one value, and none is more than twice as long as the next. So every
// length up to the longest has a hypothesis within a factor of two.
pub spec fn covers_every_length<Summary: Owned + Copy>(
  hypotheses: [Hypothesis<Summary>],
  observed: Int,
) -> Bool {
  every at, each in hypotheses {
    if at == hypotheses.size - 1 {
      observed - each.start == 1
    } else {
      observed - each.start <= 2 * (observed - hypotheses[at + 1].start)
    }
  }
}

// Each doubling of the stream takes eight more places. So 200 are enough for 2^25 values.
pub spec fn has_room_to_cover(capacity: Int, observed: Int) -> Bool {
  capacity >= 8 and observed <= power_of_two(capacity / 8)
}

spec fn power_of_two(exponent: Int) -> Int {
  claim result >= 1

  if exponent <= 0 { 1 } else { 2 * power_of_two(exponent - 1) }
}
