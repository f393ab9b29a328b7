// A change whose evidence comes slowly has an improbable start for a long time. It can only be
// found if a hypothesis near that start is still there when the evidence arrives. Lengths
// here count only the values that were taken in.

import ./beliefs { Hypothesis }

// Returns the span of each hypothesis, which is how many times longer its older neighbor is than
// its newer one, rounded down. It says how wide a hole pruning it would leave. The two ends have 0.
pub fn spans<Summary: Owned + Copy>(hypotheses: [Hypothesis<Summary>]) -> List<Int> {
  proved require is_in_order(hypotheses)

  claim result.size == hypotheses.size
  claim every at, each in result { each == span(hypotheses, at) }

  last = hypotheses.size - 1
  List.filled_by(hypotheses.size, at => {
    if 0 < at < last {
      end = hypotheses[last].index + 1
      (end - hypotheses[at - 1].index) / (end - hypotheses[at + 1].index)
    } else {
      0
    }
  })
}

// Says whether a hypothesis is a bridge, which pruning spares however improbable it is. At most a
// quarter are, those with the widest spans. A set of fewer than 8 has no places to give them.
pub fn is_wide(spans: [Int], at: Size) -> Bool {
  spans.size >= 8 and spans[at] >= 2 and spans.count(each => each >= spans[at]) <= spans.size / 4
}

// Of the hypotheses from place `first` on, the newest has one value, and none is more than twice
// as long as the next. So every length up to their longest has one within a factor of two.
pub spec fn covers_every_length<Summary: Owned + Copy>(
  hypotheses: [Hypothesis<Summary>],
  first: Int,
  taken: Int,
) -> Bool {
  every at, each in hypotheses {
    at < first
      or if at == hypotheses.size - 1 {
        taken - each.index == 1
      } else {
        taken - each.index <= 2 * (taken - hypotheses[at + 1].index)
      }
  }
}

// Each doubling of the stream takes eight more places. So 200 are enough for 2^25 values.
pub spec fn has_room_to_cover(capacity: Int, taken: Int) -> Bool {
  capacity >= 8 and taken <= power_of_two(capacity / 8)
}

spec fn power_of_two(exponent: Int) -> Int {
  claim result >= 1

  if exponent <= 0 { 1 } else { 2 * power_of_two(exponent - 1) }
}

pub spec fn is_in_order<Summary: Owned + Copy>(hypotheses: [Hypothesis<Summary>]) -> Bool {
  every i in 0..hypotheses.size, j in 0..i { hypotheses[j].index < hypotheses[i].index }
}

// How many values a hypothesis has, just after the newest was added.
spec fn length<Summary: Owned + Copy>(hypotheses: [Hypothesis<Summary>], at: Int) -> Int {
  hypotheses[hypotheses.size - 1].index + 1 - hypotheses[at].index
}

spec fn span<Summary: Owned + Copy>(hypotheses: [Hypothesis<Summary>], at: Int) -> Int {
  if at <= 0 or at >= hypotheses.size - 1 { return 0 }
  length(hypotheses, at - 1) / max(length(hypotheses, at + 1), 1)
}

pub spec fn is_bridge<Summary: Owned + Copy>(hypotheses: [Hypothesis<Summary>], at: Int) -> Bool {
  hypotheses.size >= 8
    and span(hypotheses, at) >= 2
    and 4 * count_as_wide(hypotheses, span(hypotheses, at), 0) <= hypotheses.size
}

// How many hypotheses, from place `first` on, have a span of at least `width`.
spec fn count_as_wide<Summary: Owned + Copy>(
  hypotheses: [Hypothesis<Summary>],
  width: Int,
  first: Int,
) -> Int {
  decreases hypotheses.size - first

  claim result >= 0

  if first >= hypotheses.size { return 0 }
  Int(span(hypotheses, first) >= width) + count_as_wide(hypotheses, width, first + 1)
}

pub proof fn counts_agree<Summary: Owned + Copy>(
  hypotheses: [Hypothesis<Summary>],
  spans: [Int],
  width: Int,
  first: Int,
) {
  require 0 <= first <= spans.size == hypotheses.size,
    every i, each in spans { each == span(hypotheses, i) }
  decreases spans.size - first

  claim spans[first..].count(each => each >= width) == count_as_wide(hypotheses, width, first)

  if first < spans.size { counts_agree(hypotheses, spans, width, first + 1) }
}

// The oldest is never the only one that can be pruned, since the narrowest of the next half isn't a
// bridge.
pub proof fn bridges_leave_a_choice<Summary: Owned + Copy>(
  hypotheses: [Hypothesis<Summary>],
  end: Int,
) {
  require 2 <= end <= hypotheses.size < 2 * end

  claim any at in 1..end { not is_bridge(hypotheses, at) }

  spec at = narrowest(hypotheses, end)
  all_are_counted(hypotheses, span(hypotheses, at), 1, end)
}

spec fn narrowest<Summary: Owned + Copy>(hypotheses: [Hypothesis<Summary>], end: Int) -> Int {
  claim 1 <= result < max(end, 2)
  claim every at in 1..end { span(hypotheses, at) >= span(hypotheses, result) }

  if end <= 2 { return 1 }
  earlier = narrowest(hypotheses, end - 1)
  if span(hypotheses, end - 1) < span(hypotheses, earlier) { end - 1 } else { earlier }
}

proof fn all_are_counted<Summary: Owned + Copy>(
  hypotheses: [Hypothesis<Summary>],
  width: Int,
  first: Int,
  end: Int,
) {
  require first <= end <= hypotheses.size, every at in first..end { span(hypotheses, at) >= width }
  decreases end - first

  claim count_as_wide(hypotheses, width, first) >= end - first

  if first < end { all_are_counted(hypotheses, width, first + 1, end) }
}

// A span of 2 halves the length within two places, so only two can have one for each halving.
proof fn few_are_wide<Summary: Owned + Copy>(
  hypotheses: [Hypothesis<Summary>],
  width: Int,
  at: Int,
  halvings: Int,
) {
  require is_in_order(hypotheses), width >= 2, halvings >= 0, 0 <= at < hypotheses.size
  require length(hypotheses, at) <= power_of_two(halvings)
  decreases hypotheses.size - at

  claim count_as_wide(hypotheses, width, at + 1) <= 2 * halvings

  if at + 2 >= hypotheses.size { return }
  if span(hypotheses, at + 1) >= width {
    few_are_wide(hypotheses, width, at + 2, halvings - 1)
  } else {
    few_are_wide(hypotheses, width, at + 1, halvings)
  }
}

// With room for every bridge, pruning anything else but the newest leaves no hole.
pub proof fn no_hole_without<Summary: Owned + Copy>(
  hypotheses: [Hypothesis<Summary>],
  at: Int,
  capacity: Int,
  taken: Int,
) {
  require is_in_order(hypotheses), has_room_to_cover(capacity, taken), hypotheses.size > capacity
  require 0 < at < hypotheses.size - 1, not is_bridge(hypotheses, at)
  require hypotheses[hypotheses.size - 1].index + 1 == taken

  claim taken - hypotheses[at - 1].index <= 2 * (taken - hypotheses[at + 1].index)

  if span(hypotheses, at) >= 2 {
    few_are_wide(hypotheses, span(hypotheses, at), 0, capacity / 8)
  }
}
