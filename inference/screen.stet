// Decides what becomes of each accepted value: it's taken in, it waits, or it's an outlier.

import ./allowance { Allowance }
import ./ledger { Ledger }
import ./update { Observation }

// Asks a detector to set outliers aside. A wild value then waits to see what follows it.
pub data SetAside {
  // A value is wild if it's more than this many standard deviations from what's predicted.
  limit: F64 = 4.0,

  // Up to this many wild values in a row are outliers. Any more are all taken in, and so are wild
  // values that keep coming.
  longest_burst: Int = 2,
}

// What the screen made of the latest value.
pub type Verdict<Value: Plain> =
  // It isn't wild, so it's taken in. The list has the outliers, which are the values that waited.
  | ordinary(Observation<Value>, List<Observation<Value>>)

  // It's wild, and waits.
  | waits

  // It's wild, but can't wait. The list has it and the values that waited, which are all taken in.
  | burst(List<Observation<Value>>)

// The claims spell out the allowance's numbers, so that a slip in allowance.stet would break them.
// They count in tenths, since that's what an ordinary value gives back.
// - 10 is what one outlier uses.
// - 50 × `longest_burst` is a full allowance: 5 of the longest bursts, at 10 for each outlier.
// - 11 is one outlier and the 10 ordinary values that pay for it.
pub type Screen<Value: Plain> {
  // This is none if outliers aren't set aside.
  pub readonly rule: SetAside?,
  pub readonly ledger: Ledger<Value>,
  pub readonly allowance: Allowance,
}
  // No more than the longest burst wait. With the setting off, every value is taken in.
  claim if @rule is some(rule) {
    @ledger.waiting.size <= rule.longest_burst
  } else {
    @ledger.waiting.is_empty() and @ledger.outlier_count == 0
  }

  // However the wild values are spaced, no stretch of the stream is thrown away. Beyond a first
  // few, at most one of its values in 11 is an outlier.
  claim if @rule is some(rule) {
    every last in 0..@ledger.outliers.size, first in 0..=last {
      length = @ledger.outliers[last].position - @ledger.outliers[first].position + 1
      11 * (last - first + 1) <= length + 50 * rule.longest_burst
    }
  }

  // The allowance covers the values that wait, and is still short by what recent outliers used.
  claim @allowance.full == 50 * (@rule?.longest_burst else 0)
    and @allowance.covers(@ledger.waiting.size)
  claim every first, outlier in @ledger.outliers {
    length = @ledger.observed - @ledger.waiting.size - outlier.position
    11 * (@ledger.outliers.size - first) <= length + @allowance.full - @allowance.left
  }

pub fn Screen.new(rule: SetAside?) -> Screen<Value> {
  proved require (rule?.longest_burst else 0) >= 0

  Screen { rule, ledger: Ledger.new(), allowance: Allowance.new(rule?.longest_burst else 0) }
}

// Decides and records what becomes of the next value, and of those that wait.
pub fn Screen.judge(edit self, value: Value, is_wild: Bool) -> Verdict<Value> {
  proved require if is_wild { @rule is not none and @ledger.observed > 0 }

  spec latest = Observation { position: old @ledger.observed, value }

  claim @has_judged(old self, latest, is_wild)
  claim match result {
    :ordinary(next, outliers) =>
      not is_wild and identical(next, latest) and identical(outliers, old @ledger.waiting)
    :waits => is_wild and (old self).has_room()
    :burst(values) =>
      is_wild and not (old self).has_room() and identical(values, old @ledger.waiting + [latest])
  }

  if not is_wild {
    outliers = @ledger.reject_waiting()
    @allowance.spend(outliers.size)
    @allowance.give_back_a_tenth()
    return :ordinary(@ledger.admit(value), outliers)
  }

  @ledger.add_waiting(value)
  if not @allowance.covers(@ledger.waiting.size) {
    @allowance.exhaust()
    :burst(@ledger.admit_waiting())
  } else if @rule is some(rule) and @ledger.waiting.size <= rule.longest_burst {
    :waits
  } else {
    :burst(@ledger.admit_waiting())
  }
}

// Just the latest value has come since `before`, and the rules for setting aside were followed.
pub spec fn Screen.has_judged(
  self,
  before: Screen<Value>,
  latest: Observation<Value>,
  is_wild: Bool,
) -> Bool {
  waited = before.ledger.waiting
  identical(@rule, before.rule)
    and if not is_wild {
      // A value that isn't wild is taken in, and makes outliers of those that waited.
      identical(@ledger.taken, before.ledger.taken + [latest])
        and identical(@ledger.outliers, before.ledger.outliers + waited)
        and @ledger.waiting.is_empty()
        and @allowance.left == min(before.allowance.left - 10 * waited.size + 1, @allowance.full)
    } else if before.has_room() {
      // A wild one waits if there's room, and that's all.
      identical(@ledger.taken, before.ledger.taken)
        and identical(@ledger.outliers, before.ledger.outliers)
        and identical(@ledger.waiting, waited + [latest])
        and identical(@allowance, before.allowance)
    } else {
      // Otherwise the whole burst is taken in, in order.
      identical(@ledger.taken, before.ledger.taken + waited + [latest])
        and identical(@ledger.outliers, before.ledger.outliers)
        and @ledger.waiting.is_empty()
        and @allowance.left == if before.covers_one_more() { before.allowance.left } else { 0 }
    }
}

// One more wild value could wait.
pub spec fn Screen.has_room(self) -> Bool {
  @covers_one_more() and @rule is some(rule) and @ledger.waiting.size < rule.longest_burst
}

spec fn Screen.covers_one_more(self) -> Bool { 10 * (@ledger.waiting.size + 1) <= @allowance.left }
