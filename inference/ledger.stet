// Keeps track of what became of each accepted value: it was taken in, it's an outlier, or it waits.

import ./update { Observation }

pub type Ledger<Value: Plain> {
  // The number of values so far, which is also the position of the next one.
  pub readonly observed: Size = 0,
  pub readonly outlier_count: Size = 0,

  // These are always the latest values, in order.
  pub readonly waiting: List<Observation<Value>> = [],

  // The values that were taken in, and the outliers. Only proofs see these.
  pub readonly taken: ProofOnly<List<Observation<Value>>> = proof_only([]),
  pub readonly outliers: ProofOnly<List<Observation<Value>>> = proof_only([]),
}
  claim @observed == @taken.size + @outliers.size + @waiting.size
  claim @outlier_count == @outliers.size
  claim every at, each in @waiting { each.position == @observed - @waiting.size + at }

  // Each position before those is in just one of the other two lists, once, and no later one is.
  claim every position: Int {
    times_listed(@taken, position) + times_listed(@outliers, position)
      == Int(0 <= position < @observed - @waiting.size)
  }

  // Values are taken in in order, and only outliers put a position ahead of its index.
  claim every i in 0..@taken.size, j in 0..i { @taken[j].position < @taken[i].position }
  claim every index, each in @taken { index <= each.position <= index + @outlier_count }

  // The first value is always taken in.
  claim @observed == 0 or (@taken.size > 0 and @taken[0].position == 0)

spec fn times_listed<Value: Plain>(list: [Observation<Value>], position: Int) -> Int {
  list.count(each => each.position == position)
}

pub fn Ledger.new() -> Ledger<Value> { Ledger {} }

// Records that the next value is taken in, and returns it with its position.
pub fn Ledger.admit(edit self, value: Value) -> Observation<Value> {
  proved require @waiting.is_empty()

  latest = Observation { position: @observed, value }
  @observed += 1
  @taken = proof_only(@taken + [latest])
  latest
}

// Records that the next value waits.
pub fn Ledger.add_waiting(edit self, value: Value) {
  proved require @observed > 0

  @waiting.push(Observation { position: @observed, value })
  @observed += 1
}

// Makes outliers of the waiting values, and returns them.
pub fn Ledger.reject_waiting(edit self) -> List<Observation<Value>> {
  proof each_is_listed_once(@waiting, @observed - @waiting.size)
  @outlier_count += @waiting.size
  @outliers = proof_only(@outliers + @waiting)
  replace(edit @waiting, [])
}

// Records that the waiting values are taken in, and returns them.
pub fn Ledger.admit_waiting(edit self) -> List<Observation<Value>> {
  proof each_is_listed_once(@waiting, @observed - @waiting.size)
  @taken = proof_only(@taken + @waiting)
  replace(edit @waiting, [])
}

// Consecutive values bring each of their positions once to the list that they join.
proof fn each_is_listed_once<Value: Plain>(list: [Observation<Value>], first: Int) {
  require every at, each in list { each.position == first + at }

  claim every position: Int {
    times_listed(list, position) == Int(first <= position < first + list.size)
  }

  if list.size > 0 { each_is_listed_once(list[..list.size - 1], first) }
}
