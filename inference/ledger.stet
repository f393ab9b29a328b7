// Keeps track of what became of each accepted value: it was taken in, it's an outlier, or it waits.

pub data Observation<Value: Plain> { position: Size, value: Value }

pub type Ledger<Value: Plain> {
  pub readonly taken_count: Size = 0,
  pub readonly outlier_count: Size = 0,

  // These are always the latest values, in order.
  pub readonly waiting: List<Observation<Value>> = [],
}

pub fn Ledger.new() -> Ledger<Value> { Ledger {} }

// Returns the number of values so far, which is also the position of the next one.
pub fn Ledger.observed(self) -> Size { @taken_count + @outlier_count + @waiting.size }

// Records that the next value is taken in, and returns its position.
pub fn Ledger.admit(edit self, _value: Value) -> Size {
  proved require @waiting.is_empty()

  position = @observed()
  @taken_count += 1
  position
}

// Records that the next value waits.
pub fn Ledger.hold(edit self, value: Value) {
  @waiting.push(Observation { position: @observed(), value })
}

// Makes outliers of the waiting values, and returns them.
pub fn Ledger.reject_waiting(edit self) -> List<Observation<Value>> {
  @outlier_count += @waiting.size
  replace(edit @waiting, [])
}

// Returns the waiting values, and goes back to before they came. If they're then admitted in order,
// each gets the position that it had.
pub fn Ledger.release_waiting(edit self) -> List<Observation<Value>> { replace(edit @waiting, []) }
