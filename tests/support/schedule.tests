// Says when a test asks its detector to prune, and before which position.

// After every `interval` values, all but the latest `kept` are archived.
pub data Requests { interval: Int where 1 <= it <= 20, kept: Int where 1 <= it <= 20 }

// Returns the position to prune before, if a request is due after this many values.
pub fn due(requests: Requests?, observed: Size) -> Size? {
  plan = try requests
  if observed % plan.interval == 0 { Size.of(observed - plan.kept) } else { none }
}
