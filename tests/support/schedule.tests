// Says when a test asks its detector to prune, and before which position.

// After every `interval` values, a request prunes the starts before the latest `kept`. The requests
// stop once there are more than `until` values.
pub data Requests { interval: Int where it >= 1 = 1, kept: Int where it >= 1, until: Size? = none }

// A generated `interval` or `kept` has to be small, or a short stream would get no requests.
pub type Few = Int where 1 <= it <= 20

// Returns the position to prune before, if a request is due after this many values.
pub fn due(requests: Requests?, observed: Size) -> Size? {
  plan = try requests
  if plan.until is some(last) and observed > last { return none }
  if observed % plan.interval == 0 { Size.of(observed - plan.kept) } else { none }
}
