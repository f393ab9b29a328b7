// A likelihood is a ratio of gamma functions. In a long regime their logarithms are huge and nearly
// equal, so subtracting them leaves mostly rounding error. The models cancel Stirling's
// approximations by algebra instead, and add back the small errors.

import math { tau }

// Returns ln Γ(x) minus its approximation, (x - 1/2) ln x - x + ln(2π) / 2, for a positive x.
pub fn stirling_error(x: F64) -> F64 {
  if x < 15.0 {
    return x.ln_gamma() - (x - 0.5) * x.ln() + x - 0.5 * tau.ln()
  }

  // From 15 on, the rest of the series is under 3e-16.
  y = 1.0 / (x * x)
  (1.0 / 12.0 - y * (1.0 / 360.0 - y * (1.0 / 1260.0 - y * (1.0 / 1680.0 - y / 1188.0)))) / x
}

test "the series takes over smoothly" {
  x = each(15.0, 15.5, 40.0)
  expect stirling_error(x).is_near(x.ln_gamma() - (x - 0.5) * x.ln() + x - 0.5 * tau.ln(), 1e-13)
}
