// Measurements: each regime is normal, with a mean and a variance of its own. The prior is
// normal-inverse-gamma, so the next value follows Student's t.

import math { pi }
import ./model { InvalidSetting, Model, Prediction, Scale, checked_scale, max_scale }
import ./stirling { stirling_error }

// The shape of the prior on a regime's variance. It makes the guess at the noise worth four
// observations, which data soon outweighs. At 1 or less, a prediction would have no finite
// variance.
const prior_shape = 2.0

type Level = F64 where -max_scale <= it <= max_scale

pub type Measurements { typical: Level, spread: Scale, noise: Scale }

// `squared_deviations` is the sum of each value's squared distance from the mean.
pub data MeasurementSummary { size: Size, mean: F64, squared_deviations: F64 }

// A new regime's mean is expected to be about `typical`, give or take `spread`, and its values to
// be that mean, give or take `noise`. Both are standard deviations, and rough guesses will do.
pub fn Measurements.new(typical: F64, spread: F64, noise: F64) -> Measurements
    fails InvalidSetting {
  claim succeeds
    == (-1e50 <= typical <= 1e50 and 1e-50 <= spread <= 1e50 and 1e-50 <= noise <= 1e50)
  claim if succeeds {
    result.typical == typical and result.spread == spread and result.noise == noise
  }

  level = Level.of(typical)
    else fail InvalidSetting { name: "typical", allowed: "from -1e50 to 1e50" }

  Measurements {
    typical: level,
    spread: checked_scale("spread", spread),
    noise: checked_scale("noise", noise),
  }
}

// With v degrees of freedom and scale s, `shape` is v / 2 and `width` is v * s^2.
type StudentT { center: F64, width: F64, shape: F64 }

fn Measurements.next_value(self, summary: MeasurementSummary) -> StudentT {
  size = F64(summary.size)
  prior_weight = (@noise / @spread) * (@noise / @spread)
  weight = prior_weight + size
  prior_share = prior_weight / weight
  offset = @typical - summary.mean
  prior_squares = 2.0 * (prior_shape - 1.0) * @noise * @noise
  squares = prior_squares + summary.squared_deviations + prior_share * size * offset * offset

  StudentT {
    center: summary.mean + prior_share * offset,
    width: squares * (1.0 + 1.0 / weight),
    shape: prior_shape + size / 2.0,
  }
}

fn StudentT.log_density(self, value: F64) -> F64 {
  // This is ln(Γ(shape + 1/2) / Γ(shape) / √shape).
  correction = stirling_error(@shape + 0.5) - stirling_error(@shape)
  log_gamma_ratio = @shape * (0.5 / @shape).log1p() - 0.5 + correction

  distance = value - @center
  log_peak = log_gamma_ratio + 0.5 * (@shape / (pi * @width)).ln()
  log_peak - (@shape + 0.5) * (distance * distance / @width).log1p()
}

// The mean and the squared deviations, rounded as they are when the values are taken in order.
// A proof's list can be longer than any real stream, and then they're NaN.
spec fn welford(values: [F64]) -> (F64, F64) {
  last = values.last() else return (0.0, 0.0)
  earlier = if values.size <= Int.max_value() { F64(values.size - 1) } else { F64.nan() }
  (mean, squares) = welford(values[..values.size - 1])
  step = (last - mean) / (earlier + 1.0)
  (mean + step, squares + (last - mean) * step * earlier)
}

pub Measurements is Model {
  Value = F64
  Summary = MeasurementSummary

  fn accepts(value: F64) -> Bool { -max_scale <= value <= max_scale }

  fn are_surely_equal(a: F64, b: F64) -> Bool { a == b }

  fn is_wild(self, value: F64, expected: Prediction, limit: F64) -> Bool {
    (value - expected.mean).abs() > limit * expected.standard_deviation()
  }

  spec fn summarizes(summary: MeasurementSummary, values: [F64]) -> Bool {
    summary.size == values.size
      and identical((summary.mean, summary.squared_deviations), welford(values))
  }

  fn empty_summary() -> MeasurementSummary {
    MeasurementSummary { size: 0, mean: 0.0, squared_deviations: 0.0 }
  }

  // This is Welford's method. A sum of squares would lose the noise on a large mean.
  fn extended(summary: MeasurementSummary, value: F64) -> MeasurementSummary {
    distance = value - summary.mean
    step = distance / (F64(summary.size) + 1.0)
    MeasurementSummary {
      size: summary.size + 1,
      mean: summary.mean + step,
      squared_deviations: summary.squared_deviations + distance * step * F64(summary.size),
    }
  }

  fn log_likelihood(self, summary: MeasurementSummary, value: F64) -> F64 {
    @next_value(summary).log_density(value)
  }

  fn predict(self, summary: MeasurementSummary) -> Prediction {
    next = @next_value(summary)
    Prediction { mean: next.center, variance: next.width / (2.0 * next.shape - 2.0) }
  }
}
