// Counts: each regime is Poisson, with a rate of its own. The prior is gamma, so the next count is
// negative binomial.

import math { tau }
import ./model { InvalidSetting, Model, Prediction, Scale, checked_scale }
import ./stirling { stirling_error }

pub type Counts { typical: Scale, spread: Scale }

pub data CountSummary { size: Size, total: i128 } where total >= 0

// A new regime's mean count is expected to be about `typical`, give or take `spread`, which is a
// standard deviation. If that's left out it equals `typical`, which makes a loose guess.
pub fn Counts.new(typical: F64, spread: F64? = none) -> Counts fails InvalidSetting {
  claim succeeds == (1e-50 <= typical <= 1e50 and 1e-50 <= (spread else typical) <= 1e50)
  claim if succeeds {
    result.typical == typical and result.spread == (spread else typical)
  }

  Counts {
    typical: checked_scale("typical", typical),
    spread: checked_scale("spread", spread else typical),
  }
}

// What's known of a regime's rate, as if `events` had been counted over `periods` observations.
type Rate { events: F64, periods: F64 }

fn Counts.rate(self, summary: CountSummary) -> Rate {
  prior_periods = @typical / (@spread * @spread)
  Rate {
    events: @typical * prior_periods + F64(summary.total),
    periods: prior_periods + F64(summary.size),
  }
}

// This is the saddle-point form in Loader, "Fast and Accurate Computation of Binomial
// Probabilities" (2000). It asks how far the count is from its share of all the events.
fn Rate.log_probability(self, count: F64) -> F64 {
  if count == 0.0 { return -@events * (1.0 / @periods).log1p() }

  all = @events + count
  new_share = 1.0 / (@periods + 1.0)
  old_share = @periods / (@periods + 1.0)
  excess = count * old_share - @events * new_share
  misfit = deviance(count, all * new_share, excess) + deviance(@events, all * old_share, -excess)
  correction = stirling_error(all) - stirling_error(@events) - stirling_error(count)
  0.5 * (@events / all / (tau * count)).ln() + correction - misfit
}

// Returns actual * ln(actual / expected) - excess. The caller works out `excess`, which is
// actual - expected, since subtracting those would lose it when they're close.
fn deviance(actual: F64, expected: F64, excess: F64) -> F64 {
  is_close = excess.abs() < 0.5 * actual
  log_ratio = if is_close { -(-excess / actual).log1p() } else { (actual / expected).ln() }
  actual * log_ratio - excess
}

pub Counts is Model {
  Value = Int
  Summary = CountSummary

  fn accepts(value: Int) -> Bool { value >= 0 }

  fn are_surely_equal(a: Int, b: Int) -> Bool { a == b }

  // Where events are rare, a single one is many standard deviations from the mean. So a standard
  // deviation counts as at least 1.
  fn is_wild(self, value: Int, expected: Prediction, limit: F64) -> Bool {
    (F64(value) - expected.mean).abs() > limit * max(expected.standard_deviation(), 1.0)
  }

  spec fn summarizes(summary: CountSummary, values: [Int]) -> Bool {
    summary.size == values.size and summary.total == values.sum()
  }

  fn empty_summary() -> CountSummary { CountSummary { size: 0, total: 0 } }

  fn extended(summary: CountSummary, value: Int) -> CountSummary {
    CountSummary { size: summary.size + 1, total: summary.total + value }
  }

  fn log_likelihood(self, summary: CountSummary, value: Int) -> F64 {
    @rate(summary).log_probability(F64(value))
  }

  fn predict(self, summary: CountSummary) -> Prediction {
    rate = @rate(summary)
    mean = rate.events / rate.periods
    Prediction { mean, variance: mean + mean / rate.periods }
  }
}
