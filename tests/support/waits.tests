// README.md's model of a user's own, with the optional `is_wild` too.

import regime { Model, Prediction }

// Exponential waiting times, with a gamma prior of this shape and a rate of 1. It can predict an
// infinite variance while a regime has few values.
pub data Waits { shape: F64 }
pub data WaitSummary { size: Size, total: F64 }

pub Waits is Model {
  Value = F64
  Summary = WaitSummary

  fn accepts(value: F64) -> Bool { 0.0 <= value <= 1e50 }

  fn is_wild(self, value: F64, expected: Prediction, limit: F64) -> Bool {
    (value - expected.mean).abs() > limit * expected.standard_deviation()
  }

  spec fn summarizes(summary: WaitSummary, values: [F64]) -> Bool { summary.size == values.size }

  fn empty_summary() -> WaitSummary { WaitSummary { size: 0, total: 0.0 } }

  fn extended(summary: WaitSummary, value: F64) -> WaitSummary {
    WaitSummary { size: summary.size + 1, total: summary.total + value }
  }

  fn log_likelihood(self, summary: WaitSummary, value: F64) -> F64 {
    a = @shape + F64(summary.size)
    b = 1.0 + summary.total
    (a / b).ln() - (a + 1.0) * (value / b).log1p()
  }

  fn predict(self, summary: WaitSummary) -> Prediction {
    a = @shape + F64(summary.size)
    mean = (1.0 + summary.total) / max(a - 1.0, 0.0)
    Prediction { mean, variance: mean * mean * a / max(a - 2.0, 0.0) }
  }
}
