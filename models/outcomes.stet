// Yes-or-no outcomes: Bernoulli trials, with a beta prior on each regime's chance of a yes.

import ./model { InvalidSetting, Model, Prediction, Scale, checked_scale, min_scale }

type Chance = F64 where min_scale <= it < 1.0

pub type Outcomes { typical: Chance, weight: Scale }

pub data OutcomeSummary { size: Size, yes_count: Size } where yes_count <= size

// `typical` is the chance of a yes that you'd guess for a new regime, and `weight` is how many
// observations that guess is worth. With the defaults, every chance is equally likely.
pub fn Outcomes.new(typical: F64 = 0.5, weight: F64 = 2.0) -> Outcomes fails InvalidSetting {
  claim succeeds == (1e-50 <= typical < 1.0 and 1e-50 <= weight <= 1e50)
  claim if succeeds { result.typical == typical and result.weight == weight }

  chance = Chance.of(typical)
    else fail InvalidSetting { name: "typical", allowed: "at least 1e-50 and less than 1" }

  Outcomes { typical: chance, weight: checked_scale("weight", weight) }
}

// A no isn't worked out as 1 minus a yes, since that rounds to 0 when a yes is nearly certain.
fn Outcomes.chance_of(self, summary: OutcomeSummary, outcome: Bool) -> F64 {
  guess = if outcome { @typical } else { 1.0 - @typical }
  seen = if outcome { summary.yes_count } else { summary.size - summary.yes_count }
  (guess * @weight + F64(seen)) / (@weight + F64(summary.size))
}

pub Outcomes is Model {
  Value = Bool
  Summary = OutcomeSummary

  fn accepts(_value: Bool) -> Bool { true }

  fn are_surely_equal(a: Bool, b: Bool) -> Bool { a == b }

  spec fn summarizes(summary: OutcomeSummary, values: [Bool]) -> Bool {
    summary.size == values.size and summary.yes_count == values.count(is_yes => is_yes)
  }

  fn empty_summary() -> OutcomeSummary { OutcomeSummary { size: 0, yes_count: 0 } }

  fn extended(summary: OutcomeSummary, value: Bool) -> OutcomeSummary {
    OutcomeSummary { size: summary.size + 1, yes_count: summary.yes_count + Int(value) }
  }

  fn log_likelihood(self, summary: OutcomeSummary, value: Bool) -> F64 {
    @chance_of(summary, value).ln()
  }

  fn predict(self, summary: OutcomeSummary) -> Prediction {
    yes = @chance_of(summary, true)
    Prediction { mean: yes, variance: yes * @chance_of(summary, false) }
  }
}
