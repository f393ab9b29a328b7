// Blends the hypotheses' predictions of the next value, along with that of a new regime.

import ./beliefs { Beliefs }
import ../models/model { Model, Prediction }

type Part { weight: F64, prediction: Prediction }

// `hazard` is the chance that the next value begins a regime.
pub fn predict<M: Model>(beliefs: Beliefs<M>, hazard: F64) -> Prediction {
  var parts = beliefs.hypotheses.map(each => Part {
    weight: (1.0 - hazard) * each.probability(),
    prediction: beliefs.model.predict(each.summary),
  })

  parts.push(Part { weight: hazard, prediction: beliefs.model.predict(M.empty_summary()) })

  // The weights add up to 1 only within rounding, which could take a chance of a yes past 1.
  total = parts.sum(part => part.weight)
  mean = parts.sum(part => part.weight * part.prediction.mean) / total

  // The blend is uncertain both within each part and about which part is right.
  squares = parts.sum(part => {
    part.weight * (part.prediction.variance + (part.prediction.mean - mean).powi(2))
  })

  Prediction { mean, variance: squares / total }
}

pub fn log_likelihood<M: Model>(beliefs: Beliefs<M>, value: M.Value) -> F64 {
  hazard = beliefs.hazard()
  log_survival = (-hazard).log1p()
  var terms = beliefs.hypotheses.map(each => {
    each.log_probability + log_survival + beliefs.model.log_likelihood(each.summary, value)
  })

  terms.push(hazard.ln() + beliefs.model.log_likelihood(M.empty_summary(), value))
  peak = terms.max() else panic("a term was just added")
  peak + terms.sum(term => (term - peak).exp()).ln()
}
