// Blends the hypotheses' predictions of the next value, along with that of a new regime.

import ./beliefs { Beliefs }
import ../models/model { Model, Prediction }

type Part { weight: F64, prediction: Prediction }

pub fn predict<M: Model>(beliefs: Beliefs<M>) -> Prediction {
  hazard = beliefs.hazard()
  var parts = ongoing(beliefs, 1.0 - hazard)
  parts.push(Part { weight: hazard, prediction: beliefs.model.predict(M.empty_summary()) })
  blended(parts)
}

pub fn predict_if_unchanged<M: Model>(beliefs: Beliefs<M>) -> Prediction {
  blended(ongoing(beliefs, 1.0))
}

// Returns a part for each hypothesis. `survival` is the chance that the regime goes on.
fn ongoing<M: Model>(beliefs: Beliefs<M>, survival: F64) -> List<Part> {
  beliefs.hypotheses.map(each => Part {
    weight: survival * each.probability(),
    prediction: beliefs.model.predict(each.summary),
  })
}

fn blended(take parts: List<Part>) -> Prediction {
  // A weight can round to 0, and a user's model can predict infinity. Their product would be NaN.
  parts.retain(part => part.weight > 0.0)

  // The weights add up to 1 only within rounding, which could take a chance of a yes past 1.
  total = parts.sum(part => part.weight)
  mean = parts.sum(part => part.weight * part.prediction.mean) / total
  if mean.abs() == F64.infinity() { return Prediction { mean, variance: F64.infinity() } }

  // The blend is uncertain both within each part and about which part is right.
  squares = parts.sum(part => {
    part.weight * (part.prediction.variance + (part.prediction.mean - mean).powi(2))
  })

  Prediction { mean, variance: squares / total }
}

pub fn log_likelihood<M: Model>(beliefs: Beliefs<M>, value: M.Value) -> F64 {
  hazard = beliefs.hazard()
  log_survival = (-hazard).log1p()
  var terms = beliefs.hypotheses.map(each => {
    each.log_probability + log_survival + beliefs.model.log_likelihood(each.summary, value)
  })

  terms.push(hazard.ln() + beliefs.model.log_likelihood(M.empty_summary(), value))
  peak = terms.max() else panic("a term was just added")
  peak + terms.sum(term => (term - peak).exp()).ln()
}
