// Bayesian online change-point detection: how long has the current regime lasted?

pub module

import ./models/model
import ./models/outcomes

pub type InvalidSetting = model.InvalidSetting
pub type Outcomes = outcomes.Outcomes
pub type OutcomeSummary = outcomes.OutcomeSummary
