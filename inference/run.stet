// The values from some start up to the latest, as one regime. Unlike a hypothesis, a run has no
// probability, and is never pruned.

import ./beliefs { Beliefs }
import ../models/model { Model }

pub type Run<M: Model> {
  pub readonly start_index: Size,
  pub readonly summary: M.Summary,

  // Only proofs see these.
  pub readonly values: ProofOnly<List<M.Value>> = proof_only([]),
}
  // A user's model needn't say what summarizes no values.
  claim if @values.is_empty() {
    identical(@summary, M.empty_summary())
  } else {
    M.summarizes(@summary, @values)
  }

// Returns a run whose first value is yet to come.
pub fn Run.new(start_index: Size) -> Run<M> { Run { start_index, summary: M.empty_summary() } }

// Returns the run of the hypothesis whose start was announced.
pub fn Run.announced(start_index: Size, beliefs: Beliefs<M>) -> Run<M> {
  claim result.start_index == start_index and result.is_end_of(beliefs.history)

  Run {
    start_index,
    summary: beliefs.announced(start_index).summary,
    values: proof_only(beliefs.history[start_index..]),
  }
}

pub fn Run.extended(self, value: M.Value) -> Run<M> {
  claim result.start_index == @start_index and identical(result.values, @values + [value])

  Run {
    start_index: @start_index,
    summary: M.extended(@summary, value),
    values: proof_only(@values + [value]),
  }
}

pub spec fn Run.is_end_of(self, history: [M.Value]) -> Bool {
  @start_index <= history.size and identical(@values, history[@start_index..])
}
