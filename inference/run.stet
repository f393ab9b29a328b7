// The values from some start up to the latest, as one regime. Unlike a hypothesis, a run has no
// probability, and is never pruned.

import ./beliefs { Beliefs }
import ../models/model { Model }

pub type Run<M: Model> {
  pub readonly start_position: Size,
  pub readonly start_index: Size,
  pub readonly summary: M.Summary,

  // Only proofs see these.
  pub readonly values: ProofOnly<List<M.Value>> = proof_only([]),
}
  // A user's model needn't say what summarizes no values.
  claim if @values.is_empty() {
    identical(@summary, M.empty_summary())
  } else {
    M.summarizes(@summary, @values)
  }

// Returns a run whose first value is yet to come.
pub fn Run.new(start_position: Size, start_index: Size) -> Run<M> {
  Run { start_position, start_index, summary: M.empty_summary() }
}

// Returns the run of the hypothesis whose start was announced.
pub fn Run.announced(start_index: Size, beliefs: Beliefs<M>) -> Run<M> {
  claim result.start_index == start_index and result.is_end_of(beliefs.history)
  claim any each in beliefs.hypotheses {
    each.index == start_index and each.start == result.start_position
  }

  hypothesis = beliefs.hypotheses.first_where(each => each.index == start_index)
    else panic("an announced start has a hypothesis")

  Run {
    start_position: hypothesis.start,
    start_index,
    summary: hypothesis.summary,
    values: proof_only(beliefs.history[start_index..]),
  }
}

pub fn Run.extended(self, value: M.Value) -> Run<M> {
  claim result.follows(self, value)

  Run {
    start_position: @start_position,
    start_index: @start_index,
    summary: M.extended(@summary, value),
    values: proof_only(@values + [value]),
  }
}

// It's the same run as `before`, with one more value.
pub spec fn Run.follows(self, before: Run<M>, value: M.Value) -> Bool {
  @start_position == before.start_position
    and @start_index == before.start_index
    and identical(@values, before.values + [value])
}

pub spec fn Run.is_end_of(self, history: [M.Value]) -> Bool {
  @start_index <= history.size and identical(@values, history[@start_index..])
}
