// How much the values themselves favor each start over no change. Unlike a start's probability,
// this owes nothing to the expected gap.
//
// No change means that the regime that was last announced goes on, or else the first. It needs a
// summary of its own, since its hypothesis grows improbable with age alone, and may be pruned.

import ./beliefs { Beliefs, Hypothesis }
import ../models/model { Model }

// This is Jeffreys's mark for decisive evidence. At 20, steady rare events raise seven times as
// many false alarms, and a real change is only confirmed a value or two sooner.
const log_of_enough = (100.0).ln()

// The ratio is how many times more likely a start has made its values than no change has. It only
// counts those since the last announcement.
pub data Tally { start: Size, log_ratio: F64 }

pub type Evidence<M: Model> {
  pub readonly unchanged: M.Summary,

  // There's one for each hypothesis, in the same order.
  pub readonly tallies: List<Tally> = [],

  // The values of the regime that would be going on. Only proofs see these.
  pub readonly values: ProofOnly<List<M.Value>> = proof_only([]),
}
  // A user's model needn't say what summarizes no values.
  claim if @values.is_empty() {
    identical(@unchanged, M.empty_summary())
  } else {
    M.summarizes(@unchanged, @values)
  }

pub fn Evidence.new() -> Evidence<M> { Evidence { unchanged: M.empty_summary() } }

// Starts afresh, against the regime that has just been announced.
pub fn Evidence.after_change(start: Size, beliefs: Beliefs<M>) -> Evidence<M> {
  claim result.is_for(beliefs.hypotheses) and identical(result.values, beliefs.history[start..])

  announced = beliefs.hypotheses.first_where(each => each.start == start)
    else panic("an announced start has a hypothesis")

  Evidence {
    unchanged: announced.summary,
    tallies: beliefs.hypotheses.map(each => Tally { start: each.start, log_ratio: 0.0 }),
    values: proof_only(beliefs.history[start..]),
  }
}

// Returns the evidence after one more value. `log_likelihoods` has that value's under each start so
// far, and then under its own, which is `position`. `kept` is what pruning left of those starts.
pub fn Evidence.extended(
  take self,
  model: M,
  value: M.Value,
  position: Size,
  log_likelihoods: [F64],
  kept: [Hypothesis<M.Summary>],
) -> Evidence<M> {
  claim if (old self).lacks_one_at_most(position, kept) { result.is_for(kept) }
  claim identical(result.values, (old self).values + [value])

  if_unchanged = model.log_likelihood(@unchanged, value)
  var tallies = take @tallies
  tallies.push(Tally { start: position, log_ratio: 0.0 })
  for at, edit tally in tallies { tally.log_ratio += log_likelihoods[at] - if_unchanged }

  if tallies.size > kept.size {
    var pruned = 0
    while pruned < kept.size and tallies[pruned].start == kept[pruned].start { pruned += 1 }
    _ = tallies.remove(pruned)
  }

  Evidence {
    unchanged: M.extended(@unchanged, value),
    tallies,
    values: proof_only((old self).values + [value]),
  }
}

pub spec fn Evidence.is_for(self, hypotheses: [Hypothesis<M.Summary>]) -> Bool {
  @tallies.size == hypotheses.size
    and every at, each in hypotheses { @tallies[at].start == each.start }
}

// `kept` has the tallies' starts and then `position`, apart from one that may have been pruned.
spec fn Evidence.lacks_one_at_most(self, position: Int, kept: [Hypothesis<M.Summary>]) -> Bool {
  any gone in 0..=@tallies.size + 1 {
    kept.size == @tallies.size + Int(gone > @tallies.size) and every at, each in kept {
      source = if at < gone { at } else { at + 1 }
      each.start == if source < @tallies.size { @tallies[source].start } else { position }
    }
  }
}

// Says whether the values clearly favor the start of the hypothesis at this position.
pub fn Evidence.favors(self, at: Size) -> Bool { @tallies[at].log_ratio >= log_of_enough }
