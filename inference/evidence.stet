// How much the values themselves favor each start over no change. Unlike a start's probability,
// this owes nothing to the expected gap.
//
// No change means that the regime that was last announced goes on, or else the first. It needs a
// summary of its own, since its hypothesis grows improbable with age alone, and may be pruned.
//
// Starts and positions here count only the values that were taken in, as a hypothesis's index does.

import ./beliefs { Beliefs, Hypothesis }
import ./run { Run }
import ../models/model { Model }

// This is Jeffreys's mark for decisive evidence. At 20, steady rare events raise seven times as
// many false alarms, and a real change is only confirmed a value or two sooner.
const log_of_enough = (100.0).ln()

// The ratio is how many times more likely a start has made its values than no change has. It only
// counts those since the last announcement.
pub data Tally { start: Size, log_ratio: F64 }

pub type Evidence<M: Model> {
  // The regime that would be going on.
  pub readonly known: Run<M>,

  // The latest value, and the last position whose value differed from the one before, or 0.
  pub readonly latest: M.Value? = none,
  pub readonly varied_at: Size = 0,

  // There's one for each hypothesis, in the same order.
  pub readonly tallies: List<Tally> = [],
}

pub fn Evidence.new() -> Evidence<M> { Evidence { known: Run.new(0) } }

// Starts afresh, against the regime that has just been announced.
pub fn Evidence.after_change(self, start: Size, beliefs: Beliefs<M>) -> Evidence<M> {
  claim result.is_for(beliefs.hypotheses)
  claim result.known.start == start and result.known.is_end_of(beliefs.history)
  claim identical(result.latest, @latest) and result.varied_at == @varied_at

  Evidence {
    ..self,
    known: Run.announced(start, beliefs),
    tallies: beliefs.hypotheses.map(each => Tally { start: each.index, log_ratio: 0.0 }),
  }
}

// Returns the evidence after one more value. `log_likelihoods` has that value's under each start so
// far, and then under its own, which is `position`. `kept` is what pruning left of those starts.
pub fn Evidence.extended(
  take self,
  model: M,
  value: M.Value,
  position: Size,
  log_likelihoods: [F64],
  kept: [Hypothesis<M.Summary>],
) -> Evidence<M> {
  claim if (old self).lacks_one_at_most(position, kept) { result.is_for(kept) }
  claim identical(result.known.values, (old self).known.values + [value])
  claim result.known.start == (old self).known.start and identical(result.latest, some(value))
  claim result.varied_at
    == if (old self).is_repeat(value) { (old self).varied_at } else { position }

  if_unchanged = model.log_likelihood(@known.summary, value)
  varied_at = if @is_repeat(value) { @varied_at } else { position }
  var tallies = take @tallies
  tallies.push(Tally { start: position, log_ratio: 0.0 })
  for at, edit tally in tallies { tally.log_ratio += log_likelihoods[at] - if_unchanged }

  if tallies.size > kept.size {
    var pruned = 0
    while pruned < kept.size and tallies[pruned].start == kept[pruned].index { pruned += 1 }
    _ = tallies.remove(pruned)
  }

  Evidence { known: @known.extended(value), latest: value, varied_at, tallies }
}

// Drops the tallies of the starts that were pruned on request. `kept` is what that left.
pub fn Evidence.keep_only(edit self, kept: [Hypothesis<M.Summary>]) {
  proved require every i in 0..@tallies.size, j in 0..i { @tallies[j].start < @tallies[i].start }
  proved require every each in kept {
    any tally in @tallies { tally.start == each.index }
  }

  claim @is_for(kept) and @is_part_of(old self)

  @tallies = kept.map(each => @tallies[@tallies.partition_point(tally => tally.start < each.index)])
}

// Nothing has changed since `before`, except that some tallies may be gone.
pub spec fn Evidence.is_part_of(self, before: Evidence<M>) -> Bool {
  identical(self, Evidence { ..before, tallies: @tallies }) and every tally in @tallies {
    any earlier in before.tallies { identical(tally, earlier) }
  }
}

fn Evidence.is_repeat(self, value: M.Value) -> Bool {
  @latest is some(latest) and M.are_surely_equal(latest, value)
}

pub spec fn Evidence.is_for(self, hypotheses: [Hypothesis<M.Summary>]) -> Bool {
  @tallies.size == hypotheses.size
    and every at, each in hypotheses { @tallies[at].start == each.index }
}

// `kept` has the tallies' starts and then `position`, apart from one that may have been pruned.
spec fn Evidence.lacks_one_at_most(self, position: Int, kept: [Hypothesis<M.Summary>]) -> Bool {
  any gone in 0..=@tallies.size + 1 {
    kept.size == @tallies.size + Int(gone > @tallies.size) and every at, each in kept {
      source = if at < gone { at } else { at + 1 }
      each.index == if source < @tallies.size { @tallies[source].start } else { position }
    }
  }
}

// Says whether the values clearly favor the start of the hypothesis at this position. Values that
// are all the same can't, but rounding in huge log likelihoods can make a ratio say that they do.
pub fn Evidence.favors(self, at: Size) -> Bool {
  @varied_at > @known.start and @tallies[at].log_ratio >= log_of_enough
}
