// How much the values themselves favor each start over no change. Unlike a start's probability,
// this owes nothing to the expected gap.
//
// No change means that the regime that was last announced goes on, or else the first. It needs a
// summary of its own, since its hypothesis grows improbable with age alone, and may be pruned.
//
// A request to prune can lose a change's true start, so that an earlier one is announced. That
// regime mixes values from both sides of the change, and any later start would seem to beat it. So
// once a request has removed anything, a start also has to beat just the values since that change
// began to hold. A request can come at any time, so the evidence is always kept both ways.

import ./beliefs { Hypothesis }
import ./run { Run }
import ../models/model { Model }

// This is Jeffreys's mark for decisive evidence. At 20, steady rare events raise seven times as
// many false alarms, and a real change is only confirmed a value or two sooner.
const log_of_enough = (100.0).ln()

// These are the logs of how many times more likely a start has made its values than each kind of no
// change has. They only count the values since the last announcement.
pub data Tally { start_index: Size, against_known: F64 = 0.0, against_sure: F64 = 0.0 }

pub type Evidence<M: Model> {
  // The regime that would be going on, from its announced start.
  pub readonly known: Run<M>,

  // The same from the last start in its change's range, by when it had surely begun.
  pub readonly sure: Run<M>,

  // The latest value, and the last index whose value differed from the one before, or 0.
  pub readonly latest: M.Value? = none,
  pub readonly varied_index: Size = 0,

  // There's one for each hypothesis, in the same order.
  pub readonly tallies: List<Tally> = [],
}

pub fn Evidence.new() -> Evidence<M> { Evidence { known: Run.new(0, 0), sure: Run.new(0, 0) } }

// Starts afresh, against the regime that has just been announced.
pub fn Evidence.after_change(
  self,
  take known: Run<M>,
  take sure: Run<M>,
  hypotheses: [Hypothesis<M.Summary>],
) -> Evidence<M> {
  claim result.is_for(hypotheses)
  claim identical(result.known, old known) and identical(result.sure, old sure)
  claim identical(result.latest, @latest) and result.varied_index == @varied_index

  Evidence {
    ..self,
    known,
    sure,
    tallies: hypotheses.map(each => Tally { start_index: each.index }),
  }
}

// Returns the evidence after one more value. `log_likelihoods` has that value's under each start so
// far, and then under its own, which is `index`. `kept` is what pruning left of those starts.
pub fn Evidence.extended(
  take self,
  model: M,
  value: M.Value,
  index: Size,
  log_likelihoods: [F64],
  kept: [Hypothesis<M.Summary>],
) -> Evidence<M> {
  claim if (old self).lacks_one_at_most(index, kept) { result.is_for(kept) }
  claim result.known.follows((old self).known, value)
    and result.sure.follows((old self).sure, value)
  claim identical(result.latest, some(value))
  claim result.varied_index
    == if (old self).is_repeat(value) { (old self).varied_index } else { index }

  if_known = model.log_likelihood(@known.summary, value)
  if_sure = model.log_likelihood(@sure.summary, value)
  varied_index = if @is_repeat(value) { @varied_index } else { index }
  var tallies = take @tallies
  tallies.push(Tally { start_index: index })
  for at, edit tally in tallies {
    tally.against_known += log_likelihoods[at] - if_known
    tally.against_sure += log_likelihoods[at] - if_sure
  }

  if tallies.size > kept.size {
    var pruned = 0
    while pruned < kept.size and tallies[pruned].start_index == kept[pruned].index { pruned += 1 }
    _ = tallies.remove(pruned)
  }

  Evidence {
    known: @known.extended(value),
    sure: @sure.extended(value),
    latest: value,
    varied_index,
    tallies,
  }
}

// Drops the tallies of the starts that were pruned on request. `kept` is what that left.
pub fn Evidence.keep_only(edit self, kept: [Hypothesis<M.Summary>]) {
  proved require every i in 0..@tallies.size, j in 0..i {
    @tallies[j].start_index < @tallies[i].start_index
  }

  proved require every each in kept {
    any tally in @tallies { tally.start_index == each.index }
  }

  claim @is_for(kept) and @is_part_of(old self)

  @tallies =
    kept.map(each => @tallies[@tallies.partition_point(tally => tally.start_index < each.index)])
}

// Nothing has changed since `before`, except that some tallies may be gone.
pub spec fn Evidence.is_part_of(self, before: Evidence<M>) -> Bool {
  identical(self, Evidence { ..before, tallies: @tallies }) and every tally in @tallies {
    any earlier in before.tallies { identical(tally, earlier) }
  }
}

fn Evidence.is_repeat(self, value: M.Value) -> Bool {
  @latest is some(latest) and M.are_surely_equal(latest, value)
}

pub spec fn Evidence.is_for(self, hypotheses: [Hypothesis<M.Summary>]) -> Bool {
  @tallies.size == hypotheses.size
    and every at, each in hypotheses { @tallies[at].start_index == each.index }
}

// `kept` has the tallies' starts and then `index`, apart from one that may have been pruned.
spec fn Evidence.lacks_one_at_most(self, index: Int, kept: [Hypothesis<M.Summary>]) -> Bool {
  any gone in 0..=@tallies.size + 1 {
    kept.size == @tallies.size + Int(gone > @tallies.size) and every at, each in kept {
      source = if at < gone { at } else { at + 1 }
      each.index == if source < @tallies.size { @tallies[source].start_index } else { index }
    }
  }
}

// Says whether the values clearly favor the start of the hypothesis at this place. Values that
// are all the same can't, but rounding in huge log likelihoods can make a ratio say that they do.
pub fn Evidence.favors(self, at: Size, was_cut: Bool) -> Bool {
  beats_known = @varied_index > @known.start_index and @tallies[at].against_known >= log_of_enough
  beats_sure = @varied_index > @sure.start_index and @tallies[at].against_sure >= log_of_enough
  beats_known and (beats_sure or not was_cut)
}
