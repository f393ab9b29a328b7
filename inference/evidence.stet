// How much the values themselves favor each start over no change. Unlike a start's probability,
// this owes nothing to the expected gap.
//
// No change means that the regime that was last announced goes on, or else the first. It needs a
// summary of its own, since its hypothesis grows improbable with age alone, and may be pruned. A
// start's *ratio* is how many times more likely it has made its values than that regime has.
//
// A request to prune can lose a change's true start, so that an earlier one is announced. That
// regime mixes values from both sides of the change, and any later start would seem to beat it. So
// a start has a *second ratio*, against just the values since that change began to hold. It's only
// needed once a request has removed a start. That can be at any time, so both are always kept.

import ./beliefs { Hypothesis }
import ./run { Run }
import ../models/model { Model }

// This is Jeffreys's mark for decisive evidence. At 20, steady rare events raise seven times as
// many false alarms, and a real change is only confirmed a value or two sooner.
const log_of_enough = (100.0).ln()

// One start's two ratios, as logs. They only count the values since the last announcement.
pub data Tally { start_index: Size, log_ratio: F64 = 0.0, log_second_ratio: F64 = 0.0 }

pub type Evidence<M: Model> {
  // What the two ratios are against: the values since the last change's announced start, and those
  // since it had support, by when it had surely begun. Before any change, each has all the values.
  pub readonly since_start: Run<M>,
  pub readonly since_support: Run<M>,

  // Whether a request to prune has ever removed a start.
  pub readonly needs_second_ratio: Bool = false,

  // The latest value, and the last index whose value differed from the one before, or 0.
  pub readonly latest: M.Value? = none,
  pub readonly varied_index: Size = 0,

  // There's one for each hypothesis, in the same order.
  pub readonly tallies: List<Tally> = [],
}

pub fn Evidence.new() -> Evidence<M> {
  Evidence { since_start: Run.new(0, 0), since_support: Run.new(0, 0) }
}

// Starts afresh, against the regime that has just been announced.
pub fn Evidence.after_change(
  self,
  take since_start: Run<M>,
  take since_support: Run<M>,
  hypotheses: [Hypothesis<M.Summary>],
) -> Evidence<M> {
  claim result.is_for(hypotheses)
  claim identical(result.since_start, old since_start)
    and identical(result.since_support, old since_support)
  claim identical(result.latest, @latest) and result.varied_index == @varied_index
  claim result.needs_second_ratio == @needs_second_ratio

  Evidence {
    ..self,
    since_start,
    since_support,
    tallies: hypotheses.map(each => Tally { start_index: each.index }),
  }
}

// Returns the evidence after one more value. `log_likelihoods` has that value's under each start so
// far, and then under its own, which is `index`. `kept` is what pruning left of those starts.
pub fn Evidence.extended(
  take self,
  model: M,
  value: M.Value,
  index: Size,
  log_likelihoods: [F64],
  kept: [Hypothesis<M.Summary>],
) -> Evidence<M> {
  claim if (old self).lacks_one_at_most(index, kept) { result.is_for(kept) }
  claim result.since_start.follows((old self).since_start, value)
    and result.since_support.follows((old self).since_support, value)
  claim result.needs_second_ratio == (old self).needs_second_ratio
  claim identical(result.latest, some(value))
  claim result.varied_index
    == if (old self).is_repeat(value) { (old self).varied_index } else { index }

  given_start = model.log_likelihood(@since_start.summary, value)
  given_support = model.log_likelihood(@since_support.summary, value)
  varied_index = if @is_repeat(value) { @varied_index } else { index }
  var tallies = take @tallies
  tallies.push(Tally { start_index: index })
  for at, edit tally in tallies {
    tally.log_ratio += log_likelihoods[at] - given_start
    tally.log_second_ratio += log_likelihoods[at] - given_support
  }

  if tallies.size > kept.size {
    var pruned = 0
    while pruned < kept.size and tallies[pruned].start_index == kept[pruned].index { pruned += 1 }
    _ = tallies.remove(pruned)
  }

  Evidence {
    since_start: @since_start.extended(value),
    since_support: @since_support.extended(value),
    needs_second_ratio: @needs_second_ratio,
    latest: value,
    varied_index,
    tallies,
  }
}

// Drops the tallies of the starts that a request pruned. `kept` is what it left.
pub fn Evidence.follow_request(edit self, kept: [Hypothesis<M.Summary>]) {
  proved require every i in 0..@tallies.size, j in 0..i {
    @tallies[j].start_index < @tallies[i].start_index
  }

  proved require every each in kept {
    any tally in @tallies { tally.start_index == each.index }
  }

  claim @is_for(kept) and @is_part_of(old self)

  if kept.size < @tallies.size { @needs_second_ratio = true }
  @tallies =
    kept.map(each => @tallies[@tallies.partition_point(tally => tally.start_index < each.index)])
}

// Nothing has changed since `before`, except that some tallies may be gone. If any is, the second
// ratio is now needed.
pub spec fn Evidence.is_part_of(self, before: Evidence<M>) -> Bool {
  needs_second_ratio = before.needs_second_ratio or @tallies.size < before.tallies.size
  identical(self, Evidence { ..before, tallies: @tallies, needs_second_ratio })
    and every tally in @tallies {
      any earlier in before.tallies { identical(tally, earlier) }
    }
}

fn Evidence.is_repeat(self, value: M.Value) -> Bool {
  @latest is some(latest) and M.are_surely_equal(latest, value)
}

pub spec fn Evidence.is_for(self, hypotheses: [Hypothesis<M.Summary>]) -> Bool {
  @tallies.size == hypotheses.size
    and every at, each in hypotheses { @tallies[at].start_index == each.index }
}

// `kept` has the tallies' starts and then `index`, apart from one that may have been pruned.
pub spec fn Evidence.lacks_one_at_most(self, index: Int, kept: [Hypothesis<M.Summary>]) -> Bool {
  any gone in 0..=@tallies.size + 1 {
    kept.size == @tallies.size + Int(gone > @tallies.size) and every at, each in kept {
      source = if at < gone { at } else { at + 1 }
      each.index == if source < @tallies.size { @tallies[source].start_index } else { index }
    }
  }
}

// Says whether the values clearly favor the start of the hypothesis at this place.
pub fn Evidence.favors(self, at: Size) -> Bool {
  tally = @tallies[at]
  @beats(@since_start, tally.log_ratio)
    and (not @needs_second_ratio or @beats(@since_support, tally.log_second_ratio))
}

// Says whether a ratio against this run is enough. Values that are all the same can't show a
// change, but rounding in huge log likelihoods can make a ratio say that they do.
fn Evidence.beats(self, run: Run<M>, log_ratio: F64) -> Bool {
  @varied_index > run.start_index and log_ratio >= log_of_enough
}
