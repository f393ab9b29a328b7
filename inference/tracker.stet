// Follows the values that are taken in. Each one reweighs the beliefs, adds to the evidence, and
// may then confirm a change. A tracker never hears of an outlier or a waiting value.

import ./beliefs { Beliefs }
import ./confirmation { Confirmer, Guess }
import ./evidence { Evidence }
import ./run { Run }
import ./update { Change, Observation, Update }
import ../models/model { Model }

pub type Tracker<M: Model> {
  pub readonly beliefs: Beliefs<M>,
  pub readonly evidence: Evidence<M>,
  pub readonly confirmer: Confirmer<M>,

  // The value at each index, and its position. Only proofs see this.
  pub readonly taken: ProofOnly<List<Observation<M.Value>>> = proof_only([]),
}
  claim @confirmer.taken == @beliefs.taken

  // The beliefs are of just the values that were taken in, and a start is the position of one.
  claim @taken.size == @beliefs.taken
    and every index, each in @taken { identical(each.value, @beliefs.history[index]) }
  claim every each in @beliefs.hypotheses { each.start == @taken[each.index].position }

  // So is the start of each run that gives a change one of its positions.
  claim if @confirmer.pending is some(run) {
    is_at(@taken, run.start_index, run.start_position) and run.is_end_of(@beliefs.history)
  }
  claim if @taken.is_empty() {
    @evidence.since_support.start_position == 0
  } else {
    is_at(@taken, @evidence.since_support.start_index, @evidence.since_support.start_position)
  }

  // Evidence is credited to the right starts, and weighed against the regime that was last
  // announced.
  claim @evidence.is_for(@beliefs.hypotheses)
  claim @evidence.since_start.start_index == (@confirmer.announced.last()?.start_index else 0)
  claim @evidence.since_support.start_index == (@confirmer.announced.last()?.supported_index else 0)
  claim @evidence.since_start.is_end_of(@beliefs.history)
    and @evidence.since_support.is_end_of(@beliefs.history)
  claim identical(@evidence.latest, @beliefs.history.last())
  claim @evidence.varied_index == 0 or varies_at<M>(@beliefs.history, @evidence.varied_index)

  // A change needs the second ratio just when a request has removed something.
  claim @evidence.needs_second_ratio == @beliefs.was_pruned_on_request

  // The values had varied by the time that a change began to hold.
  claim if @confirmer.pending is some(run) { varies_by<M>(@beliefs.history, run.start_index) }
  claim @confirmer.announced.is_empty()
    or varies_by<M>(@beliefs.history, @evidence.since_support.start_index)

pub fn Tracker.new(take beliefs: Beliefs<M>, take confirmer: Confirmer<M>) -> Tracker<M> {
  proved require beliefs.taken == 0 and confirmer.taken == 0

  Tracker { beliefs, evidence: Evidence.new(), confirmer }
}

// Takes in a value, and adds the probability that pruning then discards to the caller's total.
pub fn Tracker.take_in(
  edit self,
  next: Observation<M.Value>,
  edit total_discarded: F64,
) -> Update<M.Value> {
  proved require @can_take(next.position)

  claim @has_settings_of(old self) and @announces(old self, result.change)
  claim @evidence.needs_second_ratio == old @evidence.needs_second_ratio
  claim result.outliers.is_empty()
  claim @is_one_step_from(old self, next, result.discarded)
  claim identical(total_discarded, old total_discarded + result.discarded)
  claim if result.change is not none { @varies_after((old self).unchanged_since()) }
  claim if result.change is not none and @confirmer.announced.last() is some(confirmed) {
    confirmed.confirmed_index == old @beliefs.taken
      and if (old @confirmer.announced).last() is some(last) {
        confirmed.confirmed_index - last.confirmed_index >= @confirmer.period
      }
  }

  index = @beliefs.taken
  @taken = proof_only(@taken + [next])

  // These are much of the work, so the probabilities and the evidence share them.
  log_likelihoods = @beliefs.log_likelihoods(next.value)
  discarded = @beliefs.observe(next.value, next.position, log_likelihoods)
  total_discarded += discarded

  // The tallies can follow the hypotheses, since pruning took one at most. This step and the next
  // save a long search, which a program that imports the package would have to make too.
  prove @evidence.lacks_one_at_most(index, @beliefs.hypotheses)
  @evidence =
    @evidence.extended(@beliefs.model, next.value, index, log_likelihoods, @beliefs.hypotheses)

  (confirmed, since_support) = @confirmer.observe(guesses(@beliefs, @evidence), next)
    else return Update { discarded }

  // The change had evidence, so the values last varied inside the run that it had to beat.
  prove @evidence.varied_index > (old self).unchanged_since()
    and varies_at<M>(@beliefs.history, @evidence.varied_index)

  since_start = Run.announced(confirmed.start_index, @beliefs)
  change = Change {
    start: since_start.start_position,
    support: confirmed.support,
    earliest_start: @evidence.since_support.start_position + 1,
    supported_since: since_support.start_position,
    confirmed_at: next.position,
  }

  @evidence = @evidence.after_change(since_start, since_support, @beliefs.hypotheses)
  Update { change, discarded }
}

// Takes in values that had been waiting, in order. They're too few to confirm two changes. Their
// losses are added to the total one at a time, so it's rounded as if none had waited.
pub fn Tracker.take_in_burst(
  edit self,
  burst: [Observation<M.Value>],
  edit total_discarded: F64,
) -> Update<M.Value> {
  proved require 1 <= burst.size <= @confirmer.period and @can_take(burst[0].position)
  proved require every at, each in burst { each.position == burst[0].position + at }

  claim @has_settings_of(old self) and @announces(old self, result.change)
  claim @evidence.needs_second_ratio == old @evidence.needs_second_ratio
  claim result.outliers.is_empty()
  claim identical(@taken, old @taken + burst)
  claim if result.change is not none { @varies_after((old self).unchanged_since()) }

  var update = Update<M.Value> {}
  for at, each in burst {
    // The claims hold of the values so far. A change among them is too recent for another to
    // follow.
    invariant @has_settings_of(old self) and @announces(old self, update.change)
    invariant identical(@taken, old @taken + burst[..at])
    invariant if update.change is not none {
      @varies_after((old self).unchanged_since())
        and (@confirmer.announced.last()?.confirmed_index else 0) >= old @beliefs.taken
    }

    step = @take_in(each, edit total_discarded)
    update.change = step.change else update.change
    update.discarded += step.discarded
  }

  update
}

// Carries out a request to prune, and returns the probability that it discards.
pub fn Tracker.prune_before(edit self, position: Size) -> F64 {
  proved require @beliefs.taken > 0

  claim beliefs.obeys_request(old @beliefs.hypotheses, @beliefs.hypotheses, position, result)
  claim if @beliefs.hypotheses.size == old @beliefs.hypotheses.size {
    result == 0.0 and identical(@beliefs, old @beliefs)
  }

  claim @has_only_lost_starts(old self)

  discarded = @beliefs.prune_before(position)
  @evidence.follow_request(@beliefs.hypotheses)
  discarded
}

fn guesses<M: Model>(beliefs: Beliefs<M>, evidence: Evidence<M>) -> List<Guess> {
  claim result.size == beliefs.hypotheses.size
  claim every at, each in beliefs.hypotheses {
    result[at].start_index == each.index
      and identical(result[at].probability, each.probability())
      and result[at].has_evidence == evidence.favors(at)
  }

  List.filled_by(beliefs.hypotheses.size, at => Guess {
    start_index: beliefs.hypotheses[at].index,
    probability: beliefs.hypotheses[at].probability(),
    has_evidence: evidence.favors(at),
  })
}

// The rest of this file defines the terms of the claims.

// The first value is at position 0, and each other comes after those that were taken in.
pub spec fn Tracker.can_take(self, position: Int) -> Bool {
  (position == 0 or not @taken.is_empty()) and every each in @taken { each.position < position }
}

pub spec fn Tracker.has_settings_of(self, before: Tracker<M>) -> Bool {
  identical(@beliefs.model, before.beliefs.model)
    and @beliefs.expected_gap == before.beliefs.expected_gap
    and @beliefs.capacity == before.beliefs.capacity
    and @confirmer.period == before.confirmer.period
    and @confirmer.min_support == before.confirmer.min_support
}

// Just this value has been taken in since `before`, and `discarded` is what pruning then lost. The
// confirmer has judged the real probabilities and evidence.
pub spec fn Tracker.is_one_step_from(
  self,
  before: Tracker<M>,
  next: Observation<M.Value>,
  discarded: F64,
) -> Bool {
  kept = @beliefs.hypotheses
  log_likelihoods = before.beliefs.log_likelihoods(next.value)
  unpruned = before.beliefs.reweighed(next.value, next.position, log_likelihoods)
  weighed = before.evidence.extended(
    @beliefs.model, next.value, before.beliefs.taken, log_likelihoods, kept,
  )

  identical(@taken, before.taken + [next])
    and identical(@beliefs.history, before.beliefs.history + [next.value])
    and kept.size == min(unpruned.size, @beliefs.capacity)
    and beliefs.keeps_the_best(unpruned, kept)
    and beliefs.drops_only_the_least_useful(unpruned, kept)
    and beliefs.reports_the_loss(unpruned, kept, discarded)
    and identical(@confirmer.history, before.confirmer.history + [guesses(@beliefs, weighed)])
}

// No value has been taken in since `before`, and each remaining start keeps both of its ratios.
pub spec fn Tracker.has_only_lost_starts(self, before: Tracker<M>) -> Bool {
  @has_settings_of(before)
    and identical(@taken, before.taken)
    and identical(@confirmer, before.confirmer)
    and @evidence.is_part_of(before.evidence)
}

// This is all that the confirmer has announced since `before`. Its range opens just after the last.
pub spec fn Tracker.announces(self, before: Tracker<M>, change: Change?) -> Bool {
  count = before.confirmer.announced.size
  @confirmer.announced.size == count + Int(change is not none)
    and identical(@confirmer.announced[..count], before.confirmer.announced)
    and if change is some(next) {
      @is_last_change(change)
        and next.earliest_start == before.evidence.since_support.start_position + 1
    }
}

// It's the confirmer's last announcement, or lack of one, with a position for each index.
pub spec fn Tracker.is_last_change(self, reported: Change?) -> Bool {
  confirmed = @confirmer.announced.last() else return reported is none
  change = reported else return false
  is_at(@taken, confirmed.start_index, change.start)
    and identical(change.support, confirmed.support)
    and is_at(@taken, confirmed.earliest_index - 1, change.earliest_start - 1)
    and is_at(@taken, confirmed.supported_index, change.supported_since)
    and is_at(@taken, confirmed.confirmed_index, change.confirmed_at)
}

// In the hypotheses and the last change, each position is the same number as its index.
pub spec fn Tracker.has_positions_equal_to_indexes(self, last_change: Change?) -> Bool {
  if any each in @beliefs.hypotheses { each.start != each.index } { return false }
  confirmed = @confirmer.announced.last() else return last_change is none
  change = last_change else return false
  change.start == confirmed.start_index
    and identical(change.support, confirmed.support)
    and change.earliest_start == confirmed.earliest_index
    and change.supported_since == confirmed.supported_index
    and change.confirmed_at == confirmed.confirmed_index
}

spec fn is_at<Value: Plain>(taken: [Observation<Value>], index: Int, position: Int) -> Bool {
  0 <= index < taken.size and taken[index].position == position
}

// Returns the index where the shortest run that a change has to beat begins.
pub spec fn Tracker.unchanged_since(self) -> Int {
  // Values that vary within that run also vary since the last announced start.
  claim result >= @evidence.since_start.start_index

  if @evidence.needs_second_ratio {
    @evidence.since_support.start_index
  } else {
    @evidence.since_start.start_index
  }
}

pub spec fn Tracker.varies_after(self, index: Int) -> Bool {
  any later in index + 1..@beliefs.taken { varies_at<M>(@beliefs.history, later) }
}

pub spec fn Tracker.varies_twice(self) -> Bool {
  any first in 1..@beliefs.taken {
    varies_at<M>(@beliefs.history, first) and @varies_after(first)
  }
}

spec fn varies_by<M: Model>(values: [M.Value], index: Int) -> Bool {
  any earlier in 1..=index { varies_at<M>(values, earlier) }
}

spec fn varies_at<M: Model>(values: [M.Value], index: Int) -> Bool {
  0 < index < values.size and not M.are_surely_equal(values[index - 1], values[index])
}
