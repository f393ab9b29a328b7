// Bayesian online change-point detection: how long has the current regime lasted?

pub module

import ./inference/allowance { Allowance }
import ./inference/beliefs { Beliefs, Capacity, ExpectedGap, most_probable }
import ./inference/blend
import ./inference/confirmation { Confirmer, MinSupport, Period }
import ./inference/ledger { Ledger }
import ./inference/mass { is_sound, mass_through, share_through }
import ./inference/tracker { Tracker }
import ./inference/update
import ./models/counts
import ./models/measurements
import ./models/model
import ./models/outcomes

pub trait Model = model.Model

pub type Change = update.Change
pub type Counts = counts.Counts
pub type CountSummary = counts.CountSummary
pub type Hypothesis<Summary: Owned + Copy> = beliefs.Hypothesis<Summary>
pub type InvalidSetting = model.InvalidSetting
pub type Measurements = measurements.Measurements
pub type MeasurementSummary = measurements.MeasurementSummary
pub type Observation<Value: Plain> = update.Observation<Value>
pub type Outcomes = outcomes.Outcomes
pub type OutcomeSummary = outcomes.OutcomeSummary
pub type Prediction = model.Prediction
pub type Update<Value: Plain = F64> = update.Update<Value>

// The model can't describe the value, which would have been observation number `position`.
pub data InvalidValue { position: Int }

InvalidValue is Shown {
  fn text(self) -> Text { "observation {@position} is outside the model's range" }
}

// Asks a detector to set outliers aside. A wild value then waits to see what follows it.
pub data SetAside {
  // A value is wild if it's more than this many standard deviations from what's predicted.
  limit: F64 = 4.0,

  // Up to this many wild values in a row are outliers. Any more are all taken in, and so are wild
  // values that keep coming.
  longest_burst: Int = 2,
}

pub type Detector<M: Model> {
  tracker: Tracker<M>,
  set_aside: SetAside?,
  ledger: Ledger<M.Value>,
  allowance: Allowance,
  pub readonly last_change: Change? = none,

  // The sum of every update's `discarded`, and of what `prune_before` has reported. On a long
  // stream it can pass 1.
  pub readonly total_discarded: F64 = 0.0,
}
  // The tracker has heard of just the values that were taken in.
  claim identical(@tracker.taken, @ledger.taken)

  // No more than the longest burst wait. With the setting off, every value is taken in.
  claim if @set_aside is some(rule) {
    @ledger.waiting.size <= rule.longest_burst < @tracker.confirmer.period
  } else {
    @ledger.waiting.is_empty() and @ledger.outlier_count == 0
  }

  // However the wild values are spaced, no stretch of the stream is thrown away. Beyond a first
  // few, at most one of its values in 11 is an outlier.
  claim if @set_aside is some(rule) {
    every last in 0..@ledger.outliers.size, first in 0..=last {
      length = @ledger.outliers[last].position - @ledger.outliers[first].position + 1
      11 * (last - first + 1) <= length + 50 * rule.longest_burst
    }
  }

  // The allowance covers the values that wait, and is still short by what recent outliers used.
  claim @allowance.full == 50 * (@set_aside?.longest_burst else 0)
    and @allowance.covers(@ledger.waiting.size)
  claim every first, outlier in @ledger.outliers {
    length = @ledger.observed - @ledger.waiting.size - outlier.position
    11 * (@ledger.outliers.size - first) <= length + @allowance.full - @allowance.left
  }

  // The caller is told positions, where the confirmer has indexes.
  claim @tracker.is_last_change(@last_change)
  claim if @last_change is some(last) {
    last.earliest_start <= last.start <= last.supported_since <= last.confirmed_at
  }

// `expected_gap` is the number of observations that you expect between changes, on average.
// `max_hypotheses` bounds the memory, and the work for each value.
// A change is announced once its probability has been at least `min_support`, and the values have
// clearly favored it over no change, for `confirmation_period` observations in a row.
// With `outliers: SetAside {}`, brief runs of wild values are reported, and not taken in.
pub fn Detector.new(
  take model: M,
  expected_gap: F64,
  max_hypotheses: Int = 200,
  min_support: F64 = 0.9,
  confirmation_period: Int = 5,
  outliers: SetAside? = none,
) -> Detector<M> fails InvalidSetting {
  claim succeeds
    == (expected_gap.is_finite()
      and expected_gap > 1.0
      and max_hypotheses >= 1
      and 0.5 <= min_support < 1.0
      and confirmation_period >= 1
      and if outliers is some(rule) {
        rule.limit.is_finite()
          and rule.limit >= 2.0
          and 1 <= rule.longest_burst < confirmation_period
      })

  claim if succeeds {
    result.observed() == 0
      and result.total_discarded == 0.0
      and not result.tracker.beliefs.was_cut
      and identical(result.tracker.beliefs.model, model)
      and result.tracker.beliefs.expected_gap == expected_gap
      and result.tracker.beliefs.capacity == max_hypotheses
      and result.tracker.confirmer.min_support == min_support
      and result.tracker.confirmer.period == confirmation_period
      and identical(result.set_aside, outliers)
      and result.allowance.left == result.allowance.full
  }

  gap = ExpectedGap.of(expected_gap)
    else fail InvalidSetting { name: "expected_gap", allowed: "finite and more than 1" }

  capacity = Capacity.of(max_hypotheses)
    else fail InvalidSetting { name: "max_hypotheses", allowed: "at least 1" }

  support = MinSupport.of(min_support)
    else fail InvalidSetting { name: "min_support", allowed: "at least 0.5 and less than 1" }

  period = Period.of(confirmation_period)
    else fail InvalidSetting { name: "confirmation_period", allowed: "at least 1" }

  if outliers is some(rule) {
    if not (rule.limit.is_finite() and rule.limit >= 2.0) {
      fail InvalidSetting { name: "limit", allowed: "finite and at least 2" }
    }

    // A longer burst could confirm two changes, and an update only reports one.
    if not (1 <= rule.longest_burst < period) {
      fail InvalidSetting {
        name: "longest_burst",
        allowed: "at least 1 and less than confirmation_period",
      }
    }
  }

  Detector {
    tracker: Tracker.new(Beliefs.new(model, gap, capacity), Confirmer.new(support, period)),
    set_aside: outliers,
    ledger: Ledger.new(),
    allowance: Allowance.new(outliers?.longest_burst else 0),
  }
}

// Takes in the next value, unless it's wild and has to wait.
pub fn Detector.observe(edit self, value: M.Value) -> ignorable Update<M.Value> fails InvalidValue {
  claim fails == not M.accepts(value)
  claim if fails { identical(self, old self) }
  claim @tracker.has_settings_of(old @tracker) and identical(@set_aside, old @set_aside)
  claim @tracker.beliefs.was_cut == old @tracker.beliefs.was_cut

  spec is_wild = old @set_aside is some(rule) and (old self).is_wild(value, rule.limit)
  spec is_allowed = 10 * (old @waiting().size + 1) <= old @allowance.left
  spec has_room =
    is_allowed and old @set_aside is some(rule) and old @waiting().size < rule.longest_burst
  spec latest = Observation { position: old @observed(), value }

  // A value that isn't wild is taken in, and makes outliers of those that waited.
  claim if succeeds and not is_wild {
    @tracker.is_one_step_from(old @tracker, latest, result.discarded)
      and identical(@total_discarded, old @total_discarded + result.discarded)
      and identical(result.outliers, old @ledger.waiting)
      and @waiting().is_empty()
      and @allowance.left
        == min(old @allowance.left - 10 * result.outliers.size + 1, @allowance.full)
  }

  // A wild one waits if there's room, and that's all.
  claim if succeeds and is_wild and has_room {
    identical(@ledger.waiting, old @ledger.waiting + [latest])
      and identical(@ledger.taken, old @ledger.taken)
      and identical(self, Detector { ..old self, ledger: @ledger })
      and result.change is none
      and result.discarded == 0.0
      and result.outliers.is_empty()
  }

  // Otherwise the whole burst is taken in, in order.
  claim if succeeds and is_wild and not has_room {
    identical(@ledger.taken, old @ledger.taken + old @ledger.waiting + [latest])
      and result.outliers.is_empty()
      and @waiting().is_empty()
      and @allowance.left == if is_allowed { old @allowance.left } else { 0 }
  }

  // Whichever it is, the caller hears of each outlier and each change, once.
  claim if succeeds {
    @observed() == old @observed() + 1
      and identical(@ledger.outliers, old @ledger.outliers + result.outliers)
      and @tracker.announces(old @tracker, result.change)
      and identical(@last_change, result.change else old @last_change)
  }

  // A change's range opens just after the last one's.
  claim if succeeds and result.change is some(change) {
    change.earliest_start == ((old @last_change)?.supported_since else 0) + 1
  }

  // Until there's an outlier, and so always with the setting off, positions are the same as
  // indexes.
  claim if @ledger.outlier_count == 0 { @tracker.has_positions_equal_to_indexes(@last_change) }

  // Nothing is announced while the values are all the same, from the first or the last change on.
  claim if succeeds and result.change is not none {
    @tracker.varies_after(old @tracker.evidence.known.start_index)
  }

  // Once a request has removed anything, that's from where the last change began to hold.
  claim if succeeds and result.change is not none {
    @tracker.varies_after((old @tracker).unchanged_since())
  }

  // Whatever requests have removed, one step from one value to another isn't announced twice.
  claim if succeeds and result.change is not none and old @tracker.beliefs.was_cut {
    old @last_change is none or @tracker.varies_twice()
  }

  if not M.accepts(value) { fail InvalidValue { position: @observed() } }

  update = if @set_aside is some(rule) and @is_wild(value, rule.limit) {
    @ledger.hold(value)
    if not @allowance.covers(@ledger.waiting.size) {
      @allowance.exhaust()
    } else if @ledger.waiting.size <= rule.longest_burst {
      return Update {}
    }

    @tracker.take_in_burst(@ledger.admit_waiting(), edit @total_discarded)
  } else {
    outliers = @ledger.reject_waiting()
    @allowance.spend(outliers.size)
    @allowance.give_back_a_tenth()
    Update { ..@tracker.take_in(@ledger.admit(value), edit @total_discarded), outliers }
  }

  if update.change is some(change) { @last_change = change }
  update
}

fn Detector.is_wild(self, value: M.Value, limit: F64) -> Bool {
  @predict_if_unchanged() is some(expected)
    and @tracker.beliefs.model.is_wild(value, expected, limit)
}

// Prunes the hypotheses whose starts are before the position, rescales the rest, and returns the
// total probability that the pruned ones had. As with all pruning, the most probable hypothesis
// stays, however early its start is. This happens once, and isn't an observation.
pub fn Detector.prune_before(edit self, position: Int) -> ignorable F64 fails InvalidSetting {
  claim succeeds == (0 <= position < old @observed())
  claim if fails { identical(self, old self) }
  claim if succeeds {
    beliefs.is_cut_at(old @hypotheses(), @hypotheses(), position, result)
      and identical(@total_discarded, old @total_discarded + result)
  }

  // No request loses the best guess, or leaves a running detector with nothing to predict from.
  claim beliefs.keeps_the_best(old @hypotheses(), @hypotheses())
  claim @hypotheses().is_empty() == (@observed() == 0)

  // If there's nothing to prune, the probabilities aren't even rounded again.
  claim if succeeds and @hypotheses().size == old @hypotheses().size {
    result == 0.0 and identical(@tracker.beliefs, old @tracker.beliefs)
  }

  claim if (old @hypotheses()).all(each => each.start >= position) {
    @hypotheses().size == old @hypotheses().size
  }

  // It isn't an observation.
  claim @tracker.has_only_lost_starts(old @tracker) and identical(@set_aside, old @set_aside)
  claim identical(@ledger, old @ledger) and identical(@last_change, old @last_change)

  if not (0 <= position < @observed()) {
    fail InvalidSetting {
      name: "position",
      allowed: "at least 0 and less than the number observed",
    }
  }

  discarded = @tracker.prune_before(position)
  @total_discarded += discarded
  discarded
}

// Returns the number of values so far, which is also the position of the next one. Outliers and
// waiting values count too.
pub fn Detector.observed(self) -> Size {
  claim result == @tracker.beliefs.history.size + @outlier_count() + @waiting().size

  @ledger.observed
}

// Returns the wild values that are neither outliers nor taken in yet, in order.
pub fn Detector.waiting(self) -> [Observation<M.Value>] { @ledger.waiting }

// Returns how many outliers there have been in all.
pub fn Detector.outlier_count(self) -> Size { @ledger.outlier_count }

// Returns every hypothesis, the earliest start first.
pub fn Detector.hypotheses(self) -> [Hypothesis<M.Summary>] {
  claim identical(result, @tracker.beliefs.hypotheses)

  @tracker.beliefs.hypotheses
}

// Returns the most probable hypothesis, or none before the first value.
pub fn Detector.most_likely(self) -> Hypothesis<M.Summary>? {
  claim (result is none) == (@observed() == 0)
  claim if result is some(best) {
    any each in @hypotheses() { identical(each, best) }
  }

  claim if result is some(best) {
    every other in @hypotheses() { other.start == best.start or ranks_above(best, other) }
  }

  if @hypotheses().is_empty() { return none }
  @hypotheses()[most_probable(@hypotheses())]
}

// Returns up to `count` hypotheses, the most probable first.
pub fn Detector.likely_starts(self, count: Size) -> List<Hypothesis<M.Summary>> {
  claim result.size == min(count, @hypotheses().size)
  claim every listed in result {
    any each in @hypotheses() { identical(each, listed) }
  }

  claim every i in 0..result.size, j in 0..i { ranks_above(result[j], result[i]) }

  // None is left out in favor of a less probable one.
  claim every each in @hypotheses() {
    (any listed in result { listed.start == each.start })
      or every listed in result { ranks_above(listed, each) }
  }

  var ranked = @hypotheses().sorted_by(each => -each.log_probability)
  ranked.truncate(count)
  ranked
}

// In a tie, the earlier start counts as more probable.
spec fn ranks_above<Summary: Owned + Copy>(a: Hypothesis<Summary>, b: Hypothesis<Summary>) -> Bool {
  a.log_probability > b.log_probability
    or (a.log_probability == b.log_probability and a.start < b.start)
}

// Returns the probability that the current regime has lasted for at least `length` observations.
pub fn Detector.chance_lasted(self, length: Size) -> F64 {
  claim if length == 0 {
    result == 1.0
  } else if length > @observed() {
    result == 0.0
  } else {
    identical(result, share_through(@hypotheses(), @observed() - length, @observed()))
  }

  claim if is_sound(@hypotheses(), @observed()) { 0.0 <= result <= 1.0 } by {
    mass.share_grows(@hypotheses(), @observed() - length, @observed(), @observed())
  }

  if length == 0 { return 1.0 }
  if length > @observed() { return 0.0 }

  var lasted = 0.0, total = 0.0
  for at, each in @hypotheses() {
    invariant identical(total, mass_through(@hypotheses()[..at], @observed()))
    invariant identical(lasted, mass_through(@hypotheses()[..at], @observed() - length))

    total += each.probability()
    if each.start <= @observed() - length { lasted += each.probability() }
  }

  // The total is 1 only within rounding. Dividing by it makes a certainty exactly 1.
  lasted / total
}

// Returns how many of the latest values still describe the present: the greatest length that the
// current regime has lasted with at least this probability. It's 0 before the first value.
pub fn Detector.relevant_past(self, confidence: F64 = 0.9) -> Size {
  require 0.0 < confidence <= 1.0

  claim if @observed() == 0 {
    result == 0
  } else {
    any each in @hypotheses() { result == @observed() - each.start }
  }

  // Every length up to the answer is likely enough, and no greater one is.
  claim if is_sound(@hypotheses(), @observed()) {
    every length: Size { (@chance_lasted(length) >= confidence) == (length <= result) }
  }

  // The chance grows as the start gets later, and reaches 1 at the last hypothesis.
  doubtful =
    @hypotheses().partition_point(each => { @chance_lasted(@observed() - each.start) < confidence })

  proof if is_sound(@hypotheses(), @observed()) and doubtful < @hypotheses().size {
    mass.share_crosses_once(@hypotheses(), doubtful, confidence, @observed())
  }

  if @observed() == 0 { 0 } else { @observed() - @hypotheses()[doubtful].start }
}

// Predicts the next value, by blending every hypothesis with the chance that a new regime begins.
pub fn Detector.predict(self) -> Prediction { blend.predict(@tracker.beliefs) }

// Predicts the next value supposing that the current regime goes on, so its mean is the best
// estimate of the current level. Returns none before the first value.
pub fn Detector.predict_if_unchanged(self) -> Prediction? {
  if @observed() == 0 { return none }
  blend.predict_if_unchanged(@tracker.beliefs)
}

// Returns the natural logarithm of the probability that the next value is this one, or for a
// measurement, of its density. It's the same blend as in `predict`.
pub fn Detector.log_likelihood(self, value: M.Value) -> F64 fails InvalidValue {
  if not M.accepts(value) { fail InvalidValue { position: @observed() } }
  blend.log_likelihood(@tracker.beliefs, value)
}
