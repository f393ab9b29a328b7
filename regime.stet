// Bayesian online change-point detection: how long has the current regime lasted?

pub module

import ./inference/beliefs { Beliefs, Capacity, ExpectedGap, most_probable }
import ./inference/blend
import ./inference/confirmation { Confirmer, MinSupport, Period }
import ./inference/mass { is_sound, mass_through, share_through }
import ./inference/screen { Screen }
import ./inference/tracker { Tracker }
import ./inference/update
import ./models/counts
import ./models/measurements
import ./models/model
import ./models/outcomes

pub trait Model = model.Model

pub type Change = update.Change
pub type Counts = counts.Counts
pub type CountSummary = counts.CountSummary
pub type Hypothesis<Summary: Owned + Copy> = beliefs.Hypothesis<Summary>
pub type InvalidSetting = model.InvalidSetting
pub type Measurements = measurements.Measurements
pub type MeasurementSummary = measurements.MeasurementSummary
pub type Observation<Value: Plain> = update.Observation<Value>
pub type Outcomes = outcomes.Outcomes
pub type OutcomeSummary = outcomes.OutcomeSummary
pub type Prediction = model.Prediction
pub type SetAside = screen.SetAside
pub type Update<Value: Plain = F64> = update.Update<Value>

// The model can't describe the value, which would have been observation number `position`.
pub data InvalidValue { position: Int }

InvalidValue is Shown {
  fn text(self) -> Text { "observation {@position} is outside the model's range" }
}

// Follows one stream of values, and keeps probabilities for when its current regime began.
pub type Detector<M: Model> {
  // The screen decides which values are taken in, and the tracker finds the regimes in those.
  screen: Screen<M.Value>,
  tracker: Tracker<M>,

  // The latest announcement.
  pub readonly last_change: Change? = none,

  // The sum of every update's `discarded`, and of what `prune_before` has reported. On a long
  // stream it can pass 1.
  pub readonly total_discarded: F64 = 0.0,
}
  // The tracker has heard of just the values that were taken in.
  claim identical(@tracker.taken, @screen.ledger.taken)

  // A burst is too short to confirm two changes.
  claim if @screen.rule is some(rule) { rule.longest_burst < @tracker.confirmer.period }

  // The caller is told positions, where the confirmer has indexes.
  claim @tracker.is_last_change(@last_change)
  claim if @last_change is some(last) {
    last.earliest_start <= last.start <= last.supported_since <= last.confirmed_at
  }

// `expected_gap` is the number of observations that you expect between changes, on average.
// `max_hypotheses` bounds the memory, and the work for each value.
// A change is announced once its probability has been at least `min_support`, and the values have
// clearly favored it over no change, for `confirmation_period` observations in a row.
// With `outliers: SetAside {}`, brief runs of wild values are reported, and not taken in.
pub fn Detector.new(
  take model: M,
  expected_gap: F64,
  max_hypotheses: Int = 200,
  min_support: F64 = 0.9,
  confirmation_period: Int = 5,
  outliers: SetAside? = none,
) -> Detector<M> fails InvalidSetting {
  claim succeeds
    == (expected_gap.is_finite()
      and expected_gap > 1.0
      and max_hypotheses >= 1
      and 0.5 <= min_support < 1.0
      and confirmation_period >= 1
      and if outliers is some(rule) {
        rule.limit.is_finite()
          and rule.limit >= 2.0
          and 1 <= rule.longest_burst < confirmation_period
      })

  claim if succeeds {
    result.observed() == 0
      and result.total_discarded == 0.0
      and not result.tracker.beliefs.was_pruned_on_request
      and identical(result.tracker.beliefs.model, model)
      and result.tracker.beliefs.expected_gap == expected_gap
      and result.tracker.beliefs.capacity == max_hypotheses
      and result.tracker.confirmer.min_support == min_support
      and result.tracker.confirmer.period == confirmation_period
      and identical(result.screen.rule, outliers)
      and result.screen.allowance.left == result.screen.allowance.full
  }

  gap = ExpectedGap.of(expected_gap)
    else fail InvalidSetting { name: "expected_gap", allowed: "finite and more than 1" }

  capacity = Capacity.of(max_hypotheses)
    else fail InvalidSetting { name: "max_hypotheses", allowed: "at least 1" }

  support = MinSupport.of(min_support)
    else fail InvalidSetting { name: "min_support", allowed: "at least 0.5 and less than 1" }

  period = Period.of(confirmation_period)
    else fail InvalidSetting { name: "confirmation_period", allowed: "at least 1" }

  if outliers is some(rule) {
    if not (rule.limit.is_finite() and rule.limit >= 2.0) {
      fail InvalidSetting { name: "limit", allowed: "finite and at least 2" }
    }

    // A longer burst could confirm two changes, and an update only reports one.
    if not (1 <= rule.longest_burst < period) {
      fail InvalidSetting {
        name: "longest_burst",
        allowed: "at least 1 and less than confirmation_period",
      }
    }
  }

  Detector {
    screen: Screen.new(outliers),
    tracker: Tracker.new(Beliefs.new(model, gap, capacity), Confirmer.new(support, period)),
  }
}

// Takes in the next value, unless it's wild and has to wait.
pub fn Detector.observe(edit self, value: M.Value) -> ignorable Update<M.Value> fails InvalidValue {
  claim fails == not M.accepts(value)
  claim if fails { identical(self, old self) }
  claim @tracker.has_settings_of(old @tracker)
    and @tracker.beliefs.was_pruned_on_request == old @tracker.beliefs.was_pruned_on_request

  spec latest = Observation { position: old @observed(), value }
  spec is_wild = old @screen.rule is some(rule)
    and (old self).predict_if_unchanged() is some(expected)
    and (old @tracker.beliefs.model).is_wild(value, expected, rule.limit)

  // The value is taken in or waits, and so do those that were waiting, by the screen's rules.
  claim if succeeds { @screen.has_judged(old @screen, latest, is_wild) }

  // One that isn't wild takes the tracker a single step on.
  claim if succeeds and not is_wild {
    @tracker.is_one_step_from(old @tracker, latest, result.discarded)
      and identical(@total_discarded, old @total_discarded + result.discarded)
  }

  // One that waits changes nothing else.
  claim if succeeds and is_wild and (old @screen).has_room() {
    identical(self, Detector { ..old self, screen: @screen })
      and result.change is none
      and result.discarded == 0.0
  }

  // The caller hears of each outlier and each change, once.
  claim if succeeds {
    @observed() == old @observed() + 1
      and identical(@screen.ledger.outliers, old @screen.ledger.outliers + result.outliers)
      and @tracker.announces(old @tracker, result.change)
      and identical(@last_change, result.change else old @last_change)
  }

  // A change's range opens just after the last one's.
  claim if succeeds and result.change is some(change) {
    change.earliest_start == ((old @last_change)?.supported_since else 0) + 1
  }

  // Until there's an outlier, and so always with the setting off, positions are the same as
  // indexes.
  claim if @screen.ledger.outlier_count == 0 {
    @tracker.has_positions_equal_to_indexes(@last_change)
  }

  // Nothing is announced while the values are all the same, from the first or the last change on.
  // Once a request has removed anything, that's from where the last change began to hold.
  claim if succeeds and result.change is not none {
    @tracker.varies_after((old @tracker).unchanged_since())
  }

  // Whatever requests have removed, one step from one value to another isn't announced twice.
  claim if succeeds and result.change is not none and old @tracker.beliefs.was_pruned_on_request {
    old @last_change is none or @tracker.varies_twice()
  }

  if not M.accepts(value) { fail InvalidValue { position: @observed() } }

  update = match @screen.judge(value, @is_wild(value)) {
    :ordinary(next, outliers) => Update {
      ..@tracker.take_in(next, edit @total_discarded),
      outliers,
    }
    :waits => Update {}
    :burst(values) => @tracker.take_in_burst(values, edit @total_discarded)
  }

  if update.change is some(change) { @last_change = change }
  update
}

// No value is wild with the setting off, and the first never is.
fn Detector.is_wild(self, value: M.Value) -> Bool {
  @screen.rule is some(rule)
    and @predict_if_unchanged() is some(expected)
    and @tracker.beliefs.model.is_wild(value, expected, rule.limit)
}

// Prunes the hypotheses whose starts are before the position, rescales the rest, and returns the
// total probability that the pruned ones had. As with all pruning, the most probable hypothesis
// stays, however early its start is. This happens once, and isn't an observation.
pub fn Detector.prune_before(edit self, position: Int) -> ignorable F64 fails InvalidSetting {
  claim succeeds == (0 <= position < old @observed())
  claim if fails { identical(self, old self) }
  claim if succeeds {
    beliefs.obeys_request(old @hypotheses(), @hypotheses(), position, result)
      and identical(@total_discarded, old @total_discarded + result)
  }

  // No request loses the best guess, or leaves a running detector with nothing to predict from.
  claim beliefs.keeps_the_best(old @hypotheses(), @hypotheses())
  claim @hypotheses().is_empty() == (@observed() == 0)

  // If there's nothing to prune, the probabilities aren't even rounded again.
  claim if succeeds and @hypotheses().size == old @hypotheses().size {
    result == 0.0 and identical(@tracker.beliefs, old @tracker.beliefs)
  }

  claim if (old @hypotheses()).all(each => each.start >= position) {
    @hypotheses().size == old @hypotheses().size
  }

  // It isn't an observation, and only makes a change need the second ratio if it removes something.
  claim @tracker.has_only_lost_starts(old @tracker)
  claim identical(@screen, old @screen) and identical(@last_change, old @last_change)

  if not (0 <= position < @observed()) {
    fail InvalidSetting {
      name: "position",
      allowed: "at least 0 and less than the number observed",
    }
  }

  discarded = @tracker.prune_before(position)
  @total_discarded += discarded
  discarded
}

// Returns the number of values so far, which is also the position of the next one. Outliers and
// waiting values count too.
pub fn Detector.observed(self) -> Size {
  claim result == @tracker.beliefs.history.size + @outlier_count() + @waiting().size

  @screen.ledger.observed
}

// Returns the wild values that are neither outliers nor taken in yet, in order.
pub fn Detector.waiting(self) -> [Observation<M.Value>] { @screen.ledger.waiting }

// Returns how many outliers there have been in all.
pub fn Detector.outlier_count(self) -> Size { @screen.ledger.outlier_count }

// Returns every hypothesis, the earliest start first.
pub fn Detector.hypotheses(self) -> [Hypothesis<M.Summary>] {
  claim identical(result, @tracker.beliefs.hypotheses)

  @tracker.beliefs.hypotheses
}

// Returns the most probable hypothesis, or none before the first value.
pub fn Detector.most_likely(self) -> Hypothesis<M.Summary>? {
  claim (result is none) == (@observed() == 0)
  claim if result is some(best) {
    any each in @hypotheses() { identical(each, best) }
  }

  claim if result is some(best) {
    every other in @hypotheses() { other.start == best.start or ranks_above(best, other) }
  }

  if @hypotheses().is_empty() { return none }
  @hypotheses()[most_probable(@hypotheses())]
}

// Returns up to `count` hypotheses, the most probable first.
pub fn Detector.likely_starts(self, count: Size) -> List<Hypothesis<M.Summary>> {
  claim result.size == min(count, @hypotheses().size)
  claim every listed in result {
    any each in @hypotheses() { identical(each, listed) }
  }

  claim every i in 0..result.size, j in 0..i { ranks_above(result[j], result[i]) }

  // None is left out in favor of a less probable one.
  claim every each in @hypotheses() {
    (any listed in result { listed.start == each.start })
      or every listed in result { ranks_above(listed, each) }
  }

  var ranked = @hypotheses().sorted_by(each => -each.log_probability)
  ranked.truncate(count)
  ranked
}

// In a tie, the earlier start counts as more probable.
spec fn ranks_above<Summary: Owned + Copy>(a: Hypothesis<Summary>, b: Hypothesis<Summary>) -> Bool {
  a.log_probability > b.log_probability
    or (a.log_probability == b.log_probability and a.start < b.start)
}

// Returns the probability that the current regime has lasted for at least `length` observations.
pub fn Detector.chance_lasted(self, length: Size) -> F64 {
  claim if length == 0 {
    result == 1.0
  } else if length > @observed() {
    result == 0.0
  } else {
    identical(result, share_through(@hypotheses(), @observed() - length, @observed()))
  }

  claim if is_sound(@hypotheses(), @observed()) { 0.0 <= result <= 1.0 } by {
    mass.share_grows(@hypotheses(), @observed() - length, @observed(), @observed())
  }

  if length == 0 { return 1.0 }
  if length > @observed() { return 0.0 }

  var lasted = 0.0, total = 0.0
  for at, each in @hypotheses() {
    // A sum of floats depends on its order. These say that each one so far is rounded just as the
    // claim's is, which the prover doesn't find by itself.
    invariant identical(total, mass_through(@hypotheses()[..at], @observed()))
    invariant identical(lasted, mass_through(@hypotheses()[..at], @observed() - length))

    total += each.probability()
    if each.start <= @observed() - length { lasted += each.probability() }
  }

  // The total is 1 only within rounding. Dividing by it makes a certainty exactly 1.
  lasted / total
}

// Returns how many of the latest values still describe the present: the greatest length that the
// current regime has lasted with at least this probability. It's 0 before the first value.
pub fn Detector.relevant_past(self, confidence: F64 = 0.9) -> Size {
  require 0.0 < confidence <= 1.0

  claim if @observed() == 0 {
    result == 0
  } else {
    any each in @hypotheses() { result == @observed() - each.start }
  }

  // Every length up to the answer is likely enough, and no greater one is.
  claim if is_sound(@hypotheses(), @observed()) {
    every length: Size { (@chance_lasted(length) >= confidence) == (length <= result) }
  }

  // The chance grows as the start gets later, and reaches 1 at the last hypothesis.
  doubtful =
    @hypotheses().partition_point(each => { @chance_lasted(@observed() - each.start) < confidence })

  proof if is_sound(@hypotheses(), @observed()) and doubtful < @hypotheses().size {
    mass.share_crosses_once(@hypotheses(), doubtful, confidence, @observed())
  }

  if @observed() == 0 { 0 } else { @observed() - @hypotheses()[doubtful].start }
}

// Predicts the next value, by blending every hypothesis with the chance that a new regime begins.
pub fn Detector.predict(self) -> Prediction { blend.predict(@tracker.beliefs) }

// Predicts the next value supposing that the current regime goes on, so its mean is the best
// estimate of the current level. Returns none before the first value.
pub fn Detector.predict_if_unchanged(self) -> Prediction? {
  if @observed() == 0 { return none }
  blend.predict_if_unchanged(@tracker.beliefs)
}

// Returns the natural logarithm of the probability that the next value is this one, or for a
// measurement, of its density. It's the same blend as in `predict`.
pub fn Detector.log_likelihood(self, value: M.Value) -> F64 fails InvalidValue {
  if not M.accepts(value) { fail InvalidValue { position: @observed() } }
  blend.log_likelihood(@tracker.beliefs, value)
}
