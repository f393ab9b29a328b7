// Compares a detector that sets outliers aside with a plain one, which is given only the values
// that should be taken in. Those are picked here, by the rules in README.md and NOTES.md.

import regime {
  Change, Detector, InvalidValue, Measurements, Model, Observation, Prediction, SetAside, Update,
}
import ./schedule { Requests, due }
import ./settings { Pick }

pub data OutlierSettings {
  gap: Pick,
  capacity: Pick,
  limit: Pick,
  burst: Pick,
  has_spare_period: Bool,
}

fn OutlierSettings.rule(self) -> SetAside {
  SetAside { limit: [2.0, 2.5, 4.0, 6.0][@limit], longest_burst: @burst + 1 }
}

fn OutlierSettings.detector<M: Model>(self, take model: M, outliers: SetAside?) -> Detector<M> {
  period = @rule().longest_burst + 1 + Int(@has_spare_period)
  capacity = [1, 3, 9, 30][@capacity]
  Detector.new(model, [3.0, 10.0, 30.0, 100.0][@gap], capacity, 0.5, period, outliers)
}

// A plain detector, with a full record of where each of its values was in the stream.
pub type Reference<M: Model> {
  plain: Detector<M>,
  positions: List<Size> = [],
  waiting: List<Observation<M.Value>> = [],
  pub readonly outliers: List<Observation<M.Value>> = [],
  pub readonly changes: List<Change> = [],

  // How far the allowance is from full, in tenths.
  used: Int = 0,
}

fn Reference.observe(
  edit self,
  next: Observation<M.Value>,
  is_wild: Bool,
  longest_burst: Int,
) -> Update<M.Value> {
  var update = Update<M.Value> {}
  if not is_wild { update.outliers = replace(edit @waiting, []) }
  @outliers += update.outliers
  @waiting.push(next)
  if not is_wild {
    @used = max(@used + 10 * update.outliers.size - 1, 0)
  } else if F64(@waiting.size) > F64(5 * longest_burst) - F64(@used) / 10.0 {
    @used = 10 * 5 * longest_burst
  } else if @waiting.size <= longest_burst {
    return update
  }

  for each in replace(edit @waiting, []) {
    @positions.push(each.position)
    step = @plain.observe(each.value)
    update.discarded += step.discarded
    change = step.change else continue
    expect update.change is none
    placed = Change {
      start: @positions[change.start],
      support: change.support,
      earliest_start: @positions[change.earliest_start - 1] + 1,
      supported_since: @positions[change.supported_since],
      confirmed_at: @positions[change.confirmed_at],
    }

    update.change = placed
    @changes.push(placed)
  }

  update
}

// Makes the same request of both. The plain detector's position is that of the next value taken in.
fn Reference.expect_same_pruning<M: Model of Equal>(
  edit self,
  edit detector: Detector<M>,
  position: Size,
) {
  if @positions.find_where(taken => taken >= position) is some(index) {
    expect detector.prune_before(position) == @plain.prune_before(index)
  } else {
    // The plain detector has no such value yet, so this request is only tried on a copy.
    var asked = copy detector
    asked.prune_before(position)
    expect asked.hypotheses() is [only] and only.start == detector.most_likely()?.start
    expect asked.waiting() == detector.waiting()
  }
}

fn expect_same_answers<M: Model of Equal>(
  detector: Detector<M>,
  reference: Reference<M>,
  observed: Size,
) {
  plain = reference.plain
  expect detector.observed() == observed and detector.waiting() == reference.waiting
  expect detector.outlier_count() == reference.outliers.size
  expect detector.last_change == reference.changes.last()
  expect detector.total_discarded == plain.total_discarded
  expect detector.predict() == plain.predict()
  expect detector.predict_if_unchanged() == plain.predict_if_unchanged()
  expect detector.hypotheses().map(each => (each.start, each.summary, each.log_probability))
    == plain.hypotheses().map(each => {
      (reference.positions[each.start], each.summary, each.log_probability)
    })

  for confidence in [0.5, 0.9, 1.0] {
    start = reference.positions[plain.observed() - plain.relevant_past(confidence)]
    expect detector.relevant_past(confidence) == observed - start
  }

  // To reach back to a position, a regime has to hold the last value taken in by then.
  for length in [1, 2, 3, 7, observed].filter(length => length <= observed) {
    later = reference.positions.count(position => position > observed - length)
    expect detector.chance_lasted(length) == plain.chance_lasted(later + 1)
  }
}

// `distance` says how many standard deviations a value is from a prediction.
pub fn compare<M: Model of Equal>(
  settings: OutlierSettings,
  model: M,
  values: [M.Value],
  distance: fn(M.Value, Prediction) -> F64,
  requests: Requests? = none,
) -> ignorable Reference<M> {
  rule = settings.rule()
  var detector = settings.detector(model, rule), observed = 0
  var reference = Reference { plain: settings.detector(model, none) }
  for value in values {
    if M.accepts(value) {
      expected = reference.plain.predict_if_unchanged()
      is_wild = expected is some(prediction) and distance(value, prediction) > rule.limit
      next = Observation { position: observed, value }
      expect detector.observe(value) == reference.observe(next, is_wild, rule.longest_burst)
      expect detector.log_likelihood(value) == reference.plain.log_likelihood(value)
      observed += 1
    } else {
      expect detector.observe(value) fails InvalidValue(refusal) and refusal.position == observed
    }

    if due(requests, observed) is some(position) {
      reference.expect_same_pruning(edit detector, position)
    }

    if observed > 0 { expect_same_answers(detector, reference, observed) }
  }

  reference
}

pub fn compare_readings(
  settings: OutlierSettings,
  readings: [F64],
  requests: Requests? = none,
) -> ignorable Reference<Measurements> {
  compare(settings, Measurements(20.0, 10.0, 1.0), readings, (value, expected) => {
    (value - expected.mean).abs() / expected.variance.sqrt()
  }, requests)
}

// Each run is one to four of the same value, so that bursts of every length are common.
pub type Runs = List<(Pick, Pick)> where it.size <= 25

pub fn expand<Value: Plain>(runs: Runs, choices: [Value]) -> List<Value> {
  runs.flat_map(((pick, extra)) => List.filled(extra + 1, choices[pick]))
}
