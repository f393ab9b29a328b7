// Makes streams, feeds them to detectors, and picks out the parts of the answers that tests
// compare.

import random
import regime { Change, Detector, Measurements, Model, Observation, SetAside, Update }
import ./schedule { Requests, due }

// Returns readings that are 1 below the level and 1 above it, by turns.
pub fn around(level: F64, count: Size) -> List<F64> {
  List.filled_by(count, at => if at % 2 == 0 { level - 1.0 } else { level + 1.0 })
}

pub const calm = around(20.0, 40)

// The readings of README.md's first example.
pub const first_example = [20.1, 19.4, 20.6, 20.2, 19.8, 20.3, 26.2, 25.7, 26.5, 25.9, 26.1, 26.4]

// Returns this many wild values, and then this many ordinary ones, over and over.
pub fn recurring(wild: Int, ordinary: Int, length: Size) -> List<F64> {
  List.filled_by(length, at => if at % (wild + ordinary) < wild { 30.0 } else { calm[at % 2] })
}

pub fn repeated<Value: Plain>(values: [Value], times: Size) -> List<Value> {
  List.filled_by(values.size * times, at => values[at % values.size])
}

pub fn poisson(edit rng: random.Rng, rate: F64) -> Int {
  var count = 0, product = rng.float()
  while product > (-rate).exp() {
    count += 1
    product *= rng.float()
  }

  count
}

// Returns the detector of README.md's examples, which suits readings like `calm`.
pub fn sensor(outliers: SetAside? = none, max_hypotheses: Int = 200) -> Detector<Measurements> {
  Detector.new(Measurements(20.0, 10.0, 1.0), 100.0, max_hypotheses, outliers: outliers)
}

// Returns each value's update. Along the way, it checks that `last_change` follows them.
pub fn feed<M: Model>(
  edit detector: Detector<M>,
  values: [M.Value],
  requests: Requests? = none,
) -> ignorable List<Update<M.Value>> {
  values.map(value => {
    before = detector.last_change
    update = detector.observe(value)
    expect detector.last_change == (update.change else before)
    if due(requests, detector.observed()) is some(position) { detector.prune_before(position) }
    update
  })
}

// Returns the detector as the values leave it.
pub fn after<M: Model>(take detector: Detector<M>, values: [M.Value]) -> Detector<M> {
  feed(edit detector, values)
  detector
}

// Returns the changes that the detector announces, for a test that needs nothing else of it.
pub fn announced<M: Model>(
  take detector: Detector<M>,
  values: [M.Value],
  requests: Requests? = none,
) -> List<Change> {
  changes(feed(edit detector, values, requests))
}

pub fn changes<Value: Plain>(updates: [Update<Value>]) -> List<Change> {
  updates.filter_map(update => update.change)
}

// Returns each change's `start` and `confirmed_at`.
pub fn timeline(found: [Change]) -> List<(Int, Int)> {
  found.map(change => (change.start, change.confirmed_at))
}

// Returns each change's `start`, `earliest_start`, `supported_since` and `confirmed_at`.
pub fn positions(found: [Change]) -> List<(Int, Int, Int, Int)> {
  found.map(each => (each.start, each.earliest_start, each.supported_since, each.confirmed_at))
}

pub fn pairs<Value: Plain>(observations: [Observation<Value>]) -> List<(Int, Value)> {
  observations.map(each => (each.position, each.value))
}

pub fn starts<M: Model>(detector: Detector<M>) -> List<Int> {
  detector.hypotheses().map(each => each.start)
}
