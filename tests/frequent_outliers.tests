// Wild values that keep coming are a change, even with ordinary values between them.

import regime { Detector, Measurements, SetAside }
import ./outliers { calm, changes, feed, sensor }

pub fn repeated<Value: Plain>(values: [Value], times: Size) -> List<Value> {
  List.filled_by(values.size * times, at => values[at % values.size])
}

test "every other reading going wild is one change" {
  var detector = sensor()
  updates = feed(edit detector, calm + repeated([19.0, 30.0, 21.0, 30.0], 250))
  expect detector.outlier_count() <= 20
  expect changes(updates) is [change] and change.start >= 40 and change.confirmed_at <= 100

  next = try detector.predict_if_unchanged()
  expect next.mean.is_near(25.0, 0.5) and 4.5 <= next.standard_deviation() <= 5.5
}

test "two readings in three going wild is one change" {
  var detector = sensor()
  updates = feed(edit detector, calm + repeated([19.0, 30.0, 30.0, 21.0, 30.0, 30.0], 166))
  expect detector.outlier_count() <= 20
  expect changes(updates) is [change] and change.confirmed_at <= 100
}

test "a sensor that reads whole numbers has its scatter taken in" {
  var detector = sensor()
  feed(edit detector, List.filled(40, 20.0) + repeated([20.0, 21.0, 20.0, 19.0], 250))
  expect detector.outlier_count() <= 20
  expect detector.predict_if_unchanged() is some(next) and 0.6 <= next.standard_deviation() <= 0.8
}

type Burst = Int where 1 <= it <= 19
type Spacing = Int where 1 <= it <= 5

// Returns this many wild values, and then this many ordinary ones, over and over.
fn recurring(wild: Int, ordinary: Int, length: Size) -> List<F64> {
  List.filled_by(length, at => if at % (wild + ordinary) < wild { 30.0 } else { calm[at % 2] })
}

fn patient_sensor(longest_burst: Int) -> Detector<Measurements> {
  model = Measurements(20.0, 10.0, 1.0)
  Detector.new(model, 1000.0, 20, confirmation_period: 20, outliers: SetAside { longest_burst })
}

test "bursts of any length stop being outliers if they keep coming" (
  longest: Burst,
  wild: Burst,
  ordinary: Spacing,
) {
  readings = recurring(min(wild, longest), ordinary, 600)
  var detector = patient_sensor(longest)
  feed(edit detector, calm + readings[..300])
  expect feed(edit detector, readings[300..]).all(update => update.outliers.is_empty())
}
