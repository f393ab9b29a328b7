import regime { Detector, Measurements, SetAside }

test "the first example in README.md gives the answers that it shows" {
  model = Measurements(typical: 20.0, spread: 10.0, noise: 1.0)
  var detector = Detector.new(model, expected_gap: 100.0), changes = List<(Int, Int)>()
  for reading in [20.1, 19.4, 20.6, 20.2, 19.8, 20.3, 26.2, 25.7, 26.5, 25.9, 26.1, 26.4] {
    if detector.observe(reading).change is some(change) {
      changes.push((change.start, change.confirmed_at))
    }
  }

  expect changes == [(6, 10)]
  expect detector.relevant_past() == 6
  expect detector.predict().mean.to_fixed(1) == "26.1"
}

test "the example of setting outliers aside gives the answers that it shows" {
  model = Measurements(typical: 20.0, spread: 10.0, noise: 1.0)
  var detector = Detector.new(model, expected_gap: 100.0, outliers: SetAside {})
  var lines = List<Text>()
  for reading in [20.1, 19.4, 20.6, 20.2, 0.0, 19.8, 20.3, 26.2, 25.7, 26.5, 25.9, 26.1, 26.4] {
    update = detector.observe(reading)
    for outlier in update.outliers {
      lines.push("set aside {outlier.value} at {outlier.position}")
    }

    if update.change is some(change) {
      lines.push("changed at {change.start}, confirmed at {change.confirmed_at}")
    }
  }

  expect lines == ["set aside 0 at 4", "changed at 7, confirmed at 11"]
  expect detector.relevant_past() == 6
}
