fn summarize(values: [F64]) -> MeasurementSummary {
  var summary = Measurements.empty_summary()
  for value in values { summary = Measurements.extended(summary, value) }
  summary
}

test "a summary has the mean and squared deviations that two passes give" (readings: List<i16>) {
  offset = each(0.0, 1e9)
  if readings.is_empty() { return }
  mean = readings.sum(x => F64(x)) / F64(readings.size)
  squares = readings.sum(x => (F64(x) - mean).powi(2))

  summary = summarize(readings.map(x => offset + F64(x)))
  expect summary.size == readings.size
  expect summary.mean.is_near(offset + mean, 1e-5)
  expect summary.squared_deviations.is_near(squares, 1e-6 * squares)
}

test "after a trillion values, the likelihood is the normal density" {
  summary = MeasurementSummary { size: 1_000_000_000_000, mean: 10.0, squared_deviations: 4e12 }
  normal = -0.5 * (2.0 * pi * 4.0).ln() - 0.5 * 1.5 * 1.5
  expect Measurements(0.0, 50.0, 1.0).log_likelihood(summary, 13.0).is_near(normal, 1e-10)
}

test "the likelihood is finite at the ends of every range" {
  model = Measurements(each(-1e50, 0.0), each(1e-50, 1e50), each(1e-50, 1e50))
  values = [each(-1e50, 0.0), each(1e50, 5e-324)]
  expect model.log_likelihood(summarize(values[..each(0..=2)]), each(1e50, 0.0)).is_finite()
}

test "a value is wild if it's past the limit on either side, and not if it's exactly there" {
  model = Measurements(0.0, 1.0, 1.0)
  expected = Prediction { mean: 20.0, variance: 0.25 }
  expect not model.is_wild(each(18.0, 20.0, 22.0), expected, 4.0)
  expect model.is_wild(each(17.999, 22.001), expected, 4.0)
}
