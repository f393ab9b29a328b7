test "the chances of all counts add up to 1" {
  model = Counts(4.0, each(0.01, 4.0, 8.0))
  summary = CountSummary { size: each(0, 1, 50), total: each(0, 30) }
  if summary.size == 0 and summary.total > 0 { return }
  var total = 0.0
  for count in 0..1000 { total += model.log_likelihood(summary, count).exp() }
  expect total.is_near(1.0, 1e-12)
}

// The expected values are from the textbook formula, worked to 70 digits. In F64s, that formula
// gets no digit of the first one right.
test "counts in the billions keep their precision" {
  model = Counts(1e9)
  long = CountSummary { size: 1_000_000, total: 1_000_000_000_000_000 }
  expect model.log_likelihood(long, 1_000_030_000).is_near(-11.730582001618913, 1e-9)
  expect model.log_likelihood(long, 3).is_near(-999999439.6222982, 1e-5)
  expect model.log_likelihood(Counts.empty_summary(), 2_000_000_000)
    .is_near(-22.72326583694641, 1e-9)
}

test "the likelihood is a probability at the ends of every range" {
  model = Counts(each(1e-50, 1.0, 1e50), each(1e-50, 1.0, 1e50))
  var summary = Counts.empty_summary()
  for _ in 0..each(0..=2) { summary = Counts.extended(summary, each(0, Int.max_value())) }
  log_likelihood = model.log_likelihood(summary, each(0, 1, Int.max_value()))
  expect log_likelihood.is_finite() and log_likelihood <= 0.0
}

test "a count is wild if it's past the limit on either side, and not if it's exactly there" {
  expected = Prediction { mean: 100.0, variance: 100.0 }
  expect not Counts(1.0).is_wild(each(70, 100, 130), expected, 3.0)
  expect Counts(1.0).is_wild(each(69, 131), expected, 3.0)
}

test "in judging a count, a standard deviation under 1 is taken as 1" {
  expected = Prediction { mean: 0.0, variance: each(0.0, 0.01, 1.0) }
  expect not Counts(1.0).is_wild(4, expected, 4.0)
  expect Counts(1.0).is_wild(5, expected, 4.0)
}
