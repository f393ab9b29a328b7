test "the default model follows Laplace's rule of succession" {
  summary = OutcomeSummary { size: 8, yes_count: 6 }
  expect Outcomes().log_likelihood(summary, true).exp().is_near(0.7, 1e-15)
  expect Outcomes().log_likelihood(summary, false).exp().is_near(0.3, 1e-15)
}

test "a guess counts for as many observations as its weight" {
  summary = OutcomeSummary { size: 10, yes_count: 5 }
  expect Outcomes(0.1, weight: 30.0).log_likelihood(summary, true).exp().is_near(0.2, 1e-15)
}

test "a yes and a no are both possible, and their chances add up to 1" (
  outcomes: Outcomes,
  summary: OutcomeSummary,
) {
  yes = outcomes.log_likelihood(summary, true)
  no = outcomes.log_likelihood(summary, false)
  expect yes.is_finite() and no.is_finite()
  expect (yes.exp() + no.exp()).is_near(1.0, 1e-12)
}

test "a yes or a no is never wild, however surprising it is" {
  expected = Prediction { mean: each(1e-9, 1.0), variance: 1e-9 }
  expect not Outcomes().is_wild(each(true, false), expected, 2.0)
}
