// The defaults and the ranges of every setting. These tests are here because one of them reads a
// detector's private fields. Those on other subjects are in tests/, and see only what a user does.

import ./tests/support/helpers { sensor }

test "a detector's defaults are those in README.md" {
  detector = Detector.new(Outcomes(), 100.0)
  expect detector.tracker.beliefs.capacity == 200 and detector.screen.rule is none
  expect detector.tracker.confirmer.min_support == 0.9 and detector.tracker.confirmer.period == 5
}

test "the models' defaults are those in README.md" {
  expect Counts(7.0) == Counts(7.0, spread: 7.0)
  expect Outcomes() == Outcomes(typical: 0.5, weight: 2.0)
}

test "the defaults for outliers are a limit of 4 and a longest burst of 2" {
  expect SetAside {} == SetAside { limit: 4.0, longest_burst: 2 }
}

test "the default confidence for the relevant past is 0.9" {
  // After two yeses, the chance that both are in one regime is 4 * (gap - 1) / (4 * gap - 1).
  for (gap, length) in [(7.74, 1), (7.76, 2)] {
    var detector = Detector.new(Outcomes(), gap)
    for _ in 0..2 { detector.observe(true) }
    expect detector.relevant_past() == length
  }
}

test "the expected gap has to be finite and more than 1" {
  gap = each(1.0, 0.0, -5.0, F64.infinity(), F64.nan())
  expect Detector.new(Outcomes(), gap) fails InvalidSetting { name: "expected_gap", .. }
}

test "there has to be room for one hypothesis" {
  expect Detector.new(Outcomes(), 10.0, each(0, -1)) fails InvalidSetting {
    name: "max_hypotheses",
    ..,
  }
}

test "the settings for confirmation are checked" {
  support = each(0.49, 1.0, F64.nan())
  expect Detector.new(Outcomes(), 10.0, min_support: support) fails InvalidSetting {
    name: "min_support",
    ..,
  }

  expect Detector.new(Outcomes(), 10.0, confirmation_period: 0) fails InvalidSetting {
    name: "confirmation_period",
    ..,
  }
}

test "the limit has to be finite and at least 2" {
  expect sensor(SetAside { limit: each(1.9, F64.infinity(), F64.nan()) }) fails InvalidSetting {
    name: "limit",
    ..,
  }

  _ = sensor(SetAside { limit: 2.0 })
}

test "the longest burst has to be at least 1, and less than the confirmation period" {
  expect sensor(SetAside { longest_burst: each(0, 5) }) fails InvalidSetting {
    name: "longest_burst",
    ..,
  }

  _ = sensor(SetAside { longest_burst: each(1, 4) })
  expect Detector.new(
    Outcomes(),
    100.0,
    confirmation_period: 2,
    outliers: SetAside {},
  ) fails InvalidSetting { name: "longest_burst", .. }
  _ = Detector.new(Outcomes(), 100.0, confirmation_period: each(1, 2))
}

test "settings for measurements that make no sense are refused by name" {
  bad = each(-1e51, F64.infinity(), F64.nan())
  expect Measurements(bad, 1.0, 1.0) fails InvalidSetting { name: "typical", .. }
  expect Measurements(0.0, bad, 1.0) fails InvalidSetting { name: "spread", .. }
  expect Measurements(0.0, 1.0, bad) fails InvalidSetting { name: "noise", .. }
  expect Measurements(0.0, 1.0, 0.0) fails InvalidSetting { name: "noise", .. }
}

test "settings for counts that make no sense are refused by name" {
  bad = each(0.0, -1.0, F64.infinity(), F64.nan())
  expect Counts(bad) fails InvalidSetting { name: "typical", .. }
  expect Counts(1.0, bad) fails InvalidSetting { name: "spread", .. }
}

test "settings for outcomes that make no sense are refused by name" {
  expect Outcomes(each(0.0, 1.0, -0.5, F64.nan())) fails InvalidSetting { name: "typical", .. }
}

test "a weight has to be positive and finite" {
  weight = each(0.0, -1.0, F64.infinity(), F64.nan())
  expect Outcomes(0.5, weight) fails InvalidSetting { name: "weight", .. }
}

test "a refused setting's message says what was wrong" {
  message = {
    _ = Detector.new(Outcomes(), 1.0)
    ""
  } catch e {
    e.text()
  }

  expect message == "expected_gap must be finite and more than 1"
}
