// Compares every field of every announcement with a plain version, which keeps what the detector
// believed after each value, and then searches that record as README.md describes.

import random
import regime { Change, Detector, Outcomes }
import ../support/schedule { Requests, due }

// The chance that one regime has just these outcomes, if every chance of a yes is equally likely.
fn chance_of(run: [Bool]) -> F64 {
  yeses = run.count(is_yes => is_yes)
  (
    F64(yeses + 1).ln_gamma() + F64(run.size - yeses + 1).ln_gamma() - F64(run.size + 2).ln_gamma()
  ).exp()
}

// The evidence for a start, as NOTES.md gives it. It uses whole runs of values, and no summary.
// Once a request has removed anything, it's the lesser of two ratios.
fn plain_evidence(
  values: [Bool],
  start: Int,
  last_change: Change?,
  needs_second_ratio: Bool,
) -> F64 {
  ratio = plain_ratio(values, start, last_change?.start else 0, last_change)
  if not needs_second_ratio { return ratio }
  min(ratio, plain_ratio(values, start, last_change?.supported_since else 0, last_change))
}

fn plain_ratio(values: [Bool], start: Int, unchanged_since: Int, last_change: Change?) -> F64 {
  first = max(start, (last_change?.confirmed_at else -1) + 1)
  if_changed = chance_of(values[start..]) / chance_of(values[start..first])
  if_changed / (chance_of(values[unchanged_since..]) / chance_of(values[unchanged_since..first]))
}

// Each row holds the probability of every start after one value, with 0 for those that were pruned.
// The first `before_removal` values came before any request had removed a start.
fn plain_changes(
  values: [Bool],
  rows: [List<F64>],
  before_removal: Int,
  min_support: F64,
  period: Int,
) -> List<Change> {
  var changes = List<Change>(), earliest = 1, since = 1
  while since + period <= rows.size {
    end = since + period
    lapse = rows[since..end].find_where(row => {
      best = row[..since + 1].find_max_by(chance => chance) else panic("a row isn't empty")
      if row[earliest..since + 1].sum() < min_support or best < earliest { return true }
      for start in max(earliest, best - period)..=best {
        evidence =
          plain_evidence(values[..row.size], start, changes.last(), row.size > before_removal)

        // 22 yeses and 2 noes make exactly 100, which ln_gamma's rounding would put just under.
        if row[start] > 0.0 and evidence >= 100.0 - 1e-9 { return false }
      }

      true
    })

    if lapse is some(held) {
      since += max(held, 1)
      continue
    }

    range = rows[end - 1][earliest..since + 1]
    changes.push(Change {
      start: earliest + (range.find_max_by(chance => chance) else panic("the range has support")),
      support: range.sum(),
      earliest_start: earliest,
      supported_since: since,
      confirmed_at: end - 1,
    })

    earliest = since + 1
    since = end
  }

  changes
}

// Returns the number of announcements.
fn expect_plain_changes(
  values: [Bool],
  gap: F64,
  capacity: Int,
  min_support: F64,
  period: Int,
  requests: Requests? = none,
) -> Int {
  var detector = Detector.new(Outcomes(), gap, capacity, min_support, period)
  var rows = List<List<F64>>(), changes = List<Change>(), before_removal = values.size
  for at, value in values {
    if detector.observe(value).change is some(change) {
      expect change.confirmed_at == at
      changes.push(change)
    }

    var row = List.filled(at + 1, 0.0)
    for each in detector.hypotheses() { row[each.start] = each.probability() }
    rows.push(row)
    position = due(requests, at + 1) else continue
    count = detector.hypotheses().size
    detector.prune_before(position)
    if detector.hypotheses().size < count { before_removal = min(before_removal, at + 1) }
  }

  expect changes == plain_changes(values, rows, before_removal, min_support, period)
  changes.size
}

test "announcements agree with the plain version" (values: List<Bool>) {
  _ = expect_plain_changes(values, 8.0, each(1, 3, 200), each(0.5, 0.9), each(1, 3))
}

test "announcements agree with the plain version when the evidence is exactly enough" {
  values = List.filled(22, true) + List.filled(2, false)
  _ = expect_plain_changes(values, 8.0, each(1, 3, 200), each(0.5, 0.9), each(1, 3))
}

test "announcements agree with the plain version on streams that keep changing" {
  var rng = random.new(each(0..3)), values = List<Bool>()
  for at in 0..200 {
    values.push(rng.chance(if at / 25 % 2 == 0 { 0.1 } else { 0.8 }))
  }

  gap = each(8.0, 50.0)
  count = expect_plain_changes(values, gap, each(6, 50), each(0.5, 0.9), each(1, 2, 5))

  // At the short gap a newer change is always likely, so support may never last a whole period.
  if gap == 50.0 { expect count >= 3 }
}

// The plain version is only told when a request first removed something, so its periods owe nothing
// to them.
test "announcements agree with the plain version when old starts are pruned on request" {
  var rng = random.new(each(0..3))
  values = List.filled_by(200, at => rng.chance(if at / 25 % 2 == 0 { 0.1 } else { 0.8 }))
  requests = Requests { interval: each(1, 7, 20), kept: each(1, 4, 20) }
  count = expect_plain_changes(values, 50.0, each(6, 50), each(0.5, 0.9), each(1, 5), requests)
  if requests.kept == 20 { expect count >= 3 }
}
