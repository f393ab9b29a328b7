# regime
This Stet package tells you when a stream of values has changed, and how much of its recent past
still describes the present. You might use it to watch a sensor's readings, the number of orders in
each hour, or whether each job failed.

A *regime* is a stretch of the stream in which the values behave in the same way. You give a detector
the values one at a time. It keeps a set of *hypotheses* about where the current regime began, each
with a probability. From those it predicts the next value, and announces a change once it's confirmed.
The method is called Bayesian online change-point detection.

## Getting started
Add the package to your program with `stet add DIR local/regime`, where DIR is this folder. Then choose
a model of your values, say how many values you expect between changes, and call `observe` on each.

```stet
import local/regime { Detector, Measurements }

fn main() {
  // Levels are around 20, give or take 10. Readings scatter by about 1 around their level.
  model = Measurements(typical: 20.0, spread: 10.0, noise: 1.0)
  var detector = Detector.new(model, expected_gap: 100.0)

  for reading in [20.1, 19.4, 20.6, 20.2, 19.8, 20.3, 26.2, 25.7, 26.5, 25.9, 26.1, 26.4] {
    if detector.observe(reading).change is some(change) {
      Console.print("changed at {change.start}, confirmed at {change.confirmed_at}")
    }
  }

  Console.print("the last {detector.relevant_past()} readings describe the present")
  Console.print("next: about {detector.predict().mean.to_fixed(1)}")
}
```
```text
changed at 6, confirmed at 10
the last 6 readings describe the present
next: about 26.1
```
A value's *position* is its number in the stream, counting from 0. Here the level jumps at position 6,
and the change is announced at position 10, once it has held for five readings.

For a larger example, run `stet run demo/main.stet`, which finds the 1899 drop in the Nile's flow.
Before you rely on announcements for an alarm, read "Limits".

## Choosing a model
The package has models for measurements, counts and yes-or-no outcomes. A model's settings say what to
expect of a regime before seeing it. Rough guesses will do, as long as they're in your data's units and
cover the levels that you may see.

| Model | Values | Within a regime | Settings |
|-|-|-|-|
| `Measurements(typical, spread, noise)` | F64, within ±1e50 | Normal, with its own mean and variance | Means are `typical` ± `spread`, and values are their mean ± `noise` |
| `Counts(typical, spread = typical)` | Int, 0 or more | Poisson | Mean counts are `typical` ± `spread` |
| `Outcomes(typical = 0.5, weight = 2)` | Bool | A fixed chance of a yes | The chance is about `typical`, a guess that's worth `weight` observations |

If none of these fits your values, see "A model of your own".

## Using a detector
`Detector.new` takes a model and these settings. Only `expected_gap` is required.

| Setting of `Detector.new` | Default | Meaning |
|-|-|-|
| `expected_gap` | | The average number of observations between changes |
| `max_hypotheses` | 200 | How many possible starts to keep. Memory and the time for each value grow with this, and not with the stream. At 200, a value takes about 13 µs |
| `min_support` | 0.9 | The probability that a change has to hold, from 0.5 to under 1 |
| `confirmation_period` | 5 | For how many observations in a row it has to hold that, and its evidence |
| `outliers` | none | `SetAside {}` sets outliers aside, as described below |

You can ask a detector for any of its answers at any time.

| Call or field | What it gives |
|-|-|
| `observe(value)` | An update, with the `change` that this value confirmed, if any, the probability that pruning `discarded`, and any `outliers` that this value revealed |
| `prune_before(position)` | Prunes the starts before that position, apart from the most probable, and gives the probability that they had. See "Pruning" |
| `most_likely()`, `likely_starts(count)`, `hypotheses()` | Hypotheses, each with a `start`, a `probability()` and a `summary` of the values since |
| `chance_lasted(length)` | The probability that the regime has lasted at least that long |
| `relevant_past(confidence = 0.9)` | How many of the latest values are in the regime, with that confidence |
| `predict()` | The next value's `mean`, `variance` and `standard_deviation()`, allowing for a change. For outcomes, the mean is the chance of a yes |
| `predict_if_unchanged()` | The same if the regime goes on, so its mean is the current level. It blends only the hypotheses' predictions |
| `log_likelihood(value)` | The log of that next value's probability or density. A low one is a surprise |
| `last_change`, `total_discarded`, `observed()` | The latest announcement, the sum of what was discarded, and the number of values |
| `waiting()`, `outlier_count()` | The wild values that are waiting, each with its `position` and `value`, and how many outliers there have been in all |

A bad setting fails with `InvalidSetting`, and a bad value, such as a NaN, with `InvalidValue`.

## When a change is announced
A change is announced once it has *held* for `confirmation_period` values in a row. It holds while it
has enough support, it has evidence, and its best start is more probable than every start before its
range.

**Support** is the probability of a *range* of starts, since neighboring ones share it. The range runs
from just after the previous change's range to the value where this change began to hold. The support
has to be at least `min_support`.

**Evidence** is needed because probability can come from `expected_gap` alone. The values must be at
least 100 times as likely with a new regime as they are if the last announced one goes on, or the
first. That new regime can begin at the best start, or up to a `confirmation_period` before it.
NOTES.md has the exact rule.

| Field of a `Change` | Meaning |
|-|-|
| `start` | The best start in the range, which is the most probable position of the new regime's first value |
| `support` | The probability of the range when the change was confirmed |
| `earliest_start` | The first position in the range |
| `supported_since` | The position where the change began to hold, which is the last in the range |
| `confirmed_at` | The position of the value that completed the confirmation period |

## Setting outliers aside
A glitch looks just like the start of a real change, and by default it can be announced as one. If your
data has glitches, ask the detector to wait and see what follows a surprising value.

```stet
import local/regime { Detector, Measurements, SetAside }

fn main() {
  model = Measurements(typical: 20.0, spread: 10.0, noise: 1.0)
  var detector = Detector.new(model, expected_gap: 100.0, outliers: SetAside {})

  for reading in [20.1, 19.4, 20.6, 20.2, 0.0, 19.8, 20.3, 26.2, 25.7, 26.5, 25.9, 26.1, 26.4] {
    update = detector.observe(reading)
    for outlier in update.outliers {
      Console.print("set aside {outlier.value} at {outlier.position}")
    }

    if update.change is some(change) {
      Console.print("changed at {change.start}, confirmed at {change.confirmed_at}")
    }
  }

  Console.print("the last {detector.relevant_past()} readings describe the present")
}
```
```text
set aside 0 at 4
changed at 7, confirmed at 11
the last 6 readings describe the present
```

| Setting of `SetAside` | Default | Meaning |
|-|-|-|
| `limit` | 4 | A value is *wild* if it's more than this many standard deviations from the mean of `predict_if_unchanged()`. It's finite, and at least 2 |
| `longest_burst` | 2 | How many wild values in a row can be outliers. It's at least 1, and less than `confirmation_period` |

For counts, a standard deviation under 1 is taken as 1, so that rare events aren't thrown away. The
first value is never wild, and nor is a yes or a no. With the setting on, a value takes about a quarter
longer.

A wild value *waits*, and affects no probability or prediction yet.
- If a value that isn't wild comes next, the waiting ones are *outliers*, for good, and that update
  reports them. The new value is *taken in*.
- If one more wild value would make more than `longest_burst` wait, they're all taken in, in order.
  That update reports any change that they confirm, and the sum of what pruning discarded.
- They're also all taken in if there would be more of them than the *allowance* of outliers, which then
  drops to 0. It starts full, at 5 × `longest_burst`. Each outlier uses up 1, and each value that
  isn't wild gives back a tenth. So wild values that keep coming are taken in, even with ordinary
  ones between them. By default, that's after 11 outliers if every other value is wild.
- A refused value changes nothing, so it neither ends a burst nor lengthens it.

Positions and lengths count every accepted value, including outliers and waiting ones. That goes for
`observed()`, `relevant_past` and `chance_lasted` too. The expected gap, the confirmation period, the
evidence, pruning and the summaries count only values that were taken in, and so does a hypothesis's
`index`, which is how many came before its `start`. A change is confirmed at the position of the value
that completed its period, even if that value waited and a later update reports it.

## Pruning
A detector's memory is bounded. Once it has `max_hypotheses`, each value drops one improbable
hypothesis, and rescales the others to add up to 1. The update reports the probability that was
`discarded`. If that's often large, raise `max_hypotheses`.

This pruning spares the newest quarter of the hypotheses, and up to a quarter more that are *bridges*.
A bridge's older neighbor is at least twice as long as its newer one. Bridges keep a start near any
change whose evidence comes slowly, such as a rare failure that stops.

You can also make a *request* to prune, as when you no longer keep your older records. After the first
example, this tells the detector that your records now begin at position 6:

```stet
discarded = detector.prune_before(6)  // About 1.98e-6. The starts 6 to 11 remain.
```
The hypotheses that start before the position are pruned, even bridges and the newest quarter, but
**the most probable hypothesis always stays.** The rest are rescaled to add up to 1. The result is the
probability that the pruned ones had, and it's added to `total_discarded`. If there's nothing to prune,
it's 0, and nothing changes.

- The position counts every accepted value, and may be an outlier's or a waiting value's. One that no
  value has yet fails with `InvalidSetting`.
- A request acts once. New hypotheses fill the freed places before a value prunes any more.
- A request isn't an observation. It announces nothing, and neither advances a confirmation period nor
  restarts it. Each remaining start keeps its evidence, which is still weighed against the whole of the
  last announced regime, or the first. A pruned start's evidence no longer counts toward a change.
- Once any request has removed anything, a change needs a *second ratio*: the values must also be 100
  times as likely with a new regime as with one that began at the last change's `supported_since`. That
  keeps a change whose true start was pruned from being announced again. It lasts for good, even if you
  stop asking.

## A model of your own
For any other kind of value, write a type that has the `Model` trait. It keeps a small *summary* of one
regime's values, and says from that how likely the next value is. This one is for waiting times.

```stet
import local/regime { Detector, Model, Prediction }

// Waits are exponential, with a gamma prior on each regime's rate.
data Waits { shape: F64 }
data WaitSummary { size: Size, total: F64 }

Waits is Model {
  Value = F64
  Summary = WaitSummary

  fn accepts(value: F64) -> Bool { 0.0 <= value <= 1e50 }

  // Only proofs use this.
  spec fn summarizes(summary: WaitSummary, values: [F64]) -> Bool { summary.size == values.size }

  fn empty_summary() -> WaitSummary { WaitSummary { size: 0, total: 0.0 } }

  fn extended(summary: WaitSummary, value: F64) -> WaitSummary {
    WaitSummary { size: summary.size + 1, total: summary.total + value }
  }

  fn log_likelihood(self, summary: WaitSummary, value: F64) -> F64 {
    a = @shape + F64(summary.size)
    b = 1.0 + summary.total
    (a / b).ln() - (a + 1.0) * (value / b).log1p()
  }

  fn predict(self, summary: WaitSummary) -> Prediction {
    a = @shape + F64(summary.size)
    mean = (1.0 + summary.total) / max(a - 1.0, 0.0)
    Prediction { mean, variance: mean * mean * a / max(a - 2.0, 0.0) }
  }
}

fn main() {
  var detector = Detector.new(Waits { shape: 2.0 }, expected_gap: 100.0)
  for wait in List.filled(30, 0.5) + List.filled(10, 8.0) {
    if detector.observe(wait).change is some(change) {
      Console.print("changed at {change.start}, confirmed at {change.confirmed_at}")
    }
  }
}
```
```text
changed at 30, confirmed at 34
```
A log likelihood has to be finite, but a prediction's mean or variance may be infinite. A model can also
have two optional members. `is_wild` says which values are wild, and without it none is.
`are_surely_equal` lets a detector be sure that values which are all the same aren't a change.
models/model.stet describes every member.

## Limits

### False alarms
- **Values in a regime are taken to be independent.** So a trend, a daily cycle or one wild outlier can
  be announced as a change. So can counts that scatter more than Poisson's do.
- **Noise is sometimes announced.** The table gives the false alarms in 100 expected gaps, in trials of
  a million steady values each, with the other settings at their defaults.

| Model | Values | Gap of 100 | Gap of 1,000 |
|-|-|-|-|
| `Measurements(20.0, 10.0, 1.0)` | 20 ± 1 | 0.2 | 0.2 |
| `Measurements(20.0, 1.0, 1.0)` | 20 ± 1 | 2.0 | 1.6 |
| `Counts(5.0)` | A mean of 5 | 1.1 | 0.9 |
| `Counts(0.5)` | A mean of 0.5 | 3.2 | 2.1 |
| `Counts(0.05)` | A mean of 0.05 | 1.2 | 0.9 |
| `Outcomes()` | 50% yeses | 3.4 | 2.3 |
| `Outcomes(0.05, weight: 20.0)` | 5% yeses | 1.6 | 2.0 |
| `Outcomes(0.01)` | 1% yeses | 0.5 | 1.7 |

### Changes that are found late, or never
- **A change whose evidence never reaches 100 isn't announced,** however probable it is. That happens if
  it's slight, or if there are too few values before it to compare with.
- **Far from `typical`, changes are found very late.** `Measurements(20.0, 10.0, 1.0)` announces a step
  from 20 to 25 on its sixth value. A step from 1,000 to 1,005 takes it over 1,600 values. So make
  `spread` wide enough for every level that you may see.
- **A trend or extra scatter can hide a change, however large.** If each value looks like another new
  regime, none holds for a confirmation period. `Counts(100.0)` raises no alarm when counts of 100 go to
  300, 500, 300, 500 and so on. `relevant_past()` still falls, there to 1, so watch that too. It helps
  to give such counts as measurements, which learn their scatter: `Measurements(100.0, 100.0, 10.0)`
  announces that surge on its sixth value.
- **Some settings announce nothing.** A newer change is always possible, and takes support from the one
  that's pending. So keep `confirmation_period` to at most 1 + `expected_gap` × (1 − `min_support`).
  Past that, even a blatant change may never be announced. With the default period, a run of noes and
  then yeses isn't announced at a gap of 100 and a support of 0.99, or at a gap of 10 and a support of
  0.9.
- **Pruning delays a change whose evidence comes slowly.** With fewer than about 24 hypotheses it can be
  missed, however small `discarded` is.

### Answers that can mislead
- **Only announcements need evidence.** `most_likely`, `relevant_past` and the predictions go by
  probability. So for rare events, they're best with a gap that's long enough to hold ten or more.
- **A brief regime can be announced after it's over, and its end may never be.** No detector can know at
  once that a regime has ended, so a change can go on holding for a few values more. Its end needs
  support and evidence of its own, and an announcement is never withdrawn or corrected. With
  `Counts(5.0)` and a gap of 100, seven tens among fives are announced two values after the last ten,
  and nothing follows.

So don't wait for an announcement to clear an alarm. Compare `most_likely()`'s start with `last_change`:
- If it's before the change's `start`, the change is no longer believed as it was announced. A few
  values before is only a better date. Before `earliest_start`, the detector believes that the older
  regime never ended. In that example it's back at 0 within 14 values of the last ten.
- If it's after the change's `supported_since`, the detector believes that a newer regime has begun.

A start that was pruned can't come back, so after `prune_before` the most likely one may stay where it
is. The mean of `predict_if_unchanged()` still returns to the old level, though more slowly.

### With outliers set aside
- **A glitch in the first value is still announced,** since the first value is never wild. If a sensor
  reads 0 as it powers on, and then about 20, a change is announced with start 1.
- **A burst that's longer than `longest_burst` is taken in,** so it can still be announced as a change.
  A glitch that comes just before a real change's first wild values, or among them, is taken in with
  them.
- **A real change that's near the limit can be dated late.** Some of its values are wild and some
  aren't, so it can lose its first values as outliers.
- **The line between glitches and a change is one wild value in 11.** If they're no more common than
  that, they can be set aside for ever, even if they're real. Past it, the rarer they are, the longer
  it takes. One in 6 is taken in within 60 × `longest_burst` values, and by default one in 10 loses 91
  as outliers first. Such a change is dated after the values that it lost.
- **A change can be announced in two stages,** if the values between the wild ones have moved too. When
  20 ± 1 goes to 18, 25, 18, 25, the 18s are announced while the 25s are still outliers, and the 25s
  are announced once they're taken in.
- **Glitches that come at random bunch up.** At one in 20 they're still set aside, but at one in 10 many
  are taken in, and announced as changes. Once the allowance is 0, it takes 10 ordinary values for
  each one in the next burst before that can be set aside.

### With requests to prune
- **A start before the request's position can still be listed, or announced.** The most probable one
  stays, however early it is. And a waiting value can become an announced start once it's taken in,
  even if it's before the position.
- **A change can be dated wrongly.** If its true start was pruned, an earlier one can be announced, even
  one from long before.
- **Frequent requests can hide a slow change.** In one trial, the chance of a yes switched between 5%
  and 0. Keeping 100 records after every value found 23 of 99 changes, and never asking found them all.
- **Frequent requests can also get noise after a change announced more often.** In trials of one step in
  noisy measurements, keeping 50 records after every value raised the extra announcements by a third.
- **A request just after an odd reading shortens the relevant past.** The true start may not be the most
  probable at that moment, and then it's pruned. Give the first example's detector 200 readings around
  20, a 25, `prune_before(100)` and 40 more around 20, and `relevant_past()` is 40. If the request
  comes at the end instead, it's 241.
- **The second ratio can hide a change that soon follows another.** The values before the last change's
  `supported_since` can no longer show a second change, so one that began by then isn't announced. A
  slight one that comes soon after, such as the end of a brief spell, has few values to be compared
  with, and can be announced late or never. A blatant one is on time.

### With a model of your own
- **`observe` panics if your model finds the value impossible under any hypothesis,** even if another
  finds it likely. A model of a switch that stays put within a regime panics on a no and then a yes. So
  give every value that you accept some chance, however small.
- **An infinite variance can keep any value from being wild.** It does no harm before a regime's first
  value. But if it's still infinite after one, so is the blend's, and no value is that far from the mean.

## What's proved
The compiler proves the following for the package's three models, on any stream. In short, the detector
keeps its records correctly, and follows its rules for pruning and announcing. That its probabilities,
evidence and predictions are right is only tested. "Where the proofs stop", below, applies to every
line here.

**Values and settings.**
- A setting is refused exactly when it's outside its range. Accepted settings stay as they were given.
- `observe` refuses a value exactly when it's outside its model's range, and then nothing changes.
- Every accepted value is just one of these: taken in, reported once as an outlier, or still waiting.
  No more than `longest_burst` ever wait. The first value is always taken in, and so is a yes or a
  no, and every value if outliers aren't set aside.
- Wild values wait, become outliers or are taken in by the rules above, including the allowance. One
  that waits changes no hypothesis, evidence or confirmation period. Which values are wild is only
  tested.
- Of any n values in a row, at most (n + 50 × `longest_burst`) / 11 become outliers.
- An update reports the change that any value it took in confirmed, even a value that had waited.
- A start is the position of a value that was taken in, and so are a change's `supported_since` and
  `confirmed_at`.

In the rest, summaries, pruning, evidence and confirmation count only the values that were taken in.

**Hypotheses and pruning.**
- Each hypothesis summarizes exactly the observations since its own start: their number, and their
  total, their number of yeses, or their running mean and squared deviations as floats round them.
- There are never more than `max_hypotheses`, and no two have the same start.
- Pruning keeps the most probable hypothesis (the earliest, in a tie).
- A value prunes a hypothesis only when the set is full. It takes the least probable that isn't a
  bridge or in the newest quarter (the latest, in a tie), and reports the probability that it had.
  Adding those up for a burst is only tested.
- `prune_before` leaves exactly the most probable hypothesis and those that start at the position or
  later, each with its start, summary and evidence. It reports the total probability of the others,
  and adds that to `total_discarded`. If there are none, it reports 0 and changes no probability.
- `prune_before` leaves alone the confirmation period, the last change, the number observed, the
  waiting values and the outliers. The next value can still drop a pending change, if its support or
  evidence was pruned, or it lacks the second ratio.
- `prune_before` refuses a position exactly when no value has it, and then nothing changes.
- No hypothesis is more than twice as long as the next newer one, and the newest has one value. The
  oldest is an exception once `prune_before` has removed anything. This is proved for the first
  33 million values at the default `max_hypotheses` of 200. That number doubles with each 8 more
  hypotheses, and halves with each 8 fewer. With under 8, it isn't proved.

**Announcements.**
- A change is announced only when its range of starts has had both `min_support` and evidence at every
  observation of a whole confirmation period. One that holds for the whole period is announced on
  time. If several starts tie for the best, that's proved only if each has evidence.
- Nothing is announced while the values since the last announced start are all the same, whatever the
  settings. Before the first announcement, that means all the values so far.
- The summary of "no change", which evidence is weighed against, is of exactly the values since the last
  announced start, or of all of them if there's none. The second summary is of exactly those since
  the last `supported_since`.
- Once a request has removed something, nothing is announced while the values since the last change's
  `supported_since` are all the same. A stream that steps from one constant value to another then
  gets no second announcement, whatever was pruned.
- A change's `support` is the probability of its range when it's confirmed, and no start in that
  range is then more probable than its `start`. Every start before the range is less probable.
- Each change's range begins just after the previous one's ends. So no start counts toward two
  announcements, and each announced start is later than the one before.
- `last_change` is the latest announcement, or none if there hasn't been one.

**Answers.**
- `most_likely` gives the most probable hypothesis, and `likely_starts` the most probable few, in order.
- `chance_lasted` is the share of the probability that's held by hypotheses at least that long.
- `relevant_past` is the length of one of the hypotheses, or 0 before the first value. Every length
  up to it has a `chance_lasted` of at least the confidence, and no greater length does.

**Where the proofs stop.**
- They take the probabilities and each start's evidence as the detector works them out. They don't
  show that those are right, or that evidence means a ratio of 100.
- They speak only of the starts that pruning has left. If the true start was pruned, a change can be
  missed, or announced with high support at a start that's far from it.
- Where values vary within a regime, they don't show that one real change is announced only once, just
  that two announcements never share a start. Noise soon after a real change can be announced as
  another, most often with a short gap or a low `min_support`.
- The second sentence about `relevant_past` supposes that no probability is negative, and that their
  total is positive and finite. That's only tested.
- They're about calls that return, and don't rule out a panic.
- They don't cover a model of your own. If it follows Bayes' rule for independent values, then only
  rounding could get a change announced while the values are all the same. To rule that out too, give
  it the optional member `are_surely_equal`.

## What's only tested
- That the probabilities and the rescaling are right. They're compared with Bayes' rule over every
  way of cutting up a short stream, and with a plain version of pruning. They still add up to 1
  after a million values. Rounding does spoil them if a model is nearly certain of a rate and a count
  is absurdly far from it, as with `Counts(5.0, spread: 1e-9)` and the largest Int.
- That the probabilities keep their proportions, and add up to 1, after `prune_before`. They're
  compared with the plain version of pruning.
- That the evidence is right. Announcements of outcomes are compared with a plain version that works
  it out from whole runs of values.
- That with outliers set aside, the answers are exactly those of a plain detector given only the
  values taken in, and asked to prune the same starts, apart from positions and lengths. That test
  also works out which values are wild.
- That steady streams seldom raise an alarm, even with glitches if those are set aside.
- That once frequent wild values are taken in, the prediction follows and a change is announced.
- The predictions and `log_likelihood`, against Bayes' rule and each other. That
  `predict_if_unchanged` owes nothing to a new regime is tried with a model of a user's own.
- That the running mean and squared deviations stay close to the exact ones.
- That `change.start` is the earlier of two equal starts.
- The defaults, and the examples above. The figures from trials in "Limits" were only measured.
- That a change whose evidence comes slowly is noticed, and that a blatant one is announced if the
  period is as short as advised.
- That one real change gives one announcement. That's statistical, and is tried on noisy streams of
  up to a million values, and on slight steps under many schedules of `prune_before`.
- That a later change is still announced after requests to prune.

## What's checked on every call
- That each hypothesis's log probability stays finite, which is also tested at the ends of every range.
  This is the check that fails when a model of your own finds a value impossible.
- That a confidence for `relevant_past` is more than 0 and at most 1.

A call that breaks either of these panics.

## Working on the package
| Where | What's there |
|-|-|
| regime.stet | The public calls, and their claims |
| inference/screen.stet | Whether a value is taken in, waits or is an outlier |
| inference/tracker.stet | How a value that's taken in updates the beliefs, the evidence and the confirmer |
| inference/update.stet | What a caller is told, and what the code means by a position, an index and a place |
| models/ | The `Model` trait, and the three models |
| proved.stet | Calls that get the generic code proved for each of those models |
| regime.tests, tests/ | The tests of the settings, and the others by subject. Their shared helpers are in tests/support/ |
| test/ | Three scripts that each run a million values |

NOTES.md has the rules that must always hold. To check a change, run `stet prove --thorough`, and then
`stet test --thorough --scripts`.
