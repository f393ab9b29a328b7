# Reviews

## 2027-01-08, of 8be741a

**What I tried,** all through a caller that isn't committed. Only the bug below turned up.
- 10,000 random runs against a separate version written from README.md and NOTES.md. They mixed all
  three models, 1 to 200 hypotheses, outliers, refused values and requests to prune.
  Every answer agreed. 18 runs were cut short at a near tie.
- 20,000 runs at the ends of every range: no panic, no NaN, and the probabilities added up to 1.
- 32,000 single steps without noise, with and without requests: none was announced twice.
- Streams of 100,000 noisy values with known changes, under five schedules of archiving.
- 20,000 hypotheses, and 100,000 waiting values. Nothing was unduly slow.
- I didn't try a model of a user's own.

Unless a case says otherwise, the detector is `Detector.new(Measurements(20.0, 10.0, 1.0), 100.0)`.
*Calm* is the 40 readings 19, 21, 19, 21 and so on. *Keeping N* means calling
`prune_before(observed() - N)` after each value, once there are N.

### Bug: with frequent `prune_before`, one change can be announced twice, first from before it happened
**Input.** 1,500 readings: 19 at even positions and 21 at odd ones, except for one 25 at position 399.
From position 700 on, each is 1 higher. Keep 10 up to and including position 899, and then stop asking.

**Right answer.** At most one announcement, since there's one change and no noise. SPEC.md says "never
twice", as does rule 6 in NOTES.md. With no requests there's just one, with start 701, confirmed at
727. With the same requests and no step at 700 there's none, so the 25 isn't a change.

**What it did.** It announced two:

| `start` | `confirmed_at` | `support` |
|-|-|-|
| 400 | 869 | 0.993 |
| 891 | 973 | 0.953 |

The first is dated 300 readings before the step, and 460 before the oldest record that's kept.

**It also happens on a steady schedule.** With `rng = random.new(486)`, take 900 readings of
`20.0 + rng.normal()`, each 1 higher from position 600 on, and keep 50 throughout. It announces start
510 at 638 (support 0.995), and then start 643 at 691 (0.987). With no requests there's just start
601, at 626.

It's rare. Of seeds 0 to 999, this one announced the change twice in that way, and four more dated it
over 50 readings too early. I saw it only with small changes, and with 50 records kept or fewer. My
separate version gives the same two announcements for the first input, so the written rules allow them.

### For the owner to decide
Each of these follows the written rules, and could hurt a user.

1. **With outliers set aside, a lasting change can be thrown away for good.** Give `SetAside {}` calm,
   and then 19, 30, 21, 30 repeated 250 times. 499 of those 1,000 values become outliers, nothing is
   announced, and it predicts 20 ± 1. With the setting off, a change is announced at 46. A sensor that
   reads whole numbers meets this easily. After forty 20s, and then 20, 21, 20, 19 repeated 250 times,
   every 19 and 21 is set aside although `noise` is 1, and the next value is put at 20 ± 0.06. README.md
   only warns that a change can lose its first values and be dated late.
2. **Archived starts are still listed and announced,** which is what the ticket wanted to end.
   - After calm, `prune_before(20)` leaves start 0 with 0.994. That's the usual result on a steady
     stream. It's the open question in NOTES.md, where the ticket and SPEC.md disagree.
   - A waiting value is a second way, which README.md doesn't mention. With `SetAside {}`, give calm,
     29, 31, `prune_before(41)`, 29, 31, 29. It announces start 40.
3. **Frequent requests can hide a slow change, with no warning.** With `Outcomes(0.05)` and a gap of
   1,000, let the chance of a yes switch between 5% and 0 every 1,000 values. Of 99 such regimes, all
   got an announcement with no requests, and 28 did when keeping 100. All did if the same request came
   only every 100 values. Rule 8 in NOTES.md allows this, but README.md gives no advice on it.
4. **One odd reading just before a request shortens the relevant past.** Give calm five times, 25,
   `prune_before(100)`, and calm again. Start 0 wasn't the most probable at that moment, so it goes,
   and `relevant_past()` is 40. It's 241 if the request comes at the end, or not at all.
5. **A request can cancel a pending change,** though the ticket says that it doesn't restart a period.
   Calm three times, 28, and then calm announces start 121 at 125. With `prune_before(121)` after
   position 123, nothing is announced, since the evidence was start 120's. NOTES.md has this rule.
6. **A short gap or a high support is accepted, and can then announce nothing.** With `Outcomes()`, 100
   noes and 300 yeses give no change at a gap of 10, or at a gap of 100 with a support of 0.99.
   README.md warns of it, but `Detector.new` doesn't.

## 2027-01-08, a second review, of a61df99

**What I tried,** where the first review didn't look, through callers that aren't committed.
- Three models of a user's own, which found the bug below. One with a Map for its summary matched
  `Outcomes()` exactly in 500 runs, with requests to prune, and with copies of the detector fed apart.
- Importing the package by `stet add`. README.md's two programs print what it says, and
  `stet prove deps` and `stet release` pass there.
- `log_likelihood` against closed forms worked to 60 digits, on 600 short streams, with noise from
  1e-12 to 1e12 and typical counts up to 1e15. The worst error was 4e-8.
- About 28,000 noiseless streams of one or two steps, including rare events, brief spells and
  changes in variance. With no requests to prune, none had more announcements than steps.
- Poor guesses at a model's settings, 1 to 2,000 hypotheses, and periods up to 1,001.
- Changing one argument at a time. Only `max_hypotheses` more than doubled the time for a value.
- README.md's table of false alarms, with new streams. It's roughly right. Over 8 million values each,
  I got 3.1 for its 2.0 with `Outcomes(0.05, weight: 20.0)`, and 0.14 for its 0.5 with `Outcomes(0.01)`.

The gap is 100 and the other settings are the defaults, unless a case says otherwise.

### Bug: with a user's own model, `predict_if_unchanged` can be NaN, and then no outlier is set aside
**Input.** The usual model of waiting times: exponential, with a gamma prior of shape 2 and rate 1. For
a summary of `size` values that add up to `total`, let a = 2 + size and b = 1 + total.

| Member | Gives |
|-|-|
| `log_likelihood` | `(a / b).ln() - (a + 1.0) * (value / b).log1p()` |
| `predict` | A mean of `b / (a - 1.0)`, and a variance of `mean * mean * a / (a - 2.0)` |
| `is_wild` | The same as for `Measurements` |

Its variance is infinite before a regime's first value, and finite after it. `Model` and README.md ask
only that log likelihoods be finite, and they are. With `SetAside {}`, give it the 40 values 0.5, 1.5,
0.5, 1.5 and so on, then a glitch of 1,000, and then 40 more of 1.5, 0.5.

**Right answer.** After 40 values, `predict_if_unchanged()` has a mean of 1.004 and a variance of 1.097.
It supposes that the regime goes on, and that's the blend of the 40 hypotheses' predictions, which are
all finite. So the 1,000 is an outlier, and nothing is announced. A shape of 2.000001 gives just that.

**What it did.** The variance was NaN. With no warning, the 1,000 was taken in, there were no outliers,
and it announced a change with start 41, confirmed at 45, with a support of 0.959. The three built-in
models aren't affected.

### For the owner to decide
Each of these could hurt a user.

1. **A brief regime can be announced after it's over, and its end never announced.** Give `Counts(5.0)`
   300 fives, 7 tens and then 100,000 fives. It announces start 300 at 308, two values after the last
   ten, and nothing more, though `most_likely()` goes back to start 0. So an alarm is never cleared.
   With Poisson noise and a spell of 8, it announced 739 of 1,000 spells, 266 of them after they'd
   ended, and never cleared 130. README.md says "A regime that ends before its change is confirmed
   isn't announced", which is untrue here. I don't count it as a bug, since no detector can know at
   once that a regime has ended.
2. **With `Counts`, a huge change can go unannounced if the counts keep moving.** Give `Counts(100.0)`
   300 counts of 100, and then 200, 300 and so on up to 3,100. Nothing is announced. Nor is anything
   if they grow by 20% a value to 900,000, or go 300, 500, 300, 500 for 1,000 values.
   `Measurements(100.0, 100.0, 10.0)` announces those last two by 307. README.md warns only that trends
   and extra scatter can be reported as changes, and not that they can hide one.
3. **Once the level is far from `typical`, plain changes are missed for a long time.** Give
   `Measurements(20.0, 10.0, 1.0)` 300 readings of 19, 21, then 300 of 999, 1,001, and then 1,004, 1,006
   from 600 on. That last step is confirmed at 2,243, with start 627, and after 300 of its values
   `relevant_past()` is still 600. The same step from 20 to 25 takes 6 values. README.md says that
   rough guesses will do, but not how rough.
4. **With outliers set aside, a glitch in the very first value is announced.** With that model and
   `SetAside {}`, a 0 and then calm announces start 1 at 5. The first value is never wild, as the rules
   say, so a sensor that reads 0 as it powers on raises an alarm.
5. **A user's own model panics if any one hypothesis finds a value impossible.** Take a model of a
   switch that stays put within a regime, and give it a no and then a yes. The detector's
   `log_likelihood` of the yes is a sound -5.3, but `observe` panics with "The value doesn't meet its
   type's `where` clause". `Model` does ask for finite likelihoods, so models with hard limits are out.
