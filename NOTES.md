# Notes

## Rules that must always hold
1. Each hypothesis summarizes exactly the values taken in since its own start.
2. The probabilities are those of Bayes' rule, apart from what pruning has discarded, and add up to 1.
3. There are never more hypotheses than `max_hypotheses`.
4. Pruning, even on request, never removes the most probable hypothesis, and reports how much probability it discarded. Each hypothesis that remains keeps its start, its summary and its ratios. Their probabilities keep their proportions, apart from rounding.
5. Given enough hypotheses, pruning doesn't hide a change just because its evidence comes slowly. But a request to prune spares no bridge before its position.
6. A change is announced only after both its support and its evidence have held for the whole confirmation period.
7. No change is announced twice, even after requests to prune.
8. A stream whose values are all the same never has a change announced, whatever the settings.
9. A value or a request that's refused changes nothing.
10. A request to prune isn't an observation. It announces nothing, and neither advances a confirmation period nor restarts it.
11. Every accepted value is just one of these: taken in, reported once as an outlier, or still waiting. No more than the longest burst ever wait. Wild values that keep coming are soon taken in: of any n values in a row, at most (n + 50 × `longest_burst`) / 11 are outliers.
12. Apart from positions and lengths, the answers are exactly those of a plain detector given only the values taken in, and asked to prune the same starts. So no change is lost by waiting.
13. The prediction that supposes no change blends only the hypotheses' predictions.

## Other rules

**Settings**
- A `spread`, a `noise`, a `weight` and a count's `typical` are from 1e-50 to 1e50, so that no product overflows. `expected_gap` is finite and more than 1.

**Announcements**
- The first regime, which begins at position 0, is never announced as a change.
- Support and evidence are judged after pruning and rescaling. The value where a change begins to hold is the first of its confirmation period. A lapse in its support or its evidence, or an earlier start that draws level with its best one, starts the period again.
- A change's `earliest_start` is one more than the last change's `supported_since`, even if the value there was an outlier.

**Evidence**
- A change has evidence while its best start has a ratio of at least 100, or another start does that's in its range, has a hypothesis, and is at most `confirmation_period` values taken in before the best. Of equally probable starts, the earliest is the best. Rounding decides a ratio of exactly 100.
- A start's ratio is a product, with a factor A / B for each value from that start on. It leaves out the values up to and including the one that confirmed the last announcement. A is the model's probability, or density, for the value, given the earlier values from that start on. B is the same, given the earlier values from the last announced `start` on, or from 0 if there's none. With `Outcomes(0.01)`, a yes after 199 noes has A = 0.02 / 2 and B = 0.02 / 201, so a start at the yes has a ratio of 100.5.
- Once any request has removed a hypothesis, a start's ratio counts as at least 100 only if its second ratio is too. That's the same product, except that B is given only the earlier values from the last change's `supported_since` on, or from 0 if there's none. This applies from the next value on, even to a change that was announced or pending before the request.

**Pruning**
- The quarters that pruning spares count the hypothesis just added, and are rounded down. If more than a quarter would be bridges, the factor between their neighbors' lengths goes from 2 to 3, 4 and so on, until they fit. With `max_hypotheses` under 7 there are no bridges.
- `prune_before` takes a position from 0 to `observed() - 1`. Any other, even a negative one, fails with an `InvalidSetting` named "position".
- If the position is a waiting value's, every start is before it, so just the most probable remains.
- `total_discarded` adds up a burst's losses one at a time, as a plain detector would. So it can differ by rounding from the sum of the updates' `discarded` and what `prune_before` reported.

**Outliers**
- A value's distance from the mean is compared with the limit times the standard deviation, as floats round those two. A user's own model that says which values are wild isn't asked about the first value, or with the setting off.
- A value that isn't wild first takes 1 from the allowance for each outlier that it reveals, and then adds exactly a tenth, unless it's full. A burst that's within the allowance but longer than `longest_burst` costs nothing.

**Predictions**
- A hypothesis whose weight rounds to 0 is left out of a prediction. Any other's infinite mean or variance makes the blend's infinite, and a blend with an infinite mean has an infinite variance.
