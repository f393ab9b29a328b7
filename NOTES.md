# Notes

## Open questions about the spec
- **Should a possible newer change count against one that's waiting?** Here it does, so some ordinary
  settings never announce a blatant change, such as outcomes with a gap of 100 and a `min_support` of
  0.99. Leaving later starts out of the support would announce those, but brings more repeats and
  false alarms: about 31 and 345 in place of 2 and 81, for 1,000 changes in outcomes at a gap of 30.
  The spec forbids repeats and doesn't promise an announcement, so the stricter rule stands.
- **Should a change need evidence in the values?** Here its probability is enough, and that can come
  from `expected_gap` alone. So an unchanging stream of rare events can be announced every two gaps.
  The alternative is to ask that the values favor the change too, which needs another threshold.
- **What makes two announcements the same change?** The spec doesn't say, and the best guess at a
  start often moves by a few places as values arrive. Here a change is a range of starts, which ends
  at the observation where it gained enough support. Only a start after that range is another change,
  and only once it's more probable than every earlier start.
- **Is one wild value a change?** Here it can be. A hypothesis has to summarize every observation
  since its start, so none can skip an outlier, and a large enough one begins a new regime.
  A single reading 8 times the noise from its level is announced, and the past before it is forgotten.
  The alternative is a model with heavier tails, which has no small, exact summary.

## Rules that must always hold
1. Each hypothesis summarizes exactly the observations since its own start.
2. The probabilities are those of Bayes' rule, apart from what pruning has discarded, and add up to 1.
3. There are never more hypotheses than I allowed.
4. Pruning never removes the most probable hypothesis, and I'm told how much probability it discarded.
5. A change is announced only after it has held enough support for the whole confirmation period.
6. No change is announced twice.
7. A value that's refused changes nothing.
8. Given enough hypotheses, pruning doesn't hide a change just because its evidence comes slowly.

## Other rules
- Pruning removes the least probable hypothesis that isn't in the newest quarter or a bridge. A quarter counts the one just added, and is rounded down. In a tie, the earlier start counts as more probable.
- If more than a quarter would be bridges, the factor between their neighbors' lengths goes from 2 to 3, 4 and so on, until they fit. With `max_hypotheses` under 7 there are no bridges.
- The first regime, which begins at observation 0, is never announced as a change.
- The observation where a change begins to hold is the first of its confirmation period. A lapse in its support, or an earlier start that draws level with its best one, starts the period again.
- Support is judged after pruning and rescaling. An announcement is never withdrawn or corrected.
- A `spread`, a `noise`, a `weight` and a count's `typical` are from 1e-50 to 1e50, so that no product overflows. `expected_gap` is finite and more than 1.
- A confidence for `relevant_past` is more than 0 and at most 1. Any other is the caller's bug, and panics.
