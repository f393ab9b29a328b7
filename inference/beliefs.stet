// The hypotheses about when the current regime began, and how each value reweighs them. This is the
// recursion of Adams and MacKay, "Bayesian Online Changepoint Detection" (2007), except that a
// hypothesis is made when its first value arrives, so that none is ever empty.

import ./coverage { covers_every_length, has_room_to_cover, is_bridge, is_in_order }
import ../models/model { Model }

// The mean number of observations in a regime. At 1, no regime could outlast its first value.
pub type ExpectedGap = F64 where 1.0 < it <= F64.max_value()

pub type Capacity = Int where it >= 1

// One value can make a hypothesis less likely than the smallest F64, and later values can bring it
// back. So probabilities are kept as logarithms.
type LogProbability = F64 where it.is_finite()

// The hypothesis that the current regime's first observation was the one at position `start`.
pub type Hypothesis<Summary: Owned + Copy> {
  pub readonly start: Size,

  // How many values were taken in before that one. It's `start`, less any outliers before it.
  pub readonly index: Size,
  pub readonly summary: Summary,
  pub readonly log_probability: LogProbability,
}

pub fn Hypothesis.probability(self) -> F64 { @log_probability.exp() }

spec fn is_same_guess<Summary: Owned + Copy>(
  a: Hypothesis<Summary>,
  b: Hypothesis<Summary>,
) -> Bool {
  a.start == b.start and a.index == b.index and identical(a.summary, b.summary)
}

pub type Beliefs<M: Model> {
  pub readonly model: M,
  pub readonly expected_gap: ExpectedGap,
  pub readonly capacity: Capacity,
  pub readonly taken: Size = 0,

  // These are in order of their starts.
  pub readonly hypotheses: List<Hypothesis<M.Summary>> = [],

  // Every value taken in so far. Only proofs see this, so it takes no memory.
  pub readonly history: ProofOnly<List<M.Value>> = proof_only([]),

  // Whether a request to prune has ever removed a hypothesis. Only proofs see this too.
  pub readonly was_pruned_on_request: ProofOnly<Bool> = proof_only(false),
}
  claim @history.size == @taken
  claim min(@taken, 1) <= @hypotheses.size <= min(@taken, @capacity)
  claim if @was_pruned_on_request { @taken > 0 } else { @hypotheses.size == min(@taken, @capacity) }
  claim every i in 0..@hypotheses.size, j in 0..i { @hypotheses[j].start < @hypotheses[i].start }
  claim is_in_order(@hypotheses)
  claim every each in @hypotheses {
    each.index < @taken and M.summarizes(each.summary, @history[each.index..])
  }

  // Pruning never leaves a regime with no hypothesis of about its length. But a request can leave a
  // hole after the oldest, by sparing it.
  claim if has_room_to_cover(@capacity, @taken) {
    covers_every_length(@hypotheses, Int(@was_pruned_on_request), @taken)
  }

pub fn Beliefs.new(take model: M, expected_gap: ExpectedGap, capacity: Capacity) -> Beliefs<M> {
  Beliefs { model, expected_gap, capacity }
}

// Returns the chance that the next value begins a regime. The first value always does.
pub fn Beliefs.hazard(self) -> F64 {
  claim if @taken > 0 { result == 1.0 / @expected_gap } else { result == 1.0 }

  if @taken == 0 { 1.0 } else { 1.0 / @expected_gap }
}

// Returns how well each hypothesis predicted the value, and then how well a new regime did.
pub fn Beliefs.log_likelihoods(self, value: M.Value) -> List<F64> {
  claim result.size == @hypotheses.size + 1

  @hypotheses.map(each => @model.log_likelihood(each.summary, value))
    + [@model.log_likelihood(M.empty_summary(), value)]
}

// Takes in a value, and returns the probability that was discarded to make room.
pub fn Beliefs.observe(edit self, value: M.Value, position: Size, log_likelihoods: [F64]) -> F64 {
  proved require every each in @hypotheses { each.start < position }

  spec unpruned = (old self).reweighed(value, position, log_likelihoods)

  claim identical(@history, old @history + [value])
    and @was_pruned_on_request == old @was_pruned_on_request
  claim @hypotheses.size == min(unpruned.size, @capacity)
  claim keeps_the_best(unpruned, @hypotheses)
  claim drops_only_the_least_useful(unpruned, @hypotheses)
  claim reports_the_loss(unpruned, @hypotheses, result)

  var hypotheses = @reweighed(value, position, log_likelihoods)

  // Without this step, it takes a long search to prove that the starts stay in order.
  prove every i in 0..hypotheses.size, j in 0..i { hypotheses[j].start < hypotheses[i].start }

  // They cover every length now, and `prune` keeps that so. This saves a long search too.
  prove if has_room_to_cover(@capacity, @taken + 1) {
    covers_every_length(hypotheses, Int(@was_pruned_on_request), @taken + 1)
  }

  discarded = prune(edit hypotheses, @capacity)
  @hypotheses = hypotheses
  @taken += 1
  @history = proof_only(@history + [value])
  discarded
}

// Carries out a request to prune. It drops the hypotheses that start before the position, apart
// from the most probable of all, and returns the probability that they had.
pub fn Beliefs.prune_before(edit self, position: Size) -> F64 {
  proved require @taken > 0

  claim obeys_request(old @hypotheses, @hypotheses, position, result)
  claim if @hypotheses.size == old @hypotheses.size { identical(self, old self) and result == 0.0 }
  claim @was_pruned_on_request
    == (old @was_pruned_on_request or @hypotheses.size < old @hypotheses.size)

  best = most_probable(@hypotheses)
  early_count = @hypotheses.partition_point(each => each.start < position)
  var dropped = copy @hypotheses[..early_count], kept = copy @hypotheses[early_count..]
  if best < early_count { kept.insert(0, dropped.remove(best)) }

  // The claim filters the whole list, so it takes a lemma to match that with a slice of it.
  prove identical(dropped, too_early(@hypotheses, position, @hypotheses[best].start)) by {
    too_early_come_first(@hypotheses, position, early_count, best, @hypotheses.size)
  }

  // Rescaling would round the probabilities again.
  if dropped.is_empty() { return 0.0 }

  normalize(edit kept)

  // The same goes for the total that's reported. Without this step, the claim's search runs out.
  prove identical(
    dropped.sum(each => each.probability()),
    too_early(@hypotheses, position, @hypotheses[best].start).sum(each => each.probability()),
  )

  @hypotheses = kept
  @was_pruned_on_request = proof_only(true)
  dropped.sum(each => each.probability())
}

// Reweighs each hypothesis by how well it predicted the value, and adds one that starts with it.
pub fn Beliefs.reweighed(
  self,
  value: M.Value,
  position: Size,
  log_likelihoods: [F64],
) -> List<Hypothesis<M.Summary>> {
  claim result.size == @hypotheses.size + 1
  claim result[@hypotheses.size].start == position and result[@hypotheses.size].index == @taken
  claim every at, each in @hypotheses {
    result[at].start == each.start and result[at].index == each.index
  }

  claim every each in result {
    M.summarizes(each.summary, (@history + [value])[each.index..])
  }

  hazard = @hazard()
  log_survival = (-hazard).log1p()
  var hypotheses = List.filled_by(@hypotheses.size, at => Hypothesis {
    start: @hypotheses[at].start,
    index: @hypotheses[at].index,
    summary: M.extended(@hypotheses[at].summary, value),
    log_probability: @hypotheses[at].log_probability + log_survival + log_likelihoods[at],
  })

  hypotheses.push(Hypothesis {
    start: position,
    index: @taken,
    summary: M.extended(M.empty_summary(), value),
    log_probability: hazard.ln() + log_likelihoods[@hypotheses.size],
  })

  normalize(edit hypotheses)
  hypotheses
}

// The most probable hypothesis is still there. Of several that tie, the earliest is.
pub spec fn keeps_the_best<Summary: Owned + Copy>(
  before: [Hypothesis<Summary>],
  after: [Hypothesis<Summary>],
) -> Bool {
  every at, best in before {
    if is_most_probable(before, at) {
      any kept in after { is_same_guess(kept, best) }
    }
  }
}

pub spec fn is_most_probable<Summary: Owned + Copy>(
  hypotheses: [Hypothesis<Summary>],
  at: Int,
) -> Bool {
  0 <= at < hypotheses.size and every other, each in hypotheses {
    if other < at {
      each.log_probability < hypotheses[at].log_probability
    } else {
      each.log_probability <= hypotheses[at].log_probability
    }
  }
}

// Every hypothesis is still there, except perhaps the least useful.
pub spec fn drops_only_the_least_useful<Summary: Owned + Copy>(
  before: [Hypothesis<Summary>],
  after: [Hypothesis<Summary>],
) -> Bool {
  every at, each in before {
    is_least_useful(before, at) or any kept in after { is_same_guess(kept, each) }
  }
}

// It's the least probable of those that aren't spared. Of several that tie, it's the latest.
spec fn is_least_useful<Summary: Owned + Copy>(hypotheses: [Hypothesis<Summary>], at: Int) -> Bool {
  at >= 0 and not is_spared(hypotheses, at) and every other, each in hypotheses {
    is_spared(hypotheses, other)
      or if other > at {
        each.log_probability > hypotheses[at].log_probability
      } else {
        each.log_probability >= hypotheses[at].log_probability
      }
  }
}

spec fn is_spared<Summary: Owned + Copy>(hypotheses: [Hypothesis<Summary>], at: Int) -> Bool {
  is_in_newest_quarter(at, hypotheses.size) or is_bridge(hypotheses, at)
}

spec fn is_in_newest_quarter(at: Int, count: Int) -> Bool { 4 * at >= 3 * count }

// Either nothing changed and 0 is reported, or just one hypothesis is gone and its probability is.
pub spec fn reports_the_loss<Summary: Owned + Copy>(
  before: [Hypothesis<Summary>],
  after: [Hypothesis<Summary>],
  reported: F64,
) -> Bool {
  if after.size == before.size { return identical(after, before) and reported == 0.0 }
  after.size == before.size - 1 and any gone in 0..before.size {
    identical(reported, before[gone].probability()) and every at, kept in after {
      is_same_guess(kept, before[if at < gone { at } else { at + 1 }])
    }
  }
}

// Just the most probable hypothesis and those from the position on are still there, and the total
// probability of the others is reported.
pub spec fn obeys_request<Summary: Owned + Copy>(
  before: [Hypothesis<Summary>],
  after: [Hypothesis<Summary>],
  position: Int,
  reported: F64,
) -> Bool {
  every at, best in before {
    if is_most_probable(before, at) {
      keeps_just(before, after, position, best.start)
        and identical(
          reported,
          too_early(before, position, best.start).sum(each => each.probability()),
        )
    }
  }
}

spec fn keeps_just<Summary: Owned + Copy>(
  before: [Hypothesis<Summary>],
  after: [Hypothesis<Summary>],
  position: Int,
  spared: Int,
) -> Bool {
  has_all = every each in before {
    is_too_early(each.start, position, spared) or any kept in after { is_same_guess(kept, each) }
  }

  has_all and every kept in after {
    not is_too_early(kept.start, position, spared)
      and any each in before { is_same_guess(kept, each) }
  }
}

spec fn is_too_early(start: Int, position: Int, spared: Int) -> Bool {
  start < position and start != spared
}

spec fn too_early<Summary: Owned + Copy>(
  hypotheses: [Hypothesis<Summary>],
  position: Int,
  spared: Int,
) -> [Hypothesis<Summary>] {
  hypotheses.filter(each => is_too_early(each.start, position, spared))
}

// Of the first `end` hypotheses, those that are too early are the first `early_count`, less `best`.
proof fn too_early_come_first<Summary: Owned + Copy>(
  hypotheses: [Hypothesis<Summary>],
  position: Int,
  early_count: Int,
  best: Int,
  end: Int,
) {
  require 0 <= best < hypotheses.size, 0 <= early_count, 0 <= end <= hypotheses.size
  require every at, each in hypotheses {
    is_too_early(each.start, position, hypotheses[best].start) == (at < early_count and at != best)
  }

  decreases end

  spec early = hypotheses[..min(early_count, end)]

  claim identical(
    too_early(hypotheses[..end], position, hypotheses[best].start),
    if best < early.size { early[..best] + early[best + 1..] } else { early },
  )

  if end > 0 {
    too_early_come_first(hypotheses, position, early_count, best, end - 1)
  }
}

// Drops one hypothesis if there are too many, and returns the probability that it had.
fn prune<Summary: Owned + Copy>(
  edit hypotheses: List<Hypothesis<Summary>>,
  capacity: Capacity,
) -> F64 {
  proved require is_in_order(hypotheses) and not hypotheses.is_empty()

  spec taken = old hypotheses[hypotheses.size - 1].index + 1

  claim keeps_the_best(old hypotheses, hypotheses)
  claim drops_only_the_least_useful(old hypotheses, hypotheses)
  claim reports_the_loss(old hypotheses, hypotheses, result)
  claim every first in 0..=1 {
    if has_room_to_cover(capacity, taken) and covers_every_length(old hypotheses, first, taken) {
      covers_every_length(hypotheses, first, taken)
    }
  }

  if hypotheses.size <= capacity { return 0.0 }
  at = least_useful(hypotheses)
  proof if at > 0 and has_room_to_cover(capacity, taken) {
    coverage.no_hole_without(hypotheses, at, capacity, taken)
  }

  dropped = hypotheses.remove(at)
  normalize(edit hypotheses)
  dropped.probability()
}

// Returns the place of the hypothesis to prune, which is the least probable apart from the
// newest quarter and the bridges. In a tie, that's the latest.
//
// A new hypothesis is improbable until it has seen a few values. If it had to compete at once, the
// many near-equal guesses at an old change could hold every place, and hide the next change.
fn least_useful<Summary: Owned + Copy>(hypotheses: [Hypothesis<Summary>]) -> Size {
  require hypotheses.size >= 2
  proved require is_in_order(hypotheses)

  claim result < hypotheses.size and not is_most_probable(hypotheses, result)
  claim is_least_useful(hypotheses, result)

  spans = coverage.spans(hypotheses)
  proof coverage.bridges_leave_a_choice(hypotheses, hypotheses.size - hypotheses.size / 4)
  var worst = 0
  for at in 1..hypotheses.size - hypotheses.size / 4 {
    // Of those seen so far, `worst` is the least probable, and the latest in a tie.
    invariant not is_bridge(hypotheses, worst)
    invariant every other in 0..at {
      is_bridge(hypotheses, other)
        or if other > worst {
          hypotheses[other].log_probability > hypotheses[worst].log_probability
        } else {
          hypotheses[other].log_probability >= hypotheses[worst].log_probability
        }
    }

    proof coverage.counts_agree(hypotheses, spans, spans[at], 0)
    if hypotheses[at].log_probability <= hypotheses[worst].log_probability
        and not coverage.is_wide(spans, at) {
      worst = at
    }
  }

  worst
}

// Scales the probabilities so that they add up to 1.
fn normalize<Summary: Owned + Copy>(edit hypotheses: List<Hypothesis<Summary>>) {
  claim hypotheses.size == old hypotheses.size
  claim every at, each in hypotheses { is_same_guess(each, (old hypotheses)[at]) }

  peak = hypotheses[most_probable(hypotheses)].log_probability
  log_total = hypotheses.sum(each => (each.log_probability - peak).exp()).ln()

  // The peak is taken off by itself, since it may be so large that log_total would be lost in it.
  for edit each in hypotheses {
    each.log_probability = (each.log_probability - peak) - log_total
  }
}

// Returns the place of the most probable hypothesis. In a tie, that's the earliest.
pub fn most_probable<Summary: Owned + Copy>(hypotheses: [Hypothesis<Summary>]) -> Size {
  require not hypotheses.is_empty()

  claim is_most_probable(hypotheses, result)

  var best = 0
  for at, each in hypotheses {
    if each.log_probability > hypotheses[best].log_probability { best = at }
  }

  best
}
