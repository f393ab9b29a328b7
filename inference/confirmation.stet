// Decides when to announce a change.
//
// A change is a range of starts and not a single one, since the probability of a real change is
// shared among its neighbors, and the best of them keeps moving. The range opens where the previous
// announcement's ended. It closes at the observation where it begins to hold, because a
// regime that begins after that most likely follows this change, and isn't another guess at it.
//
// The starts after an announced change always hold a little probability each, and together that can
// be enough support. So a range also needs a start that beats every earlier one.
//
// Probability can come from the expected gap alone, so the best start needs evidence in the values
// too. After a wild value, the best start is the return to normal, and the evidence belongs to the
// brief regime before it. That's too short to be announced itself, so its evidence counts as well.
//
// A confirmer only hears of the values that were taken in, so starts and ranges here are indexes.

import ./run { Run }
import ./update { Observation }
import ../models/model { Model }

// Below a half, a later start would more likely replace a change than follow it, so the same change
// would often be announced again. A support of 1 is only ever reached by rounding.
pub type MinSupport = F64 where 0.5 <= it < 1.0
pub type Period = Int where it >= 1

pub data Guess { start_index: Size, probability: F64, has_evidence: Bool }

// A confirmed change, by index. The caller is given a `Change`, which has positions.
pub data Confirmation {
  // The best start in the range from `earliest_index` to `supported_index`, and the range's
  // probability.
  start_index: Size,
  support: F64,
  earliest_index: Size,

  // The first and last values of the confirmation period.
  supported_index: Size,
  confirmed_index: Size,
}

pub type Confirmer<M: Model> {
  pub readonly min_support: MinSupport,
  pub readonly period: Period,
  pub readonly taken: Size = 0,

  // The first regime begins at 0, which isn't a change.
  earliest_index: Size = 1,

  // The values since a change began to hold, or none if no change is yet to be confirmed.
  pub readonly pending: Run<M>? = none,

  // The guesses after each observation, and every announcement. Only proofs see these.
  pub readonly history: ProofOnly<List<List<Guess>>> = proof_only([]),
  pub readonly announced: ProofOnly<List<Confirmation>> = proof_only([]),
}
  claim @history.size == @taken and @earliest_index >= 1
  claim if @pending?.start_index is some(since) {
    since < @taken < since + @period and every at in since..@taken {
      total_between(@history[at], @earliest_index, since) >= @min_support
        and is_shown(@history[at], @earliest_index, since, @period)
    }
  }

  // Each announced change had enough support at every observation of a whole period.
  claim every change in @announced {
    change.supported_index + @period - 1 == change.confirmed_index < @taken
      and every at in change.supported_index..=change.confirmed_index {
        total_between(@history[at], change.earliest_index, change.supported_index) >= @min_support
      }
  }

  // It had evidence at every one of them too, and at the last, that's for the start that it
  // reports.
  claim every change in @announced {
    every at in change.supported_index..=change.confirmed_index {
      is_shown(@history[at], change.earliest_index, change.supported_index, @period)
    }
  }
  claim every change in @announced {
    has_evidence_for(
      @history[change.confirmed_index],
      change.earliest_index,
      change.start_index,
      @period,
    )
  }

  // It reports the support that its range had when it was confirmed, and the best start in it then.
  claim every change in @announced {
    identical(
      change.support,
      total_between(
        @history[change.confirmed_index],
        change.earliest_index,
        change.supported_index,
      ),
    )
  }
  claim every change in @announced {
    is_best_start(
      @history[change.confirmed_index],
      change.earliest_index,
      change.supported_index,
      change.start_index,
    )
  }

  // No start counts toward two announcements, and none is announced twice.
  claim every change in @announced {
    1 <= change.earliest_index <= change.start_index <= change.supported_index < @earliest_index
  }
  claim every i in 0..@announced.size, j in 0..i {
    @announced[j].supported_index < @announced[i].earliest_index
      and @announced[j].start_index < @announced[i].start_index
  }

  // A range opens, and a period can begin, only after the last announcement's.
  claim @earliest_index == (@announced.last()?.supported_index else 0) + 1
  claim if @announced.last() is some(last) and @pending?.start_index is some(since) {
    last.confirmed_index < since
  }

  // Nothing is announced while the best guess is the first regime, or a change that's already
  // known.
  claim every change in @announced {
    beats_earlier_starts(
      @history[change.confirmed_index],
      change.earliest_index,
      change.supported_index,
    )
  }

pub fn Confirmer.new(min_support: MinSupport, period: Period) -> Confirmer<M> {
  claim result.earliest_index == 1

  Confirmer { min_support, period }
}

// Takes the guesses as they stand after the latest value. If that confirms a change, returns it,
// along with the run of its confirmation period.
pub fn Confirmer.observe(
  edit self,
  guesses: [Guess],
  latest: Observation<M.Value>,
) -> (Confirmation, Run<M>)? {
  claim identical(@history, old @history + [guesses])
  claim identical(
    @announced,
    if result is some((change, _)) { old @announced + [change] } else { old @announced },
  )
  claim if result is some((change, _)) { change.confirmed_index == old @taken }
  claim if result is some((change, _)) { change.support >= @min_support }

  // The ranges leave no gaps, so every start can count toward some change.
  claim if result is some((change, _)) { change.earliest_index == old @earliest_index }
  claim @earliest_index
    == if result is some((change, _)) { change.supported_index + 1 } else { old @earliest_index }

  // Announcements are at least a period apart.
  claim if result is some((change, _)) and (old @announced).last() is some(last) {
    change.confirmed_index - last.confirmed_index >= @period
  }

  // A period either goes on or begins now.
  claim if @pending is some(run) { (old self).goes_on_or_begins(run, latest) }
  claim if result is some((change, run)) {
    @pending is none
      and change.supported_index == run.start_index
      and (old self).goes_on_or_begins(run, latest)
  }

  // A change that holds is never ignored: it's announced, or it's pending with its time intact.
  claim if is_change(guesses, old @earliest_index, old @taken, @min_support, @period) {
    result is not none or @pending is not none
  }

  claim if (old @pending)?.start_index is some(since)
      and is_change(guesses, old @earliest_index, since, @min_support, @period) {
    if @taken == since + @period { result is not none } else { @pending?.start_index == since }
  }

  now = @taken
  @taken += 1
  @history = proof_only(@history + [guesses])
  run = if @pending.take() is some(pending)
      and holds(guesses, @earliest_index, pending.start_index, @min_support, @period) {
    pending.extended(latest.value)
  } else if holds(guesses, @earliest_index, now, @min_support, @period) {
    Run<M>.new(latest.position, now).extended(latest.value)
  } else {
    return none
  }

  since = run.start_index
  if now - since + 1 < @period {
    @pending = run
    return none
  }

  change = Confirmation {
    start_index: best_start(guesses, @earliest_index, since),
    support: support(guesses, @earliest_index, since),
    earliest_index: @earliest_index,
    supported_index: since,
    confirmed_index: now,
  }

  @earliest_index = since + 1
  @announced = proof_only(@announced + [change])
  (change, run)
}

// The run is the pending one with the latest value added, or else it begins with that value.
spec fn Confirmer.goes_on_or_begins(self, run: Run<M>, latest: Observation<M.Value>) -> Bool {
  begins = run.start_position == latest.position
    and run.start_index == @taken
    and identical(run.values, [latest.value])
  begins or (@pending is some(pending) and run.follows(pending, latest.value))
}

// Says whether the starts from `first` to `last` count as a change, at this observation.
fn holds(guesses: [Guess], first: Int, last: Int, min_support: F64, period: Period) -> Bool {
  claim if is_change(guesses, first, last, min_support, period) { result }
  claim if result {
    is_probable(guesses, first, last, min_support)
      and has_evidence_for(guesses, first, best_start(guesses, first, last), period)
  }

  if not has_support(guesses, first, last, min_support) { return false }
  best = best_start(guesses, first, last)
  guesses.any(
    guess => guess.has_evidence and max(first, best - period) <= guess.start_index <= best
  )
}

// If several starts tie for the best, this asks for evidence for each.
spec fn is_change(guesses: [Guess], first: Int, last: Int, min_support: F64, period: Int) -> Bool {
  is_probable(guesses, first, last, min_support) and every start in first..=last {
    if is_best_start(guesses, first, last, start) {
      has_evidence_for(guesses, first, start, period)
    }
  }
}

// There's evidence for a best start from `first` to `last`.
spec fn is_shown(guesses: [Guess], first: Int, last: Int, period: Int) -> Bool {
  any start in first..=last {
    is_best_start(guesses, first, last, start) and has_evidence_for(guesses, first, start, period)
  }
}

// The values favor this start, or one in its range that's at most a period before it.
spec fn has_evidence_for(guesses: [Guess], first: Int, start: Int, period: Int) -> Bool {
  any guess in guesses {
    guess.has_evidence and guess.start_index >= first and 0 <= start - guess.start_index <= period
  }
}

fn has_support(guesses: [Guess], first: Int, last: Int, min_support: F64) -> Bool {
  claim result == is_probable(guesses, first, last, min_support)

  var rival = 0.0
  for at, guess in guesses {
    invariant rival == 0.0
      or any seen in guesses[..at] { seen.start_index < first and seen.probability == rival }
    invariant rival >= 0.0 and every seen in guesses[..at] {
      seen.start_index >= first or not (seen.probability > rival)
    }

    if guess.start_index < first and guess.probability > rival { rival = guess.probability }
  }

  support(guesses, first, last) >= min_support
    and guesses.any(guess => first <= guess.start_index <= last and guess.probability > rival)
}

spec fn is_probable(guesses: [Guess], first: Int, last: Int, min_support: F64) -> Bool {
  total_between(guesses, first, last) >= min_support and beats_earlier_starts(guesses, first, last)
}

// Returns the probability that the regime began from `first` to `last`, inclusive.
fn support(guesses: [Guess], first: Int, last: Int) -> F64 {
  claim identical(result, total_between(guesses, first, last))

  var total = 0.0
  for guess in guesses {
    if first <= guess.start_index <= last { total += guess.probability }
  }

  total
}

spec fn total_between(guesses: [Guess], first: Int, last: Int) -> F64 {
  guess = guesses.last() else return 0.0
  rest = total_between(guesses[..guesses.size - 1], first, last)
  if first <= guess.start_index <= last { rest + guess.probability } else { rest }
}

// Some start from `first` to `last` is possible, and more probable than any before `first`.
spec fn beats_earlier_starts(guesses: [Guess], first: Int, last: Int) -> Bool {
  any best in guesses {
    first <= best.start_index <= last and best.probability > 0.0 and every guess in guesses {
      if guess.start_index < first { not (guess.probability >= best.probability) }
    }
  }
}

fn best_start(guesses: [Guess], first: Int, last: Int) -> Size {
  claim first <= result <= last
  claim is_best_start(guesses, first, last, result)

  in_range = guesses.filter(guess => first <= guess.start_index <= last)
  best = in_range.max_by(guess => guess.probability) else panic("a range with support has a guess")
  best.start_index
}

// There's a guess at this start, and none from `first` to `last` is more probable.
spec fn is_best_start(guesses: [Guess], first: Int, last: Int, start: Int) -> Bool {
  any best in guesses {
    best.start_index == start and every guess in guesses {
      if first <= guess.start_index <= last { not (guess.probability > best.probability) }
    }
  }
}
