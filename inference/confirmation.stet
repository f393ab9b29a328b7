// Decides when to announce a change.
//
// A change is a range of starts and not a single one, since the probability of a real change is
// shared among its neighbors, and the best of them keeps moving. The range opens where the previous
// announcement's ended. It closes at the observation where it gains enough support, because a
// regime that begins after that most likely follows this change, and isn't another guess at it.

// Below a half, a later start would more likely replace a change than follow it, so the same change
// would often be announced again. A support of 1 is only ever reached by rounding.
pub type MinSupport = F64 where 0.5 <= it < 1.0
pub type Period = Int where it >= 1

pub data Guess { start: Size, probability: F64 }

// A confirmed change. Positions count observations from 0.
pub data Change {
  // The most probable position of the new regime's first value.
  start: Size,

  // The probability that the regime began from `earliest_start` to `supported_since`, inclusive.
  support: F64,
  earliest_start: Size,

  // The first and last observations of the confirmation period.
  supported_since: Size,
  confirmed_at: Size,
}

pub type Confirmer {
  pub readonly min_support: MinSupport,
  pub readonly period: Period,
  pub readonly observed: Size = 0,

  // The first regime begins at 0, which isn't a change.
  earliest_start: Size = 1,

  // This is none unless a change is waiting to be confirmed.
  supported_since: Size? = none,
}

pub fn Confirmer.new(min_support: MinSupport, period: Period) -> Confirmer {
  Confirmer { min_support, period }
}

// Takes the guesses as they stand after one more observation, and returns the change that this
// confirms, if any.
pub fn Confirmer.observe(edit self, guesses: [Guess]) -> Change? {
  now = @observed
  @observed += 1
  @supported_since = if @supported_since is some(since) and @is_supported(guesses, since) {
    since
  } else if @is_supported(guesses, now) {
    now
  } else {
    none
  }

  since = try @supported_since
  if now - since + 1 < @period { return none }

  change = Change {
    start: best_start(guesses, @earliest_start, since),
    support: support(guesses, @earliest_start, since),
    earliest_start: @earliest_start,
    supported_since: since,
    confirmed_at: now,
  }

  @earliest_start = since + 1
  @supported_since = none
  change
}

fn Confirmer.is_supported(self, guesses: [Guess], last: Int) -> Bool {
  support(guesses, @earliest_start, last) >= @min_support
}

// Returns the probability that the regime began from `first` to `last`, inclusive.
fn support(guesses: [Guess], first: Int, last: Int) -> F64 {
  var total = 0.0
  for guess in guesses {
    if first <= guess.start <= last { total += guess.probability }
  }

  total
}

fn best_start(guesses: [Guess], first: Int, last: Int) -> Size {
  in_range = guesses.filter(guess => first <= guess.start <= last)
  best = in_range.max_by(guess => guess.probability) else panic("a range with support has a guess")
  best.start
}
