// How the hypotheses' probabilities add up, as floats round them. Only proofs use this.

import ./beliefs { Hypothesis }

// The probability that the regime began at `last` or earlier.
pub spec fn mass_through<Summary: Owned + Copy>(
  hypotheses: [Hypothesis<Summary>],
  last: Int,
) -> F64 {
  each = hypotheses.last() else return 0.0
  rest = mass_through(hypotheses[..hypotheses.size - 1], last)
  if each.start <= last { rest + each.probability() } else { rest }
}

// No probability is negative, and their total is positive and finite. The prover can't follow
// `exp`, so claims that need this suppose it, and tests/extremes.tests tries it.
pub spec fn is_sound<Summary: Owned + Copy>(
  hypotheses: [Hypothesis<Summary>],
  observed: Int,
) -> Bool {
  total = mass_through(hypotheses, observed)
  total > 0.0 and total.is_finite() and every each in hypotheses { each.probability() >= 0.0 }
}

// Rounding never makes a sum smaller for having more terms.
proof fn mass_grows<Summary: Owned + Copy>(
  hypotheses: [Hypothesis<Summary>],
  early: Int,
  late: Int,
) {
  require early <= late, every each in hypotheses { each.probability() >= 0.0 }

  claim 0.0 <= mass_through(hypotheses, early) <= mass_through(hypotheses, late)

  if hypotheses.size > 0 { mass_grows(hypotheses[..hypotheses.size - 1], early, late) }
}

proof fn mass_is_flat<Summary: Owned + Copy>(
  hypotheses: [Hypothesis<Summary>],
  early: Int,
  late: Int,
) {
  require early <= late, every each in hypotheses { each.start <= early or each.start > late }

  claim identical(mass_through(hypotheses, early), mass_through(hypotheses, late))

  if hypotheses.size > 0 { mass_is_flat(hypotheses[..hypotheses.size - 1], early, late) }
}

proof fn no_mass_yet<Summary: Owned + Copy>(hypotheses: [Hypothesis<Summary>], last: Int) {
  require every each in hypotheses { each.start > last }

  claim mass_through(hypotheses, last) == 0.0
}

pub spec fn share_through<Summary: Owned + Copy>(
  hypotheses: [Hypothesis<Summary>],
  last: Int,
  observed: Int,
) -> F64 {
  mass_through(hypotheses, last) / mass_through(hypotheses, observed)
}

pub proof fn share_grows<Summary: Owned + Copy>(
  hypotheses: [Hypothesis<Summary>],
  early: Int,
  late: Int,
  observed: Int,
) {
  require early <= late <= observed, is_sound(hypotheses, observed)

  claim 0.0
    <= share_through(hypotheses, early, observed)
    <= share_through(hypotheses, late, observed)
    <= 1.0

  mass_grows(hypotheses, early, late)
  mass_grows(hypotheses, late, observed)
}

// A position before one hypothesis's start has no more than the previous hypothesis's share.
proof fn share_before<Summary: Owned + Copy>(
  hypotheses: [Hypothesis<Summary>],
  at: Int,
  last: Int,
  observed: Int,
) {
  require 0 <= at < hypotheses.size,
    last < hypotheses[at].start <= observed,
    is_sound(hypotheses, observed)
  require every i in 0..hypotheses.size, j in 0..i { hypotheses[j].start < hypotheses[i].start }

  claim share_through(hypotheses, last, observed)
    <= if at == 0 {
      0.0
    } else {
      share_through(hypotheses, hypotheses[at - 1].start, observed)
    }

  if at == 0 {
    no_mass_yet(hypotheses, last)
  } else if last <= hypotheses[at - 1].start {
    share_grows(hypotheses, last, hypotheses[at - 1].start, observed)
  } else {
    mass_is_flat(hypotheses, hypotheses[at - 1].start, last)
    share_grows(hypotheses, last, last, observed)
  }
}

// If the share reaches a level at one hypothesis and not at the one before, then it's at that level
// for just the positions from that hypothesis's start on.
pub proof fn share_crosses_once<Summary: Owned + Copy>(
  hypotheses: [Hypothesis<Summary>],
  at: Int,
  level: F64,
  observed: Int,
) {
  require 0 <= at < hypotheses.size,
    hypotheses[at].start <= observed,
    level > 0.0,
    is_sound(hypotheses, observed)
  require every i in 0..hypotheses.size, j in 0..i { hypotheses[j].start < hypotheses[i].start }
  require at == 0 or share_through(hypotheses, hypotheses[at - 1].start, observed) < level
  require not (share_through(hypotheses, hypotheses[at].start, observed) < level)

  claim every last in 0..observed {
    (share_through(hypotheses, last, observed) >= level) == (last >= hypotheses[at].start)
  }

  prove every last in 0..hypotheses[at].start {
    share_through(hypotheses, last, observed) < level
  } by {
    share_before(hypotheses, at, last, observed)
  }

  prove every last in hypotheses[at].start..observed {
    share_through(hypotheses, last, observed) >= level
  } by {
    share_grows(hypotheses, hypotheses[at].start, last, observed)
  }
}
