// Scores the scripts' announcements, on a stream of `length` values that changes every `gap`.

// An announcement is of a real change if its start is at most this far from the true one.
const tolerance = 10

pub type Score {
  length: Int,
  gap: Int,

  // The real changes that were announced, numbered from 1.
  found: Set<Int> = Set(),
  repeats: Int = 0,
  false_alarms: Int = 0,
}

pub fn Score.new(length: Int, gap: Int) -> Score { Score { length, gap } }

pub fn Score.real_changes(self) -> Int { @length / @gap - 1 }

// Counts the announcement of a change with this start.
pub fn Score.add(edit self, start: Int) {
  nearest = (start + @gap / 2) / @gap
  if nearest == 0 or (start - nearest * @gap).abs() > tolerance {
    @false_alarms += 1
  } else if @found.has(nearest) {
    @repeats += 1
  } else {
    @found.add(nearest)
  }
}

// Noise really can look like a change, so one false alarm in a hundred regimes is allowed.
pub fn Score.is_good(self) -> Bool {
  @found.size == @real_changes() and @repeats == 0 and @false_alarms <= @real_changes() / 100
}

pub Score is Shown {
  fn text(self) -> Text {
    "{@found.size} of {@real_changes()} changes, {@repeats} repeats, {@false_alarms} false alarms"
  }
}
