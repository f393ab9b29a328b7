import ../models/outcomes { Outcomes }

// Each item of the script is one observation's guesses. Ten observations with no sign of a change
// come first, so the script begins at index 10.
fn announced_for(period: Period, script: [List<Guess>]) -> List<Confirmation> {
  var confirmer = Confirmer<Outcomes>.new(0.75, period)
  for _ in 0..10 {
    expect confirmed(edit confirmer, [unfavored(0, 1.0)]) is none
  }

  script.filter_map(guesses => confirmed(edit confirmer, guesses))
}

// Only the guesses decide what's confirmed, so any value will do.
fn confirmed(edit confirmer: Confirmer<Outcomes>, guesses: [Guess]) -> Confirmation? {
  (change, _) =
    try confirmer.observe(guesses, Observation { position: confirmer.taken, value: true })
  change
}

fn favored(start_index: Size, probability: F64) -> Guess {
  Guess { start_index, probability, has_evidence: true }
}

fn unfavored(start_index: Size, probability: F64) -> Guess {
  Guess { start_index, probability, has_evidence: false }
}

// The guesses are pairs of a start and a probability, and all have evidence.
fn announced(period: Period, script: [List<(Size, F64)>]) -> List<Confirmation> {
  announced_for(period, script.map(pairs => pairs.map(((start, chance)) => favored(start, chance))))
}

fn timeline(period: Period, starts: [Size]) -> List<(Size, Size)> {
  script = starts.map(start => [(start, 1.0)].list())
  announced(period, script).map(change => (change.start_index, change.confirmed_index))
}

test "a change is announced on the last observation of its period, and only then" {
  expect timeline(3, [8, 8]).is_empty()
  expect timeline(3, [8, 8, 8, 8, 8, 8, 8]) == [(8, 12)]
  expect timeline(1, [10, 10, 12]) == [(10, 10), (12, 12)]
}

test "a lapse in support starts the period again" {
  expect timeline(3, [8, 8, 0, 8, 8, 8]) == [(8, 15)]
}

test "a lapse in evidence starts the period again" {
  script = [true, true, false, true, true, true].map(has_evidence => {
    [Guess { start_index: 8, probability: 1.0, has_evidence }].list()
  })

  expect announced_for(3, script).map(change => change.confirmed_index) == [15]
}

test "evidence counts if it's for the best start, or one at most a period before it" {
  other = each(5, 6, 7, 9)
  guesses = [unfavored(8, 0.875), favored(other, 0.125)].sorted_by(guess => guess.start_index)
  expect announced_for(2, [guesses, guesses]).size == Int(other is 6 | 7)
}

test "evidence for an announced change doesn't count toward the next" {
  script: List<List<Guess>> = [[favored(10, 1.0)], [favored(10, 0.125), unfavored(11, 0.875)]]
  expect announced_for(1, script).map(change => change.start_index) == [10]
}

test "a newer change doesn't inherit the time that an older one has held" {
  expect timeline(3, [8, 8, 12, 12, 12]) == [(12, 14)]
}

test "a start that wanders is still one change" {
  expect timeline(2, [8, 7, 9, 9, 10, 10, 3, 3]) == [(7, 11)]
}

test "a change that fades and comes back isn't announced again" {
  expect timeline(2, [8, 8, 0, 0, 0, 8, 8, 8]) == [(8, 11)]
}

test "a change that began while the last was being confirmed is announced too" {
  expect timeline(3, [8, 8, 8, 11, 11, 11]) == [(8, 12), (11, 15)]
}

test "neighboring starts pool their support, and exactly enough is enough" {
  expect announced(1, [[(0, 0.25), (7, 0.25), (8, 0.375), (9, 0.125)]]) == [
    Confirmation {
      start_index: 8,
      support: 0.75,
      earliest_index: 1,
      supported_index: 10,
      confirmed_index: 10,
    },
  ]
  expect announced(1, [[(0, 0.26), (7, 0.25), (8, 0.49)]]).is_empty()
}

test "a range has to have a start that beats every earlier one, and a tie isn't enough" {
  tie: List<(Size, F64)> = [(0, 0.25), (7, 0.25), (8, 0.25), (9, 0.25)]
  expect announced(1, [tie]).is_empty()
  expect announced(2, [[(8, 1.0)], tie, [(8, 1.0)], [(8, 1.0)]])[0].confirmed_index == 13
}

test "of two equal starts, the earlier is announced" {
  expect announced(1, [[(7, 0.5), (8, 0.5)]])[0].start_index == 7
}

test "a change's support and start come from its own range, as they stand when it's confirmed" {
  first: List<(Size, F64)> = [(7, 0.625), (8, 0.375)]
  confirming: List<(Size, F64)> = [(0, 0.0625), (7, 0.25), (8, 0.5625), (11, 0.125)]
  expect announced(2, [first, confirming]) == [
    Confirmation {
      start_index: 8,
      support: 0.8125,
      earliest_index: 1,
      supported_index: 10,
      confirmed_index: 11,
    },
  ]
}

test "a start just past the range isn't announced, even if it's the most probable one" {
  spread: List<(Size, F64)> = [(6, 0.1875), (7, 0.1875), (8, 0.1875), (9, 0.1875), (11, 0.25)]
  expect announced(2, [[(8, 1.0)], spread]).map(change => change.start_index) == [6]
}

test "what's left of an announced change doesn't add to the next one's support" {
  expect announced(1, [[(8, 1.0)], [(8, 0.25), (11, 0.75)]])[1] == Confirmation {
    start_index: 11,
    support: 0.75,
    earliest_index: 11,
    supported_index: 11,
    confirmed_index: 11,
  }
}
