import ../models/outcomes { Outcomes }

fn after(values: [Bool], position_of: fn(Size) -> Size) -> Beliefs<Outcomes> {
  var beliefs = Beliefs.new(Outcomes(), 10.0, 9)
  for index, value in values {
    _ = beliefs.observe(value, position_of(index), beliefs.log_likelihoods(value))
  }

  beliefs
}

test "gaps between positions move the starts, and change nothing else" (values: List<Bool>) {
  plain = after(values, index => index)
  spaced = after(values, index => index * index)
  expect spaced.hypotheses
    == plain.hypotheses.map(each => Hypothesis { ..each, start: each.start * each.start })
}
