fn with_two_waiting() -> Ledger<Int> {
  var ledger = Ledger<Int>.new()
  expect ledger.admit(10).position == 0
  for value in [11, 12] { ledger.add_waiting(value) }
  expect ledger.observed == 3
  ledger
}

test "outliers keep their positions, so the next value comes after them" {
  var ledger = with_two_waiting()
  expect ledger.reject_waiting().map(each => (each.position, each.value)) == [(1, 11), (2, 12)]
  expect ledger.reject_waiting().is_empty()
  expect ledger.outlier_count == 2 and ledger.admit(13).position == 3
}

test "values that waited are taken in at the positions that they had" {
  var ledger = with_two_waiting()
  expect ledger.admit_waiting().map(each => (each.position, each.value)) == [(1, 11), (2, 12)]
  expect ledger.waiting.is_empty() and ledger.outlier_count == 0 and ledger.observed == 3
}
