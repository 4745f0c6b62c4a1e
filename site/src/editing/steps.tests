import ../rules/design { sample }

fn lasting(years: terms.Years) -> Design {
  Design { ..sample(2027), terms: sample(2027).terms.with_years(years) }
}

test "Length's steps remember the terms before the first of them, until any other step" {
  var steps = Steps()
  for years in [4, 3] { steps.record(lasting(years), is_of_length: true) }
  expect steps.before_length == lasting(4).terms
  expect steps.redo(lasting(2)) is none and steps.before_length == lasting(4).terms
  steps.record(lasting(2))
  expect steps.before_length is none
}

test "Undo forgets the terms before Length, and Redo doesn't bring them back" {
  var steps = Steps()
  steps.record(lasting(4), is_of_length: true)
  expect steps.undo(lasting(3)) == lasting(4) and steps.before_length is none
  expect steps.redo(lasting(4)) == lasting(3) and steps.before_length is none
}
