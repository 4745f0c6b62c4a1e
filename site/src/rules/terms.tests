import ./helpers { standard }

test "shortening a grant cuts the waiting period only if it has to" {
  terms = Terms { ..standard(), cliff_months: 30 }
  expect terms.with_years(3).cliff_months == 30
  expect terms.with_years(2).cliff_months == 24
}

test "custom weights keep their shape at another length" {
  terms = Terms { ..standard(), weighting: :custom([5, 15, 40, 40]) }
  expect terms.with_years(4) == terms
  expect terms.with_years(2).weighting == :custom([20, 80])
}

test "setting one year's percentage starts from the weights that were chosen" {
  terms = Terms { ..standard(), weighting: :back_loaded }
  expect terms.with_percent(0, 5).weighting == :custom([5, 20, 30, 45])
}

// A slider that's put back asks for the value that it had.
test "asking for what a slider already shows changes nothing" (terms: Terms) {
  expect terms.with_years(terms.years) == terms
  for year, percent in terms.year_percents() { expect terms.with_percent(year, percent) == terms }
}
