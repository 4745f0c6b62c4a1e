import ./helpers { date, standard }

fn dates(terms: Terms) -> List<Text> {
  Plan(terms).installments.map(installment => "{calendar.date_on(terms.start, installment.day)}")
}

test "February doesn't pull the later dates forward" {
  found = dates(Terms { ..standard(), cliff_months: 0 })
  expect found[..4] == ["2027-02-28", "2027-03-31", "2027-04-30", "2027-05-31"]
  expect found[12..14] == ["2028-02-29", "2028-03-31"]
}

test "a grant from a leap day comes back to it" {
  terms = Terms { ..standard(), start: date("2028-02-29"), frequency: :yearly }
  expect dates(terms) == ["2029-02-28", "2030-02-28", "2031-02-28", "2032-02-29"]
}

test "a year's installments wait for the cliff" {
  plan = Plan(standard())
  expect (plan.cliff_day(), plan.last_installment_day()) == (365, 1461)
  expect (plan.due_on(28), plan.due_on(365), plan.due_on(394)) == (0, 1200, 100)
}

test "a cliff between two quarters releases the one that has passed" {
  terms = Terms { ..standard(), years: 1, cliff_months: 4, frequency: :quarterly }
  expect dates(terms) == ["2027-05-31", "2027-07-31", "2027-10-31", "2028-01-31"]
}

test "each year gets its weight" {
  terms = Terms { ..standard(), weighting: :custom([5, 15, 40, 40]), frequency: :quarterly }
  expect Plan(terms).shares_by_year() == [240, 720, 1920, 1920]
}

test "any terms can be planned, and end on their last day" (terms: Terms) {
  plan = Plan(terms)
  expect plan.installments.last()?.day == plan.last_installment_day()
  expect plan.shares_by_year().size == terms.years
}

// The proof that no term is worse than Forfeit starts from this.
test "the terms for leaving change no installment" (terms: Terms) {
  plain = Terms {
    ..terms,
    if_let_go: :forfeit,
    if_retires: :forfeit,
    if_death_or_disability: :forfeit,
  }

  expect Plan(plain).installments == Plan(terms).installments
}
