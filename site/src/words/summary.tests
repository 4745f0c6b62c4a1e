import ../rules/helpers { date, standard }
import ../rules/story { Leave, Story }

test "uneven years and installments are spelled out" {
  terms = Terms {
    shares: 1000,
    start: date("2027-03-15"),
    years: 3,
    cliff_months: 0,
    frequency: :quarterly,
    weighting: :back_loaded,
  }

  expect grant(terms).ends_with("The years earn 16.7%, 33.3% and 50% of it, in that order.")
  expect waiting_period(Plan(terms)) == "There's none."
  expect installments(Plan(terms))
    == "The grant vests in 12 quarterly installments of 41 to 125 shares, ending on Mar 15, 2030."
}

test "a waiting period can take in every installment, or none" {
  expect installments(Plan(Terms { ..standard(), cliff_months: 48 }))
    == "There are none after the waiting period."
  expect waiting_period(Plan(Terms { ..standard(), cliff_months: 2, frequency: :quarterly }))
    == "It lasts 2 months, and ends on Mar 31, 2027. No shares are due by then, so it delays nothing."
}

test "each kind of early release is described" {
  expect in_a_sale(standard()) == "A sale changes nothing."
  expect in_a_sale(Terms { ..standard(), sale_percent: 100, let_go_percent: 50 })
    == "All the unvested shares vest on the day of the sale."
  both = in_a_sale(Terms { ..standard(), sale_percent: 25, let_go_percent: 100, window_months: 18 })
  expect both.starts_with("25% of the unvested shares vest on the day")
  expect both.contains("within 18 months is protected, and gets all of the shares")
}

test "the story is told in the order that it happens" {
  story = Story { leaves: [Leave { from: 900, days: 5 }, Leave { from: 9, days: 5 }], sale: 400 }
  expect of_story(History(standard(), story)).map(point => point.topic)
    == ["Leave 2", "Company sold", "Leave 1", "In the end"]
}

test "any design can be summed up" (terms: Terms, story: Story) {
  set_time_limit(2m)
  expect as_text(History(terms, story)).ends_with("It isn't tax or legal advice.")
}
