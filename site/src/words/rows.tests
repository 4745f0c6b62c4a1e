import ../rules/helpers { standard }
import ../rules/story { Departure, Leave, Story }
import ../rules/terms { Terms }

fn lines(terms: Terms, story: Story) -> List<Text> {
  to_csv(rows(History(terms, story))).lines()[1..].map(line => Text(line.trim()))
}

test "a leave over the cliff holds it until the first day back" {
  terms = Terms { ..standard(), years: 2, frequency: :half_yearly, leave: :holds }
  expect lines(terms, Story { leaves: [Leave { from: 360, days: 10 }] }) == [
    "2027-01-31,Grant starts,0,0,4800,0",
    "2028-01-26,Leave starts,0,0,4800,0",
    "2028-02-05,Back from leave. Held shares vest,2400,2400,2400,0",
    "2028-07-31,Installment,1200,3600,1200,0",
    "2029-01-31,Installment,1200,4800,0,0",
  ]
}

test "an installment on the first day back isn't counted as held" {
  story = Story { leaves: [Leave { from: 390, days: 35 }] }
  expect lines(Terms { ..standard(), leave: :holds }, story)[3]
    == "2028-03-31,Back from leave. Held shares vest. Installment,200,1400,3400,0"
}

test "everything that happens on one day shares a row" {
  terms = Terms { ..standard(), sale_percent: 25, let_go_percent: 50 }
  story = Story { sale: 365, departure: Departure { day: 365, reason: :let_go } }
  expect lines(terms, story)[1..] == [
    `2028-01-31,"Waiting period ends. Company sold, releasing 900. Let go, releasing 1,350",3450,3450,0,1350`,
  ]
}

test "an installment that rounds to nothing isn't listed" {
  expect lines(Terms { ..standard(), shares: 2 }, Story {})[1..]
    == ["2029-01-31,Installment,1,1,1,0", "2031-01-31,Installment,1,2,0,0"]
}

test "every row says what happened, and adds up" (terms: Terms, story: Story) {
  set_time_limit(2m)
  var vested = 0
  for row in rows(History(terms, story)) {
    vested += row.shares
    expect row.vested == vested and vested + row.unvested + row.forfeited == terms.shares
    expect not row.what.is_empty()
  }
}
