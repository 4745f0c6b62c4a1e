import ../rules/helpers { busy_designs, standard }
import ../rules/story { Departure, Leave, Story }
import ../rules/terms { Terms }
import ./reading { downloaded, on_schedule, reason_names }

fn lines(terms: Terms, story: Story) -> List<Text> {
  to_csv(rows(History(terms, story))).lines()[1..].map(line => Text(line.trim()))
}

test "a leave over the cliff holds it until the first day back" {
  terms = Terms { ..standard(), years: 2, frequency: :half_yearly, leave: :holds }
  expect lines(terms, Story { leaves: [Leave { from: 360, days: 10 }] }) == [
    "2027-01-31,Grant starts,0,0,4800,0",
    "2028-01-26,Leave starts,0,0,4800,0",
    "2028-02-05,Back from leave. Held shares vest,2400,2400,2400,0",
    "2028-07-31,Installment,1200,3600,1200,0",
    "2029-01-31,Installment,1200,4800,0,0",
  ]
}

test "an installment on the first day back isn't counted as held" {
  story = Story { leaves: [Leave { from: 390, days: 35 }] }
  expect lines(Terms { ..standard(), leave: :holds }, story)[3]
    == "2028-03-31,Back from leave. Held shares vest. Installment,200,1400,3400,0"
}

test "everything that happens on one day shares a row" {
  terms = Terms { ..standard(), sale_percent: 25, let_go_percent: 50 }
  story = Story { sale: 365, departure: Departure { day: 365, reason: :let_go } }
  expect lines(terms, story)[1..] == [
    `2028-01-31,"Waiting period ends. Company sold, releasing 900. Let go, releasing 1,350",3450,3450,0,1350`,
  ]
}

test "an installment that rounds to nothing isn't listed" {
  expect lines(Terms { ..standard(), shares: 2 }, Story {})[1..]
    == ["2029-01-31,Installment,1,1,1,0", "2031-01-31,Installment,1,2,0,0"]
}

test "every row says what happened, and adds up" (terms: Terms, story: Story) {
  set_time_limit(2m)
  var vested = 0
  for row in rows(History(terms, story)) {
    vested += row.shares
    expect row.vested == vested and vested + row.unvested + row.forfeited == terms.shares
    expect not row.what.is_empty()
  }
}

// The figures in the rows are proved. This checks their words and colors, and the download.
fn expect_rows(terms: Terms, story: Story) {
  history = History(terms, story)
  expect downloaded(history) == rows(history).map(row => Row { ..row, kind: none })
  for row in rows(history) {
    day = time.days_between(terms.start, row.date)
    (yesterday, today) = (story.on(day - 1), story.on(day))
    expect row.what.contains("Grant starts") == (day == 0)
    expect row.what.contains("Leave starts") == (today.is_on_leave and not yesterday.is_on_leave)
    is_employed = day <= (story.departure?.day else day)
    expect row.what.contains("Back from leave")
      == (is_employed and yesterday.is_on_leave and not today.is_on_leave)
    expect is_employed or not row.what.contains("eave")
    expect row.what.contains("Company sold") == today.is_sale
    for (reason, name) in reason_names {
      expect row.what.contains(name) == (today.departure == reason)
    }

    expect (row.kind is none)
      == (today.departure is none and not ["eave", "sold"].any(word => row.what.contains(word)))
    expect (on_schedule(row) > 0)
      == ["Installment", "Waiting", "Held"].any(word => row.what.contains(word))
    if row.what.contains("Installment") or row.what.contains("Waiting") {
      expect_planned(terms, row)
    }
  }
}

// The date that an installment is said to have had is one of the plan's.
fn expect_planned(terms: Terms, row: Row) {
  is_moved = row.what.contains("moved from")
  month = List.filled_by(terms.years * 12 + 1, month => month).first_where(month => {
    date = terms.start.plus_months(month) else never
    if is_moved {
      date < row.date and row.what.contains("moved from {say.date(date)}")
    } else {
      date == row.date
    }
  }) else panic("no installment was planned for that date")

  expect row.what.contains("Waiting period ends") == (month == terms.cliff_months)
  expect month == terms.cliff_months
    or month > terms.cliff_months and month % terms.frequency.months == 0
}

test "each row names what happened that day, and is downloaded as it's shown" (seed: Int) {
  set_time_limit(2m)
  for design in busy_designs(seed) { expect_rows(design.terms, design.story) }
}
