import time { Date }
import ../rules/helpers { busy_designs, date, standard }
import ../rules/story { Leave, Story }
import ./reading { days_after, downloaded, figures, paydays }
import ./rows { Row }

test "uneven years and installments are spelled out" {
  terms = Terms {
    shares: 1000,
    start: date("2027-03-15"),
    years: 3,
    cliff_months: 0,
    frequency: :quarterly,
    weighting: :back_loaded,
  }

  expect grant(Plan(terms)).ends_with("The years earn 16.7%, 33.3% and 50% of it, in that order.")
  expect waiting_period(Plan(terms)) == "There's none."
  expect installments(Plan(terms))
    == "The grant vests in 12 quarterly installments of 41 to 125 shares, ending on Mar 15, 2030."
}

test "installments that skip some dates aren't called monthly" {
  expect installments(Plan(Terms { ..standard(), shares: 10 })).starts_with(
    "The rest vests in 8 installments of 1 share, 4 to 5 months apart, ending on Jan 31, 2031."
  )
  expect installments(Plan(Terms { ..standard(), weighting: :custom([25, 25, 0, 50]) }))
    .starts_with("The rest vests in 24 installments of 100 to 200 shares, 1 to 13 months apart,")
  expect installments(Plan(Terms { ..standard(), shares: 10, rounding: :spare_last }))
    .starts_with("The grant vests in 1 installment of 10 shares, on Jan 31, 2031.")
}

test "a grant of one year gives its spare share, and no list of years" {
  expect how_rounded(Plan(Terms { ..standard(), shares: 13, years: 1, rounding: :spare_last }))
    == "Each installment is rounded down. 1 share is left over, and goes in the last installment."
}

test "a waiting period can take in every installment, or none" {
  expect installments(Plan(Terms { ..standard(), cliff_months: 48 }))
    == "There are none after the waiting period."
  expect waiting_period(Plan(Terms { ..standard(), cliff_months: 2, frequency: :quarterly }))
    == "It lasts 2 months, and ends on Mar 31, 2027. No shares are due by then, so it delays nothing."
}

test "each kind of early release is described" {
  expect in_a_sale(standard()) == "A sale changes nothing."
  expect in_a_sale(Terms { ..standard(), sale_percent: 100, let_go_percent: 50 })
    == "All the unvested shares vest on the day of the sale."
  both = in_a_sale(Terms { ..standard(), sale_percent: 25, let_go_percent: 100, window_months: 18 })
  expect both.starts_with("25% of the unvested shares vest on the day")
  expect both.contains("within 18 months is protected, and gets all of the shares")
}

test "held shares and protection are described as the terms for leaving have them" {
  terms = Terms { ..standard(), leave: :holds, let_go_percent: 50, if_let_go: :everything }
  expect during_leave(terms).ends_with(
    "Someone who resigns, is dismissed for cause, retires or leaves through death or disability before returning forfeits the held shares, apart from any early release. Any other leaver keeps them."
  )
  expect in_a_sale(terms).ends_with("If the Everything term releases more, they get that instead.")
}

test "On leaving gives each reason once, with its own term" (terms: Terms) {
  sentences = on_leaving(terms).split_text("Someone who").list()
  for i, word in ["resigns", "for cause", "let go", "retires", "death or disability"] {
    [said] = sentences.filter(sentence => sentence.contains(word)) else panic("it's given once")
    expect said.contains(match terms.on_leaving(Reason.all[i]) {
      :forfeit => "forfeits any shares"
      :pro_rata => "pro rata, with no waiting period"
      :extra_months(extra) => "has {extra} extra month"
      :everything => "gets everything"
      :keep_vesting => "keeps vesting, and forfeits nothing"
    })
  }
}

test "the story is told in the order that it happens" {
  story = Story { leaves: [Leave { from: 900, days: 5 }, Leave { from: 9, days: 5 }], sale: 400 }
  expect of_story(History(standard(), story)).map(point => point.topic)
    == ["Leave 2", "Company sold", "Leave 1", "In the end"]
}

test "any design can be summed up" (terms: Terms, story: Story) {
  set_time_limit(2m)
  expect as_text(History(terms, story)).ends_with("It isn't tax or legal advice.")
}

// The rest compares the summary with the downloaded schedule.

fn text_on(points: [Point], topic: Str) -> Text {
  points.first_where(point => point.topic == topic)?.text else panic("there's no such point")
}

fn planned_paydays(terms: Terms) -> List<Row> { paydays(History(terms, Story {})) }

fn month_number(date: Date) -> Int { date.year * 12 + date.month }

// A length in months is given in years if it's a whole number of them.
fn length_figure(months: Int) -> Int {
  if months % 12 == 0 { months / 12 } else { months }
}

fn range_figures(amounts: [Int]) -> List<Int> {
  (low, high) = (amounts.min() else never, amounts.max() else never)
  if low == high { [low] } else { [low, high] }
}

fn expect_waiting_period(said: Str, terms: Terms, cliff: Date, rows: [Row]) {
  expect rows[0].date >= cliff
  if terms.cliff_months == 0 {
    expect said == "There's none."
    return
  }

  due: List<Int> = if rows[0].date == cliff { [rows[0].shares] } else { [] }
  expect figures(said) == [length_figure(terms.cliff_months), cliff.day, cliff.year] + due
  expect said.contains("ends on {say.date(cliff)}")
}

fn expect_installments(said: Str, terms: Terms, later: [Row]) {
  last = later.last() else {
    expect said == "There are none after the waiting period."
    return
  }

  expect said.starts_with("The grant") == (later[0].vested == later[0].shares)
  expect said.contains("on {say.date(last.date)}.")
  gaps = List.filled_by(
    later.size - 1,
    i => month_number(later[i + 1].date) - month_number(later[i].date),
  )
  paces: List<(Str, Int)> = [("monthly", 1), ("quarterly", 3), ("half-yearly", 6), ("yearly", 12)]
  pace = paces.first_where(((word, _)) => said.contains(" {word} "))
  if pace is some((_, months)) { expect gaps.size > 0 and gaps.all(gap => gap == months) }

  var expected = [later.size] + range_figures(later.map(row => row.shares))
  if pace is none and later.size > 1 { expected.extend(range_figures(gaps)) }
  expected.extend([last.date.day, last.date.year])
  if terms.start.day > 28 { expected.push(terms.start.day) }
  expect figures(said) == expected
}

// The year, counted from 0, in which a row's shares are earned if there's no wait.
fn year_of(terms: Terms, row: Row) -> Int {
  (month_number(row.date) - month_number(terms.start) - 1) / 12
}

fn earned_by_year(terms: Terms) -> List<Int> {
  rows = planned_paydays(Terms { ..terms, cliff_months: 0 })
  List.filled_by(
    terms.years,
    year => rows.filter(row => year_of(terms, row) == year).sum(row => row.shares),
  )
}

// With a billion shares and no wait, each year's part of the schedule is its weight, very nearly.
fn expect_years(said: Str, terms: Terms) {
  percents =
    said.words().list().filter_map(word => (try word.replace(",", "").strip_suffix("%")).to_float())
  expect percents.size
    == if terms.years == 1 or said.contains("the same weight") { 0 } else { terms.years }
  for year, shares in earned_by_year(Terms { ..terms, shares: 1_000_000_000 }) {
    percent = percents.get(year) else (100.0 / F64(terms.years))
    expect (F64(shares) / 10_000_000.0 - percent).abs() < 0.0501
  }
}

// At the grant's real size, either each year earns its weight to within a share, or the summary
// says what each does earn, and doesn't say that they earn their weights.
fn expect_rounding(said: Str, grant: Str, terms: Terms) {
  (weights, earned) = (terms.year_weights(), earned_by_year(terms))
  spare = spare_on_schedule(terms)
  expect grant.contains("weights are") == (grant.contains("%") and spare > 0)
  expect grant.contains("earn") == (grant.contains("%") and spare == 0)
  if spare == 0 {
    expect figures(said) == []
    for year, shares in earned {
      expect (shares * weights.sum() - terms.shares * weights[year]).abs() < weights.sum()
    }

    return
  }

  expect figures(said) == if terms.years == 1 { [spare] } else { [spare] + earned }
  expect said.contains("in the first") == (terms.rounding == :spare_first)
  expect said.contains("in the last") == (terms.rounding == :spare_last)
}

// What the first or the last installment has, beyond its own part of the grant.
fn spare_on_schedule(terms: Terms) -> Int {
  rows = planned_paydays(Terms { ..terms, cliff_months: 0 })
  row = match terms.rounding {
    :spare_first => rows[0]
    :spare_last => rows[rows.size - 1]
    else => return 0
  }

  weights = terms.year_weights()
  own = terms.shares * weights[year_of(terms, row)] / (weights.sum() * terms.frequency.per_year)
  row.shares - own
}

fn expect_terms(terms: Terms) {
  (points, rows) = (of_terms(Plan(terms)), planned_paydays(terms))
  cliff = terms.start.plus_months(terms.cliff_months) else panic("it's in the calendar")
  expect_waiting_period(text_on(points, "Waiting period"), terms, cliff, rows)
  expect_installments(text_on(points, "Installments"), terms, rows.filter(row => row.date > cliff))
  expect_years(text_on(points, "The grant"), terms)
  expect_rounding(text_on(points, "Rounding"), text_on(points, "The grant"), terms)
  expect figures(text_on(points, "The grant"))[..4]
    == [rows[rows.size - 1].vested, terms.years, terms.start.day, terms.start.year]
}

fn expect_story(terms: Terms, story: Story) {
  history = History(terms, story)
  (points, last) = (of_story(history), downloaded(history).last() else never)
  expect points.size == story.events().size + 1
  for grip in story.events() {
    date = days_after(terms.start, story.day_of(grip) else never)
    expect text_on(points, events.title(story, grip))
      == "{say.date(date)}. {effects.describe(history, grip)}"
  }

  ending = text_on(points, "In the end")
  expect ending.starts_with(say.date(last.date))
  expect figures(ending)[2..] == [last.vested, last.forfeited, terms.shares]
}

test "the summary agrees with the schedule" (terms: Terms, story: Story) {
  set_time_limit(2m)
  expect_terms(terms)
  expect_story(terms, story)
}

test "the summary agrees with the schedule when events meet" (seed: Int) {
  set_time_limit(2m)
  for design in busy_designs(seed) {
    expect_terms(design.terms)
    expect_story(design.terms, design.story)
  }
}

test "the words for leave and a sale give the figures that apply, and no others" (terms: Terms) {
  has_grace = terms.leave == :pauses and terms.grace_days > 0
  expect figures(during_leave(terms)) == if has_grace { [terms.grace_days] } else { [] }
  expect during_leave(terms).contains("forfeits") == (terms.leave == :holds)

  var expected = List<Int>()
  if 0 < terms.sale_percent < 100 { expected.push(terms.sale_percent) }
  if terms.sale_percent < 100 and terms.let_go_percent > 0 {
    expected.push(length_figure(terms.window_months))
    if terms.let_go_percent < 100 { expected.push(terms.let_go_percent) }
  }

  expect figures(in_a_sale(terms)) == expected
}
