// Checks the rules against a plain model that shares none of their code. The rules step through
// the days. The model gives each installment a date, and then applies the sale and the departure.
import ./helpers { busy_designs, chained_designs, date, leaving_terms }
import ./story { Departure, Leave, Reason, Story }
import ./terms { LeavingTerm, Terms }

data Payment { day: Int, shares: Int }

fn model_day(terms: Terms, from_day: Int, months: Int) -> Int {
  date = terms.start.plus_days(from_day)?.plus_months(months) else panic("it's in the calendar")
  time.days_between(terms.start, date)
}

fn model_weights(terms: Terms) -> List<Int> {
  var weights = List<Int>()
  for month in 0..terms.years * 12 by terms.frequency.months {
    year = month / 12
    weights.push(match terms.weighting {
      :even => 1
      :front_loaded => terms.years - year
      :back_loaded => year + 1
      :custom(percents) => percents[year]
    })
  }

  weights
}

// The running total after the first `count` periods.
fn model_total(terms: Terms, weights: [Int], count: Size) -> Int {
  (whole, done) = (weights.sum(), weights[..count].sum())
  floors = weights.map(weight => terms.shares * weight / whole)
  match terms.rounding {
    :down => terms.shares * done / whole
    :nearest => (2 * terms.shares * done + whole) / (2 * whole)
    :up => (terms.shares * done).ceil_div(whole)
    :spare_first => if done == 0 { 0 } else { terms.shares - floors[count..].sum() }
    :spare_last => if done == whole { terms.shares } else { floors[..count].sum() }
  }
}

// `back` is the first day back, or the day after the last day of work. `length` has every leave in
// full.
data ModelAbsence { from: Int, back: Int, length: Int }

// The absences that are made by the leaves that have begun by this day.
fn model_absences(story: Story, known: Int) -> List<ModelAbsence> {
  gone = (story.departure?.day else Int(1_000_000)) + 1
  var spans = List<(Int, Int)>()
  for leave in story.leaves.sorted_by(leave => leave.from) {
    if leave.from > known or leave.from >= gone { continue }
    back = leave.from + leave.days
    if spans.last() is some((_, end)) and leave.from <= end {
      spans[spans.size - 1].1 = max(end, back)
    } else {
      spans.push((leave.from, back))
    }
  }

  spans.map(((from, back)) => ModelAbsence { from, back: min(back, gone), length: back - from })
}

// The first day of an absence that's paused, which is `back` if none is.
fn model_pause(terms: Terms, absence: ModelAbsence) -> Int {
  if terms.leave != :pauses or absence.length <= terms.grace_days { return absence.back }
  if terms.pause_start == :first_day { return absence.from }
  min(absence.from + terms.grace_days, absence.back)
}

fn model_moved(terms: Terms, absences: [ModelAbsence], planned: Int) -> Int {
  var day = planned
  for absence in absences {
    pause = model_pause(terms, absence)
    if pause <= day { day += absence.back - pause }
    if terms.leave == :holds and absence.from <= day < absence.back { day = absence.back }
  }

  day
}

// A leave doesn't move an installment that vested before it began.
fn model_payday(terms: Terms, story: Story, planned: Int) -> Int {
  for leave in story.leaves.sorted_by(leave => leave.from) {
    day = model_moved(terms, model_absences(story, leave.from - 1), planned)
    if day < leave.from { return day }
  }

  model_moved(terms, model_absences(story, story.latest_event_day()), planned)
}

fn model_payments(terms: Terms, story: Story) -> List<Payment> {
  weights = model_weights(terms)
  List.filled_by(weights.size, i => {
    planned = model_day(terms, 0, max((i + 1) * terms.frequency.months, terms.cliff_months))
    Payment {
      day: model_payday(terms, story, planned),
      shares: model_total(terms, weights, i + 1) - model_total(terms, weights, i),
    }
  })
}

// The shares that installments and a sale have vested by the end of a day.
fn model_earned(terms: Terms, story: Story, payments: [Payment], day: Int) -> Int {
  vested = paid_by(payments, day)
  if story.sale is some(sale) and sale <= day {
    released = (terms.shares - paid_by(payments, sale)) * terms.sale_percent / 100
    return min(vested + released, terms.shares)
  }

  vested
}

fn model_release(terms: Terms, story: Story, payments: [Payment]) -> Int {
  departure = story.departure else return 0
  unvested = terms.shares - model_earned(terms, story, payments, departure.day)
  var release = 0
  if departure.reason == :let_go and story.sale is some(sale) {
    if sale <= departure.day <= model_day(terms, sale, terms.window_months) {
      release = unvested * terms.let_go_percent / 100
    }
  }

  owed = model_owed(terms, story, departure)
  max(release, min(owed - paid_by(payments, departure.day), unvested))
}

// The shares that are vested and forfeited at the end of a day.
fn model_balance(
  terms: Terms,
  story: Story,
  payments: [Payment],
  release: Int,
  day: Int,
) -> (Int, Int) {
  earned = model_earned(terms, story, payments, day)
  departure = story.departure else return (earned, 0)
  if day < departure.day { return (earned, 0) }
  if model_term(terms, departure.reason) == :keep_vesting {
    return (min(earned + release, terms.shares), 0)
  }

  kept = model_earned(terms, story, payments, departure.day) + release
  (kept, terms.shares - kept)
}

fn model_term(terms: Terms, reason: Reason) -> LeavingTerm {
  if reason == :let_go { return terms.if_let_go }
  if reason == :retires { return terms.if_retires }
  if reason == :death_or_disability { terms.if_death_or_disability } else { :forfeit }
}

// Nobody has served less than if they'd left on the eve of one of their leaves.
fn model_served(terms: Terms, story: Story, last_day: Int) -> Int {
  var served = 0
  for day in story.leaves.map(leave => min(leave.from - 1, last_day)) + [last_day] {
    paused = model_absences(story, day)
      .sum(absence => max(min(absence.back, day + 1) - model_pause(terms, absence), 0))
    served = max(served, day - paused)
  }

  served
}

fn model_pro_rata(terms: Terms, served: Int) -> Int {
  (weights, months) = (model_weights(terms), terms.frequency.months)
  for i in 0..weights.size {
    (from, to) = (model_day(terms, 0, i * months), model_day(terms, 0, (i + 1) * months))
    if served >= to { continue }
    (before, after) = (model_total(terms, weights, i), model_total(terms, weights, i + 1))
    return before + (after - before) * (served - from) / (to - from)
  }

  terms.shares
}

fn model_extra_months(terms: Terms, served: Int, extra: Int) -> Int {
  var months = extra
  while model_day(terms, 0, months - extra + 1) <= served { months += 1 }
  if months < terms.cliff_months { return 0 }
  model_total(terms, model_weights(terms), min(months, terms.years * 12) / terms.frequency.months)
}

fn model_owed(terms: Terms, story: Story, departure: Departure) -> Int {
  served = model_served(terms, story, departure.day)
  match model_term(terms, departure.reason) {
    :forfeit | :keep_vesting => 0
    :pro_rata => model_pro_rata(terms, served)
    :extra_months(extra) => model_extra_months(terms, served, extra)
    :everything => terms.shares
  }
}

fn paid_by(payments: [Payment], day: Int) -> Int {
  payments.filter(payment => payment.day <= day).sum(payment => payment.shares)
}

fn expect_agreement(terms: Terms, story: Story) {
  (history, payments) = (History(terms, story), model_payments(terms, story))
  release = model_release(terms, story, payments)
  for day in 0..history.days.size + 40 {
    balance = history.balance_on(day)
    expect (day, (balance.vested, balance.forfeited))
      == (day, model_balance(terms, story, payments, release, day))
  }
}

test "the rules agree with the model" (terms: Terms, story: Story) {
  set_time_limit(2m)
  expect_agreement(terms, story)
}

// Events that are drawn from twenty years seldom meet, so these are packed into two.
type Week = Int where 0 <= it <= 104

test "the rules agree with the model when events crowd together" (
  terms: Terms,
  leaves: [(Week, Week); 3],
  sale: Week,
  departure: Week?,
  reason: Reason,
) {
  set_time_limit(2m)
  story = Story {
    leaves: leaves.map(((from, weeks)) => Leave { from: from * 7, days: weeks * 3 + 1 }),
    sale: sale * 7,
    departure: departure.map(week => Departure { day: week * 7, reason }),
  }

  expect_agreement(terms.with_years(2), story)
}

test "the rules agree with the model when events fall on the same days" (seed: Int) {
  set_time_limit(2m)
  for design in busy_designs(seed) { expect_agreement(design.terms, design.story) }
}

test "the rules agree with the model when short leaves run into each other" (seed: Int) {
  set_time_limit(2m)
  for design in chained_designs(seed) { expect_agreement(design.terms, design.story) }
}

fn largest_grant() -> Terms {
  Terms { shares: 1_000_000_000, start: date("2199-12-31"), years: 10 }
}

test "the largest grant, with the most leave, still finishes" {
  terms = Terms { ..largest_grant(), weighting: :back_loaded }
  leaves = List.filled_by(4, i => Leave { from: i * 800, days: 730 })
  expect_agreement(terms, Story { leaves })
  expect History(terms, Story { leaves }).outcome_day() == 3652 + 4 * 730
}

test "the largest grant finishes when its last leaves pause the most days at once" {
  terms = Terms { ..largest_grant(), grace_days: 365, pause_start: :first_day }
  leaves = [(3000, 365), (3365, 730), (4095, 730), (4825, 730)]
  story = Story { leaves: leaves.map(((from, days)) => Leave { from, days }) }
  expect_agreement(terms, story)
  expect History(terms, story).outcome_day() == 3652 + 365 + 3 * 730
}

test "the largest grant can be left under any term, during its last leave" {
  terms = Terms {
    ..largest_grant(),
    sale_percent: 10,
    let_go_percent: 10,
    if_let_go: each(leaving_terms),
  }

  leaves = List.filled_by(4, i => Leave { from: i * 1500, days: 730 })
  expect_agreement(terms, Story {
    leaves,
    sale: 4900,
    departure: Departure { day: 5000, reason: :let_go },
  })
}
