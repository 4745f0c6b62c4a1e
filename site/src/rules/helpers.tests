import random
import time { Date }
import ./calendar
import ./design { Design }
import ./rounding { Rounding }
import ./story { Departure, Leave, Reason, Story }
import ./terms { Frequency, LeavePolicy, LeavingTerm, PauseStart, Terms }
import ./weighting { Weighting }

pub fn date(text: Str) -> Date { Date.parse(text) else panic("that isn't a date") }

// Four years with a one-year wait, and 100 shares a month, from the last day of a long month.
pub fn standard() -> Terms { Terms { shares: 4800, start: date("2027-01-31") } }

// A leave that takes in that grant's first two installments after its wait.
pub const spring_off = Story { leaves: [Leave { from: 390, days: 60 }] }

// The same grant from New Year's Day, and a date as a day of that grant.
pub fn from_new_year() -> Terms { Terms { ..standard(), start: date("2027-01-01") } }

pub fn day_for(text: Str) -> story.Day { calendar.day_on(from_new_year().start, date(text)) }

pub fn left_on(text: Str, reason: Reason) -> Story {
  Story { departure: Departure { day: day_for(text), reason } }
}

pub fn leave_from(text: Str, days: story.LeaveDays) -> Leave { Leave { from: day_for(text), days } }

// The grant from New Year's Day, in which an absence of over 30 days pauses from its first day.
pub fn from_first_day() -> Terms {
  Terms { ..from_new_year(), grace_days: 30, pause_start: :first_day }
}

// A generated Story seldom has events that meet. In these short grants, most events fall on or
// beside an installment, or another event.
pub fn busy_designs(seed: Int) -> List<Design> {
  var rng = random.new(seed), designs = List<Design>()
  for _ in 0..20 {
    terms = busy_terms(edit rng)
    designs.push(Design { terms, story: busy_story(edit rng, terms) })
  }

  designs
}

// The same with runs of short leaves, so that it often takes a later one to make an absence too
// long.
pub fn chained_designs(seed: Int) -> List<Design> {
  var rng = random.new(seed), designs = List<Design>()
  for _ in 0..10 {
    terms = Terms {
      ..busy_terms(edit rng),
      leave: :pauses,
      grace_days: 30,
      pause_start: :first_day,
    }

    var story = Story {}, day = busy_day(edit rng, terms, story)
    for _ in 0..2 + rng.below(3) {
      days = one_of(edit rng, [10, 15, 21, 30])
      story.leaves.insert(rng.below(story.leaves.size + 1), Leave { from: day, days })
      day += days + one_of(edit rng, [-5, 0, 0, 0, 1])
    }

    if rng.below(2) > 0 { story.sale = busy_day(edit rng, terms, story) }
    if rng.below(3) > 0 {
      last_day = busy_day(edit rng, terms, story)
      story.departure = Departure { day: last_day, reason: one_of(edit rng, Reason.all) }
    }

    designs.push(Design { terms, story })
  }

  designs
}

fn one_of<T: Copy + Owned>(edit rng: random.Rng, choices: [T]) -> T {
  choices[rng.below(choices.size)]
}

pub const leaving_terms: List<LeavingTerm> = [
  :forfeit, :pro_rata, :extra_months(1), :extra_months(8), :everything, :keep_vesting,
]

fn busy_terms(edit rng: random.Rng) -> Terms {
  weightings: List<Weighting> = [:even, :front_loaded, :back_loaded, :custom([60, 0, 40])]
  terms = Terms {
    shares: one_of(edit rng, [1, 10, 47, 4800, 999_983]),
    start: one_of(edit rng, ["2027-01-31", "2027-03-15", "2027-12-30", "2028-02-29"].map(date)),
    years: 3,
    cliff_months: one_of(edit rng, [0, 0, 1, 4, 12]),
    frequency: one_of(edit rng, Frequency.all),
    weighting: one_of(edit rng, weightings),
    rounding: one_of(edit rng, Rounding.all),
    leave: one_of(edit rng, LeavePolicy.all),
    grace_days: one_of(edit rng, [0, 0, 1, 30, 90]),
    pause_start: one_of(edit rng, PauseStart.all),
    sale_percent: one_of(edit rng, [0, 25, 90, 100]),
    let_go_percent: one_of(edit rng, [0, 33, 100]),
    window_months: one_of(edit rng, [1, 6, 24]),
    if_let_go: one_of(edit rng, leaving_terms),
    if_retires: one_of(edit rng, leaving_terms),
    if_death_or_disability: one_of(edit rng, leaving_terms),
  }

  terms.with_years(1 + rng.below(3))
}

fn busy_story(edit rng: random.Rng, terms: Terms) -> Story {
  var story = Story {}
  for _ in 0..rng.below(5) {
    from = busy_day(edit rng, terms, story)
    days = one_of(edit rng, [1, 30, 31, 91, 200])
    story.leaves.push(Leave { from, days })
  }

  if rng.below(3) > 0 { story.sale = busy_day(edit rng, terms, story) }
  if rng.below(2) > 0 {
    day = busy_day(edit rng, terms, story)
    story.departure = Departure { day, reason: one_of(edit rng, Reason.all) }
  }

  story
}

fn busy_day(edit rng: random.Rng, terms: Terms, story: Story) -> story.Day {
  var days = story.leaves.map(leave => leave.back())
  if story.sale is some(sale) { days.extend([sale, sale + 30]) }
  for _ in 0..3 {
    days.push(calendar.day_of_month(terms.start, rng.below(terms.years * 12 + 2)))
  }

  max(one_of(edit rng, days) + one_of(edit rng, [-20, -1, 0, 0, 1]), 0)
}
