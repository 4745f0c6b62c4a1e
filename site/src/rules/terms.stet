// The terms that a plan administrator chooses.
import time { Date }
import ./rounding { Rounding }
import ./story { Reason }
import ./weighting { Percent, Weighting, stretch }

pub const max_shares = 1_000_000_000
pub const max_years = 10
pub const max_window_months = 24
pub const max_grace_days = 365
pub const max_extra_months = 24
pub const first_start = Date { year: 1970, month: 1, day: 1 }
pub const last_start = Date { year: 2199, month: 12, day: 31 }

pub type Shares = Int where 1 <= it <= max_shares
pub type ShareCount = Int where 0 <= it <= max_shares
pub type Start = Date where first_start.year <= it.year <= last_start.year
pub type Years = Int where 1 <= it <= max_years
pub type Months = Int where 0 <= it <= 12 * max_years
pub type WindowMonths = Int where 1 <= it <= max_window_months
pub type GraceDays = Int where 0 <= it <= max_grace_days
pub type ExtraMonths = Int where 1 <= it <= max_extra_months

pub table Frequency | months: Int | per_year: Int {
  monthly           | 1           | 12
  quarterly         | 3           | 4
  half_yearly       | 6           | 2
  yearly            | 12          | 1
}

// During leave, vesting carries on, or its clock pauses, or what falls due is held until the
// employee is back.
pub type LeavePolicy = continues | pauses | holds

// Where the pause begins, in an absence that's longer than the days allowed.
pub type PauseStart = after_days_allowed | first_day

// What someone who leaves gets of the shares that are still unvested.
pub type LeavingTerm = forfeit | pro_rata | extra_months(ExtraMonths) | everything | keep_vesting

// These fields' names are in people's links and saved designs, so they can't change. The rest of
// the code says "days allowed" for grace, and "protection" for the window.
pub data Terms {
  shares: Shares,
  start: Start,
  years: Years = 4,
  // The waiting period. What falls due during it vests on its last day.
  cliff_months: Months = 12,
  frequency: Frequency = :monthly,
  weighting: Weighting = :even,
  rounding: Rounding = :down,
  leave: LeavePolicy = :pauses,
  // The days allowed, which is how long an absence can last without pausing the clock.
  grace_days: GraceDays = 0,
  pause_start: PauseStart = :after_days_allowed,
  // The part of the unvested shares that a sale releases.
  sale_percent: Percent = 0,
  // Protection: the part that someone gets who is let go within `window_months` of a sale.
  let_go_percent: Percent = 0,
  window_months: WindowMonths = 12,
  if_let_go: LeavingTerm = :forfeit,
  if_retires: LeavingTerm = :forfeit,
  if_death_or_disability: LeavingTerm = :forfeit,
} where cliff_months <= years * 12 and weighting.fits(years)

// Without any, it makes no difference where a pause starts.
pub fn Terms.has_days_allowed(self) -> Bool { @leave == :pauses and @grace_days > 0 }

pub fn Terms.pauses_from_first_day(self) -> Bool {
  @has_days_allowed() and @pause_start == :first_day
}

pub fn Terms.on_leaving(self, reason: Reason) -> LeavingTerm {
  match reason {
    :resigns | :for_cause => :forfeit
    :let_go => @if_let_go
    :retires => @if_retires
    :death_or_disability => @if_death_or_disability
  }
}

// Resigning and dismissal for cause always forfeit, so they have no term to change.
pub fn Terms.with_leaving_term(self, reason: Reason, term: LeavingTerm) -> Terms {
  match reason {
    :resigns | :for_cause => self
    :let_go => Terms { ..self, if_let_go: term }
    :retires => Terms { ..self, if_retires: term }
    :death_or_disability => Terms { ..self, if_death_or_disability: term }
  }
}

pub fn Terms.year_weights(self) -> List<Int> {
  claim result.size == @years and result.sum() > 0
  claim every weight in result { 0 <= weight <= 100 }

  @weighting.weights(@years)
}

// The years' weights, as near as whole percentages can come to them.
pub fn Terms.year_percents(self) -> List<Percent> {
  claim result.size == @years and result.sum() == 100

  stretch(@year_weights(), @years)
}

// A waiting period that would outlast the grant is cut short, and custom weights keep their shape.
pub fn Terms.with_years(self, years: Years) -> Terms {
  weighting: Weighting = match @weighting {
    :custom(_) => :custom(stretch(@year_weights(), years))
    else => @weighting
  }

  Terms { ..self, years, weighting, cliff_months: min(@cliff_months, years * 12) }
}

pub fn Terms.with_percent(self, year: Size, wanted: Percent) -> Terms {
  require year < @years

  // Whole percentages can't say a third, so the weights only become custom if one of them changes.
  var percents = @year_percents()
  if percents[year] == wanted { return self }
  weighting.set_percent(edit percents, year, wanted)
  Terms { ..self, weighting: :custom(percents) }
}
