// The rules count days from the start of the grant, which is day 0. This ties those to dates.
import time { Date }

// Nothing on the page is this far from a grant's start, and these keep every date in the calendar.
const max_months = 1200
pub const max_days = 36_500

// The same day of the month, some months on. In a month that's too short to have that day, it's
// the last day.
pub fn months_after(date: Date, months: Int) -> Date {
  require 1000 <= date.year <= 9000, -max_months <= months <= max_months
  claim never panics
  claim result.year * 12 + result.month == date.year * 12 + date.month + months
  claim result.day == min(date.day, time.days_in_month(result.year, result.month))

  date.plus_months(months) else never
}

pub fn date_on(start: Date, day: Int) -> Date {
  require 1000 <= start.year <= 9000, -max_days <= day <= max_days
  claim never panics
  claim time.days_between(start, result) == day
  claim (result.year - start.year).abs() <= day.abs() / 365 + 1

  start.plus_days(day) else never
}

pub fn day_on(start: Date, date: Date) -> Int {
  claim start.plus_days(result) == date

  time.days_between(start, date)
}

// The day on which this many months have passed.
pub fn day_of_month(start: Date, months: Int) -> Int {
  require 1000 <= start.year <= 9000, -max_months <= months <= max_months
  claim never panics
  claim start.plus_days(result) == months_after(start, months)
  claim if months >= 0 { 28 * months <= result <= 31 * months }

  day_on(start, months_after(start, months))
}

// How many whole months have passed by this day.
pub fn months_by(start: Date, day: Size) -> Size {
  require 1000 <= start.year <= 9000, day < 28 * max_months
  claim never panics
  claim 28 * result <= day
  claim day_of_month(start, result) <= day < day_of_month(start, result + 1)

  date = date_on(start, day)
  months = (date.year - start.year) * 12 + date.month - start.month
  if day_of_month(start, months) <= day { months } else { months - 1 }
}

pub proof fn months_are_in_order(start: Date, one: Int, other: Int) {
  require 1000 <= start.year <= 9000, 0 <= one <= max_months, 0 <= other <= max_months
  claim (one <= other) == (day_of_month(start, one) <= day_of_month(start, other))
}
