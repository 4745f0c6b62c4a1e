// The rules count days from the start of the grant, which is day 0. This ties those to dates.
import time { Date }

// The same day of the month, some months on. In a month that's too short to have that day, it's
// the last day.
pub fn months_after(date: Date, months: Int) -> Date {
  claim result.year * 12 + result.month == date.year * 12 + date.month + months
  claim result.day == min(date.day, time.days_in_month(result.year, result.month))

  date.plus_months(months) else beyond_the_calendar()
}

pub fn date_on(start: Date, day: Int) -> Date { start.plus_days(day) else beyond_the_calendar() }

pub fn day_on(start: Date, date: Date) -> Int {
  claim date_on(start, result) == date

  time.days_between(start, date)
}

// The day on which this many months have passed.
pub fn day_of_month(start: Date, months: Int) -> Int {
  claim date_on(start, result) == months_after(start, months)

  day_on(start, months_after(start, months))
}

// The limits on a grant's start and on its events keep every date far from the year 9999.
fn beyond_the_calendar() -> never { panic("a date is outside the calendar") }
