// Dates, lengths of time and amounts, as people write them in English.
import time { Date }
import ../rules/calendar
import ../rules/terms { Start }

pub fn month(date: Date) -> Text { "{time.month_names[date.month - 1][..3]} {date.year}" }

pub fn date(date: Date) -> Text {
  "{time.month_names[date.month - 1][..3]} {date.day}, {date.year}"
}

// The date of a day of the grant.
pub fn date_on(start: Start, day: Int) -> Text {
  require 0 <= day <= calendar.max_days

  date(calendar.date_on(start, day))
}

pub fn shares(count: Int) -> Text { counted(count, "share") }

pub fn days(count: Int) -> Text { counted(count, "day") }

pub fn months(count: Int) -> Text {
  if count > 0 and count % 12 == 0 { counted(count / 12, "year") } else { counted(count, "month") }
}

// To a tenth of a percent, which is left off if it's zero.
pub fn percent(part: Int, whole: Int) -> Text {
  require 0 <= part <= whole, 1 <= whole <= 1_000_000

  tenths = (2000 * part + whole) / (2 * whole)
  if tenths % 10 == 0 { "{tenths / 10}%" } else { "{tenths / 10}.{tenths % 10}%" }
}

pub fn list(items: [Text], joiner: Str = "and") -> Text {
  if items.size < 2 { return items.join("") }
  "{items[..items.size - 1].join(", ")} {joiner} {items[items.size - 1]}"
}

pub fn counted(count: Int, noun: Str) -> Text {
  "{count.with_commas()} {noun}{if count == 1 { "" } else { "s" }}"
}

// Reads a whole number, with or without commas. A comma in the wrong place may have been meant as
// a decimal point, so it's refused.
pub fn read_number(text: Str) -> Int? {
  typed = text.trim()
  number = try typed.replace(",", "").to_int()
  if typed.has(',') and typed != number.with_commas() { return none }
  number
}

expect read_number(" 12,000 ") == 12_000
expect read_number(each("", "1,5", "1.5", "ten")) is none

expect [months(0), months(1), months(12), months(18), months(24)]
  == ["0 months", "1 month", "1 year", "18 months", "2 years"]

expect [shares(1), shares(1200)] == ["1 share", "1,200 shares"]
expect [percent(1, 4), percent(2, 3)] == ["25%", "66.7%"]
