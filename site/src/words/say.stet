// Writes dates, lengths of time and amounts in plain English.
import time { Date }

pub fn month(date: Date) -> Text { "{time.month_names[date.month - 1][..3]} {date.year}" }

pub fn date(date: Date) -> Text {
  "{time.month_names[date.month - 1][..3]} {date.day}, {date.year}"
}

pub fn shares(count: Int) -> Text { counted(count, "share") }

pub fn days(count: Int) -> Text { counted(count, "day") }

pub fn months(count: Int) -> Text {
  if count > 0 and count % 12 == 0 { counted(count / 12, "year") } else { counted(count, "month") }
}

pub fn counted(count: Int, noun: Str) -> Text {
  "{count.with_commas()} {noun}{if count == 1 { "" } else { "s" }}"
}

expect [months(0), months(1), months(12), months(18), months(24)]
  == ["0 months", "1 month", "1 year", "18 months", "2 years"]

expect [shares(1), shares(1200)] == ["1 share", "1,200 shares"]
