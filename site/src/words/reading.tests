// Reads the page's words and its schedule back, so that tests can compare them.
import csv
import time { Date }
import ../rules/history { History }
import ../rules/story { Reason }
import ./rows { Row, rows, to_csv }

// The schedule as someone who downloads it would read it.
pub fn downloaded(history: History) -> List<Row> {
  lines = csv.rows(to_csv(rows(history)), ',') catch _ { panic("the download isn't CSV") }
  lines[1..].map(cells => {
    numbers = cells[2..].map(cell => cell.to_int() else panic("that isn't a number"))
    Row {
      date: Date.parse(cells[0]) else panic("that isn't a date"),
      what: cells[1],
      kind: none,
      shares: numbers[0],
      vested: numbers[1],
      unvested: numbers[2],
      forfeited: numbers[3],
    }
  })
}

// The rows on which shares vest.
pub fn paydays(history: History) -> List<Row> { downloaded(history).filter(row => row.shares > 0) }

// Every whole number in a text, in order. A date gives its day and its year.
pub fn figures(text: Str) -> List<Int> {
  text
    .replace(",", "")
    .replace("%", "")
    .replace(". ", " ")
    .words()
    .list()
    .filter_map(word => { (word.strip_suffix(".") else word).to_int() })
}

expect figures("It's 25% of 1,200 shares, on Feb 5, 2029. That's 3.") == [25, 1200, 5, 2029, 3]

// The shares that a row says were released by an event, such as "Company sold".
pub fn released_by(row: Row, event: Str) -> Int {
  (_, rest) = row.what.cut_text("{event}, releasing ")
  figures(rest else return 0)[0]
}

pub const reason_names: List<(Reason, Text)> = [
  (:resigns, "Resigns"),
  (:for_cause, "Dismissed for cause"),
  (:let_go, "Let go"),
  (:retires, "Retires"),
  (:death_or_disability, "Death or disability"),
]

pub fn reason_in(row: Row) -> Reason? {
  (try reason_names.first_where(((_, name)) => row.what.contains(name))).0
}

pub fn released_on_leaving(row: Row) -> Int {
  reason_names.sum(((_, name)) => released_by(row, name))
}

// The shares of a row that weren't released early.
pub fn on_schedule(row: Row) -> Int {
  row.shares - released_by(row, "Company sold") - released_on_leaving(row)
}

pub fn days_after(date: Date, days: Int) -> Date {
  date.plus_days(days) else panic("it's in the calendar")
}
