// The dated schedule, as rows to show or download.
must not panic

import csv
import fields
import time { Date }
import ../rules/calendar
import ../rules/history { History, eve }
import ../rules/schedule { Entry, ends_leave, entries, is_worth_listing, starts_leave }
import ../rules/story { Kind }
import ./events
import ./say

pub data Row {
  date: Date,
  what: Text,
  // The event that colors the row, if there's one that day.
  kind: Kind?,
  shares: Int,
  vested: Int,
  unvested: Int,
  forfeited: Int,
}

pub Row is fields.Fields

// The day of the grant that a row's date stands for.
spec fn day_of(history: History, row: Row) -> Int {
  time.days_between(history.plan.terms.start, row.date)
}

// Whether a row has the totals of its own date, and the shares that vested on it.
spec fn is_true_to(history: History, row: Row) -> Bool {
  day = day_of(history, row)
  if day < 0 or day > history.outcome_day() { return false }
  balance = history.balance_on(day)
  vested_before = if day == 0 { 0 } else { history.balance_on(day - 1).vested }
  (row.vested, row.unvested, row.forfeited) == (balance.vested, balance.unvested, balance.forfeited)
    and row.shares == balance.vested - vested_before
}

pub fn rows(history: History) -> List<Row> {
  claim never panics
  claim terminates
  claim every row in result { is_true_to(history, row) }
  claim every i in 1..result.size { day_of(history, result[i - 1]) < day_of(history, result[i]) }
  claim result.sum(row => row.shares) == history.outcome().vested

  // No day that matters is left out, such as that of a forfeiture, and no other is listed.
  claim every day in 0..history.days.size {
    is_worth_listing(history, day) == any row in result { day_of(history, row) == day }
  }

  entries(history).map(entry => Row {
    date: calendar.date_on(history.plan.terms.start, entry.day),
    what: happenings(history, entry).join(". "),
    kind: kind_on(history, entry.day),
    shares: entry.gains.total(),
    vested: entry.balance.vested,
    unvested: entry.balance.unvested,
    forfeited: entry.balance.forfeited,
  })
}

pub fn to_csv(rows: [Row]) -> Text {
  claim terminates

  var writer = csv.Writer.for_people(',')
  writer.write_row(["Date", "What happens", "Shares vesting", "Vested", "Unvested", "Forfeited"])
  for row in rows {
    numbers = [row.shares, row.vested, row.unvested, row.forfeited].map(number => "{number}")
    writer.write_row(["{row.date}", row.what] + numbers)
  }

  writer.take_text()
}

// In the order in which the rules apply them.
fn happenings(history: History, entry: Entry) -> List<Text> {
  require entry.day < history.days.size

  (day, gains, today) = (entry.day, entry.gains, history.story.on(entry.day))
  var said = List<Text>()
  if day == 0 { said.push("Grant starts") }
  if starts_leave(history, day) { said.push("Leave starts") }
  if ends_leave(history, day) { said.push("Back from leave") }
  held = eve(history.plan, history.days, day).held
  if gains.scheduled > 0 and held > 0 { said.push("Held shares vest") }
  if gains.scheduled > held { said.push(installment_name(history, day)) }
  if today.is_sale { said.push(with_release("Company sold", gains.at_sale)) }
  if today.departure is some(reason) {
    said.push(with_release(events.wording(reason).name, gains.on_leaving()))
  }

  said
}

fn installment_name(history: History, day: Size) -> Text {
  require day < history.days.size

  planned = history.days[day].clock
  name = if planned == history.plan.cliff_day() { "Waiting period ends" } else { "Installment" }
  if planned == day { return name }
  "{name}, moved from {say.date_on(history.plan.terms.start, planned)}"
}

fn with_release(event: Str, shares: Int) -> Text {
  if shares == 0 { event } else { "{event}, releasing {shares.with_commas()}" }
}

fn kind_on(history: History, day: Size) -> Kind? {
  require day < history.days.size

  today = history.story.on(day)
  if today.departure is not none { return :departure }
  if today.is_sale { return :sale }
  if starts_leave(history, day) or ends_leave(history, day) { return :leave }
  none
}
