// The dated schedule, as rows to show or download.
import csv
import fields
import time { Date }
import ../rules/calendar
import ../rules/history { History, eve }
import ../rules/schedule { Entry, ends_leave, entries, starts_leave }
import ../rules/story { Kind }
import ./say

pub data Row {
  date: Date,
  what: Text,
  // The event that colors the row, if there's one that day.
  kind: Kind?,
  shares: Int,
  vested: Int,
  unvested: Int,
  forfeited: Int,
}

pub Row is fields.Fields

pub fn rows(history: History) -> List<Row> {
  entries(history).map(entry => Row {
    date: calendar.date_on(history.plan.terms.start, entry.day),
    what: happenings(history, entry).join(". "),
    kind: kind_on(history, entry.day),
    shares: entry.gains.total(),
    vested: entry.balance.vested,
    unvested: entry.balance.unvested,
    forfeited: entry.balance.forfeited,
  })
}

pub fn to_csv(rows: [Row]) -> Text {
  var writer = csv.Writer.for_people(',')
  writer.write_row(["Date", "What happens", "Shares vesting", "Vested", "Unvested", "Forfeited"])
  for row in rows {
    numbers = [row.shares, row.vested, row.unvested, row.forfeited].map(number => "{number}")
    writer.write_row(["{row.date}", row.what] + numbers)
  }

  writer.take_text()
}

// In the order in which the rules apply them.
fn happenings(history: History, entry: Entry) -> List<Text> {
  (day, gains, today) = (entry.day, entry.gains, history.story.on(entry.day))
  var said = List<Text>()
  if day == 0 { said.push("Grant starts") }
  if starts_leave(history, day) { said.push("Leave starts") }
  if ends_leave(history, day) { said.push("Back from leave") }
  held = eve(history.plan, history.days, day).held
  if gains.scheduled > 0 and held > 0 { said.push("Held shares vest") }
  if gains.scheduled > held { said.push(installment_name(history, day)) }
  if today.is_sale { said.push(with_release("Company sold", gains.at_sale)) }
  match today.departure {
    some(:let_go) => said.push(with_release("Let go", gains.when_let_go))
    some(:resigns) => said.push("Resigns")
    none => {}
  }

  said
}

fn installment_name(history: History, day: Size) -> Text {
  planned = history.days[day].clock
  name = if planned == history.plan.cliff_day() { "Waiting period ends" } else { "Installment" }
  if planned == day { return name }
  "{name}, moved from {say.date(calendar.date_on(history.plan.terms.start, planned))}"
}

fn with_release(event: Str, shares: Int) -> Text {
  if shares == 0 { event } else { "{event}, releasing {shares.with_commas()}" }
}

fn kind_on(history: History, day: Size) -> Kind? {
  today = history.story.on(day)
  if today.departure is not none { return :departure }
  if today.is_sale { return :sale }
  if starts_leave(history, day) or ends_leave(history, day) { return :leave }
  none
}
