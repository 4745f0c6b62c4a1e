// Where days and shares fall on the chart, as percentages of its width and height.
must not panic

import ../rules/calendar
import ../rules/history { History }
import ../rules/terms { ShareCount, Shares, Start }
import ../words/say

const most_ticks = 6

// Forty years is more than any story needs.
pub data Frame { start: Start, months: Size, days: Size, shares: Shares }
  where months <= 480 and 0 < days <= 480 * 31

pub data Tick { key day: Int, date: Text, elapsed: Text }

pub data Level { key percent: Int, shares: Text }

// Fits the plan and every event, with room to drag one later. It grows half a year at a time, so
// that a small change doesn't move the whole picture.
pub fn Frame.around(history: History) -> Frame {
  claim terminates
  claim result.days > history.outcome_day() and result.days > history.story.latest_event_day()

  terms = history.plan.terms
  furthest = max(
    max(history.plan.last_installment_day(), history.outcome_day()),
    history.story.latest_event_day(),
  )
  needed = terms.start.months_until(calendar.date_on(terms.start, furthest)) + 2
  months = needed.ceil_div(6) * 6
  Frame {
    start: terms.start,
    months,
    days: calendar.day_of_month(terms.start, months),
    shares: terms.shares,
  }
}

pub fn Frame.x(self, day: Int) -> F64 { 100.0 * F64(min(day, @days)) / F64(@days) }

pub fn Frame.width(self, from: Int, to: Int) -> F64 { @x(to) - @x(from) }

// Measured down from the top, where the whole grant is.
pub fn Frame.y(self, shares: ShareCount) -> F64 { 100.0 * F64(@shares - shares) / F64(@shares) }

pub fn Frame.ticks(self) -> List<Tick> {
  step = [3, 6, 12, 24, 36].first_where(step => @months <= step * most_ticks) else 48
  List.filled_by(@months.ceil_div(step), i => Tick {
    day: calendar.day_of_month(@start, i * step),
    date: say.month(calendar.months_after(@start, i * step)),
    elapsed: if i == 0 { "Start" } else { say.months(i * step) },
  })
}

// A line at each quarter of the grant, which may fall between two whole shares.
pub fn Frame.levels(self) -> List<Level> {
  List.filled_by(5, quarters => {
    nearest = ((@shares * quarters + 2) / 4).with_commas()
    Level {
      percent: 25 * quarters,
      shares: if @shares * quarters % 4 == 0 { nearest } else { "≈{nearest}" },
    }
  })
}

// The day that's this far across the chart, where 0.0 is its left edge and 1.0 its right.
pub fn Frame.day_at(self, fraction: F64) -> Size {
  (fraction * F64(@days)).round().to_int_clamped(0, @days)
}

// Where a key moves something that's on `day`, or none for a key that doesn't move it.
pub fn Frame.day_after_key(self, day: Int, key: Str, shift: Bool) -> Size? {
  require 0 <= day <= calendar.max_days

  date = calendar.date_on(@start, day)
  (next_month, last_month) =
    (day + calendar.day_of_month(date, 1), day + calendar.day_of_month(date, -1))
  moved = match key {
    "ArrowRight" | "ArrowUp" => if shift { next_month } else { day + 1 }
    "ArrowLeft" | "ArrowDown" => if shift { last_month } else { day - 1 }
    "PageUp" => next_month
    "PageDown" => last_month
    "Home" => 0
    "End" => @days
    else => return none
  }

  moved.clamp(0, @days)
}
