// An unbroken run of days away. Leaves that overlap or touch make one absence, and it's the absence
// that pauses the clock or holds shares, so that's what the page has to describe.
import ./history { History }
import ./rulebook { is_away }

// `until` is the first day back, unless the job or the history ends first. Then it's the day after.
pub data Absence { from: Size, until: Size } where from < until

// The absence that includes a day of leave.
pub fn around(history: History, day: Size) -> Absence {
  require day < history.days.size
  proved require is_away(history.story, day)
  claim result.from <= day < result.until <= history.days.size
  claim every away in result.from..result.until { is_away(history.story, away) }
  claim not is_away(history.story, result.from - 1)
  claim result.until == history.days.size or not is_away(history.story, result.until)

  last_at_work = history.days[..day].find_last_where(standing => standing.days_away == 0)
  days_left = history.days[day + 1..].find_where(standing => standing.days_away == 0)
  Absence {
    from: if last_at_work is some(last) { last + 1 } else { 0 },
    until: if days_left is some(count) { day + 1 + count } else { history.days.size },
  }
}
