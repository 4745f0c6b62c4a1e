// An unbroken run of days away. Leaves that overlap or touch make one absence, and it's the absence
// that pauses the clock or holds shares, so that's what the page has to describe.
import ./history { History }
import ./rulebook { is_away, is_first_day_back }
import ./terms { LeavingTerm }

// `through` is its last day, which is earlier than was planned if the job or the grant ends first.
pub data Absence { from: Size, through: Size, ending: Ending } where from <= through

pub type Ending =
  | back_at_work
  // Its last day is the last day of work, and shares go on vesting after that.
  | left_still_vesting
  // Its last day is the last day of work, and leaving under this term ends the grant.
  | left(LeavingTerm)
  // The last share vests while the employee is still away.
  | fully_vested

pub fn Absence.ends_the_grant(self) -> Bool { @ending is :left(_) | :fully_vested }

// The absence that includes a day of leave.
pub fn around(history: History, day: Size) -> Absence {
  require day < history.days.size
  proved require is_away(history.story, day)
  claim result.from <= day <= result.through < history.days.size
  claim every away in result.from..=result.through { is_away(history.story, away) }
  claim not is_away(history.story, result.from - 1)
  claim result.ends_the_grant() == (result.through == history.outcome_day())
  claim result.ends_the_grant() or not is_away(history.story, result.through + 1)
  claim (result.ending == :back_at_work)
    == (not result.ends_the_grant() and is_first_day_back(history.story, result.through + 1))

  last_at_work = history.days[..day].find_last_where(standing => standing.days_away == 0)
  days_left = history.days[day + 1..].find_where(standing => standing.days_away == 0)
  through = if days_left is some(count) { day + count } else { history.outcome_day() }
  Absence {
    from: if last_at_work is some(last) { last + 1 } else { 0 },
    through,
    ending: ending_on(history, through),
  }
}

fn ending_on(history: History, day: Size) -> Ending {
  is_grant_over = day == history.outcome_day()
  match (history.story.on(day).departure, is_grant_over) {
    (none, false) => :back_at_work
    (none, true) => :fully_vested
    (some(_), false) => :left_still_vesting
    (some(reason), true) => :left(history.plan.terms.on_leaving(reason))
  }
}
