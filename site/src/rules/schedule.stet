// The days of a history on which anything happened.
must not panic

import ./balance { Balance }
import ./history { History, eve }
import ./rulebook
import ./standing { Gains }

pub data Entry { day: Size, gains: Gains, balance: Balance }

// The start, each day on which any total changes, and each day of an event that comes in time.
pub spec fn is_worth_listing(history: History, day: Size) -> Bool {
  story = history.story
  day == 0
    or day <= history.outcome_day()
      and (history.balance_on(day) != history.balance_on(day - 1)
        or story.sale == some(day)
        or (story.departure is some(left) and left.day == day)
        or (rulebook.is_away(story, day) and not rulebook.is_away(story, day - 1))
        or rulebook.is_first_day_back(story, day))
}

pub fn entries(history: History) -> List<Entry> {
  // Every share that vests is listed, once, in order, and beside that day's totals.
  claim result.sum(entry => entry.gains.total()) == history.outcome().vested
  claim every i in 1..result.size { result[i - 1].day < result[i].day }
  claim every entry in result { is_worth_listing(history, entry.day) }
  claim every day in 0..history.days.size {
    if is_worth_listing(history, day) {
      any entry in result { entry.day == day }
    }
  }

  claim every entry in result {
    entry.balance == history.balance_on(entry.day) and entry.gains == history.days[entry.day].gains
  }

  var listed = List<Entry>()
  for day, standing in history.days {
    invariant listed.sum(entry => entry.gains.total())
      == eve(history.plan, history.days, day).balance.vested
    invariant every entry in listed { entry.day < day }

    prove is_worth_listing(history, day)
      == (standing.gains.total() > 0 or is_eventful(history, day))
    if standing.gains.total() > 0 or is_eventful(history, day) {
      listed.push(Entry { day, gains: standing.gains, balance: standing.balance })
    }
  }

  listed
}

pub fn starts_leave(history: History, day: Size) -> Bool {
  require day < history.days.size
  claim result
    == (rulebook.is_away(history.story, day) and not rulebook.is_away(history.story, day - 1))

  history.days[day].days_away == 1
}

pub fn ends_leave(history: History, day: Size) -> Bool {
  require day < history.days.size
  claim result == rulebook.is_first_day_back(history.story, day)

  if history.story.has_left(day) { return false }
  day > 0 and history.days[day - 1].days_away > 0 and history.days[day].days_away == 0
}

fn is_eventful(history: History, day: Size) -> Bool {
  require day < history.days.size

  today = history.story.on(day)
  day == 0
    or today.is_sale
    or today.departure is not none
    or starts_leave(history, day)
    or ends_leave(history, day)
}
