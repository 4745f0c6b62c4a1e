// The days of a history on which anything happened.
import ./balance { Balance }
import ./history { History, eve }
import ./standing { Gains }

pub data Entry { day: Size, gains: Gains, balance: Balance }

pub fn entries(history: History) -> List<Entry> {
  // Every share that vests is listed, once, in order, and beside that day's totals.
  claim result.sum(entry => entry.gains.total()) == history.outcome().vested
  claim every i in 1..result.size { result[i - 1].day < result[i].day }
  claim every entry in result {
    entry.balance == history.balance_on(entry.day) and entry.gains == history.days[entry.day].gains
  }

  var listed = List<Entry>()
  for day, standing in history.days {
    invariant listed.sum(entry => entry.gains.total())
      == eve(history.plan, history.days, day).balance.vested
    invariant every entry in listed { entry.day < day }

    if standing.gains.total() > 0 or is_eventful(history, day) {
      listed.push(Entry { day, gains: standing.gains, balance: standing.balance })
    }
  }

  listed
}

pub fn starts_leave(history: History, day: Size) -> Bool { history.days[day].days_away == 1 }

pub fn ends_leave(history: History, day: Size) -> Bool {
  day > 0 and history.days[day - 1].days_away > 0 and history.days[day].days_away == 0
}

fn is_eventful(history: History, day: Size) -> Bool {
  today = history.story.on(day)
  day == 0
    or today.is_sale
    or today.departure is not none
    or starts_leave(history, day)
    or ends_leave(history, day)
}
