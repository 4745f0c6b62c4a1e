// What the page promises about every grant and every story. Nothing here runs.
import time
import ./calendar
import ./history { History, eve }
import ./plan { Plan, chosen_weights }
import ./rounding
import ./rulebook
import ./standing
import ./story { Story }
import ./terms { Terms }

part lemmas

pub proof fn shares_always_add_up(history: History, day: Size) {
  spec balance = history.balance_on(day)
  claim balance.vested >= 0 and balance.unvested >= 0 and balance.forfeited >= 0
  claim balance.vested + balance.unvested + balance.forfeited == history.plan.terms.shares
}

pub proof fn vested_shares_stay_vested(history: History, earlier: Size, later: Size) {
  require earlier <= later
  claim history.balance_on(earlier).vested <= history.balance_on(later).vested
  decreases later

  if earlier < later { vested_shares_stay_vested(history, earlier, later - 1) }
}

// Adding, moving or removing events after a day can't change what had vested by then.
pub proof fn later_events_take_nothing_back(one: History, other: History, day: Size, later: Size) {
  require one.plan == other.plan, day <= later
  require shares_past(one.story, other.story, day), shares_past(other.story, one.story, day)
  claim other.balance_on(day) == one.balance_on(day)
  claim other.balance_on(later).vested >= one.balance_on(day).vested

  ignores_the_future(one, other, day)
  vested_shares_stay_vested(other, day, later)
}

// However much leave they take, and whether or not the company is sold.
pub proof fn whoever_stays_gets_everything(history: History) {
  require history.story.departure is none
  claim history.outcome().vested == history.plan.terms.shares

  forfeits_nothing(history, history.last_day())
}

pub proof fn only_a_sale_beats_the_cliff(history: History, day: Size) {
  require history.story.sale is none, day < history.plan.cliff_day()
  claim history.balance_on(day).vested == 0

  waits(history, min(day, history.last_day()))
}

// However the shares are rounded, a year that was given no weight earns none.
pub proof fn no_weight_earns_no_shares(plan: Plan, i: Size) {
  require i < plan.installments.size, chosen_weights(plan.terms)[i] == 0
  claim plan.installments[i].shares == 0

  spec parts = plan.installments.map(installment => installment.shares)
  spec weights = chosen_weights(plan.terms)
  prove rounding.lead(parts, plan.terms.shares, weights, i + 1)
    == rounding.lead(parts, plan.terms.shares, weights, i) + parts[i] * weights.sum()
  prove parts[i] == 0 by { cases plan.terms.rounding }
}

// An installment's date depends only on the start and on its own month.
pub proof fn short_months_shift_nothing(plan: Plan, i: Size) {
  require i < plan.installments.size

  spec start = plan.terms.start
  spec date = calendar.date_on(start, plan.installments[i].day)
  spec months = max((i + 1) * plan.terms.frequency.months, plan.terms.cliff_months)
  claim date.year * 12 + date.month == start.year * 12 + start.month + months
  claim date.day == min(start.day, time.days_in_month(date.year, date.month))
}

// A day is paused just when the terms and the story say so, and the plan falls a day behind for
// each.
pub proof fn the_clock_pauses_as_agreed(history: History, day: Size) {
  require day < history.days.size

  spec (terms, story) = (history.plan.terms, history.story)
  claim history.days[day].is_paused == rulebook.is_paused(terms, story, day)
  claim history.days[day].clock == day - rulebook.delay(terms, story, day)

  if day > 0 { the_clock_pauses_as_agreed(history, day - 1) }
  one_day(history, day)
  counts_days_away(history, day)
  delay_grows(terms, story, day)
}

// On every day before a departure, what has vested is exactly the installments that are due, each
// put off by the days paused or held until the first day back, and whatever a sale released.
pub proof fn installments_vest_when_due(history: History, day: Size) {
  require history.story.departure is not some(left) or day < left.day
  claim history.balance_on(day).vested == rulebook.earned(history.plan, history.story, day)
  claim history.balance_on(day).forfeited == 0

  spec last = min(day, history.last_day())
  earns_as_agreed(history, last)
  one_day(history, last)
  is_employed(history, last)
  earnings_never_fall(history.plan, history.story, last, day)
}

// Whether each event of `one` that has begun by `day` is in `other` too.
spec fn shares_past(one: Story, other: Story, day: Int) -> Bool {
  one.leaves.all(leave => leave.from > day or other.leaves.has(leave))
    and (one.sale is not some(sold) or sold > day or other.sale == one.sale)
    and (one.departure is not some(left) or left.day > day or other.departure == one.departure)
}
