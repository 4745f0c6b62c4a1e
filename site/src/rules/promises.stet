// What the page promises about every grant and every story. Nothing here runs.
import time
import ./calendar
import ./history { History, eve }
import ./plan { Plan, chosen_weights }
import ./rounding
import ./standing
import ./story { Story }

pub proof fn shares_always_add_up(history: History, day: Size) {
  spec balance = history.balance_on(day)
  claim balance.vested >= 0 and balance.unvested >= 0 and balance.forfeited >= 0
  claim balance.vested + balance.unvested + balance.forfeited == history.plan.terms.shares
}

pub proof fn vested_shares_stay_vested(history: History, earlier: Size, later: Size) {
  require earlier <= later
  claim history.balance_on(earlier).vested <= history.balance_on(later).vested
  decreases later

  if earlier < later { vested_shares_stay_vested(history, earlier, later - 1) }
}

// Adding, moving or removing events after a day can't change what had vested by then.
pub proof fn later_events_take_nothing_back(one: History, other: History, day: Size, later: Size) {
  require one.plan == other.plan, day <= later
  require shares_past(one.story, other.story, day), shares_past(other.story, one.story, day)
  claim other.balance_on(day) == one.balance_on(day)
  claim other.balance_on(later).vested >= one.balance_on(day).vested

  ignores_the_future(one, other, day)
  vested_shares_stay_vested(other, day, later)
}

// However much leave they take, and whether or not the company is sold.
pub proof fn whoever_stays_gets_everything(history: History) {
  require history.story.departure is none
  claim history.outcome().vested == history.plan.terms.shares

  forfeits_nothing(history, history.last_day())
}

pub proof fn only_a_sale_beats_the_cliff(history: History, day: Size) {
  require history.story.sale is none, day < history.plan.cliff_day()
  claim history.balance_on(day).vested == 0

  waits(history, min(day, history.last_day()))
}

// However the shares are rounded, a year that was given no weight earns none.
pub proof fn no_weight_earns_no_shares(plan: Plan, i: Size) {
  require i < plan.installments.size, chosen_weights(plan.terms)[i] == 0
  claim plan.installments[i].shares == 0

  spec parts = plan.installments.map(installment => installment.shares)
  spec weights = chosen_weights(plan.terms)
  prove rounding.lead(parts, plan.terms.shares, weights, i + 1)
    == rounding.lead(parts, plan.terms.shares, weights, i) + parts[i] * weights.sum()
  prove parts[i] == 0 by { cases plan.terms.rounding }
}

// An installment's date depends only on the start and on its own month.
pub proof fn short_months_shift_nothing(plan: Plan, i: Size) {
  require i < plan.installments.size

  spec start = plan.terms.start
  spec date = calendar.date_on(start, plan.installments[i].day)
  spec months = max((i + 1) * plan.terms.frequency.months, plan.terms.cliff_months)
  claim date.year * 12 + date.month == start.year * 12 + start.month + months
  claim date.day == min(start.day, time.days_in_month(date.year, date.month))
}

// Until a sale, a departure or a hold, what has vested is exactly the installments that are due,
// each put off by the days for which the clock has been paused.
pub proof fn installments_vest_when_due(history: History, day: Size) {
  require day < history.days.size, is_routine(history, day)

  spec standing = history.days[day]
  claim standing.balance.vested == history.plan.due_by(standing.clock)
  claim standing.clock == day - history.days[..day + 1].count(past => past.is_paused)
  claim standing.held == 0 and standing.balance.forfeited == 0
  claim if standing.is_paused {
    history.plan.terms.leave == :pauses and history.story.on(day).is_on_leave
  }

  if day > 0 { installments_vest_when_due(history, day - 1) }
  one_day(history, day)
}

// Whether each event of `one` that has begun by `day` is in `other` too.
spec fn shares_past(one: Story, other: Story, day: Int) -> Bool {
  one.leaves.all(leave => leave.from > day or other.leaves.has(leave))
    and (one.sale is not some(sold) or sold > day or other.sale == one.sale)
    and (one.departure is not some(left) or left.day > day or other.departure == one.departure)
}

spec fn is_routine(history: History, day: Int) -> Bool {
  every past in 0..=day {
    spec today = history.story.on(past)
    spec is_held = history.plan.terms.leave == :holds and today.is_on_leave
    not today.is_sale and today.departure is none and not is_held
  }
}

// The lemmas that those rest on.

// What one day does, with all of `Standing.after` written out.
proof fn one_day(history: History, day: Size) {
  require day < history.days.size

  spec (terms, today) = (history.plan.terms, history.story.on(day))
  spec (before, now) = (eve(history.plan, history.days, day), history.days[day])
  spec due = before.held + history.plan.due_by(now.clock) - history.plan.due_by(before.clock)
  spec is_waiting = now.is_paused or terms.leave == :holds and today.is_on_leave
  claim now.days_away == if today.is_on_leave { before.days_away + 1 } else { 0 }
  claim now.is_paused == (terms.leave == :pauses and now.days_away > terms.grace_days)
  claim now.clock == if now.is_paused { before.clock } else { before.clock + 1 }
  claim now.held == if is_waiting { due } else { 0 }
  claim now.gains.scheduled == if is_waiting { 0 } else { min(due, before.balance.unvested) }

  spec unsold = before.balance.unvested - now.gains.scheduled
  claim now.gains.at_sale == if today.is_sale { unsold * terms.sale_percent / 100 } else { 0 }
  claim now.window_end
    == if today.is_sale { some(standing.window_end(terms, day)) } else { before.window_end }

  spec is_covered = today.departure == :let_go and now.is_in_window(day)
  claim now.gains.when_let_go
    == if is_covered { (unsold - now.gains.at_sale) * terms.let_go_percent / 100 } else { 0 }
  claim now.balance.vested == before.balance.vested + now.gains.total()
  claim if today.departure is none {
    now.balance.forfeited == before.balance.forfeited
  } else {
    now.balance.unvested == 0
  }

  prove before.after(history.plan, day, today) == now
}

proof fn months_are_in_order(start: time.Date, earlier: Int, later: Int) {
  require 0 <= earlier <= later <= 120, 1000 <= start.year < 9000
  claim 0 <= calendar.day_of_month(start, earlier) <= calendar.day_of_month(start, later)

  time.epoch_day_is_monotonic(calendar.months_after(start, earlier), start)
  time.epoch_day_is_monotonic(
    calendar.months_after(start, later),
    calendar.months_after(start, earlier),
  )
}

proof fn starts_at_the_cliff(plan: Plan) {
  claim every installment in plan.installments { 0 <= plan.cliff_day() <= installment.day } by {
    months_are_in_order(plan.terms.start, plan.terms.cliff_months, installment.month)
  }

  claim every day in 0..plan.cliff_day() { plan.due_by(day) == 0 }
}

proof fn waits(history: History, day: Size) {
  require history.story.sale is none, day < history.plan.cliff_day(), day < history.days.size

  spec standing = history.days[day]
  claim standing.clock <= day and standing.window_end is none
  claim standing.held == 0 and standing.balance.vested == 0

  if day > 0 { waits(history, day - 1) }
  one_day(history, day)
  starts_at_the_cliff(history.plan)
}

proof fn ignores_the_future(one: History, other: History, day: Size) {
  require one.plan == other.plan
  require every past in 0..=day { one.story.on(past) == other.story.on(past) }
  claim min(day, one.last_day()) == min(day, other.last_day())
  claim one.days[min(day, one.last_day())] == other.days[min(day, other.last_day())]

  if day > 0 { ignores_the_future(one, other, day - 1) }
}

proof fn forfeits_nothing(history: History, day: Size) {
  require history.story.departure is none, day < history.days.size
  claim history.days[day].balance.forfeited == 0

  if day > 0 { forfeits_nothing(history, day - 1) }
}
