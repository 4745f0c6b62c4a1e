// What one day does to a grant. It sees only that day's events and how things stood the night
// before, so nothing that happens later can reach back and change it.
import ./balance { Balance }
import ./calendar
import ./leaving
import ./plan { Plan }
import ./rulebook
import ./story { Happenings, Reason }
import ./terms { ShareCount, Terms }

// By this day every leave is over, and the clock has since had time to run through any plan.
pub const latest_day = story.latest_day_back + plan.max_day

// How things stand at the end of a day.
pub data Standing {
  balance: Balance,
  // The day that the plan has reached, which falls behind the real one by the days paused.
  clock: Int = -1,
  is_stopped: Bool = false,
  days_away: Int = 0,
  // The days paused in the present absence, and in those that are over.
  pause: Size = 0,
  past_pauses: Size = 0,
  // Shares that have fallen due, and are waiting for the end of a leave.
  held: Size = 0,
  // The last day of protection, once there has been a sale.
  protection_end: Size? = none,
  gains: Gains = Gains {},
}

// The shares that vested on one day, by their cause.
pub data Gains {
  scheduled: ShareCount = 0,
  at_sale: ShareCount = 0,
  // A leaver's release is put down to protection after a sale, or else to the term for their
  // reason.
  by_protection: ShareCount = 0,
  by_term: ShareCount = 0,
}

pub fn Gains.on_leaving(self) -> Int { @by_protection + @by_term }

pub fn Gains.early(self) -> Int { @at_sale + @on_leaving() }

pub fn Gains.total(self) -> Int { @scheduled + @early() }

pub fn opening(plan: Plan) -> Standing { Standing { balance: Balance(plan.terms.shares) } }

pub fn Standing.days_paused(self) -> Int { @past_pauses + @pause }

// Whether things could stand like this on the night before `day`.
pub fn Standing.can_precede(self, day: Size) -> Bool {
  day <= latest_day + 1
    and -1 <= @clock < day
    and @pause <= @days_away <= day
    and @past_pauses <= day - @days_away
    and @held <= day * terms.max_shares
}

// What the schedule and the staircase rely on, from one day to the next.
pub spec fn Standing.can_follow(self, before: Standing, today: Happenings) -> Bool {
  @days_away == (if today.is_on_leave { before.days_away + 1 } else { 0 })
    and @balance.vested == before.balance.vested + @gains.total()
    and (today.departure is not none or @balance.forfeited == before.balance.forfeited)
}

// The rest of what a day does, which the promises rely on.
pub spec fn Standing.follows(
  self,
  before: Standing,
  plan: Plan,
  day: Size,
  today: Happenings,
) -> Bool {
  opaque

  terms = plan.terms
  due = before.held + plan.due_by(@clock) - plan.due_by(before.clock)
  is_waiting = @is_stopped or terms.leave == :holds and today.is_on_leave
  term = if today.departure is some(reason) { some(rulebook.term_for(terms, reason)) } else { none }

  // Each release comes from what's left after all that came before it that day.
  unsold = before.balance.unvested - @gains.scheduled
  left = unsold - @gains.at_sale
  by_protection = if today.departure == :let_go and @is_within_protection(day) {
    left * terms.let_go_percent / 100
  } else {
    0
  }

  by_term = if term is some(chosen) and chosen is not :forfeit | :keep_vesting {
    min(@held + rulebook.owed(plan, chosen, max(@clock, 0)) - plan.due_by(@clock), left)
  } else {
    0
  }

  day <= latest_day
    and @pause == pause_so_far(terms, @days_away, today.days_ahead)
    and @past_pauses == (if today.is_on_leave { before.past_pauses } else { before.days_paused() })
    and @is_stopped == (before.clock >= day - @days_paused())
    and @clock == (if @is_stopped { before.clock } else { before.clock + 1 })
    and @held == (if is_waiting { due } else { 0 })
    and @protection_end
      == (if today.is_sale { some(protection_end(terms, day)) } else { before.protection_end })
    and @gains.scheduled == (if is_waiting { 0 } else { min(due, before.balance.unvested) })
    and @gains.at_sale == (if today.is_sale { unsold * terms.sale_percent / 100 } else { 0 })
    and @gains.by_protection == (if by_term > by_protection { 0 } else { by_protection })
    and @gains.by_term == (if by_term > by_protection { by_term } else { 0 })
    and if term is none or term == :keep_vesting {
      @balance.forfeited == before.balance.forfeited
    } else {
      @balance.unvested == 0
    }
}

// The order favors the employee. An installment or a sale on their last day still counts.
pub fn Standing.after(self, plan: Plan, day: Size, today: Happenings) -> Standing {
  require day <= latest_day, @can_precede(day)
  claim never panics
  claim terminates
  claim result.can_precede(day + 1)
  claim result.can_follow(self, today)
  claim result.balance.granted == @balance.granted
  claim result.follows(self, plan, day, today)

  var next = Standing { ..self, gains: Gains {} }
  next.advance_clock(plan.terms, day, today)
  next.vest_installments(plan, today.is_on_leave)
  if today.is_sale { next.sell(plan.terms, day) }
  if today.departure is some(reason) { next.depart(plan, day, reason) }
  next
}

// This is about the day alone. Protection only releases shares to someone who is let go.
pub fn Standing.is_within_protection(self, day: Int) -> Bool {
  @protection_end is some(end) and day <= end
}

fn Standing.advance_clock(edit self, terms: Terms, day: Size, today: Happenings) {
  require day <= latest_day, @can_precede(day)

  if not today.is_on_leave { @past_pauses += @pause }
  @days_away = if today.is_on_leave { @days_away + 1 } else { 0 }
  @pause = pause_so_far(terms, @days_away, today.days_ahead)

  // A later leave can pause days that the clock has already run through. It never goes back, but
  // stands still until they've been made up.
  @is_stopped = @clock >= day - @days_paused()
  if not @is_stopped { @clock += 1 }
}

// How many of an absence's days so far are paused.
pub fn pause_so_far(terms: Terms, days_away: Size, days_ahead: Size) -> Size {
  if terms.leave != :pauses { return 0 }
  match terms.pause_start {
    :after_days_allowed => max(days_away - terms.grace_days, 0)
    :first_day => if days_away + days_ahead > terms.grace_days { days_away } else { 0 }
  }
}

fn Standing.vest_installments(edit self, plan: Plan, is_on_leave: Bool) {
  require @held <= latest_day * terms.max_shares

  if @is_stopped { return }
  @held += plan.due_on(@clock)
  if plan.terms.leave == :holds and is_on_leave { return }
  @gains.scheduled = @balance.vest(@held)
  @held = 0
}

fn Standing.sell(edit self, terms: Terms, day: Size) {
  require day <= latest_day

  @gains.at_sale = @balance.vest(@balance.part(terms.sale_percent))
  @protection_end = protection_end(terms, day)
}

fn Standing.depart(edit self, plan: Plan, day: Size, reason: Reason) {
  require @clock <= latest_day

  term = plan.terms.on_leaving(reason)
  is_protected = reason == :let_go and @is_within_protection(day)
  by_protection = if is_protected { @balance.part(plan.terms.let_go_percent) } else { 0 }
  by_term = match leaving.owed_ahead(plan, term, @clock) {
    some(ahead) => min(@held + ahead, @balance.unvested)
    none => 0
  }

  if by_term > by_protection {
    @gains.by_term = @balance.vest(by_term)
  } else {
    @gains.by_protection = @balance.vest(by_protection)
  }

  if term != :keep_vesting { @balance.forfeit() }
}

pub fn protection_end(terms: Terms, sale_day: Size) -> Size {
  require sale_day <= latest_day
  claim sale_day < result <= sale_day + 31 * terms.window_months

  sold_on = calendar.date_on(terms.start, sale_day)
  sale_day + calendar.day_of_month(sold_on, terms.window_months)
}
