// What one day does to a grant. It sees only that day's events and how things stood the night
// before, so nothing that happens later can reach back and change it.
import ./balance { Balance }
import ./calendar
import ./leaving
import ./plan { Plan }
import ./story { Happenings, Reason }
import ./terms { ShareCount, Terms }

// By this day every leave is over, and the clock has since had time to run through any plan.
pub const latest_day = story.last_day_back + plan.max_day

// How things stand at the end of a day.
pub data Standing {
  balance: Balance,
  // The day that the plan has reached, which falls behind the real one while it's paused.
  clock: Int = -1,
  days_away: Int = 0,
  is_paused: Bool = false,
  // Shares that have fallen due, and are waiting for the end of a leave.
  held: Size = 0,
  // The last day on which being let go releases shares, once there has been a sale.
  window_end: Size? = none,
  gains: Gains = Gains {},
}

// The shares that vested on one day, by their cause.
pub data Gains {
  scheduled: ShareCount = 0,
  at_sale: ShareCount = 0,
  // A leaver's release is put down to protection after a sale, or else to the term for their
  // reason.
  when_let_go: ShareCount = 0,
  by_term: ShareCount = 0,
}

pub fn Gains.on_leaving(self) -> Int { @when_let_go + @by_term }

pub fn Gains.early(self) -> Int { @at_sale + @on_leaving() }

pub fn Gains.total(self) -> Int { @scheduled + @early() }

pub fn opening(plan: Plan) -> Standing { Standing { balance: Balance(plan.terms.shares) } }

// Whether things could stand like this on the night before `day`.
pub fn Standing.can_precede(self, day: Size) -> Bool {
  day <= latest_day + 1
    and -1 <= @clock < day
    and 0 <= @days_away <= day
    and @held <= day * terms.max_shares
}

// The order favors the employee. An installment or a sale on their last day still counts.
pub fn Standing.after(self, plan: Plan, day: Size, today: Happenings) -> Standing {
  require day <= latest_day, @can_precede(day)
  claim result.can_precede(day + 1)
  claim result.days_away == if today.is_on_leave { @days_away + 1 } else { 0 }
  claim if today.departure is none { result.balance.forfeited == @balance.forfeited }
  claim result.balance.granted == @balance.granted
  claim result.balance.vested == @balance.vested + result.gains.total()

  // Each release takes its percentage of what's left after all that came before it that day.
  spec unsold = @balance.unvested - result.gains.scheduled
  claim result.gains.at_sale
    == if today.is_sale { unsold * plan.terms.sale_percent / 100 } else { 0 }
  spec protected = if today.departure == :let_go and result.is_in_window(day) {
    (unsold - result.gains.at_sale) * plan.terms.let_go_percent / 100
  } else {
    0
  }

  claim result.gains.when_let_go == if result.gains.by_term > protected { 0 } else { protected }

  var next = Standing { ..self, gains: Gains {} }
  next.advance_clock(plan.terms, today.is_on_leave)
  next.vest_installments(plan, today.is_on_leave)
  if today.is_sale { next.sell(plan.terms, day) }
  if today.departure is some(reason) { next.depart(plan, day, reason) }
  next
}

pub fn Standing.is_in_window(self, day: Int) -> Bool { @window_end is some(end) and day <= end }

fn Standing.advance_clock(edit self, terms: Terms, is_on_leave: Bool) {
  require @days_away <= latest_day, @clock <= latest_day

  @days_away = if is_on_leave { @days_away + 1 } else { 0 }
  @is_paused = terms.leave == :pauses and @days_away > terms.grace_days
  if not @is_paused { @clock += 1 }
}

fn Standing.vest_installments(edit self, plan: Plan, is_on_leave: Bool) {
  require @held <= latest_day * terms.max_shares

  if @is_paused { return }
  @held += plan.due_on(@clock)
  if plan.terms.leave == :holds and is_on_leave { return }
  @gains.scheduled = @balance.vest(@held)
  @held = 0
}

fn Standing.sell(edit self, terms: Terms, day: Size) {
  require day <= latest_day

  @gains.at_sale = @balance.vest(@balance.part(terms.sale_percent))
  @window_end = window_end(terms, day)
}

fn Standing.depart(edit self, plan: Plan, day: Size, reason: Reason) {
  term = plan.terms.on_leaving(reason)
  is_protected = reason == :let_go and @is_in_window(day)
  by_protection = if is_protected { @balance.part(plan.terms.let_go_percent) } else { 0 }
  by_term = match leaving.owed_ahead(plan, term, @clock) {
    some(ahead) => min(@held + ahead, @balance.unvested)
    none => 0
  }

  if by_term > by_protection {
    @gains.by_term = @balance.vest(by_term)
  } else {
    @gains.when_let_go = @balance.vest(by_protection)
  }

  if term != :keep_vesting { @balance.forfeit() }
}

pub fn window_end(terms: Terms, sale_day: Size) -> Size {
  require sale_day <= latest_day
  claim sale_day < result <= sale_day + 31 * terms.window_months

  sold_on = calendar.date_on(terms.start, sale_day)
  sale_day + calendar.day_of_month(sold_on, terms.window_months)
}
