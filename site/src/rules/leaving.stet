// What each term gives someone on their last day of work.
import ./calendar
import ./plan { Plan }
import ./standing { latest_day }
import ./terms { LeavingTerm, ShareCount, Terms }

// What a term owes beyond the installments that have fallen due, or none if it releases nothing.
pub fn owed_ahead(plan: Plan, term: LeavingTerm, clock: Int) -> ShareCount? {
  require clock <= latest_day

  owed = match term {
    :forfeit | :keep_vesting => return none
    :pro_rata => pro_rata(plan, clock)
    :extra_months(extra) => plan.total_by(
      calendar.day_of_month(plan.terms.start, months_served(plan.terms, clock) + extra)
    )
    :everything => plan.terms.shares
  }

  owed - plan.total_by(clock)
}

// The clock is still before day 0 if it has been paused from the start.
fn days_served(clock: Int) -> Size {
  require clock <= latest_day

  max(clock, 0)
}

pub fn months_served(terms: Terms, clock: Int) -> Size {
  require clock <= latest_day

  calendar.months_by(terms.start, days_served(clock))
}

// The periods that have been completed, and how many of the next one's days have been served.
pub data Progress { periods: Size, days: Size, out_of: Size } where days < out_of

pub fn progress(terms: Terms, clock: Int) -> Progress {
  require clock <= latest_day

  periods = months_served(terms, clock) / terms.frequency.months
  from = calendar.day_of_month(terms.start, periods * terms.frequency.months)
  until = calendar.day_of_month(terms.start, (periods + 1) * terms.frequency.months)
  Progress { periods, days: days_served(clock) - from, out_of: until - from }
}

fn pro_rata(plan: Plan, clock: Int) -> ShareCount {
  require clock <= latest_day

  served = progress(plan.terms, clock)
  next = plan.installments.get(served.periods) else return plan.terms.shares
  completed = plan.installments[..served.periods].sum(installment => installment.shares)
  completed + next.shares * served.days / served.out_of
}
