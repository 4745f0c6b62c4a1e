// What each term gives someone on their last day of work.
import ./calendar
import ./plan { Plan }
import ./rulebook
import ./standing { latest_day }
import ./terms { LeavingTerm, ShareCount, Terms }

part leaving_lemmas

// What a term owes beyond the installments that have fallen due, or none if it releases nothing.
pub fn owed_ahead(plan: Plan, term: LeavingTerm, clock: Int) -> ShareCount? {
  require clock <= latest_day
  claim never panics
  claim terminates
  claim (result is none) == (term is :forfeit | :keep_vesting)
  claim if result is some(ahead) {
    plan.due_by(clock) + ahead == rulebook.owed(plan, term, max(clock, 0))
  }

  owed = match term {
    :forfeit | :keep_vesting => return none
    :pro_rata => pro_rata(plan, clock)
    :extra_months(extra) => with_extra_months(plan, extra, clock)
    :everything => plan.terms.shares
  }

  proof owes_what_is_due(plan, term, clock)
  owed - plan.total_by(clock)
}

// The clock is still before day 0 if it has been paused from the start.
fn days_served(clock: Int) -> Size {
  require clock <= latest_day

  max(clock, 0)
}

pub fn months_served(terms: Terms, clock: Int) -> Size {
  require clock <= latest_day

  calendar.months_by(terms.start, days_served(clock))
}

// The periods that have been completed, and how many of the next one's days have been served.
pub data Progress { periods: Size, days: Size, out_of: Size } where days < out_of

pub fn progress(terms: Terms, clock: Int) -> Progress {
  require clock <= latest_day
  claim never panics
  claim 28 * result.periods * terms.frequency.months <= max(clock, 0)
  claim result.days == max(clock, 0) - period_start(terms, result.periods)
  claim result.out_of
    == period_start(terms, result.periods + 1) - period_start(terms, result.periods)

  periods = months_served(terms, clock) / terms.frequency.months
  from = calendar.day_of_month(terms.start, periods * terms.frequency.months)
  until = calendar.day_of_month(terms.start, (periods + 1) * terms.frequency.months)
  proof calendar.months_are_in_order(
    terms.start,
    periods * terms.frequency.months,
    months_served(terms, clock),
  )
  proof calendar.months_are_in_order(
    terms.start,
    months_served(terms, clock) + 1,
    (periods + 1) * terms.frequency.months,
  )
  Progress { periods, days: days_served(clock) - from, out_of: until - from }
}

fn pro_rata(plan: Plan, clock: Int) -> ShareCount {
  require clock <= latest_day
  claim never panics
  claim result == rulebook.pro_rata(plan, max(clock, 0))

  served = progress(plan.terms, clock)
  proof adds_up_periods(plan, max(clock, 0), served.periods, plan.installments.size)
  next = plan.installments.get(served.periods) else return plan.terms.shares
  completed = plan.installments[..served.periods].sum(installment => installment.shares)
  completed + next.shares * served.days / served.out_of
}

fn with_extra_months(plan: Plan, extra: terms.ExtraMonths, clock: Int) -> ShareCount {
  require clock <= latest_day
  claim never panics
  claim result == rulebook.with_extra_months(plan, extra, max(clock, 0))

  months = months_served(plan.terms, clock)
  proof counts_extra_months(plan, extra, max(clock, 0), months)
  plan.total_by(calendar.day_of_month(plan.terms.start, months + extra))
}
