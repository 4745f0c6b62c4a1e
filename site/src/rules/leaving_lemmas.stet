// The steps by which each term is proved to owe what the rulebook says.
part of leaving

spec fn period_start(terms: Terms, period: Int) -> Int {
  require 0 <= period * terms.frequency.months <= 1200

  calendar.day_of_month(terms.start, period * terms.frequency.months)
}

// The periods before the current one count in full, and those after it not at all.
proof fn adds_up_periods(plan: Plan, served: Int, current: Size, count: Size) {
  require count <= plan.installments.size, current * plan.terms.frequency.months <= 1000
  require period_start(plan.terms, current) <= served < period_start(plan.terms, current + 1)
  claim range_list(0, count).sum(i => rulebook.period_part(plan, i, served))
    == plan.installments[..min(count, current)].sum(installment => installment.shares)
      + if current < count { rulebook.period_part(plan, current, served) } else { 0 }

  if count > 0 {
    spec (start, months) = (plan.terms.start, plan.terms.frequency.months)
    adds_up_periods(plan, served, current, count - 1)
    calendar.months_are_in_order(start, (count - 1) * months, count * months)
    calendar.months_are_in_order(start, count * months, current * months)
    calendar.months_are_in_order(start, (current + 1) * months, (count - 1) * months)
  }
}

proof fn counts_extra_months(plan: Plan, extra: terms.ExtraMonths, served: Size, months: Size) {
  spec start = plan.terms.start

  require months <= 1000
  require calendar.day_of_month(start, months) <= served < calendar.day_of_month(start, months + 1)

  claim rulebook.with_extra_months(plan, extra, served)
    == plan.due_by(calendar.day_of_month(start, months + extra))

  prove every one in plan.installments {
    (calendar.day_of_month(start, max(one.month - extra, 0)) <= served)
      == (one.day <= calendar.day_of_month(start, months + extra))
  }
}

pub proof fn owes_what_is_due(plan: Plan, term: LeavingTerm, clock: Int) {
  require term is not :forfeit | :keep_vesting
  claim plan.due_by(clock) <= rulebook.owed(plan, term, max(clock, 0))

  periods_cover_what_is_due(plan, clock, plan.installments.size)
  if term is :extra_months(extra) {
    prove every one in plan.installments {
      calendar.day_of_month(plan.terms.start, max(one.month - extra, 0)) <= one.day
    } by {
      calendar.months_are_in_order(plan.terms.start, max(one.month - extra, 0), one.month)
    }
  }
}

proof fn periods_cover_what_is_due(plan: Plan, clock: Int, count: Size) {
  require count <= plan.installments.size
  claim plan.installments[..count].sum(one => if one.day <= clock { one.shares } else { 0 })
    <= range_list(0, count).sum(i => rulebook.period_part(plan, i, max(clock, 0)))

  if count > 0 {
    spec (start, months) = (plan.terms.start, plan.terms.frequency.months)
    periods_cover_what_is_due(plan, clock, count - 1)
    calendar.months_are_in_order(start, (count - 1) * months, count * months)
    calendar.months_are_in_order(start, count * months, plan.installments[count - 1].month)
  }
}

pub proof fn longer_service_is_owed_no_less(
  plan: Plan,
  term: LeavingTerm,
  shorter: Int,
  longer: Int,
) {
  require shorter <= longer
  claim rulebook.owed(plan, term, shorter) <= rulebook.owed(plan, term, longer)

  periods_only_grow(plan, shorter, longer, plan.installments.size)
  if term is :extra_months(extra) {
    prove rulebook.with_extra_months(plan, extra, shorter)
      <= rulebook.with_extra_months(plan, extra, longer)
  }
}

proof fn periods_only_grow(plan: Plan, shorter: Int, longer: Int, count: Size) {
  require shorter <= longer, count <= plan.installments.size
  claim range_list(0, count).sum(i => rulebook.period_part(plan, i, shorter))
    <= range_list(0, count).sum(i => rulebook.period_part(plan, i, longer))

  if count > 0 {
    periods_only_grow(plan, shorter, longer, count - 1)
    a_period_only_grows(plan, count - 1, shorter, longer)
  }
}

proof fn a_period_only_grows(plan: Plan, i: Size, shorter: Int, longer: Int) {
  require shorter <= longer, i < plan.installments.size
  claim rulebook.period_part(plan, i, shorter) <= rulebook.period_part(plan, i, longer)
}

pub proof fn same_installments_are_owed_alike(
  one: Plan,
  other: Plan,
  term: LeavingTerm,
  served: Int,
) {
  require one.installments == other.installments, one.terms.start == other.terms.start
  require one.terms.frequency == other.terms.frequency
  claim rulebook.owed(one, term, served) == rulebook.owed(other, term, served)
}
