// The steps by which the promises are proved.
part of promises

// What `Standing.after` claims, for one day of a history.
proof fn one_day(history: History, day: Size) {
  require day < history.days.size

  spec (terms, today) = (history.plan.terms, history.story.on(day))
  spec (before, now) = (eve(history.plan, history.days, day), history.days[day])
  spec due = before.held + history.plan.due_by(now.clock) - history.plan.due_by(before.clock)
  spec is_waiting = now.is_stopped or terms.leave == :holds and today.is_on_leave
  claim now.days_away == if today.is_on_leave { before.days_away + 1 } else { 0 }
  claim now.pause == standing.pause_so_far(terms, now.days_away, today.days_ahead)
  claim now.past_pauses == if today.is_on_leave { before.past_pauses } else { before.days_paused() }
  claim now.is_stopped == (before.clock >= day - now.days_paused())
  claim now.clock == if now.is_stopped { before.clock } else { before.clock + 1 }
  claim now.held == if is_waiting { due } else { 0 }
  claim now.gains.scheduled == if is_waiting { 0 } else { min(due, before.balance.unvested) }

  claim now.protection_end
    == if today.is_sale { some(standing.protection_end(terms, day)) } else { before.protection_end }

  claim now.balance.vested == before.balance.vested + now.gains.total()
  claim if today.departure is some(reason) and rulebook.term_for(terms, reason) != :keep_vesting {
    now.balance.unvested == 0
  } else {
    now.balance.forfeited == before.balance.forfeited
  }

  spec unsold = before.balance.unvested - now.gains.scheduled
  claim now.gains.at_sale == if today.is_sale { unsold * terms.sale_percent / 100 } else { 0 }

  prove now.follows(before, history.plan, day, today)
}

// The same for a day's departure, in the rulebook's words.
proof fn one_departure(history: History, day: Size) {
  require day < history.days.size

  spec (plan, today, now) = (history.plan, history.story.on(day), history.days[day])
  spec (paid, unvested) = (
    plan.due_by(now.clock) - now.held,
    plan.terms.shares - now.balance.vested + now.gains.on_leaving(),
  )

  require paid >= 0

  spec protected = if today.departure == :let_go and now.is_within_protection(day) {
    unvested * plan.terms.let_go_percent / 100
  } else {
    0
  }

  spec owed = if today.departure is some(reason) {
    rulebook.owed(plan, rulebook.term_for(plan.terms, reason), max(now.clock, 0))
  } else {
    0
  }

  spec offered = min(max(owed - paid, 0), unvested)
  claim now.gains.by_protection == if offered > protected { 0 } else { protected }
  claim now.gains.by_term == if offered > protected { offered } else { 0 }

  spec before = eve(plan, history.days, day)
  is_still_vesting(history, day)
  prove now.follows(before, plan, day, today)
  prove unvested == before.balance.unvested - now.gains.scheduled - now.gains.at_sale
}

proof fn starts_at_the_cliff(plan: Plan) {
  claim every installment in plan.installments { 0 <= plan.cliff_day() <= installment.day }
  claim every day: Int { day >= plan.cliff_day() or plan.due_by(day) == 0 }
}

proof fn ignores_the_future(one: History, other: History, day: Size) {
  require one.plan == other.plan
  require every past in 0..=day { one.story.on(past) == other.story.on(past) }
  claim min(day, one.outcome_day()) == min(day, other.outcome_day())
  claim one.days[min(day, one.outcome_day())] == other.days[min(day, other.outcome_day())]

  if day > 0 { ignores_the_future(one, other, day - 1) }
}

proof fn forfeits_nothing(history: History, day: Size) {
  require history.story.departure is not some(left)
    or rulebook.keeps_vesting(history.plan.terms, left)
  require day < history.days.size
  claim history.days[day].balance.forfeited == 0

  if day > 0 { forfeits_nothing(history, day - 1) }
}

// `days_away` is the length of the absence so far.
proof fn counts_days_away(history: History, day: Size) {
  require day < history.days.size

  spec (story, count) = (history.story, history.days[day].days_away)
  claim every past in day - count + 1..=day { rulebook.is_away(story, past) }
  claim not rulebook.is_away(story, day - count)
  claim history.story.on(day).is_on_leave == rulebook.is_away(story, day)

  if day > 0 { counts_days_away(history, day - 1) }
}

proof fn plan_never_falls(plan: Plan, earlier: Int, later: Int) {
  require earlier <= later
  claim plan.due_by(earlier) <= plan.due_by(later)
}

// What's held is what has fallen due and hasn't been paid.
proof fn tracks_what_is_held(history: History, day: Size) {
  require day < history.days.size

  spec (plan, story, now) = (history.plan, history.story, history.days[day])
  claim now.held == plan.due_by(now.clock) - rulebook.scheduled(plan, story, day)
  claim if not rulebook.is_held(plan.terms, story, day) { now.held == 0 }

  if day > 0 { tracks_what_is_held(history, day - 1) }
  the_clock_pauses_as_agreed(history, day)
}

// Every day but the last leaves something unvested, so anyone who left before it keeps vesting.
proof fn is_still_vesting(history: History, day: Size) {
  require day < history.days.size
  claim history.story.departure is not some(left)
    or day <= left.day
    or rulebook.keeps_vesting(history.plan.terms, left)
  claim eve(history.plan, history.days, day).balance.forfeited == 0

  if day > 0 {
    is_still_vesting(history, day - 1)
    one_day(history, day - 1)
  }
}

// What protection released before this day, to someone who then kept vesting.
spec fn released_before(plan: Plan, story: Story, day: Int) -> Int {
  opaque

  claim result >= 0
  claim if story.sale is not some(sale) or day <= sale { result == 0 }
  claim if not story.has_left(day) { result == 0 }

  if story.departure is some(left) and left.day < day {
    rulebook.protection_release(plan, story, left)
  } else {
    0
  }
}

// What has vested by the end of a day, apart from any release for leaving on it.
spec fn before_leaving(plan: Plan, story: Story, day: Int) -> Int {
  min(rulebook.earned(plan, story, day) + released_before(plan, story, day), plan.terms.shares)
}

proof fn earns_as_agreed(history: History, day: Size) {
  require day < history.days.size

  spec (plan, story, now) = (history.plan, history.story, history.days[day])
  claim now.gains.at_sale
    == if story.sale == some(day) { rulebook.sale_release(plan, story) } else { 0 }
  claim now.balance.vested - now.gains.on_leaving() == before_leaving(plan, story, day)

  if day > 0 {
    earns_as_agreed(history, day - 1)
    carries_over(history, day - 1)
  }

  spec before = eve(plan, history.days, day)
  prove before.balance.vested
    == rulebook.earned(plan, story, day - 1) + released_before(plan, story, day)
  pays_what_is_due(history, day)
}

proof fn carries_over(history: History, day: Size) {
  require day + 1 < history.days.size

  spec (plan, story, now) = (history.plan, history.story, history.days[day])

  require now.balance.vested - now.gains.on_leaving() == before_leaving(plan, story, day)

  claim now.balance.vested
    == rulebook.earned(plan, story, day) + released_before(plan, story, day + 1)

  leaves_as_agreed(history, day)
}

proof fn pays_what_is_due(history: History, day: Size) {
  require day < history.days.size

  spec (plan, story, now) = (history.plan, history.story, history.days[day])
  spec unvested = plan.terms.shares - eve(plan, history.days, day).balance.vested
  spec due = rulebook.scheduled(plan, story, day) - rulebook.scheduled(plan, story, day - 1)
  claim unvested > 0 and now.gains.scheduled == min(due, unvested)
  claim now.gains.at_sale
    == if story.sale == some(day) {
      (unvested - now.gains.scheduled) * plan.terms.sale_percent / 100
    } else {
      0
    }

  claim now.balance.vested == plan.terms.shares - unvested + now.gains.total()

  if day > 0 { tracks_what_is_held(history, day - 1) }

  one_day(history, day)
  is_still_vesting(history, day)
  tracks_what_is_held(history, day)
}

proof fn leaves_as_agreed(history: History, day: Size) {
  require day < history.days.size

  spec (plan, story, now) = (history.plan, history.story, history.days[day])

  require now.balance.vested - now.gains.on_leaving() == before_leaving(plan, story, day)

  claim now.gains.by_protection == rulebook.leaving_releases(plan, story, day).0
  claim now.gains.by_term == rulebook.leaving_releases(plan, story, day).1

  remembers_the_sale(history, day)
  tracks_what_is_held(history, day)
  the_clock_pauses_as_agreed(history, day)
  one_departure(history, day)
  if story.departure is some(left) and left.day == day {
    if story.sale is some(sale) { protection_ends_on_time(plan.terms, sale, day) }
    prove now.balance.vested - now.gains.on_leaving() == rulebook.earned(plan, story, day)
    prove rulebook.is_protected(plan.terms, story, left)
      == (left.reason == :let_go and now.is_within_protection(day))
    prove rulebook.days_served(plan.terms, story, day) == max(now.clock, 0)
  }
}

proof fn schedule_never_falls(plan: Plan, story: Story, day: Int) {
  require day >= 0
  claim rulebook.scheduled(plan, story, day - 1) <= rulebook.scheduled(plan, story, day)
  claim rulebook.scheduled(plan, story, day)
    <= plan.due_by(day - rulebook.delay(plan.terms, story, day))

  if day > 0 { schedule_never_falls(plan, story, day - 1) }
  plan_never_falls(
    plan,
    day - 1 - rulebook.delay(plan.terms, story, day - 1),
    day - rulebook.delay(plan.terms, story, day),
  )
}

proof fn earnings_never_fall(plan: Plan, story: Story, earlier: Size, later: Size) {
  require earlier <= later
  claim rulebook.earned(plan, story, earlier) <= rulebook.earned(plan, story, later)
  decreases later

  if earlier < later {
    earnings_never_fall(plan, story, earlier, later - 1)
    schedule_never_falls(plan, story, later)
  }
}

proof fn remembers_the_sale(history: History, day: Size) {
  require day < history.days.size
  claim history.days[day].protection_end
    == if history.story.sale is some(sale) and sale <= day {
      some(standing.protection_end(history.plan.terms, sale))
    } else {
      none
    }

  if day > 0 { remembers_the_sale(history, day - 1) }
}

proof fn follows_the_rulebook(history: History, day: Size) {
  spec (plan, story) = (history.plan, history.story)
  claim history.balance_on(day).vested
    == if story.departure is some(left) and left.day <= day {
      rulebook.kept(plan, story, left, day)
    } else {
      rulebook.earned(plan, story, day)
    }

  if story.departure is some(left) and left.day <= day {
    a_departure_settles_the_grant(history, left, day)
  } else {
    installments_vest_when_due(history, day)
  }
}

proof fn catches_up(plan: Plan, story: Story, day: Int) {
  require day >= -1
  claim rulebook.delay(plan.terms, story, day) <= days_off(story, day)
  claim rulebook.scheduled(plan, story, day) >= plan.due_by(day - days_off(story, day))
  decreases day + 1

  if day >= 0 { catches_up(plan, story, day - 1) }
  only_days_off_are_paused(plan.terms, story, day, day)
}

// Whether two plans differ in nothing but their terms for leaving.
spec fn are_alike(one: Plan, other: Plan) -> Bool {
  with_forfeit(one.terms) == with_forfeit(other.terms) and one.installments == other.installments
}

// Whether two stories have the same days away, up to this one.
spec fn have_same_leave(one: Story, other: Story, day: Int) -> Bool {
  one.leaves == other.leaves
    and (one.departure?.day == other.departure?.day
      or not one.has_left(day) and not other.has_left(day))
}

proof fn only_leave_moves_the_schedule(
  plan: Plan,
  one: Story,
  other_plan: Plan,
  other: Story,
  day: Int,
) {
  require day >= -1, are_alike(plan, other_plan), have_same_leave(one, other, day)
  claim rulebook.delay(plan.terms, one, day) == rulebook.delay(other_plan.terms, other, day)
  claim rulebook.scheduled(plan, one, day) == rulebook.scheduled(other_plan, other, day)
  decreases day + 1

  if day >= 0 {
    only_leave_moves_the_schedule(plan, one, other_plan, other, day - 1)
    same_leave_pauses_alike(plan.terms, one, other_plan.terms, other, day, day)
  }
}

proof fn earn_alike(plan: Plan, one: Story, other_plan: Plan, other: Story, day: Size) {
  require are_alike(plan, other_plan), have_same_leave(one, other, day), one.sale == other.sale
  claim rulebook.earned(plan, one, day) == rulebook.earned(other_plan, other, day)

  only_leave_moves_the_schedule(plan, one, other_plan, other, day)
  if one.sale is some(sale) and sale <= day {
    only_leave_moves_the_schedule(plan, one, other_plan, other, sale)
  }
}

proof fn service_never_falls(terms: Terms, story: Story, earlier: Size, later: Size) {
  require earlier <= later
  claim earlier - rulebook.delay(terms, story, earlier)
    <= later - rulebook.delay(terms, story, later)
  decreases later

  if earlier < later { service_never_falls(terms, story, earlier, later - 1) }
}

proof fn ends_as_agreed(history: History, departure: Departure) {
  require history.story.departure == some(departure)
  claim history.outcome().vested
    == if rulebook.keeps_vesting(history.plan.terms, departure) {
      history.plan.terms.shares
    } else {
      rulebook.kept(history.plan, history.story, departure, departure.day)
    }

  if rulebook.keeps_vesting(history.plan.terms, departure) {
    whoever_stays_gets_everything(history)
  } else {
    a_departure_settles_the_grant(history, departure, departure.day)
  }
}

// The more that has vested, the less protection releases, but their total doesn't fall.
proof fn protection_never_falls(shares: Int, percent: Int, less: Int, more: Int) {
  require 0 <= percent <= 100, less <= more <= shares
  claim less + (shares - less) * percent / 100 <= more + (shares - more) * percent / 100
}
