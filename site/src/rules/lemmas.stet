// The steps by which the promises are proved.
part of promises

// What one day does, beyond what `Standing.after` claims.
proof fn one_day(history: History, day: Size) {
  require day < history.days.size

  spec (terms, today) = (history.plan.terms, history.story.on(day))
  spec (before, now) = (eve(history.plan, history.days, day), history.days[day])
  spec due = before.held + history.plan.due_by(now.clock) - history.plan.due_by(before.clock)
  spec is_waiting = now.is_paused or terms.leave == :holds and today.is_on_leave
  claim now.days_away == if today.is_on_leave { before.days_away + 1 } else { 0 }
  claim now.is_paused == (terms.leave == :pauses and now.days_away > terms.grace_days)
  claim now.clock == if now.is_paused { before.clock } else { before.clock + 1 }
  claim now.held == if is_waiting { due } else { 0 }
  claim now.gains.scheduled == if is_waiting { 0 } else { min(due, before.balance.unvested) }

  claim now.window_end
    == if today.is_sale { some(standing.window_end(terms, day)) } else { before.window_end }

  claim now.balance.vested == before.balance.vested + now.gains.total()
  claim if today.departure is none {
    now.balance.forfeited == before.balance.forfeited
  } else {
    now.balance.unvested == 0
  }

  prove before.after(history.plan, day, today) == now
}

proof fn starts_at_the_cliff(plan: Plan) {
  claim every installment in plan.installments { 0 <= plan.cliff_day() <= installment.day }
  claim every day: Int { day >= plan.cliff_day() or plan.due_by(day) == 0 }
}

proof fn ignores_the_future(one: History, other: History, day: Size) {
  require one.plan == other.plan
  require every past in 0..=day { one.story.on(past) == other.story.on(past) }
  claim min(day, one.last_day()) == min(day, other.last_day())
  claim one.days[min(day, one.last_day())] == other.days[min(day, other.last_day())]

  if day > 0 { ignores_the_future(one, other, day - 1) }
}

proof fn forfeits_nothing(history: History, day: Size) {
  require history.story.departure is none, day < history.days.size
  claim history.days[day].balance.forfeited == 0

  if day > 0 { forfeits_nothing(history, day - 1) }
}

// `days_away` is the length of the absence so far.
proof fn counts_days_away(history: History, day: Size) {
  require day < history.days.size

  spec (story, count) = (history.story, history.days[day].days_away)
  claim every past in day - count + 1..=day { rulebook.is_away(story, past) }
  claim not rulebook.is_away(story, day - count)
  claim history.story.on(day).is_on_leave == rulebook.is_away(story, day)

  if day > 0 { counts_days_away(history, day - 1) }
}

proof fn delay_grows(terms: Terms, story: Story, day: Int) {
  require day >= 0
  claim rulebook.delay(terms, story, day)
    == rulebook.delay(terms, story, day - 1) + Int(rulebook.is_paused(terms, story, day))
  claim rulebook.delay(terms, story, -1) == 0
}

proof fn plan_never_falls(plan: Plan, earlier: Int, later: Int) {
  require earlier <= later
  claim plan.due_by(earlier) <= plan.due_by(later)
}

// What's held is what has fallen due and hasn't been paid.
proof fn tracks_what_is_held(history: History, day: Size) {
  require day < history.days.size

  spec (plan, story, now) = (history.plan, history.story, history.days[day])
  claim now.held == plan.due_by(now.clock) - rulebook.scheduled(plan, story, day)
  claim if not rulebook.is_held(plan.terms, story, day) { now.held == 0 }

  if day > 0 { tracks_what_is_held(history, day - 1) }
  one_day(history, day)
  the_clock_pauses_as_agreed(history, day)
}

// Every day but the last leaves something unvested, so nobody has left before it.
proof fn is_employed(history: History, day: Size) {
  require day < history.days.size
  claim history.story.departure is not some(left) or day <= left.day
  claim eve(history.plan, history.days, day).balance.forfeited == 0

  if day > 0 {
    is_employed(history, day - 1)
    one_day(history, day - 1)
  }
}

proof fn earns_as_agreed(history: History, day: Size) {
  require day < history.days.size

  spec (plan, story, now) = (history.plan, history.story, history.days[day])
  claim now.balance.vested - now.gains.when_let_go == rulebook.earned(plan, story, day)
  claim now.gains.at_sale
    == if story.sale == some(day) { rulebook.sale_release(plan, story) } else { 0 }

  if day > 0 {
    earns_as_agreed(history, day - 1)
    tracks_what_is_held(history, day - 1)
    one_day(history, day - 1)
  }

  one_day(history, day)
  is_employed(history, day)
  counts_days_away(history, day)
  tracks_what_is_held(history, day)
}

proof fn schedule_never_falls(plan: Plan, story: Story, day: Int) {
  require day >= 0
  claim rulebook.scheduled(plan, story, day - 1) <= rulebook.scheduled(plan, story, day)
  claim rulebook.scheduled(plan, story, day)
    <= plan.due_by(day - rulebook.delay(plan.terms, story, day))

  if day > 0 { schedule_never_falls(plan, story, day - 1) }
  plan_never_falls(
    plan,
    day - 1 - rulebook.delay(plan.terms, story, day - 1),
    day - rulebook.delay(plan.terms, story, day),
  )
}

proof fn earnings_never_fall(plan: Plan, story: Story, earlier: Size, later: Size) {
  require earlier <= later
  claim rulebook.earned(plan, story, earlier) <= rulebook.earned(plan, story, later)
  decreases later

  if earlier < later {
    earnings_never_fall(plan, story, earlier, later - 1)
    schedule_never_falls(plan, story, later)
  }
}

proof fn remembers_the_sale(history: History, day: Size) {
  require day < history.days.size
  claim history.days[day].window_end
    == if history.story.sale is some(sale) and sale <= day {
      some(standing.window_end(history.plan.terms, sale))
    } else {
      none
    }

  if day > 0 { remembers_the_sale(history, day - 1) }
}

proof fn follows_the_rulebook(history: History, day: Size) {
  spec (plan, story) = (history.plan, history.story)
  claim history.balance_on(day).vested
    == if story.departure is some(left) and left.day <= day {
      rulebook.kept(plan, story, left)
    } else {
      rulebook.earned(plan, story, day)
    }

  if story.departure is some(left) and left.day <= day {
    a_departure_settles_the_grant(history, left, day)
  } else {
    installments_vest_when_due(history, day)
  }
}

proof fn catches_up(plan: Plan, story: Story, day: Int) {
  require day >= -1
  claim rulebook.delay(plan.terms, story, day) <= days_off(story, day)
  claim rulebook.scheduled(plan, story, day) >= plan.due_by(day - days_off(story, day))
  decreases day + 1

  if day >= 0 {
    catches_up(plan, story, day - 1)
    plan_never_falls(plan, day - days_off(story, day), day - rulebook.delay(plan.terms, story, day))
  }
}

proof fn only_leave_moves_the_schedule(plan: Plan, one: Story, other: Story, day: Int) {
  require day >= -1, one.leaves == other.leaves
  claim rulebook.delay(plan.terms, one, day) == rulebook.delay(plan.terms, other, day)
  claim rulebook.scheduled(plan, one, day) == rulebook.scheduled(plan, other, day)
  decreases day + 1

  if day >= 0 {
    only_leave_moves_the_schedule(plan, one, other, day - 1)
    delay_grows(plan.terms, one, day)
    delay_grows(plan.terms, other, day)
  }
}
