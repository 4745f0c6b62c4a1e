// Follows a grant through a story, a day at a time, until no share is left unvested.
must not panic

import ./balance { Balance }
import ./plan { Plan }
import ./standing { Standing, latest_day, opening }
import ./story { Happenings, Reason, Story, latest_day_back }
import ./terms { ShareCount, Terms }

pub type History {
  pub readonly plan: Plan,
  pub readonly story: Story,
  pub readonly days: List<Standing>,
}
  claim 0 < @days.size <= latest_day + 1
  claim every day, standing in @days { (standing.balance.unvested == 0) == (day == @days.size - 1) }
  claim every standing in @days { standing.balance.granted == @plan.terms.shares }
  claim every day, standing in @days { standing.can_precede(day + 1) }
  claim every day, standing in @days { standing.can_follow(eve(@plan, @days, day), @story.on(day)) }
  claim every day, standing in @days {
    standing.follows(eve(@plan, @days, day), @plan, day, @story.on(day))
  }
  claim every day, standing in @days {
    eve(@plan, @days, day).after(@plan, day, @story.on(day)) == standing
  }

// How things stood on the night before `day`.
pub fn eve(plan: Plan, days: [Standing], day: Size) -> Standing {
  require day <= days.size

  if day == 0 { opening(plan) } else { days[day - 1] }
}

pub fn History.new(terms: Terms, story: Story) -> History {
  claim never panics
  claim terminates
  claim result.plan.terms == terms and result.story == story

  plan = Plan(terms)
  var days = List<Standing>(), standing = opening(plan)
  while standing.balance.unvested > 0 {
    invariant standing == eve(plan, days, days.size)
    invariant every day in 1..days.size { days[day - 1].balance.unvested > 0 }
    invariant standing.can_precede(days.size)
    invariant every day, past in days {
      past.follows(eve(plan, days, day), plan, day, story.on(day))
    }

    invariant every day, past in days { past.can_follow(eve(plan, days, day), story.on(day)) }

    // Once all leave is over, nothing stops the clock or holds a share, so the plan runs out.
    invariant standing.past_pauses + standing.days_away <= latest_day_back
    invariant plan.terms.leave == :pauses or standing.days_paused() == 0
    invariant standing.clock >= days.size - 1 - latest_day_back
    invariant standing.held == 0 or plan.terms.leave == :holds and days.size <= latest_day_back
    invariant standing.balance.unvested == 0
      or standing.balance.unvested <= terms.shares - plan.due_by(standing.clock) + standing.held
    decreases latest_day + 1 - days.size

    standing = standing.after(plan, days.size, story.on(days.size))
    days.push(standing)
  }

  History { plan, story, days }
}

// The day on which the last share vests or is forfeited.
pub fn History.outcome_day(self) -> Size { @days.size - 1 }

pub fn History.balance_on(self, day: Size) -> Balance { @days[min(day, @outcome_day())].balance }

pub fn History.outcome(self) -> Balance { @balance_on(@outcome_day()) }

// The shares that would vest in the end, if the departure on this day were for this reason. The
// days before it would be the same, so only that one is worked out again.
pub fn History.outcome_for(self, day: Size, reason: Reason) -> ShareCount {
  if day > @outcome_day() { return @outcome().vested }
  today = Happenings { ..@story.on(day), departure: reason }
  balance = eve(@plan, @days, day).after(@plan, day, today).balance

  // Only Keep vesting leaves shares unvested after a departure, and they all vest in the end.
  balance.vested + balance.unvested
}

// How many of the shares that the sale found unvested would have vested by the end of its day, if
// there had been no leave.
pub fn History.put_off_at_sale(self, day: Size) -> Int {
  require day < @days.size
  proved require @story.sale == some(day)

  @plan.total_by(day) - (@days[day].balance.vested - @days[day].gains.early())
}

// The day of the sale, if it leaves anything for being let go to release.
pub fn History.protected_from(self) -> Size? {
  day = try @story.sale
  if day > @outcome_day() or @story.has_left(day) or @plan.terms.let_go_percent == 0 { return none }

  // Someone who is let go on the day of the sale was still protected by it.
  vested_at_sale = @days[day].balance.vested - @days[day].gains.on_leaving()
  if vested_at_sale == @plan.terms.shares { none } else { day }
}

// The day on which the waiting period ends, which a pause puts off. If the history stops before
// then, it's the day on which it would have.
pub fn History.cliff_day(self) -> Int {
  cliff = @plan.cliff_day()
  @days.find_where(standing => standing.clock >= cliff)
    else (cliff + @days[@outcome_day()].days_paused())
}
