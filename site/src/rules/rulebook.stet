// README.md's "How shares are counted", as definitions that promises.stet holds the code to. They
// look at the whole story at once, where the code steps through it, and they must never be merged
// with that code. Nothing here runs.
import time { Date }
import ./calendar
import ./plan { Plan }
import ./story { Departure, Reason, Story }
import ./terms { LeavingTerm, Terms }

// Any absence ends with the last day of work.
pub spec fn is_away(story: Story, day: Int) -> Bool {
  if story.departure is some(left) and left.day < day { return false }
  any leave in story.leaves { leave.from <= day < leave.from + leave.days }
}

// Someone who has left doesn't come back.
pub spec fn is_first_day_back(story: Story, day: Int) -> Bool {
  is_away(story, day - 1)
    and not is_away(story, day)
    and (story.departure is not some(left) or day <= left.day)
}

// Whether a day is in a leave that has begun by the day `known`. A leave counts at its full length,
// unless it starts after the last day of work.
pub spec fn is_booked(story: Story, known: Int, day: Int) -> Bool {
  any leave in story.leaves {
    leave.from <= min(known, story.departure?.day else known)
      and leave.from <= day < leave.from + leave.days
  }
}

// Whether those leaves run on from the day `first` for more than the days allowed.
pub spec fn is_too_long(terms: Terms, story: Story, known: Int, first: Int) -> Bool {
  every day in first..=first + terms.grace_days { is_booked(story, known, day) }
}

// An absence pauses on each day that comes after the days allowed, or else on every day if it's
// longer than those.
pub spec fn is_paused(terms: Terms, story: Story, known: Int, day: Int) -> Bool {
  if terms.leave != :pauses or not is_away(story, day) { return false }
  if terms.pause_start == :first_day {
    any first in day - terms.grace_days..=day { is_too_long(terms, story, known, first) }
  } else {
    every past in day - terms.grace_days..=day { is_away(story, past) }
  }
}

// How many days have been paused by the end of this one.
pub spec fn days_paused(terms: Terms, story: Story, known: Int, day: Int) -> Int {
  range_list(0, day + 1).count(past => is_paused(terms, story, known, past))
}

// The clock is behind by the days paused, except that it never goes back. So it can only fall
// behind by a day at a time.
pub spec fn delay(terms: Terms, story: Story, day: Int) -> Int {
  claim 0 <= result <= max(day + 1, 0)
  decreases max(day + 1, 0)

  if day < 0 { return 0 }
  min(days_paused(terms, story, day, day), delay(terms, story, day - 1) + 1)
}

pub spec fn is_held(terms: Terms, story: Story, day: Int) -> Bool {
  terms.leave == :holds and is_away(story, day)
}

// The installments that have come due by this day. During a hold, that stays at what had come due
// on the last day at work.
pub spec fn scheduled(plan: Plan, story: Story, day: Int) -> Int {
  claim 0 <= result <= plan.terms.shares
  decreases max(day + 1, 0)

  if day < 0 { return 0 }
  if is_held(plan.terms, story, day) { return scheduled(plan, story, day - 1) }
  plan.due_by(day - delay(plan.terms, story, day))
}

// A sale releases its percentage of what that day's installment leaves unvested, rounded down.
pub spec fn sale_release(plan: Plan, story: Story) -> Int {
  sale = story.sale else return 0
  (plan.terms.shares - scheduled(plan, story, sale)) * plan.terms.sale_percent / 100
}

// What installments and a sale have vested. Installments keep their size after a sale, until the
// grant runs out.
pub spec fn earned(plan: Plan, story: Story, day: Int) -> Int {
  released = if story.sale is some(sale) and sale <= day { sale_release(plan, story) } else { 0 }
  min(scheduled(plan, story, day) + released, plan.terms.shares)
}

// Whether `date` is at most this many calendar months after `from`.
pub spec fn is_within(from: Date, months: Int, date: Date) -> Bool {
  passed = (date.year - from.year) * 12 + date.month - from.month
  passed < months or passed == months and date.day <= from.day
}

// Protection covers being let go, from the day of the sale through the last day of its months.
// Leave makes no difference to it.
pub spec fn is_protected(terms: Terms, story: Story, departure: Departure) -> Bool {
  sale = story.sale else return false
  (sold_on, left_on) =
    (calendar.date_on(terms.start, sale), calendar.date_on(terms.start, departure.day))
  departure.reason == :let_go
    and sale <= departure.day
    and is_within(sold_on, terms.window_months, left_on)
}

// Protection offers its percentage of what that day's installment and sale leave unvested.
pub spec fn protection_release(plan: Plan, story: Story, departure: Departure) -> Int {
  if not is_protected(plan.terms, story, departure) { return 0 }
  (plan.terms.shares - earned(plan, story, departure.day)) * plan.terms.let_go_percent / 100
}

pub spec fn term_for(terms: Terms, reason: Reason) -> LeavingTerm {
  if reason == :let_go { return terms.if_let_go }
  if reason == :retires { return terms.if_retires }
  if reason == :death_or_disability { terms.if_death_or_disability } else { :forfeit }
}

// What one period has earned after this many days: none of its installment, a part of it, or all.
pub spec fn period_part(plan: Plan, i: Int, served: Int) -> Int {
  if not (0 <= i < plan.installments.size) { return 0 }
  (start, months, shares) =
    (plan.terms.start, plan.terms.frequency.months, plan.installments[i].shares)
  (from, until) =
    (calendar.day_of_month(start, i * months), calendar.day_of_month(start, (i + 1) * months))
  if served < from { return 0 }
  if served >= until { shares } else { shares * (served - from) / (until - from) }
}

pub spec fn pro_rata(plan: Plan, served: Int) -> Int {
  opaque

  range_list(0, plan.installments.size).sum(i => period_part(plan, i, served))
}

// An installment is owed once all but the extra months before it have been served.
pub spec fn with_extra_months(plan: Plan, extra: terms.ExtraMonths, served: Int) -> Int {
  opaque

  plan.installments.sum(
    one => if calendar.day_of_month(plan.terms.start, max(one.month - extra, 0)) <= served {
      one.shares
    } else {
      0
    }
  )
}

pub spec fn owed(plan: Plan, term: LeavingTerm, served: Int) -> Int {
  match term {
    :forfeit | :keep_vesting => 0
    :pro_rata => pro_rata(plan, served)
    :extra_months(extra) => with_extra_months(plan, extra, served)
    :everything => plan.terms.shares
  }
}

pub spec fn days_served(terms: Terms, story: Story, day: Int) -> Int {
  max(day - delay(terms, story, day), 0)
}

// A term offers what it owes less the installments that have vested, up to what's unvested.
pub spec fn term_release(plan: Plan, story: Story, departure: Departure) -> Int {
  (term, day) = (term_for(plan.terms, departure.reason), departure.day)
  unpaid = owed(plan, term, days_served(plan.terms, story, day)) - scheduled(plan, story, day)
  min(max(unpaid, 0), plan.terms.shares - earned(plan, story, day))
}

// What a day puts down to protection, and what to a term. The larger wins, and a tie is
// protection's.
pub spec fn leaving_releases(plan: Plan, story: Story, day: Int) -> (Int, Int) {
  departure = story.departure else return (0, 0)
  if departure.day != day { return (0, 0) }
  (by_protection, by_term) =
    (protection_release(plan, story, departure), term_release(plan, story, departure))
  if by_protection >= by_term { (by_protection, 0) } else { (0, by_term) }
}

pub spec fn keeps_vesting(terms: Terms, departure: Departure) -> Bool {
  term_for(terms, departure.reason) == :keep_vesting
}

// What a leaver has on their last day of work, or a later one.
pub spec fn kept(plan: Plan, story: Story, departure: Departure, day: Int) -> Int {
  release = max(protection_release(plan, story, departure), term_release(plan, story, departure))
  vests_until = if keeps_vesting(plan.terms, departure) { day } else { departure.day }
  min(earned(plan, story, vests_until) + release, plan.terms.shares)
}
