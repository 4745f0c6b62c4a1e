// The steps by which the days paused are proved to be the rulebook's.
part of promises

// Whether an absence begins on `first`, and lasts at least through `day`.
spec fn is_away_since(story: Story, first: Int, day: Int) -> Bool {
  not rulebook.is_away(story, first - 1)
    and every past in first..=day { rulebook.is_away(story, past) }
}

proof fn counts_days_paused(history: History, day: Size) {
  require day < history.days.size

  spec (terms, story, now) = (history.plan.terms, history.story, history.days[day])
  claim now.past_pauses == rulebook.days_paused(terms, story, day, day - now.days_away)
  claim now.days_paused() == rulebook.days_paused(terms, story, day, day)

  spec first = day - now.days_away + 1
  if day > 0 { counts_days_paused(history, day - 1) }
  one_day(history, day)
  counts_days_away(history, day)
  past_pauses_are_settled(terms, story, first - 1, day - 1, day, min(first, day) - 1)
  counts_one_absence(terms, story, day, first, day)
  if now.days_away > 0 { measures_the_absence(terms, story, first, day) }
}

// The days so far and the days ahead make up the absence, as far as it's known.
proof fn measures_the_absence(terms: Terms, story: Story, first: Int, day: Int) {
  require first <= day, is_away_since(story, first, day)
  claim rulebook.is_too_long(terms, story, day, first)
    == (day - first + 1 + story.on(day).days_ahead > terms.grace_days)

  // The leaves that have begun run without a gap to the last of the days ahead, and no further.
  spec last = day + story.on(day).days_ahead
  prove every past in first..=last { rulebook.is_booked(story, day, past) }
  prove not rulebook.is_booked(story, day, last + 1)
}

proof fn counts_one_absence(terms: Terms, story: Story, known: Int, first: Int, day: Int) {
  require 0 <= first <= day + 1, day <= known, is_away_since(story, first, day)

  spec count = rulebook.days_paused(terms, story, known, day)
    - rulebook.days_paused(terms, story, known, first - 1)
  claim count
    == if terms.leave != :pauses {
      0
    } else if terms.pause_start == :after_days_allowed {
      max(day - first + 1 - terms.grace_days, 0)
    } else if rulebook.is_too_long(terms, story, known, first) {
      day - first + 1
    } else {
      0
    }

  decreases day + 1

  if first <= day {
    counts_one_absence(terms, story, known, first, day - 1)
    pauses_as_a_whole(terms, story, known, first, day)
  }
}

proof fn pauses_as_a_whole(terms: Terms, story: Story, known: Int, first: Int, day: Int) {
  require first <= day <= known, is_away_since(story, first, day)
  claim rulebook.is_paused(terms, story, known, day)
    == (terms.leave == :pauses
      and if terms.pause_start == :first_day {
        rulebook.is_too_long(terms, story, known, first)
      } else {
        day - first >= terms.grace_days
      })

  prove not rulebook.is_booked(story, known, first - 1)
}

// Once there has been a day that isn't away, no later leave pauses a day before it.
proof fn past_pauses_are_settled(
  terms: Terms,
  story: Story,
  gap: Int,
  known: Int,
  later: Int,
  day: Int,
) {
  require not rulebook.is_away(story, gap), -1 <= day <= gap, gap - 1 <= known <= later
  claim rulebook.days_paused(terms, story, known, day)
    == rulebook.days_paused(terms, story, later, day)
  decreases day + 1

  if day >= 0 {
    past_pauses_are_settled(terms, story, gap, known, later, day - 1)
    prove every first in day - terms.grace_days..=day {
      rulebook.is_too_long(terms, story, known, first)
        == rulebook.is_too_long(terms, story, later, first)
    }

    prove rulebook.is_paused(terms, story, known, day)
      == rulebook.is_paused(terms, story, later, day)
  }
}

proof fn pauses_only_grow(terms: Terms, story: Story, known: Int, later: Int, day: Int) {
  require known <= later, day >= -1
  claim rulebook.days_paused(terms, story, known, day)
    <= rulebook.days_paused(terms, story, later, day)
  decreases day + 1

  if day >= 0 {
    pauses_only_grow(terms, story, known, later, day - 1)
    prove not rulebook.is_paused(terms, story, known, day)
      or rulebook.is_paused(terms, story, later, day)
  }
}

proof fn only_days_off_are_paused(terms: Terms, story: Story, known: Int, day: Int) {
  require day >= -1
  claim rulebook.days_paused(terms, story, known, day) <= days_off(story, day)
  decreases day + 1

  if day >= 0 { only_days_off_are_paused(terms, story, known, day - 1) }
}

proof fn same_leave_pauses_alike(
  terms: Terms,
  one: Story,
  other_terms: Terms,
  other: Story,
  known: Int,
  day: Int,
) {
  require -1 <= day <= known, have_same_leave(one, other, known)
  require with_forfeit(terms) == with_forfeit(other_terms)
  claim rulebook.days_paused(terms, one, known, day)
    == rulebook.days_paused(other_terms, other, known, day)
  decreases day + 1

  if day >= 0 {
    same_leave_pauses_alike(terms, one, other_terms, other, known, day - 1)
    prove rulebook.is_paused(terms, one, known, day)
      == rulebook.is_paused(other_terms, other, known, day)
  }
}

proof fn lone_leaves_delay_at_once(terms: Terms, story: Story, day: Int) {
  require terms.leave == :pauses, terms.pause_start == :first_day, are_apart(story), day >= -1
  claim rulebook.delay(terms, story, day) == days_in_long_leaves(terms, story, day)
  decreases day + 1

  if day >= 0 {
    lone_leaves_delay_at_once(terms, story, day - 1)
    counts_lone_leaves(terms, story, day, day)
  }
}

proof fn counts_lone_leaves(terms: Terms, story: Story, known: Int, day: Int) {
  require terms.leave == :pauses, terms.pause_start == :first_day, are_apart(story)
  require -1 <= day <= known
  claim rulebook.days_paused(terms, story, known, day) == days_in_long_leaves(terms, story, day)
  decreases day + 1

  if day >= 0 {
    counts_lone_leaves(terms, story, known, day - 1)
    prove every leave in story.leaves {
      if leave.from <= day < leave.from + leave.days and rulebook.is_away(story, day) {
        rulebook.is_paused(terms, story, known, day) == (leave.days > terms.grace_days)
      }
    } by {
      if leave.from <= day < leave.from + leave.days and rulebook.is_away(story, day) {
        pauses_as_a_whole(terms, story, known, leave.from, day)
        prove not rulebook.is_booked(story, known, leave.from + leave.days)
      }
    }
  }
}

proof fn a_short_absence_pauses_nothing(
  terms: Terms,
  taken: Story,
  untaken: Story,
  from: Int,
  until: Int,
  known: Int,
  day: Int,
) {
  require untaken.departure == taken.departure
  require 0 <= until - from <= terms.grace_days, lacks_absence(untaken, taken, from, until)
  claim rulebook.is_paused(terms, taken, known, day)
    == rulebook.is_paused(terms, untaken, known, day)

  prove every past: Int {
    if past < from or until <= past {
      rulebook.is_booked(taken, known, past) == rulebook.is_booked(untaken, known, past)
        and rulebook.is_away(taken, past) == rulebook.is_away(untaken, past)
    }
  }

  prove not rulebook.is_booked(taken, known, from - 1)
    and not rulebook.is_booked(taken, known, until)
}

// Whether two grants differ in nothing but their leaves and where a pause starts, and even those
// pause and hold the same days.
spec fn pause_alike(one: History, other: History) -> Bool {
  (terms, other_terms) = (one.plan.terms, other.plan.terms)
  other_terms == Terms { ..terms, pause_start: other_terms.pause_start }
    and other.plan.installments == one.plan.installments
    and (other.story.sale, other.story.departure) == (one.story.sale, one.story.departure)
    and (terms.leave != :holds or other.story == one.story)
    and every known: Int {
      every day in 0..=known {
        rulebook.is_paused(terms, one.story, known, day)
          == rulebook.is_paused(other_terms, other.story, known, day)
      }
    }
}

proof fn same_pauses_give_same_totals(one: History, other: History, day: Size) {
  require pause_alike(one, other)
  claim one.balance_on(day) == other.balance_on(day)

  same_pauses_give_same_schedule(one, other, day)
  if one.story.sale is some(sale) { same_pauses_give_same_schedule(one, other, sale) }
  if one.story.departure is some(left) and left.day <= day {
    same_pauses_give_same_schedule(one, other, left.day)
    leaving.same_installments_are_owed_alike(
      one.plan,
      other.plan,
      rulebook.term_for(one.plan.terms, left.reason),
      rulebook.days_served(one.plan.terms, one.story, left.day),
    )
    a_departure_settles_the_grant(one, left, day)
    a_departure_settles_the_grant(other, left, day)
  } else {
    installments_vest_when_due(one, day)
    installments_vest_when_due(other, day)
  }
}

proof fn same_pauses_give_same_schedule(one: History, other: History, day: Int) {
  require pause_alike(one, other), day >= -1
  claim rulebook.delay(one.plan.terms, one.story, day)
    == rulebook.delay(other.plan.terms, other.story, day)
  claim rulebook.scheduled(one.plan, one.story, day)
    == rulebook.scheduled(other.plan, other.story, day)
  decreases day + 1

  if day >= 0 {
    same_pauses_give_same_schedule(one, other, day - 1)

    // The same days are paused, so their counts agree.
    count_same(
      range_list(0, day + 1),
      past => rulebook.is_paused(one.plan.terms, one.story, day, past),
      past => rulebook.is_paused(other.plan.terms, other.story, day, past),
    )
  }
}
