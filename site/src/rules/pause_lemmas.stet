// The steps by which the days paused are proved to be the rulebook's.
part of promises

// Whether an absence begins on `first`, and lasts at least through `day`.
spec fn is_away_since(story: Story, first: Int, day: Int) -> Bool {
  not rulebook.is_away(story, first - 1)
    and every past in first..=day { rulebook.is_away(story, past) }
}

proof fn counts_days_paused(history: History, day: Size) {
  require day < history.days.size

  spec (terms, story, now) = (history.plan.terms, history.story, history.days[day])
  claim now.past_pauses == rulebook.days_paused(terms, story, day, day - now.days_away)
  claim now.days_paused() == rulebook.days_paused(terms, story, day, day)

  spec first = day - now.days_away + 1
  if day > 0 { counts_days_paused(history, day - 1) }
  one_day(history, day)
  counts_days_away(history, day)
  past_pauses_are_settled(terms, story, first - 1, day - 1, day, first - 1)
  past_pauses_are_settled(terms, story, first - 1, day - 1, day, min(first, day) - 1)
  counts_one_absence(terms, story, day, first, day)
  if now.days_away > 0 { measures_the_absence(terms, story, first, day) }
}

// The days so far and the days ahead make up the absence, as far as it's known.
proof fn measures_the_absence(terms: Terms, story: Story, first: Int, day: Int) {
  require first <= day, is_away_since(story, first, day)
  claim rulebook.is_too_long(terms, story, day, first)
    == (day - first + 1 + story.on(day).days_ahead > terms.grace_days)

  spec last = day + story.on(day).days_ahead
  prove every past in first..=last { rulebook.is_booked(story, day, past) }
  prove not rulebook.is_booked(story, day, last + 1)
}

proof fn counts_one_absence(terms: Terms, story: Story, known: Int, first: Int, day: Int) {
  require 0 <= first <= day + 1, day <= known, is_away_since(story, first, day)

  spec count = rulebook.days_paused(terms, story, known, day)
    - rulebook.days_paused(terms, story, known, first - 1)
  claim count
    == if terms.leave != :pauses {
      0
    } else if terms.pause_start == :after_days_allowed {
      max(day - first + 1 - terms.grace_days, 0)
    } else if rulebook.is_too_long(terms, story, known, first) {
      day - first + 1
    } else {
      0
    }

  decreases day + 1

  if first <= day {
    counts_one_absence(terms, story, known, first, day - 1)
    pauses_as_a_whole(terms, story, known, first, day)
  }
}

proof fn pauses_as_a_whole(terms: Terms, story: Story, known: Int, first: Int, day: Int) {
  require first <= day <= known, is_away_since(story, first, day)
  claim rulebook.is_paused(terms, story, known, day)
    == (terms.leave == :pauses
      and if terms.pause_start == :first_day {
        rulebook.is_too_long(terms, story, known, first)
      } else {
        day - first >= terms.grace_days
      })

  prove not rulebook.is_booked(story, known, first - 1)
  prove every past in first..=day { rulebook.is_booked(story, known, past) }

  if rulebook.is_too_long(terms, story, known, first) {
    prove rulebook.is_too_long(terms, story, known, max(first, day - terms.grace_days))
  }
}

// Once there has been a day that isn't away, no later leave pauses a day before it.
proof fn past_pauses_are_settled(
  terms: Terms,
  story: Story,
  gap: Int,
  known: Int,
  later: Int,
  day: Int,
) {
  require not rulebook.is_away(story, gap), -1 <= day <= gap, gap - 1 <= known <= later
  claim rulebook.days_paused(terms, story, known, day)
    == rulebook.days_paused(terms, story, later, day)
  decreases day + 1

  if day >= 0 {
    past_pauses_are_settled(terms, story, gap, known, later, day - 1)
    prove every first in day - terms.grace_days..=day {
      rulebook.is_too_long(terms, story, known, first)
        == rulebook.is_too_long(terms, story, later, first)
    }

    prove rulebook.is_paused(terms, story, known, day)
      == rulebook.is_paused(terms, story, later, day)
  }
}

proof fn pauses_only_grow(terms: Terms, story: Story, known: Int, later: Int, day: Int) {
  require known <= later, day >= -1
  claim rulebook.days_paused(terms, story, known, day)
    <= rulebook.days_paused(terms, story, later, day)
  decreases day + 1

  if day >= 0 {
    pauses_only_grow(terms, story, known, later, day - 1)
    prove not rulebook.is_paused(terms, story, known, day)
      or rulebook.is_paused(terms, story, later, day)
  }
}

proof fn only_days_off_are_paused(terms: Terms, story: Story, known: Int, day: Int) {
  require day >= -1
  claim rulebook.days_paused(terms, story, known, day) <= days_off(story, day)
  decreases day + 1

  if day >= 0 { only_days_off_are_paused(terms, story, known, day - 1) }
}

proof fn same_leave_pauses_alike(
  terms: Terms,
  one: Story,
  other_terms: Terms,
  other: Story,
  known: Int,
  day: Int,
) {
  require -1 <= day <= known, share_leave(one, other, known)
  require with_forfeit(terms) == with_forfeit(other_terms)
  claim rulebook.days_paused(terms, one, known, day)
    == rulebook.days_paused(other_terms, other, known, day)
  decreases day + 1

  if day >= 0 {
    same_leave_pauses_alike(terms, one, other_terms, other, known, day - 1)
    prove every past: Int {
      rulebook.is_booked(one, known, past) == rulebook.is_booked(other, known, past)
    }

    prove rulebook.is_paused(terms, one, known, day)
      == rulebook.is_paused(other_terms, other, known, day)
  }
}
