// What the page promises about every grant and every story. Nothing here runs.
import time
import ./calendar
import ./history { History, eve }
import ./leaving { longer_service_is_owed_no_less, owes_what_is_due }
import ./plan { Plan, chosen_weights }
import ./rounding
import ./rulebook
import ./standing
import ./story { Departure, Reason, Story }
import ./terms { Terms }

part lemmas
part pause_lemmas

pub proof fn shares_always_add_up(history: History, day: Size) {
  spec balance = history.balance_on(day)
  claim balance.vested >= 0 and balance.unvested >= 0 and balance.forfeited >= 0
  claim balance.vested + balance.unvested + balance.forfeited == history.plan.terms.shares
}

pub proof fn vested_shares_stay_vested(history: History, earlier: Size, later: Size) {
  require earlier <= later
  claim history.balance_on(earlier).vested <= history.balance_on(later).vested
  decreases later

  if earlier < later { vested_shares_stay_vested(history, earlier, later - 1) }
}

// Adding, moving or removing events after a day can't change what had vested by then.
pub proof fn later_events_take_nothing_back(one: History, other: History, day: Size, later: Size) {
  require one.plan == other.plan, day <= later
  require begun_events_are_in(one.story, other.story, day),
    begun_events_are_in(other.story, one.story, day)
  claim other.balance_on(day) == one.balance_on(day)
  claim other.balance_on(later).vested >= one.balance_on(day).vested

  ignores_the_future(one, other, day)
  vested_shares_stay_vested(other, day, later)
}

// However much leave they take, and whether or not the company is sold. The same goes for someone
// who leaves under Keep vesting.
pub proof fn whoever_stays_gets_everything(history: History) {
  require history.story.departure is not some(left)
    or rulebook.keeps_vesting(history.plan.terms, left)
  claim history.outcome().vested == history.plan.terms.shares

  forfeits_nothing(history, history.outcome_day())
}

// The term is a leaver's, such as Pro rata. A pause puts off the end of the waiting period too.
pub proof fn only_a_sale_or_a_term_beats_the_cliff(history: History, day: Size) {
  require history.story.sale is not some(sale) or day < sale
  require not has_term_released(history, day)
  require day - rulebook.delay(history.plan.terms, history.story, day) < history.plan.cliff_day()
  claim history.balance_on(day).vested == 0

  nothing_vests_early_without_a_sale_or_a_term(history, day)
  starts_at_the_cliff(history.plan)
}

// However the shares are rounded, a year that was given no weight earns none.
pub proof fn no_weight_earns_no_shares(plan: Plan, i: Size) {
  require i < plan.installments.size, chosen_weights(plan.terms)[i] == 0
  claim plan.installments[i].shares == 0

  spec parts = plan.installments.map(installment => installment.shares)
  spec weights = chosen_weights(plan.terms)
  prove rounding.lead(parts, plan.terms.shares, weights, i + 1)
    == rounding.lead(parts, plan.terms.shares, weights, i) + parts[i] * weights.sum()
}

// The shares that the page says are left over are what the first or the last installment with any
// weight has, beyond its own part of the grant.
pub proof fn spare_shares_are_counted(plan: Plan, i: Size) {
  spec (terms, weights) = (plan.terms, chosen_weights(plan.terms))

  require i < weights.size, weights[i] > 0
  require terms.rounding == :spare_first and weights[..i].all(weight => weight == 0)
    or terms.rounding == :spare_last and weights[i + 1..].all(weight => weight == 0)

  claim plan.installments[i].shares
    == terms.shares * weights[i] / weights.sum() + plan.spare_shares()
}

// An installment's date depends only on the start and on its own month.
pub proof fn short_months_shift_nothing(plan: Plan, i: Size) {
  require i < plan.installments.size

  spec start = plan.terms.start
  spec date = calendar.date_on(start, plan.installments[i].day)
  spec months = max((i + 1) * plan.terms.frequency.months, plan.terms.cliff_months)
  claim date.year * 12 + date.month == start.year * 12 + start.month + months
  claim date.day == min(start.day, time.days_in_month(date.year, date.month))
}

// The days paused are just those that the terms and the story say, and the plan falls a day behind
// for each.
pub proof fn the_clock_pauses_as_agreed(history: History, day: Size) {
  require day < history.days.size

  spec (terms, story) = (history.plan.terms, history.story)
  claim history.days[day].days_paused() == rulebook.days_paused(terms, story, day, day)
  claim history.days[day].clock == day - rulebook.delay(terms, story, day)

  if day > 0 { the_clock_pauses_as_agreed(history, day - 1) }
  counts_days_paused(history, day)
  pauses_only_grow(terms, story, day - 1, day, day - 1)
}

// An installment that vests while the employee is at work has moved by every day paused before it,
// even those that it took a later leave to pause.
pub proof fn installments_move_by_whole_absences(history: History, day: Size, known: Int) {
  spec (terms, story) = (history.plan.terms, history.story)

  require day < history.days.size, history.days[day].gains.scheduled > 0
  require not rulebook.is_away(story, day), known >= day

  claim history.days[day].clock == day - rulebook.days_paused(terms, story, known, day)

  the_clock_pauses_as_agreed(history, day)
  past_pauses_are_settled(terms, story, day, day, known, day)
}

// Where no leaves meet, the clock stops on every day of each long leave, and on no other.
pub proof fn long_leaves_pause_from_their_first_day(history: History, day: Size) {
  spec (terms, story) = (history.plan.terms, history.story)

  require terms.leave == :pauses, terms.pause_start == :first_day, day < history.days.size
  require are_apart(story)

  claim history.days[day].clock == day - days_in_long_leaves(terms, story, day)

  the_clock_pauses_as_agreed(history, day)
  lone_leaves_delay_at_once(terms, story, day)
}

// On every day before a departure, what has vested is exactly the installments that are due, each
// put off by the days paused or held until the first day back, and whatever a sale released.
pub proof fn installments_vest_when_due(history: History, day: Size) {
  require history.story.departure is not some(left) or day < left.day
  claim history.balance_on(day).vested == rulebook.earned(history.plan, history.story, day)
  claim history.balance_on(day).forfeited == 0

  spec last = min(day, history.outcome_day())
  earns_as_agreed(history, last)
  earnings_never_fall(history.plan, history.story, last, day)
}

// From the last day of work on, the employee has what they had earned by the end of it, and the
// larger of protection's release and their term's. All the rest is forfeited on that day, or else
// goes on vesting.
pub proof fn a_departure_settles_the_grant(history: History, departure: Departure, day: Size) {
  require history.story.departure == some(departure), day >= departure.day

  spec kept = rulebook.kept(history.plan, history.story, departure, day)
  claim history.balance_on(day).vested == kept
  claim history.balance_on(day).forfeited
    == if rulebook.keeps_vesting(history.plan.terms, departure) {
      0
    } else {
      history.plan.terms.shares - kept
    }

  spec last = min(day, history.outcome_day())
  is_still_vesting(history, last)
  earns_as_agreed(history, last)
  releases_are_as_agreed(history, last)
  one_day(history, last)
  earnings_never_fall(history.plan, history.story, last, day)
  if last < departure.day {
    earnings_never_fall(history.plan, history.story, last, departure.day)
  }
}

// The shares that each day puts down to a sale or a departure, which the page reports by cause.
pub proof fn releases_are_as_agreed(history: History, day: Size) {
  require day < history.days.size

  spec (plan, story, gains) = (history.plan, history.story, history.days[day].gains)
  claim gains.at_sale
    == if story.sale == some(day) { rulebook.sale_release(plan, story) } else { 0 }
  claim gains.by_protection == rulebook.leaving_releases(plan, story, day).0
  claim gains.by_term == rulebook.leaving_releases(plan, story, day).1

  earns_as_agreed(history, day)
  leaves_as_agreed(history, day)
}

// The shares that the page says leave had put off are those by which the employee was behind the
// plan when the sale came. They're among the unvested ones, and without leave there are none.
pub proof fn put_off_shares_are_counted(history: History, sale: Size) {
  require sale < history.days.size, history.story.sale == some(sale)

  spec (plan, story, put_off) = (history.plan, history.story, history.put_off_at_sale(sale))
  claim put_off == plan.due_by(sale) - rulebook.scheduled(plan, story, sale)
  claim 0 <= put_off <= plan.terms.shares - rulebook.scheduled(plan, story, sale)
  claim if story.leaves.is_empty() { put_off == 0 }

  earns_as_agreed(history, sale)
  schedule_never_falls(plan, story, sale)
  catches_up(plan, story, sale)
}

// What the departure's card lists for a reason is how the whole story would end with that reason.
pub proof fn other_reasons_end_as_listed(
  history: History,
  other: History,
  departure: Departure,
  reason: Reason,
) {
  require history.plan == other.plan, history.story.departure == some(departure)

  spec instead = Departure { ..departure, reason }

  require other.story == Story { ..history.story, departure: instead }

  claim history.outcome_for(departure.day, reason) == other.outcome().vested

  spec day = departure.day
  if day > 0 { ignores_the_future(history, other, day - 1) }
  if day <= other.outcome_day() {
    prove eve(other.plan, other.days, day).after(other.plan, day, other.story.on(day))
      == other.days[day]
    one_day(other, day)
    is_still_vesting(other, day)
    if rulebook.keeps_vesting(other.plan.terms, instead) { whoever_stays_gets_everything(other) }
  }
}

// The last day of protection, which the page shows and the rules apply.
pub proof fn protection_ends_on_time(terms: Terms, sale: story.Day, day: Size) {
  require day <= standing.latest_day

  spec (sold_on, date) = (calendar.date_on(terms.start, sale), calendar.date_on(terms.start, day))
  claim (day <= standing.protection_end(terms, sale))
    == rulebook.is_within(sold_on, terms.window_months, date)
}

// The rest are about harm. They don't say how shares are counted, but what no way of counting may
// do.

// Shares only ever vest on the start's day of the month, or the last day of a shorter month, once
// the days paused are taken off. The exceptions are an early release and the return from a hold.
pub proof fn paydays_never_drift(history: History, day: Size) {
  require day < history.days.size, history.days[day].gains.scheduled > 0
  require not rulebook.is_held(history.plan.terms, history.story, day - 1)

  spec start = history.plan.terms.start
  spec planned = day - rulebook.delay(history.plan.terms, history.story, day)
  spec date = calendar.date_on(start, planned)
  claim date.day == min(start.day, time.days_in_month(date.year, date.month))

  one_day(history, day)
  the_clock_pauses_as_agreed(history, day)
  if day > 0 { tracks_what_is_held(history, day - 1) }
  prove any installment in history.plan.installments { installment.day == planned }
}

// Under any policy, an installment is never later than planned by more than the days taken off.
pub proof fn leave_costs_no_more_than_its_days(history: History, day: Size) {
  require history.story.departure is not some(left) or day <= left.day
  claim history.balance_on(day).vested >= history.plan.due_by(day - days_off(history.story, day))

  follows_the_rulebook(history, day)
  catches_up(history.plan, history.story, day)
}

// Taking away the leaves of a short absence changes no day's totals, whatever other leave there is.
pub proof fn a_short_absence_moves_nothing(
  taken: History,
  untaken: History,
  from: Int,
  until: Int,
  day: Size,
) {
  spec (terms, story) = (taken.plan.terms, taken.story)

  require terms.leave == :pauses, untaken.plan == taken.plan
  require untaken.story.sale == story.sale, untaken.story.departure == story.departure
  require 0 <= until - from <= terms.grace_days, lacks_absence(untaken.story, story, from, until)

  claim taken.balance_on(day) == untaken.balance_on(day)

  prove every known: Int {
    every past: Int {
      rulebook.is_paused(terms, story, known, past)
        == rulebook.is_paused(terms, untaken.story, known, past)
    }
  } by {
    a_short_absence_pauses_nothing(terms, story, untaken.story, from, until, known, past)
  }

  same_pauses_give_same_totals(taken, untaken, day)
}

pub proof fn the_choice_needs_days_allowed(one: History, other: History, day: Size) {
  spec terms = one.plan.terms

  require other.plan.terms == Terms { ..terms, pause_start: other.plan.terms.pause_start }
  require other.plan.installments == one.plan.installments, other.story == one.story
  require terms.grace_days == 0 or terms.leave != :pauses

  claim one.balance_on(day) == other.balance_on(day)

  same_pauses_give_same_totals(one, other, day)
}

pub proof fn nothing_vests_early_without_a_sale_or_a_term(history: History, day: Size) {
  require history.story.sale is not some(sale) or day < sale
  require not has_term_released(history, day)

  spec (plan, story) = (history.plan, history.story)
  claim history.balance_on(day).vested <= plan.due_by(day - rulebook.delay(plan.terms, story, day))
  claim history.balance_on(day).vested <= plan.due_by(day)

  follows_the_rulebook(history, day)
  if story.departure is some(left) and left.day <= day {
    earnings_never_fall(plan, story, left.day, day)
  }

  schedule_never_falls(plan, story, day)
}

// Released shares come off the end of the schedule, but that never leaves the employee behind.
pub proof fn a_sale_never_costs_a_share(sold: History, unsold: History, day: Size) {
  require sold.plan == unsold.plan, unsold.story == Story { ..sold.story, sale: none }
  claim sold.balance_on(day).vested >= unsold.balance_on(day).vested

  follows_the_rulebook(sold, day)
  follows_the_rulebook(unsold, day)
  only_leave_moves_the_schedule(sold.plan, sold.story, unsold.plan, unsold.story, day)
  if sold.story.departure is some(left) {
    only_leave_moves_the_schedule(sold.plan, sold.story, unsold.plan, unsold.story, left.day)
  }
}

// Whatever the reason for it, leaving loses nothing that staying would have vested by that day.
pub proof fn the_last_day_of_work_counts(leaving: History, staying: History, departure: Departure) {
  require leaving.plan == staying.plan, leaving.story.departure == some(departure)
  require staying.story == Story { ..leaving.story, departure: none }
  claim leaving.outcome().vested >= staying.balance_on(departure.day).vested

  vested_shares_stay_vested(leaving, departure.day, max(departure.day, leaving.outcome_day()))
  follows_the_rulebook(leaving, departure.day)
  follows_the_rulebook(staying, departure.day)
  earn_alike(leaving.plan, leaving.story, staying.plan, staying.story, departure.day)
}

pub proof fn leaving_later_never_costs_a_share(
  one: History,
  other: History,
  earlier: Departure,
  later: Departure,
) {
  spec (plan, terms) = (one.plan, one.plan.terms)

  require other.plan == plan, one.story.departure == some(earlier)
  require other.story == Story { ..one.story, departure: later }
  require earlier.reason == later.reason, earlier.day <= later.day

  // The exception is that protection runs out between the two days.
  require rulebook.is_protected(terms, other.story, later)
    or not rulebook.is_protected(terms, one.story, earlier)
    or terms.let_go_percent == 0

  claim other.outcome().vested >= one.outcome().vested

  ends_as_agreed(one, earlier)
  ends_as_agreed(other, later)
  earn_alike(plan, one.story, plan, other.story, earlier.day)
  only_leave_moves_the_schedule(plan, one.story, plan, other.story, earlier.day)

  // The stories agree up to the earlier day, and after it each part of what's kept only grows.
  earnings_never_fall(plan, other.story, earlier.day, later.day)
  service_never_falls(terms, other.story, earlier.day, later.day)
  longer_service_is_owed_no_less(
    plan,
    rulebook.term_for(terms, later.reason),
    rulebook.days_served(terms, one.story, earlier.day),
    rulebook.days_served(terms, other.story, later.day),
  )
  protection_never_falls(
    terms.shares,
    terms.let_go_percent,
    rulebook.earned(plan, one.story, earlier.day),
    rulebook.earned(plan, other.story, later.day),
  )
}

pub proof fn no_term_is_worse_than_forfeit(chosen: History, plain: History, day: Size) {
  require plain.plan.terms == with_forfeit(chosen.plan.terms), plain.story == chosen.story
  require plain.plan.installments == chosen.plan.installments
  claim chosen.balance_on(day).vested >= plain.balance_on(day).vested
  claim if chosen.story.departure is not some(left) or day < left.day {
    chosen.balance_on(day) == plain.balance_on(day)
  }

  // Installments and a sale vest the same under both, so a term can only add to them.
  spec story = chosen.story
  earn_alike(chosen.plan, story, plain.plan, story, day)
  if story.departure is some(left) and left.day <= day {
    a_departure_settles_the_grant(chosen, left, day)
    a_departure_settles_the_grant(plain, left, day)
    earn_alike(chosen.plan, story, plain.plan, story, left.day)
    earnings_never_fall(chosen.plan, story, left.day, day)
  } else {
    installments_vest_when_due(chosen, day)
    installments_vest_when_due(plain, day)
  }
}

// Under any other term, a leaver ends with every installment that had fallen due.
pub proof fn only_forfeit_loses_held_shares(history: History, departure: Departure) {
  spec (plan, story) = (history.plan, history.story)
  spec term = rulebook.term_for(plan.terms, departure.reason)
  spec clock = departure.day - rulebook.delay(plan.terms, story, departure.day)

  require story.departure == some(departure), term != :forfeit

  claim history.outcome().vested >= plan.due_by(clock)

  ends_as_agreed(history, departure)
  if term != :keep_vesting { owes_what_is_due(plan, term, clock) }
}

// Whether the employee has left by this day, under a term that releases shares.
spec fn has_term_released(history: History, day: Int) -> Bool {
  history.story.departure is some(left)
    and left.day <= day
    and rulebook.term_for(history.plan.terms, left.reason) is not :forfeit | :keep_vesting
}

spec fn with_forfeit(terms: Terms) -> Terms {
  Terms { ..terms, if_let_go: :forfeit, if_retires: :forfeit, if_death_or_disability: :forfeit }
}

spec fn days_off(story: Story, day: Int) -> Int {
  range_list(0, day + 1).count(past => rulebook.is_away(story, past))
}

spec fn are_apart(story: Story) -> Bool {
  every one in story.leaves {
    every other in story.leaves {
      one == other or one.from + one.days < other.from or other.from + other.days < one.from
    }
  }
}

spec fn is_in_long_leave(terms: Terms, story: Story, day: Int) -> Bool {
  rulebook.is_away(story, day) and any leave in story.leaves {
    leave.from <= day < leave.from + leave.days and leave.days > terms.grace_days
  }
}

spec fn days_in_long_leaves(terms: Terms, story: Story, day: Int) -> Int {
  range_list(0, day + 1).count(past => is_in_long_leave(terms, story, past))
}

// Whether `one` has the leaves of `other` but for those from `from` up to `until`, which none of
// the rest touch. A leave that starts after the last day of work may be anywhere.
spec fn lacks_absence(one: Story, other: Story, from: Int, until: Int) -> Bool {
  one.leaves.all(leave => other.leaves.has(leave))
    and one.leaves.all(
      leave => one.has_left(leave.from) or leave.from + leave.days < from or until < leave.from
    )
    and other.leaves.all(
      leave => one.leaves.has(leave) or from <= leave.from and leave.from + leave.days <= until
    )
}

// Whether each event of `one` that has begun by `day` is in `other` too.
spec fn begun_events_are_in(one: Story, other: Story, day: Int) -> Bool {
  one.leaves.all(leave => leave.from > day or other.leaves.has(leave))
    and (one.sale is not some(sold) or sold > day or other.sale == one.sale)
    and (one.departure is not some(left) or left.day > day or other.departure == one.departure)
}
