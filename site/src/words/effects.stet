// Says what each life event did to the grant.
import ../rules/absence { Absence }
import ../rules/history { History, eve }
import ../rules/leaving
import ../rules/plan { Plan }
import ../rules/standing
import ../rules/story { Departure, Grip, Leave }
import ../rules/terms { LeavingTerm }
import ./events
import ./say

pub fn describe(history: History, grip: Grip) -> Text {
  story = history.story
  sentences = match grip {
    :leave(i) | :leave_end(i) => of_leave(history, story.leaves.get(i) else return "")
    :sale => of_sale(history, story.sale else return "")
    :departure => of_departure(history, story.departure else return "")
  }

  sentences.join(" ")
}

const after_leaving = "This comes after the last day of work, so it changes nothing."

fn too_late(history: History) -> Text {
  if history.outcome().forfeited == 0 {
    "Everything has vested by then, so this changes nothing."
  } else {
    after_leaving
  }
}

fn of_leave(history: History, leave: Leave) -> List<Text> {
  proved require history.story.leaves.has(leave)

  if leave.from > history.outcome_day() { return [too_late(history)] }
  if history.story.has_left(leave.from) { return [after_leaving] }
  (terms, away) = (history.plan.terms, absence.around(history, leave.from))
  effect = match terms.leave {
    :continues => carried_on(history, away)
    :pauses if terms.pauses_from_first_day() => paused_from_first_day(history, away)
    :pauses => paused(history, away)
    :holds => held(history, away)
  }

  var sentences: List<Text> = [effect]
  var meeting = history.story.leaves.filter(other => other.meets(leave))
  keeps_vesting = ending_term(history, away) == :keep_vesting
  if keeps_vesting {
    sentences.push("The absence ends with the last day of work.")
  }

  if keeps_vesting or terms.pauses_from_first_day() {
    meeting.retain(other => not history.story.has_left(other.from))
  }

  if meeting.size > 1 {
    sentences.push(
      "It runs into another leave, so they count as one absence, and this is for all of it."
    )
  }

  sentences
}

// The term of the departure that an absence ends with, if there is one.
fn ending_term(history: History, away: Absence) -> LeavingTerm? {
  history.plan.terms.on_leaving(try history.story.on(away.until - 1).departure)
}

fn carried_on(history: History, away: Absence) -> Text {
  require away.until <= history.days.size

  vested = history.days[away.from..away.until].sum(day => day.gains.scheduled)
  "Vesting carries on, with {say.shares(vested)} falling due during the leave."
}

fn paused(history: History, away: Absence) -> Text {
  require away.until <= history.days.size

  last = history.days[away.until - 1]
  count = last.pause
  if count == 0 {
    grace = say.days(history.plan.terms.grace_days)
    return "The clock runs through the first {grace} of an absence, so nothing moves."
  }

  pause = "The clock pauses for {say.days(count)}"
  if away.until > history.outcome_day() {
    return "{pause}, and the grant ends before the employee is back."
  }

  // Pauses add up, so the schedule's dates move by this one and all that came before it.
  delay = last.days_paused()
  later: Text = if delay == count { "that much later" } else { "{say.days(delay)} later in all" }
  if history.days[away.until..].any(day => day.pause > 0) {
    "{pause}, so installments come {later} until the next pause."
  } else {
    "{pause}, so every later installment comes {later}."
  }
}

fn paused_from_first_day(history: History, away: Absence) -> Text {
  require away.until <= history.days.size

  (days, grace) = (history.days[away.from..away.until], history.plan.terms.grace_days)
  allowed = "the {say.days(grace)} allowed"
  until_long = days.find_where(day => day.pause > 0) else {
    // A leave that begins once everything has vested may yet make it longer.
    is_unfinished = away.until > history.outcome_day() and ending_term(history, away) is none
    subject = if is_unfinished { "When the last share vests, the absence" } else { "The absence" }
    return "{subject} is no longer than {allowed}, so nothing moves."
  }

  subject = if days.size > grace { "The absence" } else { "At its full length, the absence" }
  said = "{subject} is longer than {allowed}. {paused(history, away)}"
  vested = days.sum(day => day.gains.scheduled)
  if vested == 0 { return said }
  "{said} The absence only became too long with the leave from {say.date_on(history.plan.terms.start, away.from + until_long)}, so it doesn't take back the {say.shares(vested)} that vested earlier in it."
}

fn held(history: History, away: Absence) -> Text {
  require away.until <= history.days.size

  // An early release may have left fewer shares than fell due.
  left = eve(history.plan, history.days, min(away.until, history.outcome_day())).balance.unvested
  waiting = min(history.days[away.until - 1].held, left)
  if waiting == 0 {
    "No installment falls due during the absence, so nothing is held."
  } else if away.until > history.outcome_day()
      and ending_term(history, away) is some(term)
      and term != :forfeit {
    "The absence holds up {say.shares(waiting)} until {say.date_on(history.plan.terms.start, away.until - 1)}, the last day of work."
  } else if away.until > history.outcome_day() {
    "The absence holds up {say.shares(waiting)}, and the grant ends before the employee is back."
  } else if history.story.has_left(away.until) {
    "The absence holds up {say.shares(waiting)} until {say.date_on(history.plan.terms.start, away.until)}."
  } else {
    "The absence holds up {say.shares(waiting)} until {say.date_on(history.plan.terms.start, away.until)}, the first day back."
  }
}

fn of_sale(history: History, day: Size) -> List<Text> {
  proved require history.story.sale == some(day)

  if day > history.outcome_day() { return [too_late(history)] }
  (terms, released) = (history.plan.terms, history.days[day].gains.at_sale)
  on_the_day: Text = if released == 0 {
    "The sale itself releases nothing."
  } else {
    "The sale releases {say.shares(released)}, which is {terms.sale_percent}% of what was unvested."
  }

  var sentences: List<Text> = [on_the_day]
  put_off = history.put_off_at_sale(day)
  if released > 0 and put_off > 0 {
    sentences.push("Leave had put off {put_off.with_commas()} of the unvested shares.")
  }

  if history.protected_from() is not none {
    end = say.date_on(history.plan.terms.start, standing.protection_end(terms, day))
    sentences.push("The employee is protected through {end}.")
  }

  sentences
}

fn of_departure(history: History, departure: Departure) -> List<Text> {
  if departure.day > history.outcome_day() { return [too_late(history)] }
  outcome = history.outcome()
  var sentences: List<Text> = [
    "The employee keeps {say.shares(outcome.vested)} and forfeits {outcome.forfeited.with_commas()}.",
  ]
  if outcome.forfeited > 0
      and departure.day < history.cliff_day()
      and history.plan.terms.cliff_months > 0 {
    wait = "The waiting period had {say.days(history.cliff_day() - departure.day)} left"
    is_waived = history.plan.terms.on_leaving(departure.reason) == :pro_rata
    sentences.push(if is_waived { "{wait}, and is waived." } else { "{wait}." })
  }

  // Whichever made the release is told first.
  (by_term, by_protection) = (term_release(history, departure), protection(history, departure))
  is_protected = history.days[departure.day].gains.by_protection > 0
  for said in if is_protected { [by_protection, by_term] } else { [by_term, by_protection] } {
    if said is some(sentence) { sentences.push(sentence) }
  }

  sentences
}

// Says what the term for this reason released.
fn term_release(history: History, departure: Departure) -> Text? {
  require departure.day < history.days.size

  (last, term) = (history.days[departure.day], history.plan.terms.on_leaving(departure.reason))
  did: Text = if last.gains.by_protection > 0 {
    "would have released no more"
  } else {
    "released {say.shares(last.gains.by_term)}"
  }

  release = "The {events.term_name(term)} term {did}"
  match term {
    :forfeit => none
    :pro_rata => "{release}, for {periods_served(history.plan, last.clock)}.{paused_but_served(history, departure)}"
    :extra_months(extra) => {
      served = leaving.months_served(history.plan.terms, last.clock)
      "{release}, for {say.counted(served, "whole month")} served and {say.counted(extra, "extra month")}.{paused_but_served(history, departure)}"
    }
    :everything => "{release}."
    :keep_vesting => kept_vesting(history, departure, last.balance.unvested)
  }
}

// Says how the shares that were left after the last day of work come to vest.
fn kept_vesting(history: History, departure: Departure, left: Int) -> Text {
  if left == 0 {
    return "Nothing was left unvested for the Keep vesting term."
  }

  go = if left == 1 { "goes" } else { "go" }
  going_on = "The last {left.with_commas()} {go} on vesting until {say.date_on(history.plan.terms.start, history.outcome_day())}."
  sale = history.story.sale else return going_on
  if sale <= departure.day or sale > history.outcome_day() { return going_on }
  released = history.days[sale].gains.at_sale
  if released == 0 { return going_on }
  sold_on = say.date_on(history.plan.terms.start, sale)
  if released < left {
    "{going_on} The sale releases {released.with_commas()} of them on {sold_on}."
  } else if left == 1 {
    "The sale releases the 1 remaining share on {sold_on}."
  } else {
    "The sale releases all {left.with_commas()} remaining shares on {sold_on}."
  }
}

// Leaving later never costs a share, so days that have counted as served go on counting.
fn paused_but_served(history: History, departure: Departure) -> Text {
  require departure.day < history.days.size

  last = history.days[departure.day]
  count = last.clock - max(departure.day - last.days_paused(), 0)
  if count <= 0 { return "" }
  " That counts {say.days(count)} served before a later leave made an absence too long."
}

fn periods_served(plan: Plan, clock: Int) -> Text {
  require clock <= standing.latest_day

  served = leaving.progress(plan.terms, clock)

  // A hold can outlast the plan, and then there's no next period.
  if served.periods >= plan.installments.size {
    return say.counted(plan.installments.size, "completed period")
  }

  "{say.counted(served.periods, "completed period")} and {served.days} of {say.days(served.out_of)}"
}

// Says what the terms for being let go after a sale did, or why they did nothing.
fn protection(history: History, departure: Departure) -> Text? {
  require departure.day < history.days.size

  last = history.days[departure.day]
  if last.gains.by_protection > 0 {
    return "Being let go while protected released {say.shares(last.gains.by_protection)} early."
  }

  if history.plan.terms.let_go_percent == 0 { return none }
  if departure.reason == :let_go
      and last.is_within_protection(departure.day)
      and last.gains.by_term > 0 {
    return "The protection would have released fewer, so it adds nothing."
  }

  if last.balance.forfeited == 0 { return none }
  match (departure.reason, last.protection_end) {
    (:let_go, none) => "There had been no sale, so there was no protection."
    (:let_go, some(end)) if end < departure.day =>
      "The protection had ended {say.days(departure.day - end)} earlier."
    (reason, some(end)) if reason != :let_go and departure.day <= end =>
      "The protection doesn't cover {events.wording(reason).noun}."
    else => none
  }
}
