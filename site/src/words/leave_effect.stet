// Says what a leave did to the grant, as part of the absence that it's in.
import ../rules/absence { Absence }
import ../rules/history { History, eve }
import ../rules/story { Leave }
import ../rules/terms { LeavingTerm }
import ./say

pub fn of_leave(history: History, leave: Leave) -> List<Text> {
  proved require history.story.leaves.has(leave), not history.story.has_left(leave.from)
  require leave.from < history.days.size

  (terms, away) = (history.plan.terms, absence.around(history, leave.from))
  effect = match terms.leave {
    :continues => carried_on(history, away)
    :pauses if terms.pauses_from_first_day() => paused_from_first_day(history, away)
    :pauses => paused(history, away)
    :holds => held(history, away)
  }

  var sentences: List<Text> = [effect]
  var meeting = history.story.leaves.filter(other => other.meets(leave))
  keeps_vesting = ending_term(history, away) == :keep_vesting
  if keeps_vesting {
    sentences.push("The absence ends with the last day of work.")
  }

  if keeps_vesting or terms.pauses_from_first_day() {
    meeting.retain(other => not history.story.has_left(other.from))
  }

  if meeting.size > 1 {
    sentences.push(
      "It runs into another leave, so they count as one absence, and this is for all of it."
    )
  }

  sentences
}

// The term of the departure that an absence ends with, if there is one.
fn ending_term(history: History, away: Absence) -> LeavingTerm? {
  history.plan.terms.on_leaving(try history.story.on(away.until - 1).departure)
}

fn carried_on(history: History, away: Absence) -> Text {
  require away.until <= history.days.size

  vested = history.days[away.from..away.until].sum(day => day.gains.scheduled)
  "Vesting carries on, with {say.shares(vested)} falling due during the leave."
}

fn paused(history: History, away: Absence) -> Text {
  require away.until <= history.days.size

  last = history.days[away.until - 1]
  count = last.pause
  if count == 0 {
    grace = say.days(history.plan.terms.grace_days)
    return "The clock runs through the first {grace} of an absence, so nothing moves."
  }

  pause = "The clock pauses for {say.days(count)}"
  if away.until > history.outcome_day() {
    return "{pause}, and the grant ends before the employee is back."
  }

  // Pauses add up, so the schedule's dates move by this one and all that came before it.
  delay = last.days_paused()
  later: Text = if delay == count { "that much later" } else { "{say.days(delay)} later in all" }
  if history.days[away.until..].any(day => day.pause > 0) {
    "{pause}, so installments come {later} until the next pause."
  } else {
    "{pause}, so every later installment comes {later}."
  }
}

fn paused_from_first_day(history: History, away: Absence) -> Text {
  require away.until <= history.days.size

  (days, grace) = (history.days[away.from..away.until], history.plan.terms.grace_days)
  allowed = "the {say.days(grace)} allowed"
  until_long = days.find_where(day => day.pause > 0) else {
    // A leave that begins once everything has vested may yet make it longer.
    is_unfinished = away.until > history.outcome_day() and ending_term(history, away) is none
    subject = if is_unfinished { "When the last share vests, the absence" } else { "The absence" }
    return "{subject} is no longer than {allowed}, so nothing moves."
  }

  subject = if days.size > grace { "The absence" } else { "At its full length, the absence" }
  said = "{subject} is longer than {allowed}. {paused(history, away)}"
  vested = days.sum(day => day.gains.scheduled)
  if vested == 0 { return said }
  "{said} The absence only became too long with the leave from {say.date_on(history.plan.terms.start, away.from + until_long)}, so it doesn't take back the {say.shares(vested)} that vested earlier in it."
}

fn held(history: History, away: Absence) -> Text {
  require away.until <= history.days.size

  // An early release may have left fewer shares than fell due.
  left = eve(history.plan, history.days, min(away.until, history.outcome_day())).balance.unvested
  waiting = min(history.days[away.until - 1].held, left)
  if waiting == 0 {
    "No installment falls due during the absence, so nothing is held."
  } else if away.until > history.outcome_day()
      and ending_term(history, away) is some(term)
      and term != :forfeit {
    "The absence holds up {say.shares(waiting)} until {say.date_on(history.plan.terms.start, away.until - 1)}, the last day of work."
  } else if away.until > history.outcome_day() {
    "The absence holds up {say.shares(waiting)}, and the grant ends before the employee is back."
  } else if history.story.has_left(away.until) {
    "The absence holds up {say.shares(waiting)} until {say.date_on(history.plan.terms.start, away.until)}."
  } else {
    "The absence holds up {say.shares(waiting)} until {say.date_on(history.plan.terms.start, away.until)}, the first day back."
  }
}
