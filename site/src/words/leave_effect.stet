// Says what a leave did to the grant, as part of the absence that it's in.
import ../rules/absence { Absence }
import ../rules/history { History, eve }
import ../rules/story { Leave }
import ./say

const never_back = "the grant ends before the employee is back"

pub fn of_leave(history: History, leave: Leave) -> List<Text> {
  proved require history.story.leaves.has(leave), not history.story.has_left(leave.from)
  require leave.from < history.days.size

  (terms, away) = (history.plan.terms, absence.around(history, leave.from))
  effect = match terms.leave {
    :continues => carried_on(history, away)
    :pauses if terms.pauses_from_first_day() => paused_from_first_day(history, away)
    :pauses => paused(history, away)
    :holds => held(history, away)
  }

  var sentences: List<Text> = [effect]
  var meeting = history.story.leaves.filter(other => other.meets(leave))
  keeps_vesting = away.ending is :left_still_vesting | :left(:keep_vesting)
  if keeps_vesting {
    sentences.push("The absence ends with the last day of work.")
  }

  if keeps_vesting or terms.pauses_from_first_day() {
    meeting.retain(other => not history.story.has_left(other.from))
  }

  if meeting.size > 1 {
    sentences.push(
      "It runs into another leave, so they count as one absence, and this is for all of it."
    )
  }

  sentences
}

fn carried_on(history: History, away: Absence) -> Text {
  require away.through < history.days.size

  vested = history.days[away.from..=away.through].sum(day => day.gains.scheduled)
  "Vesting carries on, with {say.shares(vested)} falling due during the leave."
}

fn paused(history: History, away: Absence) -> Text {
  require away.through < history.days.size

  last = history.days[away.through]
  count = last.pause
  if count == 0 {
    allowed = say.days(history.plan.terms.grace_days)
    return "The clock runs through the first {allowed} of an absence, so nothing moves."
  }

  pause = "The clock pauses for {say.days(count)}"
  if away.ends_the_grant() { return "{pause}, and {never_back}." }

  // Pauses add up, so the schedule's dates move by this one and all that came before it.
  delay = last.days_paused()
  later: Text = if delay == count { "that much later" } else { "{say.days(delay)} later in all" }
  if history.days[away.through + 1..].any(day => day.pause > 0) {
    "{pause}, so installments come {later} until the next pause."
  } else {
    "{pause}, so every later installment comes {later}."
  }
}

fn paused_from_first_day(history: History, away: Absence) -> Text {
  require away.through < history.days.size

  (days, terms) = (history.days[away.from..=away.through], history.plan.terms)
  allowed = "the {say.days(terms.grace_days)} allowed"
  until_long = days.find_where(day => day.pause > 0) else {
    // A leave that begins once everything has vested may yet make it longer.
    is_unfinished = away.ending == :fully_vested
    subject = if is_unfinished { "When the last share vests, the absence" } else { "The absence" }
    return "{subject} is no longer than {allowed}, so nothing moves."
  }

  subject = if days.size > terms.grace_days {
    "The absence"
  } else {
    "At its full length, the absence"
  }

  said = "{subject} is longer than {allowed}. {paused(history, away)}"
  vested = days.sum(day => day.gains.scheduled)
  if vested == 0 { return said }
  too_long_on = say.date_on(terms.start, away.from + until_long)
  "{said} The absence only became too long with the leave from {too_long_on}, so it doesn't take back the {say.shares(vested)} that vested earlier in it."
}

fn held(history: History, away: Absence) -> Text {
  require away.through < history.days.size

  hold_ends = if away.ends_the_grant() { away.through } else { away.through + 1 }

  // An early release may have left fewer shares than fell due.
  unvested = eve(history.plan, history.days, hold_ends).balance.unvested
  waiting = min(history.days[away.through].held, unvested)
  if waiting == 0 {
    return "No installment falls due during the absence, so nothing is held."
  }

  hold = "The absence holds up {say.shares(waiting)}"
  date = say.date_on(history.plan.terms.start, hold_ends)
  match away.ending {
    :back_at_work => "{hold} until {date}, the first day back."
    :left_still_vesting => "{hold} until {date}."
    :left(:forfeit) | :fully_vested => "{hold}, and {never_back}."
    :left(_) => "{hold} until {date}, the last day of work."
  }
}
