// Says what a departure did to the grant.
import ../rules/history { History }
import ../rules/leaving
import ../rules/plan { Plan }
import ../rules/standing { Gains }
import ../rules/story { Departure }
import ../rules/terms { LeavingTerm }
import ./events
import ./say

pub fn of_departure(history: History, departure: Departure) -> List<Text> {
  require departure.day < history.days.size

  outcome = history.outcome()
  var sentences: List<Text> = [
    "The employee keeps {say.shares(outcome.vested)} and forfeits {outcome.forfeited.with_commas()}.",
  ]
  if outcome.forfeited > 0
      and departure.day < history.cliff_day()
      and history.plan.terms.cliff_months > 0 {
    wait = "The waiting period had {say.days(history.cliff_day() - departure.day)} left"
    is_waived = history.plan.terms.on_leaving(departure.reason) == :pro_rata
    sentences.push(if is_waived { "{wait}, and is waived." } else { "{wait}." })
  }

  // Whichever made the release is told first.
  by_protection = history.days[departure.day].gains.by_protection
  if by_protection > 0 {
    sentences.push("Being let go while protected released {say.shares(by_protection)} early.")
  }

  sentences.append(of_term(history, departure))
  if by_protection == 0 and unused_protection(history, departure) is some(why) {
    sentences.push(why)
  }

  sentences
}

// Says what the term for this reason did.
fn of_term(history: History, departure: Departure) -> List<Text> {
  require departure.day < history.days.size

  (last, term) = (history.days[departure.day], history.plan.terms.on_leaving(departure.reason))
  served: Text = match term {
    :forfeit => return []
    :keep_vesting => return kept_vesting(history, departure, last.balance.unvested)
    :everything => return ["{release(term, last.gains)}."]
    :pro_rata => periods_served(history.plan, last.clock)
    :extra_months(extra) => {
      months = leaving.months_served(history.plan.terms, last.clock)
      "{say.counted(months, "whole month")} served and {say.counted(extra, "extra month")}"
    }
  }

  var sentences: List<Text> = ["{release(term, last.gains)}, for {served}."]

  // Leaving later never costs a share, so days that have counted as served go on counting.
  paused_but_served = last.clock - max(departure.day - last.days_paused(), 0)
  if paused_but_served > 0 {
    sentences.push(
      "That counts {say.days(paused_but_served)} served before a later leave made an absence too long."
    )
  }

  sentences
}

fn release(term: LeavingTerm, gains: Gains) -> Text {
  subject = "The {events.term_name(term)} term"
  if gains.by_protection > 0 { return "{subject} would have released no more" }
  "{subject} released {say.shares(gains.by_term)}"
}

// Says how the shares that were left after the last day of work come to vest.
fn kept_vesting(history: History, departure: Departure, left: Int) -> List<Text> {
  if left == 0 {
    return ["Nothing was left unvested for the Keep vesting term."]
  }

  (start, go) = (history.plan.terms.start, if left == 1 { "goes" } else { "go" })
  end = say.date_on(start, history.outcome_day())
  going_on = "The last {left.with_commas()} {go} on vesting until {end}."
  sale = history.story.sale else return [going_on]
  if sale <= departure.day or sale > history.outcome_day() { return [going_on] }
  released = history.days[sale].gains.at_sale
  if released == 0 { return [going_on] }
  sold_on = say.date_on(start, sale)
  if released < left {
    [going_on, "The sale releases {released.with_commas()} of them on {sold_on}."]
  } else if left == 1 {
    ["The sale releases the 1 remaining share on {sold_on}."]
  } else {
    ["The sale releases all {left.with_commas()} remaining shares on {sold_on}."]
  }
}

fn periods_served(plan: Plan, clock: Int) -> Text {
  require clock <= standing.latest_day

  served = leaving.progress(plan.terms, clock)

  // A hold can outlast the plan, and then there's no next period.
  if served.periods >= plan.installments.size {
    return say.counted(plan.installments.size, "completed period")
  }

  "{say.counted(served.periods, "completed period")} and {served.days} of {say.days(served.out_of)}"
}

// Says why protection released nothing, if that's worth saying.
fn unused_protection(history: History, departure: Departure) -> Text? {
  require departure.day < history.days.size

  if history.plan.terms.let_go_percent == 0 { return none }
  last = history.days[departure.day]
  if departure.reason == :let_go
      and last.is_within_protection(departure.day)
      and last.gains.by_term > 0 {
    return "The protection would have released fewer, so it adds nothing."
  }

  if last.balance.forfeited == 0 { return none }
  match (departure.reason, last.protection_end) {
    (:let_go, none) => "There had been no sale, so there was no protection."
    (:let_go, some(end)) if end < departure.day =>
      "The protection had ended {say.days(departure.day - end)} earlier."
    (reason, some(end)) if reason != :let_go and departure.day <= end =>
      "The protection doesn't cover {events.wording(reason).noun}."
    else => none
  }
}
