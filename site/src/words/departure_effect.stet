// Says what a departure did to the grant.
import ../rules/history { History }
import ../rules/leaving
import ../rules/plan { Plan }
import ../rules/standing
import ../rules/story { Departure }
import ./events
import ./say

pub fn of_departure(history: History, departure: Departure) -> List<Text> {
  require departure.day < history.days.size

  outcome = history.outcome()
  var sentences: List<Text> = [
    "The employee keeps {say.shares(outcome.vested)} and forfeits {outcome.forfeited.with_commas()}.",
  ]
  if outcome.forfeited > 0
      and departure.day < history.cliff_day()
      and history.plan.terms.cliff_months > 0 {
    wait = "The waiting period had {say.days(history.cliff_day() - departure.day)} left"
    is_waived = history.plan.terms.on_leaving(departure.reason) == :pro_rata
    sentences.push(if is_waived { "{wait}, and is waived." } else { "{wait}." })
  }

  // Whichever made the release is told first.
  (by_term, by_protection) = (term_release(history, departure), protection(history, departure))
  is_protected = history.days[departure.day].gains.by_protection > 0
  for said in if is_protected { [by_protection, by_term] } else { [by_term, by_protection] } {
    if said is some(sentence) { sentences.push(sentence) }
  }

  sentences
}

// Says what the term for this reason released.
fn term_release(history: History, departure: Departure) -> Text? {
  require departure.day < history.days.size

  (last, term) = (history.days[departure.day], history.plan.terms.on_leaving(departure.reason))
  did: Text = if last.gains.by_protection > 0 {
    "would have released no more"
  } else {
    "released {say.shares(last.gains.by_term)}"
  }

  release = "The {events.term_name(term)} term {did}"
  match term {
    :forfeit => none
    :pro_rata => "{release}, for {periods_served(history.plan, last.clock)}.{paused_but_served(history, departure)}"
    :extra_months(extra) => {
      served = leaving.months_served(history.plan.terms, last.clock)
      "{release}, for {say.counted(served, "whole month")} served and {say.counted(extra, "extra month")}.{paused_but_served(history, departure)}"
    }
    :everything => "{release}."
    :keep_vesting => kept_vesting(history, departure, last.balance.unvested)
  }
}

// Says how the shares that were left after the last day of work come to vest.
fn kept_vesting(history: History, departure: Departure, left: Int) -> Text {
  if left == 0 {
    return "Nothing was left unvested for the Keep vesting term."
  }

  go = if left == 1 { "goes" } else { "go" }
  going_on = "The last {left.with_commas()} {go} on vesting until {say.date_on(history.plan.terms.start, history.outcome_day())}."
  sale = history.story.sale else return going_on
  if sale <= departure.day or sale > history.outcome_day() { return going_on }
  released = history.days[sale].gains.at_sale
  if released == 0 { return going_on }
  sold_on = say.date_on(history.plan.terms.start, sale)
  if released < left {
    "{going_on} The sale releases {released.with_commas()} of them on {sold_on}."
  } else if left == 1 {
    "The sale releases the 1 remaining share on {sold_on}."
  } else {
    "The sale releases all {left.with_commas()} remaining shares on {sold_on}."
  }
}

// Leaving later never costs a share, so days that have counted as served go on counting.
fn paused_but_served(history: History, departure: Departure) -> Text {
  require departure.day < history.days.size

  last = history.days[departure.day]
  count = last.clock - max(departure.day - last.days_paused(), 0)
  if count <= 0 { return "" }
  " That counts {say.days(count)} served before a later leave made an absence too long."
}

fn periods_served(plan: Plan, clock: Int) -> Text {
  require clock <= standing.latest_day

  served = leaving.progress(plan.terms, clock)

  // A hold can outlast the plan, and then there's no next period.
  if served.periods >= plan.installments.size {
    return say.counted(plan.installments.size, "completed period")
  }

  "{say.counted(served.periods, "completed period")} and {served.days} of {say.days(served.out_of)}"
}

// Says what the terms for being let go after a sale did, or why they did nothing.
fn protection(history: History, departure: Departure) -> Text? {
  require departure.day < history.days.size

  last = history.days[departure.day]
  if last.gains.by_protection > 0 {
    return "Being let go while protected released {say.shares(last.gains.by_protection)} early."
  }

  if history.plan.terms.let_go_percent == 0 { return none }
  if departure.reason == :let_go
      and last.is_within_protection(departure.day)
      and last.gains.by_term > 0 {
    return "The protection would have released fewer, so it adds nothing."
  }

  if last.balance.forfeited == 0 { return none }
  match (departure.reason, last.protection_end) {
    (:let_go, none) => "There had been no sale, so there was no protection."
    (:let_go, some(end)) if end < departure.day =>
      "The protection had ended {say.days(departure.day - end)} earlier."
    (reason, some(end)) if reason != :let_go and departure.day <= end =>
      "The protection doesn't cover {events.wording(reason).noun}."
    else => none
  }
}
