// A design in plain words. It describes the arithmetic, and gives no advice.
must not panic

import ../rules/history { History }
import ../rules/plan { Installment, Plan }
import ../rules/rounding { Rounding }
import ../rules/story { Reason }
import ../rules/terms { Frequency, LeavingTerm, Terms }
import ./effects
import ./events
import ./say

pub const disclaimer = "This shows how the chosen terms count shares. It isn't tax or legal advice."

pub data Point { key topic: Text, text: Text }

pub fn of_terms(plan: Plan) -> List<Point> {
  terms = plan.terms
  [
    Point { topic: "The grant", text: grant(plan) },
    Point { topic: "Waiting period", text: waiting_period(plan) },
    Point { topic: "Installments", text: installments(plan) },
    Point { topic: "Rounding", text: how_rounded(plan) },
    Point { topic: "During leave", text: during_leave(terms) },
    Point { topic: "In a sale", text: in_a_sale(terms) },
    Point { topic: "On leaving", text: on_leaving(terms) },
  ]
}

// The events in the order that they happen, and then how it all ends.
pub fn of_story(history: History) -> List<Point> {
  (story, terms, outcome) = (history.story, history.plan.terms, history.outcome())
  var points = List<Point>()
  for grip in story.events().sorted_by(grip => story.day_of(grip) else 0) {
    day = story.day_of(grip) else continue
    points.push(Point {
      topic: events.title(story, grip),
      text: "{say.date_on(terms.start, day)}. {effects.describe(history, grip)}",
    })
  }

  totals = "{outcome.vested.with_commas()} vested and {outcome.forfeited.with_commas()} forfeited"
  points.push(Point {
    topic: "In the end",
    text: "{say.date_on(terms.start, history.outcome_day())}. That makes {totals}, out of {say.shares(terms.shares)}.",
  })

  points
}

pub fn as_text(history: History) -> Text {
  claim never panics
  claim terminates

  [
    "THE TERMS\n{lines(of_terms(history.plan))}",
    "THE SAMPLE STORY\n{lines(of_story(history))}",
    Text(disclaimer),
  ].join("\n\n")
}

fn lines(points: [Point]) -> Text {
  points.map(point => "{point.topic}: {point.text}").join("\n")
}

fn grant(plan: Plan) -> Text {
  terms = plan.terms
  opening = "A grant of {say.shares(terms.shares)} vests over {say.months(terms.years * 12)}, starting on {say.date(terms.start)}."
  weights = terms.year_weights()
  if terms.years == 1 { return opening }
  if weights.min() == weights.max() { return "{opening} Each year has the same weight." }
  whole = weights.sum()
  parts = say.list(weights.map(weight => say.percent(weight, whole)))

  // Spare shares all go to one year, so the years then don't earn their percentages.
  if plan.spare_shares() > 0 {
    return "{opening} The years' weights are {parts}, in that order."
  }

  "{opening} The years earn {parts} of it, in that order."
}

fn waiting_period(plan: Plan) -> Text {
  if plan.terms.cliff_months == 0 { return "There's none." }
  wait = "It lasts {say.months(plan.terms.cliff_months)}, and ends on {say.date_on(plan.terms.start, plan.cliff_day())}."
  due = plan.due_on(plan.cliff_day())
  if due == 0 {
    return "{wait} No shares are due by then, so it delays nothing."
  }

  "{wait} What has been earned by then, {say.shares(due)}, vests on that day."
}

table adjective(frequency: Frequency) -> Str {
  :monthly     => "monthly"
  :quarterly   => "quarterly"
  :half_yearly => "half-yearly"
  :yearly      => "yearly"
}

fn installments(plan: Plan) -> Text {
  terms = plan.terms
  later = plan.installments.filter(one => one.month > terms.cliff_months and one.shares > 0)
  if later.is_empty() { return "There are none after the waiting period." }
  subject = if later.sum(one => one.shares) == terms.shares { "The grant" } else { "The rest" }
  ending = "{subject} vests in {series(terms, later)}."
  if terms.start.day <= 28 { return ending }
  "{ending} A month with no day {terms.start.day} uses its last day, and later dates don't move."
}

// A small grant, or a year with no weight, leaves some dates without a share. The installments that
// remain are then further apart than the chosen frequency.
fn series(terms: Terms, later: [Installment]) -> Text {
  require later.size > 0, 0 <= later[later.size - 1].day <= plan.max_day

  size = spread(later.map(one => one.shares), "share")
  end = say.date_on(terms.start, later[later.size - 1].day)
  if later.size == 1 { return "1 installment of {size}, on {end}" }
  gaps = List.filled_by(later.size - 1, i => later[i + 1].month - later[i].month)
  if gaps.all(gap => gap == terms.frequency.months) {
    "{later.size} {adjective(terms.frequency)} installments of {size}, ending on {end}"
  } else {
    "{later.size} installments of {size}, {spread(gaps, "month")} apart, ending on {end}"
  }
}

// Such as "5 months", or "4 to 5 months".
fn spread(amounts: [Int], noun: Str) -> Text {
  require amounts.size > 0

  (smallest, largest) = (amounts.min() else never, amounts.max() else never)
  most = say.counted(largest, noun)
  if smallest == largest { most } else { "{smallest.with_commas()} to {most}" }
}

table rounding_rule(rounding: Rounding) -> Str {
  :down        => "The running total is rounded down, so a fraction of a share waits for a later installment."
  :nearest     => "The running total is rounded to the nearest share, and a half is rounded up."
  :up          => "The running total is rounded up, so a fraction of a share vests ahead of time."
  :spare_first => "Each installment is rounded down, and the shares left over go in the first."
  :spare_last  => "Each installment is rounded down, and the shares left over go in the last."
}

fn how_rounded(plan: Plan) -> Text {
  spare = plan.spare_shares()
  if spare == 0 { return rounding_rule(plan.terms.rounding) }
  (are, go) = if spare == 1 { ("is", "goes") } else { ("are", "go") }
  end = if plan.terms.rounding == :spare_first { "first" } else { "last" }
  rule = "Each installment is rounded down. {say.shares(spare)} {are} left over, and {go} in the {end} installment."
  if plan.terms.years == 1 { return rule }
  earned = plan.shares_by_year().map(shares => shares.with_commas())
  "{rule} The years earn {say.list(earned)} shares, in that order."
}

pub fn during_leave(terms: Terms) -> Text {
  match terms.leave {
    :continues => "Shares go on vesting as usual."
    :holds => "Installments that fall due are held, and vest on the first day back. Later dates don't move. {held_on_leaving(terms)}"
    :pauses if terms.grace_days == 0 =>
      "The clock pauses. Each day away makes the remaining installments a day later."
    :pauses if terms.pause_start == :first_day => "An absence of up to {say.days(terms.grace_days)} pauses nothing. A longer one pauses the clock from its first day, and each day away makes the remaining installments a day later. Leaves that overlap or touch are measured together and in full, even if the employee departs during one. If it takes a later leave to make an absence too long, shares that have already vested stay vested."
    :pauses => "The clock pauses after the first {say.days(terms.grace_days)} of an absence. Each further day away makes the remaining installments a day later."
  }
}

fn held_on_leaving(terms: Terms) -> Text {
  forfeiting = reasons_with(terms, :forfeit)
  if forfeiting.size == Reason.all.size {
    return "Someone who leaves before returning forfeits the held shares, whatever the reason, apart from any early release."
  }

  "Someone who {any_of(forfeiting)} before returning forfeits the held shares, apart from any early release. Any other leaver keeps them."
}

pub fn in_a_sale(terms: Terms) -> Text {
  if terms.sale_percent == 100 {
    return "All the unvested shares vest on the day of the sale."
  }

  if terms.sale_percent == 0 and terms.let_go_percent == 0 { return "A sale changes nothing." }
  var sentences = List<Text>()
  if terms.sale_percent == 0 {
    sentences.push("The sale itself releases nothing.")
  } else {
    sentences.push("{terms.sale_percent}% of the unvested shares vest on the day, rounded down.")
    sentences.push("They come off the end of the schedule.")
  }

  if terms.let_go_percent > 0 {
    part: Text = if terms.let_go_percent == 100 { "all" } else { "{terms.let_go_percent}%" }
    sentences.push(
      "An employee who is let go within {say.months(terms.window_months)} is protected, and gets {part} of the shares that are unvested then."
    )
  }

  if 0 < terms.let_go_percent < 100 and terms.if_let_go == :keep_vesting {
    sentences.push("Those come off the end, and the rest go on vesting.")
  } else if 0 < terms.let_go_percent < 100 and terms.if_let_go != :forfeit {
    sentences.push(
      "If the {events.term_name(terms.if_let_go)} term releases more, they get that instead."
    )
  }

  sentences.join(" ")
}

// Reasons that have the same term share a sentence.
fn on_leaving(terms: Terms) -> Text {
  var sentences: List<Text> = ["Vested shares are kept."]
  for reason in Reason.all {
    term = terms.on_leaving(reason)
    alike = reasons_with(terms, term)
    if alike.first() == reason { sentences.push(leaving_rule(alike, term)) }
  }

  if terms.let_go_percent > 0 and terms.if_let_go is :pro_rata | :extra_months(_) {
    sentences.push("For Let go, protection applies instead if it releases at least as many.")
  }

  if Reason.all.any(reason => terms.on_leaving(reason) is :pro_rata | :extra_months(_)) {
    sentences.push(
      if terms.pauses_from_first_day() {
        "Paused days don't count as served, but a later leave never lowers the time already served."
      } else if terms.leave == :pauses {
        "Paused days don't count as served."
      } else {
        "Days of leave count as served."
      }
    )
    if terms.sale_percent > 0 { sentences.push("What a sale released isn't deducted.") }
  }

  if terms.sale_percent > 0 and not reasons_with(terms, :keep_vesting).is_empty() {
    sentences.push("A later sale still releases shares to someone who keeps vesting.")
  }

  sentences.join(" ")
}

pub fn leaving_rule(reasons: [Reason], term: LeavingTerm) -> Text {
  outcome: Text = match term {
    :forfeit => "forfeits any shares that are still unvested after the last day of work."
    :pro_rata => "gets shares pro rata, with no waiting period: each completed period's installment, and part of the next for the days served, rounded down. The rest is forfeited."
    :extra_months(extra) => "has {say.counted(extra, "extra month")} added to the whole months served, and gets what the plan vests in that many. The waiting period still applies, and the rest is forfeited."
    :everything => "gets everything that's unvested, on the last day of work."
    :keep_vesting => "keeps vesting, and forfeits nothing. Any absence ends with the last day of work, and later leave does nothing."
  }

  "Someone who {any_of(reasons)} {outcome}"
}

fn reasons_with(terms: Terms, term: LeavingTerm) -> List<Reason> {
  Reason.all.filter(reason => terms.on_leaving(reason) == term)
}

fn any_of(reasons: [Reason]) -> Text {
  say.list(reasons.map(reason => Text(events.wording(reason).verb)), joiner: "or")
}
