// The grant has 4,800 shares. Day 365 is its cliff, and 100 vest on each of days 394, 425 and 455.
import ../rules/helpers { spring_off, standard }
import ../rules/story { Departure, Leave, Reason, Story }
import ../rules/terms { Terms }

const spring_off_for_good = Story {
  ..spring_off,
  departure: Departure { day: 425, reason: :resigns },
}

fn about_leave(terms: Terms, story: Story) -> Text { describe(History(terms, story), :leave(0)) }

fn about_leaving(day: story.Day, reason: Reason, sale: story.Day?) -> Text {
  terms = Terms { ..standard(), let_go_percent: 50, window_months: 1 }
  describe(History(terms, Story { sale, departure: Departure { day, reason } }), :departure)
}

test "a leave is described by each policy" {
  expect about_leave(Terms { ..standard(), leave: :continues }, spring_off)
    == "Vesting carries on, with 200 shares falling due during the leave."
  expect about_leave(Terms { ..standard(), grace_days: 10 }, spring_off)
    == "The clock pauses for 50 days, so every later installment comes that much later."
  expect about_leave(Terms { ..standard(), grace_days: 60 }, spring_off)
    == "The clock runs through the first 60 days of an absence, so nothing moves."
  expect about_leave(Terms { ..standard(), leave: :holds }, spring_off)
    == "The absence holds up 200 shares until Apr 25, 2028, the first day back."
  expect about_leave(Terms { ..standard(), leave: :holds, cliff_months: 24 }, spring_off)
    == "No installment falls due during the absence, so nothing is held."
}

test "a leave that's cut short by leaving counts only the days up to then" {
  expect about_leave(standard(), spring_off_for_good)
    == "The clock pauses for 36 days, and the grant ends before the employee is back."
  expect about_leave(Terms { ..standard(), leave: :holds }, spring_off_for_good)
    == "The absence holds up 200 shares, and the grant ends before the employee is back."
}

test "leaves that touch hold their installments until the second ends" {
  story = Story { leaves: spring_off.leaves + [Leave { from: 450, days: 10 }] }
  said = about_leave(Terms { ..standard(), leave: :holds }, story)
  expect said.starts_with("The absence holds up 300 shares until May 5, 2028, the first day back.")
  expect said.contains("they count as one absence")
}

test "each of several pauses says how late the installments then are" {
  leaves = List.filled_by(3, i => Leave { from: 100 * i, days: 10 * (i + 1) })
  history = History(standard(), Story { leaves })
  expect history.story.events().map(grip => describe(history, grip)) == [
    "The clock pauses for 10 days, so installments come that much later until the next pause.",
    "The clock pauses for 20 days, so installments come 30 days later in all until the next pause.",
    "The clock pauses for 30 days, so every later installment comes 60 days later in all.",
  ]
}

test "a short leave isn't said to move nothing when it's part of a long absence" {
  story = Story { leaves: [Leave { from: 380, days: 10 }] + spring_off.leaves }
  expect about_leave(Terms { ..standard(), grace_days: 30 }, story)
    .starts_with("The clock pauses for 40 days, so every later installment comes that much later.")
}

test "a sale says what it released, and how long the protection lasts" {
  terms = Terms { ..standard(), sale_percent: 25, let_go_percent: 100 }
  expect describe(History(terms, Story { sale: 370 }), :sale)
    == "The sale releases 900 shares, which is 25% of what was unvested. The employee is protected through Feb 5, 2029."
  expect describe(History(standard(), Story { sale: 370 }), :sale)
    == "The sale itself releases nothing."
}

test "a sale on the day of the last installment leaves nothing to protect" {
  terms = Terms { ..standard(), let_go_percent: 100 }
  expect describe(History(terms, Story { sale: 1461 }), :sale)
    == "The sale itself releases nothing."
  expect describe(History(terms, Story { sale: 1460 }), :sale).contains("is protected through")
}

test "a departure says why the protection did or didn't apply" {
  expect about_leaving(399, :let_go, 370)
    == "The employee keeps 3,050 shares and forfeits 1,750. Being let go while protected released 1,750 shares early."
  expect about_leaving(400, :let_go, 370)
    .ends_with("3,500. The protection had ended 1 day earlier.")
  expect about_leaving(399, :resigns, 370)
    .ends_with("3,500. The protection doesn't cover resigning.")
  expect about_leaving(399, :for_cause, 370)
    .ends_with("3,500. The protection doesn't cover dismissal for cause.")
  expect about_leaving(399, :retires, 370)
    .ends_with("3,500. The protection doesn't cover retiring.")
  expect about_leaving(399, :death_or_disability, 370)
    .ends_with("3,500. The protection doesn't cover death or disability.")
  expect about_leaving(369, :let_go, 370)
    .ends_with("There had been no sale, so there was no protection.")
  expect about_leaving(360, :resigns, none)
    == "The employee keeps 0 shares and forfeits 4,800. The waiting period had 5 days left."
}

test "Everything releases what's unvested, and a tie is put down to protection" {
  story = Story { sale: 370, departure: Departure { day: 399, reason: :let_go } }
  terms = Terms { ..standard(), if_let_go: :everything, let_go_percent: 99 }
  expect describe(History(terms, story), :departure)
    == "The employee keeps 4,800 shares and forfeits 0. The Everything term released 3,500 shares. The protection would have released fewer, so it adds nothing."
  expect describe(History(Terms { ..terms, let_go_percent: 100 }, story), :departure)
    == "The employee keeps 4,800 shares and forfeits 0. Being let go while protected released 3,500 shares early. The Everything term would have released no more."
}

test "an event that comes too late says so" {
  expect about_leaving(1462, :resigns, none)
    == "Everything has vested by then, so this changes nothing."
  expect describe(History(standard(), Story { ..spring_off_for_good, sale: 426 }), :sale)
    == "This comes after the last day of work, so it changes nothing."
}

test "every event of any story can be described" (terms: Terms, story: Story) {
  set_time_limit(2m)
  history = History(terms, story)
  for grip in story.events() { expect describe(history, grip).ends_with(".") }
}
