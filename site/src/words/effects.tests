// The grant has 4,800 shares. Day 365 is its cliff, and 100 vest on each of days 394, 425 and 455.
import ../rules/helpers { standard }
import ../rules/story { Reason, Story }
import ../rules/terms { Terms }

const spring_off = Story { leaves: [Leave { from: 390, days: 60 }] }

const spring_off_for_good = Story {
  ..spring_off,
  departure: Departure { day: 425, reason: :resigns },
}

fn about_leave(terms: Terms, story: Story) -> Text { describe(History(terms, story), :leave(0)) }

fn about_leaving(day: story.Day, reason: Reason, sale: story.Day?) -> Text {
  terms = Terms { ..standard(), let_go_percent: 50, window_months: 1 }
  describe(History(terms, Story { sale, departure: Departure { day, reason } }), :departure)
}

test "a leave is described by each policy" {
  expect about_leave(Terms { ..standard(), leave: :continues }, spring_off)
    == "Vesting carries on, with 200 shares falling due during the leave."
  expect about_leave(Terms { ..standard(), grace_days: 10 }, spring_off)
    == "The clock pauses for 50 days, so every later installment comes that much later."
  expect about_leave(Terms { ..standard(), grace_days: 60 }, spring_off)
    == "The clock runs through the first 60 days of an absence, so nothing moves."
  expect about_leave(Terms { ..standard(), leave: :holds }, spring_off)
    == "The absence holds up 200 shares until Apr 25, 2028, the first day back."
  expect about_leave(Terms { ..standard(), leave: :holds, cliff_months: 24 }, spring_off)
    == "No installment falls due during the absence, so nothing is held."
}

test "a leave that's cut short by leaving counts only the days up to then" {
  expect about_leave(standard(), spring_off_for_good)
    == "The clock pauses for 36 days, and the grant ends before the employee is back."
  expect about_leave(Terms { ..standard(), leave: :holds }, spring_off_for_good)
    == "The absence holds up 200 shares, and the grant ends before the employee is back."
}

test "leaves that touch hold their installments until the second ends" {
  story = Story { leaves: spring_off.leaves + [Leave { from: 450, days: 10 }] }
  said = about_leave(Terms { ..standard(), leave: :holds }, story)
  expect said.starts_with("The absence holds up 300 shares until May 5, 2028, the first day back.")
  expect said.contains("they count as one absence")
}

test "a sale says what it released, and how long the protection lasts" {
  terms = Terms { ..standard(), sale_percent: 25, let_go_percent: 100 }
  expect describe(History(terms, Story { sale: 370 }), :sale)
    == "The sale releases 900 shares, which is 25% of what was unvested. The employee is protected through Feb 5, 2029."
  expect describe(History(standard(), Story { sale: 370 }), :sale)
    == "Nothing is released on the day."
}

test "a departure says why the protection did or didn't apply" {
  expect about_leaving(399, :let_go, 370)
    == "The employee keeps 3,050 shares and forfeits 1,750. Being let go while protected released 1,750 shares early."
  expect about_leaving(400, :let_go, 370)
    .ends_with("3,500. The protection had ended 1 day earlier.")
  expect about_leaving(399, :resigns, 370)
    .ends_with("3,500. The protection doesn't cover resigning.")
  expect about_leaving(369, :let_go, 370)
    .ends_with("There had been no sale, so there was no protection.")
  expect about_leaving(360, :resigns, none)
    == "The employee keeps 0 shares and forfeits 4,800. The waiting period had 5 days left."
}

test "an event that comes too late says so" {
  expect about_leaving(1462, :resigns, none)
    == "Everything has vested by then, so this changes nothing."
  expect describe(History(standard(), Story { ..spring_off_for_good, sale: 426 }), :sale)
    == "This comes after the last day of work, so it changes nothing."
}

test "every event of any story can be described" (terms: Terms, story: Story) {
  set_time_limit(2m)
  history = History(terms, story)
  for grip in story.events() { expect describe(history, grip).ends_with(".") }
}
