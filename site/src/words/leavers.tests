// Leavers worked out by hand. The grant has 4,800 shares from Jan 1, 2027, and earns 100 a month.
import ../rules/calendar
import ../rules/helpers { date, day_for, from_new_year, left_on }
import ../rules/history { History }
import ../rules/story { Departure, Leave, Reason, Story }
import ../rules/terms { Terms }
import ./effects { describe }
import ./rows { rows }
import ./summary

fn card(terms: Terms, story: Story) -> Text { describe(History(terms, story), :departure) }

test "Pro rata waives the waiting period, and dismissal for cause forfeits everything" {
  terms = Terms { ..from_new_year(), if_death_or_disability: :pro_rata }
  expect card(terms, left_on("2027-09-16", :death_or_disability))
    == "The employee keeps 850 shares and forfeits 3,950. The waiting period had 107 days left, and is waived. The Pro rata term released 850 shares, for 8 completed periods and 15 of 30 days."
  expect card(terms, left_on("2027-09-16", :for_cause))
    == "The employee keeps 0 shares and forfeits 4,800. The waiting period had 107 days left."

  at_once = Terms { ..terms, shares: 10_000, years: 3, cliff_months: 36, frequency: :yearly }
  expect card(at_once, left_on("2028-07-01", :death_or_disability))
    .ends_with("released 4,990 shares, for 1 completed period and 182 of 366 days.")
}

fn retires_after_leave(days: story.LeaveDays) -> Story {
  Story { ..left_on("2028-07-16", :retires), leaves: [Leave { from: day_for("2028-03-01"), days }] }
}

test "paused days aren't served" {
  terms = Terms { ..from_new_year(), if_retires: :pro_rata }
  expect card(terms, retires_after_leave(60))
    == "The employee keeps 1,651 shares and forfeits 3,149. The Pro rata term released 51 shares, for 16 completed periods and 16 of 31 days."
  expect card(terms, retires_after_leave(200))
    == "The employee keeps 1,396 shares and forfeits 3,404. The Pro rata term released 96 shares, for 13 completed periods and 28 of 29 days."
  never_at_work = Story { ..left_on("2027-02-01", :retires), leaves: [Leave { from: 0, days: 60 }] }
  expect card(terms, never_at_work)
    .ends_with("released 0 shares, for 0 completed periods and 0 of 31 days.")
}

test "Pro rata releases held shares, and nothing says that they're forfeited" {
  terms = Terms { ..from_new_year(), if_retires: :pro_rata, leave: :holds }
  expect card(terms, retires_after_leave(200))
    == "The employee keeps 1,848 shares and forfeits 2,952. The Pro rata term released 548 shares, for 18 completed periods and 15 of 31 days."
  expect describe(History(terms, retires_after_leave(200)), :leave(0))
    == "The absence holds up 500 shares until Jul 16, 2028, the last day of work."
  expect summary.during_leave(terms).ends_with(
    "Someone who resigns, is dismissed for cause, is let go or leaves through death or disability before returning forfeits the held shares, apart from any early release. Any other leaver keeps them."
  )
}

test "a hold that outlasts the plan leaves no period to take a part of" {
  terms = Terms { ..from_new_year(), years: 1, if_retires: :pro_rata, leave: :holds }
  story = Story { ..left_on("2028-07-16", :retires), leaves: [Leave { from: 300, days: 400 }] }
  expect card(terms, story).ends_with("released 4,800 shares, for 12 completed periods.")
}

test "a period that earns nothing still counts as one" {
  terms = Terms { ..from_new_year(), if_retires: :pro_rata, weighting: :custom([50, 0, 25, 25]) }
  expect card(terms, left_on("2028-12-16", :retires))
    .ends_with("released 0 shares, for 23 completed periods and 15 of 31 days.")
  expect card(terms, left_on("2029-01-16", :retires))
    .ends_with("released 48 shares, for 24 completed periods and 15 of 31 days.")
}

test "extra months have to reach the end of the waiting period" {
  terms = Terms { ..from_new_year(), if_let_go: :extra_months(3) }
  expect card(terms, left_on("2027-09-30", :let_go))
    == "The employee keeps 0 shares and forfeits 4,800. The waiting period had 93 days left. The Extra months term released 0 shares, for 8 whole months served and 3 extra months."
  expect card(terms, left_on("2027-10-01", :let_go))
    == "The employee keeps 1,200 shares and forfeits 3,600. The waiting period had 92 days left. The Extra months term released 1,200 shares, for 9 whole months served and 3 extra months."
}

test "a short month is served on its last day" {
  terms = Terms { ..from_new_year(), start: date("2027-01-31"), if_let_go: :extra_months(1) }
  (last_day, kept, months) = each(("2029-02-27", "2,500", 24), ("2029-02-28", "2,600", 25))
  day = calendar.day_on(terms.start, date(last_day))
  said = card(terms, Story { departure: Departure { day, reason: :let_go } })
  expect said.starts_with("The employee keeps {kept} shares")
  expect said.ends_with("released 100 shares, for {months} whole months served and 1 extra month.")
}

fn after_a_sale(reason: Reason, extra: terms.ExtraMonths) -> Text {
  terms = Terms {
    ..from_new_year(),
    sale_percent: 25,
    let_go_percent: 50,
    if_let_go: :extra_months(extra),
    if_retires: :pro_rata,
  }

  card(terms, Story { ..left_on("2029-03-10", reason), sale: day_for("2029-01-15") })
}

test "being let go gets the larger release, and a sale's isn't deducted" {
  expect after_a_sale(:let_go, 12)
    == "The employee keeps 4,400 shares and forfeits 400. The Extra months term released 1,200 shares, for 26 whole months served and 12 extra months. The protection would have released fewer, so it adds nothing."
  for extra in [6, 8] {
    expect after_a_sale(:let_go, extra)
      == "The employee keeps 4,000 shares and forfeits 800. Being let go while protected released 800 shares early. The Extra months term would have released no more, for 26 whole months served and {extra} extra months."
  }

  expect after_a_sale(:let_go, 24).starts_with(
    "The employee keeps 4,800 shares and forfeits 0. The Extra months term released 1,600 shares,"
  )
  expect after_a_sale(:retires, 12)
    == "The employee keeps 3,229 shares and forfeits 1,571. The Pro rata term released 29 shares, for 26 completed periods and 9 of 31 days. The protection doesn't cover retiring."
}

// The schedule from the departure on.
fn rows_on_leaving(history: History) -> List<Text> {
  last_day = calendar.date_on(history.plan.terms.start, history.story.departure?.day else never)
  rows(history)
    .filter(row => row.date >= last_day)
    .map(row => "{row.date} {row.what} +{row.shares} = {row.vested}")
}

fn retires_while_away(leave: terms.LeavePolicy, second_leave: Str = "2029-03-01") -> History {
  leaves = [
    Leave { from: day_for("2028-06-01"), days: 100 },
    Leave { from: day_for(second_leave), days: 90 },
  ]
  History(
    Terms { ..from_new_year(), leave, if_retires: :keep_vesting },
    Story { ..left_on("2028-06-10", :retires), leaves },
  )
}

test "under Keep vesting, a pause ends with the last day of work" {
  history = retires_while_away(:pauses)
  listed = rows_on_leaving(history)
  expect listed[..3] == [
    "2028-06-10 Retires +0 = 1600",
    "2028-06-11 Installment, moved from Jun 1, 2028 +100 = 1700",
    "2028-07-11 Installment, moved from Jul 1, 2028 +100 = 1800",
  ]
  expect listed.last() == "2031-01-11 Installment, moved from Jan 1, 2031 +100 = 4800"
  expect listed.size == 33 and not listed.any(row => row.contains("eave"))
  expect history.story.events().map(grip => describe(history, grip)) == [
    "The clock pauses for 10 days, so every later installment comes that much later. The absence ends with the last day of work.",
    "This comes after the last day of work, so it changes nothing.",
    "The employee keeps 4,800 shares and forfeits 0. The last 3,200 go on vesting until Jan 11, 2031.",
  ]
}

test "under Keep vesting, held shares vest the day after the last day of work" {
  history = retires_while_away(:holds, second_leave: each("2029-03-01", "2028-06-11"))
  listed = rows_on_leaving(history)
  expect listed[..3] == [
    "2028-06-10 Retires +0 = 1600",
    "2028-06-11 Held shares vest +100 = 1700",
    "2028-07-01 Installment +100 = 1800",
  ]
  expect listed.last() == "2031-01-01 Installment +100 = 4800"
  expect listed.size == 33 and not listed.any(row => row.contains("eave"))
  expect describe(history, :leave(0))
    == "The absence holds up 100 shares until Jun 11, 2028. The absence ends with the last day of work."
}

test "a sale releases shares to someone who has left and keeps vesting, but doesn't protect them" {
  terms = Terms {
    ..from_new_year(),
    sale_percent: 50,
    let_go_percent: 50,
    if_let_go: :keep_vesting,
    if_retires: :keep_vesting,
  }

  story = Story {
    ..left_on("2028-06-10", each(Reason.retires, Reason.let_go)),
    sale: day_for("2030-01-20"),
  }

  history = History(terms, story)
  expect rows_on_leaving(history).has("2030-01-20 Company sold, releasing 600 +600 = 4200")
  expect rows_on_leaving(history).last() == "2030-07-01 Installment +100 = 4800"
  expect history.protected_from() is none
  expect not summary.of_story(history).any(point => point.text.contains("protect"))
}

test "under Keep vesting, protection's release comes off the end" {
  terms = Terms { ..from_new_year(), let_go_percent: 50, if_let_go: :keep_vesting }
  story = Story { ..left_on("2029-03-10", :let_go), sale: day_for("2029-01-15") }
  listed = rows_on_leaving(History(terms, story))
  expect listed[..2]
    == ["2029-03-10 Let go, releasing 1,100 +1100 = 3700", "2029-04-01 Installment +100 = 3800"]
  expect listed.last() == "2030-02-01 Installment +100 = 4800"
  expect card(terms, story)
    == "The employee keeps 4,800 shares and forfeits 0. Being let go while protected released 1,100 shares early. The last 1,100 go on vesting until Feb 1, 2030."
  expect summary.in_a_sale(terms).ends_with("Those come off the end, and the rest go on vesting.")
}

test "Keep vesting speaks of a single share in the singular" {
  terms = Terms { ..from_new_year(), if_retires: :keep_vesting, shares: 2 }
  expect card(terms, left_on("2029-03-10", :retires))
    == "The employee keeps 2 shares and forfeits 0. The last 1 goes on vesting until Jan 1, 2031."
  sold = Story { ..left_on("2029-03-10", :retires), sale: day_for("2029-04-01") }
  expect card(Terms { ..terms, sale_percent: 100 }, sold)
    .ends_with("forfeits 0. The sale releases the 1 remaining share on Apr 1, 2029.")
}

// The last day of work is May 31, 2028, when 3,200 shares are unvested.
fn keeps_vesting_until_sale(sold: Str, sale_percent: Int) -> Text {
  terms = Terms { ..from_new_year(), if_retires: :keep_vesting, sale_percent }
  said = card(terms, Story { ..left_on("2028-05-31", :retires), sale: day_for(sold) })
  said.strip_prefix("The employee keeps 4,800 shares and forfeits 0. ") else never
}

test "Keep vesting counts a sale from the day after the last day of work, and after any installment" {
  expect keeps_vesting_until_sale("2028-05-31", 50)
    == "The last 1,600 go on vesting until Sep 1, 2029."
  expect keeps_vesting_until_sale("2028-06-01", 100)
    == "The last 3,200 go on vesting until Jun 1, 2028. The sale releases 3,100 of them on Jun 1, 2028."
  expect keeps_vesting_until_sale(each("2031-01-01", "2031-01-02"), 100)
    == "The last 3,200 go on vesting until Jan 1, 2031."
}
