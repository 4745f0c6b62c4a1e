// Leavers worked out by hand. The grant has 4,800 shares from Jan 1, 2027, and earns 100 a month.
import ../rules/calendar
import ../rules/helpers { date, day_for, from_new_year, left_on }
import ../rules/history { History }
import ../rules/story { Departure, Leave, Reason, Story }
import ../rules/terms { Terms }
import ./effects { describe }
import ./summary

fn card(terms: Terms, story: Story) -> Text { describe(History(terms, story), :departure) }

test "Pro rata waives the waiting period, and dismissal for cause forfeits everything" {
  terms = Terms { ..from_new_year(), if_death_or_disability: :pro_rata }
  expect card(terms, left_on("2027-09-16", :death_or_disability))
    == "The employee keeps 850 shares and forfeits 3,950. The waiting period had 107 days left, and is waived. The Pro rata term released 850 shares, for 8 completed periods and 15 of 30 days."
  expect card(terms, left_on("2027-09-16", :for_cause))
    == "The employee keeps 0 shares and forfeits 4,800. The waiting period had 107 days left."

  at_once = Terms { ..terms, shares: 10_000, years: 3, cliff_months: 36, frequency: :yearly }
  expect card(at_once, left_on("2028-07-01", :death_or_disability))
    .ends_with("released 4,990 shares, for 1 completed period and 182 of 366 days.")
}

fn retires_after_leave(days: story.LeaveDays) -> Story {
  Story { ..left_on("2028-07-16", :retires), leaves: [Leave { from: day_for("2028-03-01"), days }] }
}

test "paused days aren't served" {
  terms = Terms { ..from_new_year(), if_retires: :pro_rata }
  expect card(terms, retires_after_leave(60))
    == "The employee keeps 1,651 shares and forfeits 3,149. The Pro rata term released 51 shares, for 16 completed periods and 16 of 31 days."
  expect card(terms, retires_after_leave(200))
    == "The employee keeps 1,396 shares and forfeits 3,404. The Pro rata term released 96 shares, for 13 completed periods and 28 of 29 days."
  never_at_work = Story { ..left_on("2027-02-01", :retires), leaves: [Leave { from: 0, days: 60 }] }
  expect card(terms, never_at_work)
    .ends_with("released 0 shares, for 0 completed periods and 0 of 31 days.")
}

test "Pro rata releases held shares, and nothing says that they're forfeited" {
  terms = Terms { ..from_new_year(), if_retires: :pro_rata, leave: :holds }
  expect card(terms, retires_after_leave(200))
    == "The employee keeps 1,848 shares and forfeits 2,952. The Pro rata term released 548 shares, for 18 completed periods and 15 of 31 days."
  expect describe(History(terms, retires_after_leave(200)), :leave(0))
    == "The absence holds up 500 shares until Jul 16, 2028, the last day of work."
  expect summary.during_leave(terms).ends_with(
    "Someone who resigns, is dismissed for cause, is let go or leaves through death or disability before returning forfeits the held shares, apart from any early release. Any other leaver keeps them."
  )
}

test "a hold that outlasts the plan leaves no period to take a part of" {
  terms = Terms { ..from_new_year(), years: 1, if_retires: :pro_rata, leave: :holds }
  story = Story { ..left_on("2028-07-16", :retires), leaves: [Leave { from: 300, days: 400 }] }
  expect card(terms, story).ends_with("released 4,800 shares, for 12 completed periods.")
}

test "a period that earns nothing still counts as one" {
  terms = Terms { ..from_new_year(), if_retires: :pro_rata, weighting: :custom([50, 0, 25, 25]) }
  expect card(terms, left_on("2028-12-16", :retires))
    .ends_with("released 0 shares, for 23 completed periods and 15 of 31 days.")
  expect card(terms, left_on("2029-01-16", :retires))
    .ends_with("released 48 shares, for 24 completed periods and 15 of 31 days.")
}

test "extra months have to reach the end of the waiting period" {
  terms = Terms { ..from_new_year(), if_let_go: :extra_months(3) }
  expect card(terms, left_on("2027-09-30", :let_go))
    == "The employee keeps 0 shares and forfeits 4,800. The waiting period had 93 days left. The Extra months term released 0 shares, for 8 whole months served and 3 extra months."
  expect card(terms, left_on("2027-10-01", :let_go))
    == "The employee keeps 1,200 shares and forfeits 3,600. The waiting period had 92 days left. The Extra months term released 1,200 shares, for 9 whole months served and 3 extra months."
}

test "a short month is served on its last day" {
  terms = Terms { ..from_new_year(), start: date("2027-01-31"), if_let_go: :extra_months(1) }
  (last_day, kept, months) = each(("2029-02-27", "2,500", 24), ("2029-02-28", "2,600", 25))
  day = calendar.day_on(terms.start, date(last_day))
  said = card(terms, Story { departure: Departure { day, reason: :let_go } })
  expect said.starts_with("The employee keeps {kept} shares")
  expect said.ends_with("released 100 shares, for {months} whole months served and 1 extra month.")
}

fn after_a_sale(reason: Reason, extra: terms.ExtraMonths) -> Text {
  terms = Terms {
    ..from_new_year(),
    sale_percent: 25,
    let_go_percent: 50,
    if_let_go: :extra_months(extra),
    if_retires: :pro_rata,
  }

  card(terms, Story { ..left_on("2029-03-10", reason), sale: day_for("2029-01-15") })
}

test "being let go gets the larger release, and a sale's isn't deducted" {
  expect after_a_sale(:let_go, 12)
    == "The employee keeps 4,400 shares and forfeits 400. The Extra months term released 1,200 shares, for 26 whole months served and 12 extra months. The protection would have released fewer, so it adds nothing."
  for extra in [6, 8] {
    expect after_a_sale(:let_go, extra)
      == "The employee keeps 4,000 shares and forfeits 800. Being let go while protected released 800 shares early. The Extra months term would have released no more, for 26 whole months served and {extra} extra months."
  }

  expect after_a_sale(:let_go, 24).starts_with(
    "The employee keeps 4,800 shares and forfeits 0. The Extra months term released 1,600 shares,"
  )
  expect after_a_sale(:retires, 12)
    == "The employee keeps 3,229 shares and forfeits 1,571. The Pro rata term released 29 shares, for 26 completed periods and 9 of 31 days. The protection doesn't cover retiring."
}
