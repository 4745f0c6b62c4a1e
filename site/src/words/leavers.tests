// Leavers worked out by hand. The grant has 4,800 shares from Jan 1, 2027, and earns 100 a month.
import ../rules/helpers { day_for, from_new_year, left_on }
import ../rules/history { History }
import ../rules/story { Leave, Story }
import ../rules/terms { Terms }
import ./effects { describe }
import ./summary

fn card(terms: Terms, story: Story) -> Text { describe(History(terms, story), :departure) }

test "Pro rata waives the waiting period, and dismissal for cause forfeits everything" {
  terms = Terms { ..from_new_year(), if_death_or_disability: :pro_rata }
  expect card(terms, left_on("2027-09-16", :death_or_disability))
    == "The employee keeps 850 shares and forfeits 3,950. The waiting period had 107 days left, and is waived. The Pro rata term released 850 shares, for 8 completed periods and 15 of 30 days."
  expect card(terms, left_on("2027-09-16", :for_cause))
    == "The employee keeps 0 shares and forfeits 4,800. The waiting period had 107 days left."

  at_once = Terms { ..terms, shares: 10_000, years: 3, cliff_months: 36, frequency: :yearly }
  expect card(at_once, left_on("2028-07-01", :death_or_disability))
    .ends_with("released 4,990 shares, for 1 completed period and 182 of 366 days.")
}

fn retires_after_leave(days: story.LeaveDays) -> Story {
  Story { ..left_on("2028-07-16", :retires), leaves: [Leave { from: day_for("2028-03-01"), days }] }
}

test "paused days aren't served" {
  terms = Terms { ..from_new_year(), if_retires: :pro_rata }
  expect card(terms, retires_after_leave(60))
    == "The employee keeps 1,651 shares and forfeits 3,149. The Pro rata term released 51 shares, for 16 completed periods and 16 of 31 days."
  expect card(terms, retires_after_leave(200))
    == "The employee keeps 1,396 shares and forfeits 3,404. The Pro rata term released 96 shares, for 13 completed periods and 28 of 29 days."
  never_at_work = Story { ..left_on("2027-02-01", :retires), leaves: [Leave { from: 0, days: 60 }] }
  expect card(terms, never_at_work)
    .ends_with("released 0 shares, for 0 completed periods and 0 of 31 days.")
}

test "Pro rata releases held shares, and nothing says that they're forfeited" {
  terms = Terms { ..from_new_year(), if_retires: :pro_rata, leave: :holds }
  expect card(terms, retires_after_leave(200))
    == "The employee keeps 1,848 shares and forfeits 2,952. The Pro rata term released 548 shares, for 18 completed periods and 15 of 31 days."
  expect describe(History(terms, retires_after_leave(200)), :leave(0))
    == "The absence holds up 500 shares until Jul 16, 2028, the last day of work."
  expect summary.during_leave(terms).ends_with(
    "Someone who resigns, is dismissed for cause, is let go or leaves through death or disability before returning forfeits the held shares, apart from any early release. Any other leaver keeps them."
  )
}

test "a hold that outlasts the plan leaves no period to take a part of" {
  terms = Terms { ..from_new_year(), years: 1, if_retires: :pro_rata, leave: :holds }
  story = Story { ..left_on("2028-07-16", :retires), leaves: [Leave { from: 300, days: 400 }] }
  expect card(terms, story).ends_with("released 4,800 shares, for 12 completed periods.")
}

test "a period that earns nothing still counts as one" {
  terms = Terms { ..from_new_year(), if_retires: :pro_rata, weighting: :custom([50, 0, 25, 25]) }
  expect card(terms, left_on("2028-12-16", :retires))
    .ends_with("released 0 shares, for 23 completed periods and 15 of 31 days.")
  expect card(terms, left_on("2029-01-16", :retires))
    .ends_with("released 48 shares, for 24 completed periods and 15 of 31 days.")
}
