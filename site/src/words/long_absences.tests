// Absences that pause from their first day, worked out by hand. The grant has 4,800 shares from
// Jan 1, 2027, earns 100 a month, and allows 30 days.
import ../rules/helpers { busy_designs, day_for, from_first_day, leave_from, left_on }
import ../rules/history { History }
import ../rules/story { Leave, Story }
import ../rules/terms { LeavingTerm, PauseStart, Terms }
import ./effects { describe }
import ./reading { downloaded, paydays }
import ./summary

fn after_those_days() -> Terms {
  Terms { ..from_first_day(), pause_start: :after_days_allowed }
}

fn payday_lines(history: History) -> List<Text> {
  paydays(history).map(row => "{row.date} +{row.shares}")
}

// The installments that were planned for Apr 1, 2028 and for Jan 1, 2031.
fn april_and_last(terms: Terms, leaves: [Leave]) -> List<Text> {
  listed = payday_lines(History(terms, Story { leaves }))
  [listed[3], listed[listed.size - 1]]
}

fn retires(term: LeavingTerm, last_day: Str, leaves: [Leave]) -> History {
  History(
    Terms { ..from_first_day(), if_retires: term },
    Story { ..left_on(last_day, :retires), leaves },
  )
}

test "30 days pause nothing, and 31 are all paused" {
  (short, long) = (leave_from("2028-03-10", 30), leave_from("2028-03-10", 31))
  expect april_and_last(from_first_day(), [short]) == ["2028-04-01 +100", "2031-01-01 +100"]
  expect april_and_last(from_first_day(), [long]) == ["2028-05-02 +100", "2031-02-01 +100"]
  expect april_and_last(after_those_days(), [long]) == ["2028-04-01 +100", "2031-01-02 +100"]
}

test "a long absence puts off the end of the waiting period by all its days" {
  (terms, cliff, end) = each(
    (from_first_day(), "2028-03-31", "2031-04-01"),
    (after_those_days(), "2028-03-01", "2031-03-02"),
  )
  history = History(terms, Story { leaves: [leave_from("2027-06-01", 90)] })
  expect history.cliff_day() == day_for(cliff)
  expect payday_lines(history).first() == "{cliff} +1200"
    and payday_lines(history).last() == "{end} +100"
}

test "leaves that touch are measured together, and those a day apart aren't" {
  first = leave_from("2028-03-05", 20)
  expect april_and_last(from_first_day(), [first, leave_from("2028-03-25", 20)])
    == ["2028-05-11 +100", "2031-02-10 +100"]
  expect april_and_last(from_first_day(), [first, leave_from("2028-03-26", 20)])
    == ["2028-04-01 +100", "2031-01-01 +100"]
}

test "a leave is measured in full, though the employee retires during it" {
  leaves = [leave_from("2028-03-10", 90)]
  expect retires(:forfeit, "2028-04-05", leaves).outcome().vested == 1400
  expect describe(retires(:pro_rata, "2028-04-05", leaves), :departure)
    == "The employee keeps 1,425 shares and forfeits 3,375. The Pro rata term released 25 shares, for 14 completed periods and 8 of 31 days."

  history = retires(:keep_vesting, "2028-04-05", leaves)
  expect payday_lines(history)[3] == "2028-04-28 +100"
  expect describe(history, :departure)
    == "The employee keeps 4,800 shares and forfeits 0. The last 3,400 go on vesting until Jan 28, 2031."
}

test "a sale releases its part of all that a long absence put off" {
  (terms, released, put_off) =
    each((from_first_day(), "1,650", 300), (after_those_days(), "1,600", 200))
  story = Story { leaves: [leave_from("2028-03-10", 90)], sale: day_for("2028-07-15") }
  expect describe(History(Terms { ..terms, sale_percent: 50 }, story), :sale)
    == "The sale releases {released} shares, which is 50% of what was unvested. Leave had put off {put_off} of the unvested shares."
}

// It takes the second leave to make this too long, and an installment falls during the first.
fn extended() -> List<Leave> { [leave_from("2028-03-20", 20), leave_from("2028-04-09", 20)] }

test "a later leave takes back no installment, and moves the rest by the whole absence" {
  listed = payday_lines(History(from_first_day(), Story { leaves: extended() }))
  expect listed[3..5] == ["2028-04-01 +100", "2028-06-10 +100"]
  expect listed.last() == "2031-02-10 +100"
}

test "leaving during a later leave, or soon after it, keeps what leaving before it would have" {
  kept = ["2028-04-08", "2028-04-09", "2028-04-29", "2028-05-18", "2028-05-19"].map(
    last_day => retires(:pro_rata, last_day, extended()).outcome().vested
  )

  // April 8 is 7 of 30 days into a period, and so is May 18 once 40 days are taken off.
  expect kept == [1523, 1523, 1523, 1523, 1526]
}

test "a leave that starts after the last day of work isn't counted" {
  expect payday_lines(retires(:keep_vesting, "2028-04-08", extended())).last() == "2031-01-01 +100"
  expect payday_lines(retires(:keep_vesting, "2028-04-09", extended())).last() == "2031-01-22 +100"
}

fn cards(history: History) -> List<Text> {
  List.filled_by(history.story.leaves.size, i => describe(history, :leave(i)))
}

fn cards_for(leaves: [Leave]) -> List<Text> { cards(History(from_first_day(), Story { leaves })) }

const joined =
  "It runs into another leave, so they count as one absence, and this is for all of it."

const not_paused = "The absence is no longer than the 30 days allowed, so nothing moves."

test "a leave's card says whether the absence is too long, and gives the days paused" {
  expect cards_for([leave_from("2028-03-10", 30)]) == [not_paused]
  expect cards_for([leave_from("2028-03-10", 31)]) == [
    "The absence is longer than the 30 days allowed. The clock pauses for 31 days, so every later installment comes that much later.",
  ]
  expect cards(retires(:forfeit, "2028-04-05", [leave_from("2028-03-10", 90)])) == [
    "At its full length, the absence is longer than the 30 days allowed. The clock pauses for 27 days, and the grant ends before the employee is back.",
  ]
}

test "both cards of leaves that touch give the whole absence" {
  first = leave_from("2028-03-05", 20)
  said = "The absence is longer than the 30 days allowed. The clock pauses for 40 days, so every later installment comes that much later. {joined}"
  expect cards_for([first, leave_from("2028-03-25", 20)]) == [said, said]
  expect cards_for([first, leave_from("2028-03-26", 20)]) == [not_paused, not_paused]
}

test "the cards say what a later leave didn't take back" {
  said = "The absence is longer than the 30 days allowed. The clock pauses for 40 days, so every later installment comes that much later. The absence only became too long with the leave from Apr 9, 2028, so it doesn't take back the 100 shares that vested earlier in it. {joined}"
  expect cards_for(extended()) == [said, said]
  expect describe(retires(:pro_rata, "2028-04-09", extended()), :departure).ends_with(
    "released 23 shares, for 15 completed periods and 7 of 30 days. That counts 20 days served before a later leave made an absence too long."
  )
  expect describe(retires(:pro_rata, "2028-05-18", extended()), :departure)
    .ends_with("released 23 shares, for 15 completed periods and 7 of 30 days.")
}

test "a leave that isn't counted isn't said to be part of the absence" {
  expect cards(retires(each(LeavingTerm.forfeit, :keep_vesting), "2028-04-08", extended()))
    .all(said => not said.contains(joined))
  expect cards(retires(:forfeit, "2028-04-08", extended()))
    == [not_paused, "This comes after the last day of work, so it changes nothing."]
}

test "an absence that becomes too long once everything has vested isn't called short" {
  expect cards_for([leave_from("2030-12-20", 20), leave_from("2031-01-09", 20)]) == [
    "When the last share vests, the absence is no longer than the 30 days allowed, so nothing moves. {joined}",
    "Everything has vested by then, so this changes nothing.",
  ]
}

test "the summary explains the choice, and what it means for time served" {
  said = summary.as_text(retires(:pro_rata, "2028-04-05", []))
  expect said.contains(
    "During leave: An absence of up to 30 days pauses nothing. A longer one pauses the clock from its first day, and each day away makes the remaining installments a day later."
  )
  expect said.contains(
    "Paused days don't count as served, but a later leave never lowers the time already served."
  )
}

test "where the choice isn't offered, it changes no row and no word" (seed: Int) {
  set_time_limit(2m)
  for design in busy_designs(seed) {
    if design.terms.leave == :pauses and design.terms.grace_days > 0 { continue }
    [one, other] = PauseStart.all.map(
      pause_start => History(Terms { ..design.terms, pause_start }, design.story)
    ) else never
    expect downloaded(one) == downloaded(other) and summary.as_text(one) == summary.as_text(other)
  }
}
