// In these, day 365 is the cliff, and the next installments are on days 394, 425, 455 and 486.
import ./helpers { busy_designs, spring_off, standard }
import ./story { Departure, Leave, Reason }

fn vested_on(history: History, days: [Size]) -> List<Int> {
  days.map(day => history.balance_on(day).vested)
}

fn kept_and_lost(terms: Terms, story: Story) -> (Int, Int) {
  outcome = History(terms, story).outcome()
  (outcome.vested, outcome.forfeited)
}

fn leaving(day: story.Day, reason: Reason, sale: story.Day? = none) -> Story {
  Story { sale, departure: Departure { day, reason } }
}

test "someone who stays climbs the whole staircase" {
  history = History(standard(), Story {})
  expect vested_on(history, [0, 364, 365, 393, 394]) == [0, 0, 1200, 1200, 1300]
  expect vested_on(history, [1460, 1461, 9000]) == [4700, 4800, 4800]
}

test "an installment on the last day of work still vests" {
  expect kept_and_lost(standard(), leaving(364, :resigns)) == (0, 4800)
  expect kept_and_lost(standard(), leaving(365, :resigns)) == (1200, 3600)
}

test "a pause moves every later installment by the length of the leave" {
  history = History(standard(), spring_off)
  expect vested_on(history, [365, 453, 454, 484, 485]) == [1200, 1200, 1300, 1300, 1400]
  expect history.outcome_day() == 1461 + 60
}

test "the clock runs through the first days of a leave, if the terms allow some" {
  history = History(Terms { ..standard(), grace_days: 10 }, spring_off)
  expect vested_on(history, [394, 474, 475]) == [1300, 1300, 1400]
  expect history.outcome_day() == 1461 + 50
}

test "leaves that overlap or touch are one absence" {
  leaves = [
    Leave { from: 430, days: 20 },
    Leave { from: 390, days: 30 },
    Leave { from: 400, days: 30 },
  ]
  expect History(Terms { ..standard(), grace_days: 10 }, Story { leaves }).outcome_day()
    == 1461 + 50
}

test "held installments vest on the first day back, and the rest keep their dates" {
  history = History(Terms { ..standard(), leave: :holds }, spring_off)
  expect vested_on(history, [449, 450, 455]) == [1200, 1400, 1500]
  expect history.outcome_day() == 1461
}

test "someone who never comes back forfeits what was held, but not what had vested" {
  story = Story { ..spring_off, departure: Departure { day: 440, reason: :resigns } }
  expect kept_and_lost(Terms { ..standard(), leave: :holds }, story) == (1200, 3600)
  expect kept_and_lost(Terms { ..standard(), leave: :continues }, story) == (1400, 3400)
}

test "shares that a sale releases come off the end of the schedule" {
  history = History(Terms { ..standard(), sale_percent: 50 }, Story { sale: 370 })
  expect vested_on(history, [369, 370, 394]) == [1200, 3000, 3100]
  expect history.outcome_day() == 912  // That's month 30, which is 18 installments after the cliff.
}

test "protection needs a sale, and then being let go before it ends" {
  terms = Terms { ..standard(), let_go_percent: 50, window_months: 1 }

  // The sale is on February 5, so protection ends on March 5, which is day 399.
  expect kept_and_lost(terms, leaving(370, :let_go, sale: 370)) == (3000, 1800)
  expect kept_and_lost(terms, leaving(399, :let_go, sale: 370)) == (3050, 1750)
  expect kept_and_lost(terms, leaving(400, :let_go, sale: 370)) == (1300, 3500)
  expect kept_and_lost(terms, leaving(399, :resigns, sale: 370)) == (1300, 3500)
  expect kept_and_lost(terms, leaving(369, :let_go, sale: 370)) == (1200, 3600)
}

test "a sale after the last day of work brings nothing back" {
  terms = Terms { ..standard(), sale_percent: 100 }
  expect kept_and_lost(terms, leaving(369, :let_go, sale: 370)) == (1200, 3600)
}

test "the outcome for another reason is that of the whole story with that reason" (seed: Int) {
  set_time_limit(2m)
  for design in busy_designs(seed) {
    day = design.story.departure?.day else continue
    history = History(design.terms, design.story)
    for reason in Reason.all {
      story = Story { ..design.story, departure: Departure { day, reason } }
      expect history.outcome_for(day, reason) == History(design.terms, story).outcome().vested
    }
  }
}
