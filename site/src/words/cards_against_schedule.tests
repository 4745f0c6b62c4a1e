// Compares each card with the downloaded schedule, and takes no figure from the history. It's a
// check on the code that writes the cards, so it must never be merged with that.
import time { Date }
import ../rules/helpers { busy_designs, chained_designs }
import ../rules/history { History }
import ../rules/story { Departure, Leave, Reason, Story }
import ../rules/terms { LeavingTerm, Terms }
import ./effects { describe }
import ./reading {
  days_after, downloaded, figures, on_schedule, reason_in, released_by, released_on_leaving,
}
import ./rows { Row }
import ./say

// `until` is the first day back, or else the day after the departure or the schedule's last row.
data ListedAbsence { from: Date, until: Date, is_over: Bool }

fn departure_row(schedule: [Row]) -> Row? {
  schedule.first_where(row => reason_in(row) is not none)
}

fn listed_absences(schedule: [Row]) -> List<ListedAbsence> {
  last = schedule[schedule.size - 1]
  after_the_end = days_after(departure_row(schedule)?.date else last.date, 1)
  schedule.filter(row => row.what.contains("Leave starts")).map(start => {
    back = schedule.first_where(row => row.date > start.date and row.what.contains("Back from"))
    ListedAbsence {
      from: start.date,
      until: back?.date else after_the_end,
      is_over: back is not none or after_the_end <= last.date,
    }
  })
}

// The schedule doesn't show how long a leave would have gone on, so that comes from the story.
fn days_paused(terms: Terms, story: Story, absence: ListedAbsence) -> Int {
  listed = time.days_between(absence.from, absence.until)
  if terms.pause_start == :after_days_allowed { return max(listed - terms.grace_days, 0) }
  from = time.days_between(terms.start, absence.from)
  is_long =
    story.leaves.any(leave => leave.from < from + listed and leave.back() > from + terms.grace_days)
  if is_long { listed } else { 0 }
}

// The date of the leave that made an absence too long, and the shares that vested before it, if
// any.
fn kept_figures(terms: Terms, story: Story, schedule: [Row], absence: ListedAbsence) -> List<Int> {
  during = between(schedule, absence).filter(row => on_schedule(row) > 0)
  if during.is_empty() { return [] }
  last_allowed = time.days_between(terms.start, absence.from) + terms.grace_days
  longer = story.leaves.filter(leave => leave.back() > last_allowed).min_by(leave => leave.from)
  date = days_after(terms.start, longer?.from else never)
  expect during.all(row => row.date < date)
  [date.day, date.year, during.sum(row => on_schedule(row))]
}

fn expect_pause(said: Str, terms: Terms, story: Story, schedule: [Row], absence: ListedAbsence) {
  pauses = listed_absences(schedule).filter(other => days_paused(terms, story, other) > 0)
  count = days_paused(terms, story, absence)
  if count == 0 {
    expect said.contains("nothing moves") and figures(said) == [terms.grace_days]
    return
  }

  is_from_first_day = terms.pause_start == :first_day and terms.grace_days > 0
  expect said.contains("absence is longer than") == is_from_first_day
  expect said.contains("At its full length") == (is_from_first_day and count <= terms.grace_days)
  allowed: List<Int> = if is_from_first_day { [terms.grace_days] } else { [] }
  kept = if is_from_first_day { kept_figures(terms, story, schedule, absence) } else { [] }
  if not absence.is_over {
    expect said.contains("ends before the employee is back")
    expect figures(said) == allowed + [count] + kept
    return
  }

  delay = pauses
    .filter(pause => pause.from <= absence.from)
    .sum(pause => days_paused(terms, story, pause))
  moves: List<Int> = if delay == count { [count] } else { [count, delay] }
  expect figures(said) == allowed + moves + kept

  // Each installment that the card speaks of is listed as moved by just that many days.
  next = pauses.first_where(pause => pause.from > absence.from)
  expect said.contains("until the next pause") == (next is not none)
  for row in schedule.filter(row => row.date >= absence.until and on_schedule(row) > 0) {
    if next is some(pause) and row.date >= pause.until { break }
    expect row.what.contains("moved from {say.date(days_after(row.date, -delay))}")
  }
}

fn expect_hold(said: Str, terms: Terms, schedule: [Row], absence: ListedAbsence) {
  (during, last) =
    (between(schedule, absence), schedule.last_where(row => row.date < absence.until))
  expect during.all(row => on_schedule(row) == 0)

  // What's held is what someone with no events would have been given, if that much is left.
  due = between(downloaded(History(terms, Story {})), absence).sum(row => row.shares)
  final = last else never
  held = min(due, final.unvested + if absence.is_over { 0 } else { final.forfeited + final.shares })
  if held == 0 {
    expect said.contains("nothing is held") and figures(said) == []
  } else if absence.is_over {
    expect figures(said) == [held, absence.until.day, absence.until.year]
    expect said.contains("until {say.date(absence.until)}")
    back = schedule.first_where(row => row.date == absence.until) else never
    expect said.contains("the first day back") == back.what.contains("Back from leave")
    expect back.what.contains("Held shares vest") and on_schedule(back) >= held
    expect back.what.contains("Installment") == (on_schedule(back) > held)
  } else if reason_in(final) is some(reason) and terms.on_leaving(reason) != :forfeit {
    expect figures(said) == [held, final.date.day, final.date.year] and final.shares >= held
    expect said.contains("until {say.date(final.date)}, the last day of work")
  } else {
    expect said.contains("ends before the employee is back") and figures(said) == [held]
  }
}

fn between(schedule: [Row], absence: ListedAbsence) -> List<Row> {
  schedule.filter(row => absence.from <= row.date < absence.until)
}

fn expect_leave(said: Str, terms: Terms, story: Story, schedule: [Row], leave: Leave) {
  from = days_after(terms.start, leave.from)
  absence = listed_absences(schedule).last_where(listed => listed.from <= from) else never
  if absence.from < from or absence.until > days_after(from, leave.days) {
    expect said.contains("they count as one absence")
  }

  match terms.leave {
    :continues => expect figures(said) == [between(schedule, absence).sum(row => on_schedule(row))]
    :pauses => expect_pause(said, terms, story, schedule, absence)
    :holds => expect_hold(said, terms, schedule, absence)
  }
}

// The last day of the protection that a sale on this date gives.
fn protected_through(terms: Terms, sold: Date) -> Date {
  sold.plus_months(terms.window_months) else panic("it's in the calendar")
}

fn expect_sale(said: Str, terms: Terms, schedule: [Row]) {
  row = schedule.first_where(row => row.what.contains("Company sold")) else never
  released = released_by(row, "Company sold")
  left = row.unvested + row.forfeited + released_on_leaving(row)
  expect released == (released + left) * terms.sale_percent / 100

  // To say "nothing" is to speak for the whole day, unless the sentence names the sale.
  denials = said.lower_ascii().split_text(". ").list().filter(one => one.contains("nothing"))
  expect denials.is_empty() == (released > 0)
  expect denials.all(one => one.contains("the sale") or released_on_leaving(row) == 0)

  var expected: List<Int> = if released == 0 { [] } else { [released, terms.sale_percent] }

  // What leave put off is what someone with no events had by then, and this employee didn't.
  on_time = downloaded(History(terms, Story {})).filter(other => other.date <= row.date)
  put_off = on_time.sum(other => other.shares) - (terms.shares - released - left)
  expect said.contains("Leave had put off") == (released > 0 and put_off > 0)
  if released > 0 and put_off > 0 { expected.push(put_off) }
  is_employed = row.date <= (departure_row(schedule)?.date else row.date)
  if terms.let_go_percent > 0 and left > 0 and is_employed {
    end = protected_through(terms, row.date)
    expect said.ends_with("protected through {say.date(end)}.")
    expected.extend([end.day, end.year])
  }

  expect figures(said) == expected
}

// What a term says of the time served, for someone whose clock has reached this date.
fn service_figures(terms: Terms, term: LeavingTerm, reached: Date) -> List<Int> {
  var months = 0
  while month_end(terms, months + 1) <= reached { months += 1 }
  if term is :extra_months(extra) { return [months, extra] }
  if term != :pro_rata { return [] }
  length = terms.frequency.months
  if months >= terms.years * 12 { return [terms.years * 12 / length] }
  periods = months / length
  (from, to) = (month_end(terms, periods * length), month_end(terms, (periods + 1) * length))
  [periods, time.days_between(from, reached), time.days_between(from, to)]
}

// The date that the clock would have reached for someone who left on this one, if it could go back.
fn net_served(terms: Terms, story: Story, schedule: [Row], date: Date) -> Date {
  if terms.leave != :pauses { return max(date, terms.start) }
  paused = listed_absences(schedule).filter(absence => absence.from <= date).sum(absence => {
    until = min(absence.until, days_after(date, 1))
    days_paused(terms, story, ListedAbsence { ..absence, until })
  })

  max(days_after(date, -paused), terms.start)
}

fn furthest_served(terms: Terms, story: Story, schedule: [Row], last: Date) -> Date {
  eves = story.leaves.map(leave => min(days_after(terms.start, leave.from - 1), last))
  (eves + [last]).map(date => net_served(terms, story, schedule, date)).max() else never
}

fn month_end(terms: Terms, months: Int) -> Date {
  terms.start.plus_months(months) else panic("it's in the calendar")
}

// The sentences that a departure's card can have, and the words that each is known by.
table Topic          | words: Str {
  totals             | "The employee keeps"
  wait_left          | "The waiting period had"
  protection_release | "while protected released"
  term_release       | "term released"
  term_outdone       | "term would have released no more"
  still_served       | "served before a later leave"
  nothing_left       | "Nothing was left"
  going_on           | "on vesting"
  later_sale         | "The sale releases"
  protection_outdone | "would have released fewer"
  no_sale            | "no sale"
  protection_ended   | "The protection had ended"
  not_covered        | "doesn't cover"
}

data Sentence { topic: Topic, figures: List<Int> = [] }

fn sentences_in(said: Str) -> List<Sentence> {
  said.split_text(". ").list().map(text => {
    [topic] =
      Topic.all.filter(topic => text.contains(topic.words)) else panic("a sentence has one topic")
    Sentence { topic, figures: figures(text) }
  })
}

// A departure as the schedule has it. `row` is that of the last day of work.
data Leaver { terms: Terms, story: Story, schedule: List<Row>, row: Row }

fn Leaver.reason(self) -> Reason { reason_in(@row) else never }

fn Leaver.term(self) -> LeavingTerm { @terms.on_leaving(@reason()) }

fn Leaver.final_row(self) -> Row { @schedule[@schedule.size - 1] }

fn Leaver.reached(self) -> Date { furthest_served(@terms, @story, @schedule, @row.date) }

fn Leaver.protection_end(self) -> Date? {
  sale = try @schedule.first_where(row => row.what.contains("Company sold"))
  protected_through(@terms, sale.date)
}

fn Leaver.is_in_time(self) -> Bool { @protection_end() is some(end) and @row.date <= end }

fn Leaver.protected_percent(self) -> Int {
  if @reason() == :let_go and @is_in_time() { @terms.let_go_percent } else { 0 }
}

fn Leaver.is_released_by_protection(self) -> Bool {
  released = released_on_leaving(@row)
  released > 0
    and released == (released + @row.unvested + @row.forfeited) * @protected_percent() / 100
}

fn Leaver.on_the_wait(self) -> List<Sentence> {
  cliff = month_end(@terms, @terms.cliff_months)
  if @reached() >= cliff or @row.forfeited == 0 { return [] }
  paused = if @terms.leave == :pauses {
    listed_absences(@schedule).sum(absence => days_paused(@terms, @story, absence))
  } else {
    0
  }

  [Sentence { topic: :wait_left, figures: [time.days_between(@row.date, cliff) + paused] }]
}

fn Leaver.on_the_term(self) -> List<Sentence> {
  (term, reached) = (@term(), @reached())
  if term is :forfeit | :keep_vesting { return [] }
  service = service_figures(@terms, term, reached)
  release = if @is_released_by_protection() {
    Sentence { topic: :term_outdone, figures: service }
  } else {
    Sentence { topic: :term_release, figures: [released_on_leaving(@row)] + service }
  }

  still_counted = time.days_between(net_served(@terms, @story, @schedule, @row.date), reached)
  if still_counted <= 0 or term == :everything { return [release] }
  [release, Sentence { topic: :still_served, figures: [still_counted] }]
}

// The card accounts for all that vests after the last day of work, however it comes.
fn Leaver.on_later_shares(self) -> List<Sentence> {
  (later, end) = (@schedule.filter(row => row.date > @row.date), @final_row().date)
  var sentences = List<Sentence>()
  if @term() == :keep_vesting and @row.unvested == 0 {
    sentences.push(Sentence { topic: :nothing_left })
  }

  if later.any(row => on_schedule(row) > 0) {
    sentences.push(Sentence { topic: :going_on, figures: [@row.unvested, end.day, end.year] })
  }

  for row in later.filter(row => row.shares > on_schedule(row)) {
    released = row.shares - on_schedule(row)
    sentences.push(Sentence {
      topic: :later_sale,
      figures: [released, row.date.day, row.date.year],
    })
  }

  sentences
}

fn Leaver.on_unused_protection(self) -> List<Sentence> {
  if @protected_percent() > 0 and released_on_leaving(@row) > 0 {
    return [Sentence { topic: :protection_outdone }]
  }

  if @terms.let_go_percent == 0 or @row.forfeited == 0 { return [] }
  if @reason() != :let_go {
    return if @is_in_time() { [Sentence { topic: :not_covered }] } else { [] }
  }

  end = @protection_end() else return [Sentence { topic: :no_sale }]
  if @is_in_time() { return [] }
  [Sentence { topic: :protection_ended, figures: [time.days_between(end, @row.date)] }]
}

fn Leaver.expected_card(self) -> List<Sentence> {
  totals = Sentence { topic: :totals, figures: [@final_row().vested, @final_row().forfeited] }
  (opening, by_term) = ([totals] + @on_the_wait(), @on_the_term() + @on_later_shares())
  if not @is_released_by_protection() { return opening + by_term + @on_unused_protection() }
  release = Sentence { topic: :protection_release, figures: [released_on_leaving(@row)] }
  opening + [release] + by_term
}

fn expect_departure(said: Str, terms: Terms, story: Story, schedule: [Row]) {
  leaver = Leaver { terms, story, schedule, row: departure_row(schedule) else never }
  expect sentences_in(said) == leaver.expected_card()

  // The figures leave out the names of months and reasons.
  if said.contains(Topic.going_on.words) {
    expect said.contains("on vesting until {say.date(leaver.final_row().date)}.")
  }

  for row in schedule.filter(row => row.date > leaver.row.date and row.shares > on_schedule(row)) {
    expect said.contains(" on {say.date(row.date)}.")
  }

  if said.contains(Topic.not_covered.words) {
    expect said.contains("cover resigning") == (leaver.reason() == :resigns)
  }
}

fn expect_cards(terms: Terms, story: Story) {
  history = History(terms, story)
  schedule = downloaded(history)
  last = schedule[schedule.size - 1]
  for grip in story.events() {
    (said, date) = (describe(history, grip), days_after(terms.start, story.day_of(grip) else never))
    deadline = if grip.kind() == :leave {
      departure_row(schedule)?.date else last.date
    } else {
      last.date
    }

    expect said.ends_with("changes nothing.") == (date > deadline)
    if date > deadline {
      expect said.starts_with("Everything has vested")
        == (date > last.date and last.vested == terms.shares)
      continue
    }

    match grip {
      :leave(i) | :leave_end(i) => expect_leave(said, terms, story, schedule, story.leaves[i])
      :sale => expect_sale(said, terms, schedule)
      :departure => expect_departure(said, terms, story, schedule)
    }
  }
}

test "the cards agree with the schedule" (terms: Terms, story: Story) {
  set_time_limit(2m)
  expect_cards(terms, story)
}

test "the cards agree with the schedule when events meet" (seed: Int) {
  set_time_limit(2m)
  for design in busy_designs(seed) { expect_cards(design.terms, design.story) }
}

test "the cards agree with the schedule when short leaves run into each other" (seed: Int) {
  set_time_limit(2m)
  for design in chained_designs(seed) { expect_cards(design.terms, design.story) }
}

test "the cards agree with the schedule when a departure is on or near the sale's day" (seed: Int) {
  set_time_limit(2m)
  for i, design in busy_designs(seed) {
    sale = design.story.sale else continue
    day = max(sale - [0, 0, 1, 100][i % 4], 0)
    departure = Departure { day, reason: design.story.departure?.reason else :let_go }
    story = Story { ..design.story, departure }
    expect_cards(design.terms, story)
    expect_cards(Terms { ..design.terms, if_let_go: :keep_vesting }, story)
  }
}
