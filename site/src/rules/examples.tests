import ./history { History }

test "all the common terms pause after the days allowed" (terms: Terms) {
  expect Template.all.all(template => template.applied_to(terms).pause_start == :after_days_allowed)
}

test "each story does what its title says, under any terms" (terms: Terms) {
  set_time_limit(2m)
  plan = Plan(terms)
  too_soon = History(terms, Tale.too_soon.story_for(plan))
  first_shares = too_soon.outcome_day() + 1
  expect too_soon.outcome().vested == 0 and plan.due_on(first_shares) > 0
  expect Tale.away.story_for(plan).on(first_shares).is_on_leave
  for tale in [Tale.protected, Tale.unprotected] {
    story = tale.story_for(plan)
    (sale, departure) = (story.sale else never, story.departure else never)
    expect (departure.day <= protection_end(terms, sale)) == (tale == :protected)
  }
}
