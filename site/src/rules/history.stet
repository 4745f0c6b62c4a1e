// Follows a grant through a story, a day at a time, until no share is left unvested.
import ./balance { Balance }
import ./plan { Plan }
import ./standing { Standing, opening }
import ./story { Story }
import ./terms { Terms }

pub type History {
  pub readonly plan: Plan,
  pub readonly story: Story,
  pub readonly days: List<Standing>,
}
  claim @days.size > 0 and @days[@days.size - 1].balance.unvested == 0
  claim every day, standing in @days { standing == standing_on(@plan, @story, day) }

// What a History holds, in a form that promises.stet can reason about.
pub spec fn standing_on(plan: Plan, story: Story, day: Int) -> Standing {
  if day < 0 { return opening(plan) }
  standing_on(plan, story, day - 1).after(plan, day, story.on(day))
}

pub fn History.new(terms: Terms, story: Story) -> History {
  claim result.plan.terms == terms and result.story == story

  plan = Plan(terms)
  var days = List<Standing>(), standing = opening(plan)
  while standing.balance.unvested > 0 {
    invariant standing == standing_on(plan, story, days.size - 1)

    standing = standing.after(plan, days.size, story.on(days.size))
    days.push(standing)
  }

  History { plan, story, days }
}

// The day on which the last share vests or is forfeited.
pub fn History.last_day(self) -> Size { @days.size - 1 }

pub fn History.balance_on(self, day: Size) -> Balance { @days[min(day, @last_day())].balance }

pub fn History.outcome(self) -> Balance { @balance_on(@last_day()) }
