// Common sets of terms to start from, and stories that probe the edges of any terms.
must not panic

import ./plan { Plan }
import ./standing { protection_end }
import ./story { Departure, Leave, Story }
import ./terms { Terms }

pub table Template | title: Str     | detail: Str {
  classic          | "Classic"      | "Four years, monthly, after a one-year wait"
  back_loaded      | "Back-loaded"  | "5%, 15%, 40% and 40%, twice a year"
  front_loaded     | "Front-loaded" | "40%, 30%, 20% and 10%, with no wait"
  all_at_once      | "All at once"  | "Everything vests after three years"
  advisor          | "Advisor"      | "Two years, and all released at a sale"
  executive        | "Executive"    | "25% at a sale, and the rest if then let go"
}

// A template keeps the size of the grant and its start.
pub fn Template.applied_to(self, current: Terms) -> Terms {
  base = Terms { shares: current.shares, start: current.start }
  match self {
    :classic => base
    :back_loaded => Terms { ..base, frequency: :half_yearly, weighting: :custom([5, 15, 40, 40]) }
    :front_loaded => Terms { ..base, cliff_months: 0, weighting: :front_loaded }
    :all_at_once => Terms { ..base, years: 3, cliff_months: 36, frequency: :yearly }
    :advisor => Terms { ..base, years: 2, cliff_months: 3, leave: :continues, sale_percent: 100 }
    :executive => Terms {
      ..base,
      frequency: :quarterly,
      sale_percent: 25,
      let_go_percent: 100,
      if_let_go: :extra_months(12),
      if_retires: :pro_rata,
      if_death_or_disability: :everything,
    }
  }
}

pub table Tale | title: Str {
  stays        | "Stays to the end"
  too_soon     | "Resigns a day before the first shares"
  away         | "Is on leave when the first shares are due"
  protected    | "Is let go soon after a sale"
  unprotected  | "Is let go a day too late to be protected"
}

pub fn Tale.story_for(self, plan: Plan) -> Story {
  first = plan.installments.first_where(installment => installment.shares > 0) else never
  sale = plan.last_installment_day() * 2 / 5
  match self {
    :stays => Story {}
    :too_soon => Story { departure: Departure { day: first.day - 1, reason: :resigns } }
    :away => Story { leaves: [Leave { from: max(first.day - 60, 0), days: 180 }] }
    :protected => let_go(sale, min(sale + 90, protection_end(plan.terms, sale)))
    :unprotected => let_go(sale, protection_end(plan.terms, sale) + 1)
  }
}

fn let_go(sale: story.Day, day: story.Day) -> Story {
  Story { sale, departure: Departure { day, reason: :let_go } }
}
