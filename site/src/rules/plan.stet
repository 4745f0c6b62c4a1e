// The installments that a grant's terms promise, before anything happens in the employee's life.
import ./calendar
import ./rounding
import ./terms { Terms }
import ./weighting

// `month` and `day` both count from the start of the grant.
pub data Installment { month: Int, day: Int, shares: Int }

pub type Plan { pub readonly terms: Terms, pub readonly installments: List<Installment> }
  claim @installments.sum(installment => installment.shares) == @terms.shares
  claim @installments.size == @terms.years * @terms.frequency.per_year
  claim every i, installment in @installments {
    installment.shares >= 0
      and installment.month == max((i + 1) * @terms.frequency.months, @terms.cliff_months)
      and installment.day == calendar.day_of_month(@terms.start, installment.month)
  }
  // The installments' sizes follow the chosen weights and the chosen rounding.
  claim rounding.is_split(
    @installments.map(installment => installment.shares),
    @terms.shares,
    chosen_weights(@terms),
    @terms.rounding,
  )

// One weight for each installment, which is that of the year in which it's earned.
pub spec fn chosen_weights(terms: Terms) -> [Int] {
  range_list(0, terms.years * 12 / terms.frequency.months)
    .map(i => weighting.weight_of(terms.weighting, terms.years, i * terms.frequency.months / 12))
}

pub fn Plan.new(terms: Terms) -> Plan {
  claim result.terms == terms

  var installments = List<Installment>()
  for i, shares in rounding.split(terms.shares, period_weights(terms), terms.rounding) {
    // Counting from the start, and not from the installment before, is what stops a short month
    // from shifting the later dates.
    month = max((i + 1) * terms.frequency.months, terms.cliff_months)
    installments.push(Installment { month, day: calendar.day_of_month(terms.start, month), shares })
  }

  Plan { terms, installments }
}

// Each of a year's periods has that year's weight.
fn period_weights(terms: Terms) -> List<Int> {
  claim result.size == terms.years * terms.frequency.per_year
  claim result == chosen_weights(terms)

  (weights, per_year) = (terms.year_weights(), terms.frequency.per_year)
  List.filled_by(terms.years * per_year, period => weights[period / per_year])
}

pub fn Plan.due_on(self, day: Int) -> Int {
  claim result >= 0

  @installments.sum(installment => if installment.day == day { installment.shares } else { 0 })
}

pub fn Plan.cliff_day(self) -> Int { calendar.day_of_month(@terms.start, @terms.cliff_months) }

pub fn Plan.last_day(self) -> Int { calendar.day_of_month(@terms.start, @terms.years * 12) }

// The shares that are earned in each year, even those that then have to wait for the cliff.
pub fn Plan.shares_by_year(self) -> List<Int> {
  claim result.size == @terms.years and result.sum() == @terms.shares
  claim every year, total in result {
    spec count = 12 / @terms.frequency.months
    total == @installments[year * count..(year + 1) * count].sum(one => one.shares)
  }

  per_year = @terms.frequency.per_year
  var totals = List<Int>()
  for year in 0..@terms.years {
    invariant totals.sum() == @installments[..year * per_year].sum(one => one.shares)

    totals.push(@installments[year * per_year..(year + 1) * per_year].sum(one => one.shares))
  }

  totals
}
