// The installments that a grant's terms promise, before anything happens in the employee's life.
import ./calendar
import ./rounding
import ./terms { Terms }

// `month` and `day` both count from the start of the grant.
pub data Installment { month: Int, day: Int, shares: Int }

pub type Plan { pub readonly terms: Terms, pub readonly installments: List<Installment> }
  claim @installments.sum(installment => installment.shares) == @terms.shares
  claim @installments.size == @terms.years * @terms.frequency.per_year
  claim every i, installment in @installments {
    installment.shares >= 0
      and installment.month == max((i + 1) * @terms.frequency.months, @terms.cliff_months)
      and installment.day == calendar.day_of_month(@terms.start, installment.month)
  }

pub fn Plan.new(terms: Terms) -> Plan {
  claim result.terms == terms

  var installments = List<Installment>()
  for i, shares in rounding.split(terms.shares, period_weights(terms), terms.rounding) {
    // Counting from the start, and not from the installment before, is what stops a short month
    // from shifting the later dates.
    month = max((i + 1) * terms.frequency.months, terms.cliff_months)
    installments.push(Installment { month, day: calendar.day_of_month(terms.start, month), shares })
  }

  Plan { terms, installments }
}

// Each of a year's periods has that year's weight.
fn period_weights(terms: Terms) -> List<Int> {
  claim result.size == terms.years * terms.frequency.per_year

  (weights, per_year) = (terms.year_weights(), terms.frequency.per_year)
  List.filled_by(terms.years * per_year, period => weights[period / per_year])
}

pub fn Plan.due_on(self, day: Int) -> Int {
  claim result >= 0

  @installments.sum(installment => if installment.day == day { installment.shares } else { 0 })
}

pub fn Plan.cliff_day(self) -> Int { calendar.day_of_month(@terms.start, @terms.cliff_months) }

pub fn Plan.last_day(self) -> Int { calendar.day_of_month(@terms.start, @terms.years * 12) }

// The shares that are earned in each year, even those that then have to wait for the cliff.
pub fn Plan.shares_by_year(self) -> List<Int> {
  years = @installments.chunks(@terms.frequency.per_year)
  years.map(year => year.sum(installment => installment.shares))
}
