// The installments that a grant's terms promise, before anything happens in the employee's life.
import ./calendar
import ./rounding
import ./terms { Months, ShareCount, Terms }
import ./weighting

// No installment is planned later than this.
pub const max_day = 31 * 12 * terms.max_years

// `month` and `day` both count from the start of the grant.
pub data Installment { month: Months, day: Int, shares: ShareCount }

pub type Plan { pub readonly terms: Terms, pub readonly installments: List<Installment> }
  claim @installments.sum(installment => installment.shares) == @terms.shares
  claim @installments.size == @terms.years * @terms.frequency.per_year
  claim every i, installment in @installments {
    0 < installment.day <= max_day
      and installment.month == max((i + 1) * @terms.frequency.months, @terms.cliff_months)
      and installment.day == calendar.day_of_month(@terms.start, installment.month)
  }
  // The installments' sizes follow the chosen weights and the chosen rounding.
  claim rounding.is_split(
    @installments.map(installment => installment.shares),
    @terms.shares,
    chosen_weights(@terms),
    @terms.rounding,
  )

// One weight for each installment, which is that of the year in which it's earned.
pub spec fn chosen_weights(terms: Terms) -> [Int] {
  range_list(0, terms.years * 12 / terms.frequency.months)
    .map(i => weighting.weight_of(terms.weighting, terms.years, i * terms.frequency.months / 12))
}

pub fn Plan.new(terms: Terms) -> Plan {
  claim result.terms == terms

  var installments = List<Installment>()
  for i, shares in rounding.split(terms.shares, period_weights(terms), terms.rounding) {
    // Counting from the start, and not from the installment before, is what stops a short month
    // from shifting the later dates.
    month = max((i + 1) * terms.frequency.months, terms.cliff_months)
    installments.push(Installment { month, day: calendar.day_of_month(terms.start, month), shares })
  }

  Plan { terms, installments }
}

// Each of a year's periods has that year's weight.
fn period_weights(terms: Terms) -> List<Int> {
  claim result.size == terms.years * terms.frequency.per_year
  claim result == chosen_weights(terms)
  claim every weight in result { 0 <= weight <= 100 }
  claim 0 < result.sum() <= 100 * result.size

  (weights, per_year) = (terms.year_weights(), terms.frequency.per_year)
  periods = List.filled_by(terms.years * per_year, period => weights[period / per_year])
  prove every year, weight in weights { periods[year * per_year] == weight }
  periods
}

// The shares that are planned for this day or an earlier one.
pub spec fn Plan.due_by(self, day: Int) -> Int {
  claim 0 <= result <= @terms.shares
  claim if day <= 0 { result == 0 }
  claim if day >= max_day { result == @terms.shares }

  @installments.sum(installment => if installment.day <= day { installment.shares } else { 0 })
}

pub fn Plan.total_by(self, day: Int) -> ShareCount {
  claim result == @due_by(day)
  claim never panics

  proof sum_le(@installments, one => if one.day <= day { one.shares } else { 0 }, one => one.shares)
  @installments.sum(installment => if installment.day <= day { installment.shares } else { 0 })
}

pub fn Plan.due_on(self, day: Int) -> ShareCount {
  claim result == @due_by(day) - @due_by(day - 1)
  claim never panics

  proof sum_le(@installments, one => if one.day == day { one.shares } else { 0 }, one => one.shares)
  @installments.sum(installment => if installment.day == day { installment.shares } else { 0 })
}

pub fn Plan.cliff_day(self) -> Int { calendar.day_of_month(@terms.start, @terms.cliff_months) }

pub fn Plan.last_installment_day(self) -> Int {
  calendar.day_of_month(@terms.start, @terms.years * 12)
}

// The shares that are earned in each year, even those that then have to wait for the cliff.
pub fn Plan.shares_by_year(self) -> List<Int> {
  claim result.size == @terms.years and result.sum() == @terms.shares
  claim every year, total in result {
    spec count = 12 / @terms.frequency.months
    total == @installments[year * count..(year + 1) * count].sum(one => one.shares)
  }

  amounts: List<Int> = @installments.map(installment => installment.shares)
  weighting.yearly_totals(amounts, @terms.years, @terms.frequency.per_year)
}

// The shares that are left over once each installment has been rounded down. Rounding the running
// total leaves none over.
pub fn Plan.spare_shares(self) -> ShareCount {
  claim never panics

  if @terms.rounding is :down | :nearest | :up { return 0 }
  parts = rounding.rounded_down(@terms.shares, period_weights(@terms))
  @terms.shares - parts.sum()
}
