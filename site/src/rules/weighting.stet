// How a grant is shared out among its years.
import ./rounding

pub type Percent = Int where 0 <= it <= 100

pub type Weighting = even | front_loaded | back_loaded | custom(List<Percent>)

// Custom percentages only make sense with one for each year, and a total of 100.
pub fn Weighting.fits(self, years: Int) -> Bool {
  match self {
    :custom(percents) => percents.size == years and percents.sum() == 100
    else => true
  }
}

// What each choice means, with years counted from 0. Four years that are front-loaded go 4:3:2:1.
pub spec fn weight_of(weighting: Weighting, years: Int, year: Int) -> Int {
  match weighting {
    :even => 1
    :front_loaded => years - year
    :back_loaded => year + 1
    :custom(percents) => percents.get(year) else 0
  }
}

// Each year's weight, relative to the others. They aren't percentages, so that three even years
// get exactly a third each.
pub fn Weighting.weights(self, years: Size) -> List<Int> {
  require 1 <= years <= 100, @fits(years)
  claim result.size == years and result.sum() > 0
  claim every weight in result { 0 <= weight <= 100 }
  claim every year, weight in result { weight == weight_of(self, years, year) }

  match self {
    :even => List.filled(years, 1)
    :front_loaded => List.filled_by(years, year => years - year)
    :back_loaded => List.filled_by(years, year => year + 1)
    :custom(percents) => percents.map(percent => Int(percent))
  }
}

// Spreads the same shape over a number of years, as whole percentages that add up to 100.
pub fn stretch(weights: [Int], years: Size) -> List<Percent> {
  require 1 <= years <= 100, 1 <= weights.size <= 100
  proved require weights.all(weight => 0 <= weight <= 100), weights.sum() > 0
  claim result.size == years and result.sum() == 100

  // Cutting each old year into `years` slices lets every new year take the same number of them.
  slices = weights.flat_map(weight => List.filled(years, weight))
  prove slices.size == weights.size * years
  prove every slice in slices { 0 <= slice <= 100 }
  prove every weight in weights { slices.has(weight) }
  prove any weight in weights { weight > 0 }
  prove any slice in slices { slice > 0 }
  prove slices.sum() > 0
  prove slices.sum() <= 100 * slices.size
  stretched = yearly_totals(slices, years, weights.size)
  rounding.split(100, stretched, :nearest).map(percent => Percent(percent))
}

// Adds up a list that has the same number of amounts for each year.
pub fn yearly_totals(amounts: [Int], years: Size, per_year: Size) -> List<Int> {
  proved require amounts.size == years * per_year
  proved require amounts.all(amount => amount >= 0), amounts.sum() <= Int.max_value()
  claim result.size == years and result.sum() == amounts.sum()
  claim every year, total in result {
    total >= 0 and total == amounts[year * per_year..(year + 1) * per_year].sum()
  }

  var totals = List<Int>()
  for year in 0..years {
    invariant totals.sum() == amounts[..year * per_year].sum()

    totals.push(amounts[year * per_year..(year + 1) * per_year].sum())
  }

  totals
}

// Sets one year's percentage, and makes up the difference from the last year backward. Someone who
// fills the years in from first to last therefore never disturbs one that they've already set.
pub fn set_percent(edit percents: List<Percent>, year: Size, wanted: Percent) {
  require year < percents.size, percents.sum() == 100
  claim percents.size == old percents.size and percents.sum() == 100
  claim percents[year] == if percents.size == 1 { 100 } else { wanted }

  if percents.size == 1 { return }
  var excess: Int = wanted - percents[year]
  percents[year] = wanted
  for step in 0..percents.size {
    // While there's any excess, every year that has been passed has given all that it had.
    invariant percents.sum() == 100 + excess and percents[year] == wanted
    invariant if excess > 0 {
      percents[percents.size - step..].sum()
        == if year >= percents.size - step { wanted } else { 0 }
    }

    invariant if excess < 0 { step == 0 or step == 1 and year == percents.size - 1 }

    other = percents.size - 1 - step
    if other == year { continue }
    taken = min(excess, percents[other])
    percents[other] -= taken
    excess -= taken
  }
}
