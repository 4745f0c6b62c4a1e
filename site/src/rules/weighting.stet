// How a grant is shared out among its years.
import ./rounding

pub type Percent = Int where 0 <= it <= 100

pub type Weighting = even | front_loaded | back_loaded | custom(List<Percent>)

// Custom percentages only make sense with one for each year, and a total of 100.
pub fn Weighting.fits(self, years: Int) -> Bool {
  match self {
    :custom(percents) => percents.size == years and percents.sum() == 100
    else => true
  }
}

// What each choice means, with years counted from 0. Four years that are front-loaded go 4:3:2:1.
pub spec fn weight_of(weighting: Weighting, years: Int, year: Int) -> Int {
  match weighting {
    :even => 1
    :front_loaded => years - year
    :back_loaded => year + 1
    :custom(percents) => percents.get(year) else 0
  }
}

// Each year's weight, relative to the others. They aren't percentages, so that three even years
// get exactly a third each.
pub fn Weighting.weights(self, years: Size) -> List<Int> {
  require years >= 1, @fits(years)
  claim result.size == years and result.sum() > 0
  claim every weight in result { weight >= 0 }
  claim every year, weight in result { weight == weight_of(self, years, year) }

  match self {
    :even => List.filled(years, 1)
    :front_loaded => List.filled_by(years, year => years - year)
    :back_loaded => List.filled_by(years, year => year + 1)
    :custom(percents) => percents.map(percent => Int(percent))
  }
}

// Spreads the same shape over a number of years, as whole percentages that add up to 100.
pub fn stretch(weights: [Int], years: Size) -> List<Percent> {
  // Cutting each old year into `years` slices lets every new year take the same number of them.
  slices = weights.flat_map(weight => List.filled(years, weight))
  stretched = slices.chunks(weights.size).map(year => year.sum())
  rounding.split(100, stretched, :nearest).map(percent => Percent(percent))
}

// Sets one year's percentage, and makes up the difference from the last year backward. Someone who
// fills the years in from first to last therefore never disturbs one that they've already set.
pub fn set_percent(edit percents: List<Percent>, year: Size, wanted: Percent) {
  require year < percents.size, percents.sum() == 100
  claim percents.size == old percents.size and percents.sum() == 100
  claim percents[year] == if percents.size == 1 { 100 } else { wanted }

  if percents.size == 1 { return }
  var excess: Int = wanted - percents[year]
  percents[year] = wanted
  for step in 0..percents.size {
    // While there's any excess, every year that has been passed has given all that it had.
    invariant percents.sum() == 100 + excess and percents[year] == wanted
    invariant if excess > 0 {
      percents[percents.size - step..].sum()
        == if year >= percents.size - step { wanted } else { 0 }
    }

    invariant if excess < 0 { step == 0 or step == 1 and year == percents.size - 1 }

    other = percents.size - 1 - step
    if other == year { continue }
    taken = min(excess, percents[other])
    percents[other] -= taken
    excess -= taken
  }
}
