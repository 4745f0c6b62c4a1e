expect Weighting.even.weights(3) == [1, 1, 1]
expect Weighting.front_loaded.weights(4) == [4, 3, 2, 1]
expect Weighting.back_loaded.weights(4) == [1, 2, 3, 4]

expect stretch([1, 1, 1], 3) == [33, 34, 33]
expect stretch([5, 15, 40, 40], 2) == [20, 80]
expect stretch([20, 80], 4) == [10, 10, 40, 40]
expect stretch([0, 0, 100], 1) == [100]

test "stretching to any length gives percentages that fit it" {
  years = each(1..=10)
  expect Weighting.custom(stretch([5, 0, 55, 40], years)).fits(years)
}

test "years that are filled in from first to last end up as they were entered" {
  wanted: List<Percent> = each([5, 15, 40, 40], [60, 30, 10, 0], [0, 0, 0, 100], [100, 0, 0, 0])
  var percents: List<Percent> = [25, 25, 25, 25]
  for year, percent in wanted { set_percent(edit percents, year, percent) }
  expect percents == wanted
}

test "the last year trades with the one before it" {
  var percents: List<Percent> = [25, 25, 25, 25]
  set_percent(edit percents, 3, 10)
  expect percents == [25, 25, 40, 10]
  set_percent(edit percents, 3, 60)
  expect percents == [25, 15, 0, 60]
}
