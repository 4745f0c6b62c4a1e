expect split(18, [1, 1, 1, 1], :down) == [4, 5, 4, 5]
expect split(18, [1, 1, 1, 1], :nearest) == [5, 4, 5, 4]
expect split(18, [1, 1, 1, 1], :spare_first) == [6, 4, 4, 4]
expect split(18, [1, 1, 1, 1], :spare_last) == [4, 4, 4, 6]

test "thirds tell the three running totals apart" {
  expect split(10, [1, 1, 1], :down) == [3, 3, 4]
  expect split(10, [1, 1, 1], :nearest) == [3, 4, 3]
  expect split(10, [1, 1, 1], :up) == [4, 3, 3]
}

test "spare shares pass over a part that has no weight" {
  expect split(7, [0, 1, 1, 0], :spare_first) == [0, 4, 3, 0]
  expect split(7, [0, 1, 1, 0], :spare_last) == [0, 3, 4, 0]
}

test "a single share goes to one part" {
  expect split(1, [1, 1, 1], :down) == [0, 0, 1]
  expect split(1, [1, 1, 1], :up) == [1, 0, 0]
}
