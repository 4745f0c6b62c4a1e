const one_leave = Story { leaves: [Leave { from: 100, days: 30 }] }

test "a leave covers its first day, but not the first day back" {
  expect [99, 100, 129, 130].map(day => one_leave.on(day).is_on_leave) == [false, true, true, false]
}

test "moving a leave keeps its length, and moving its end keeps its start" {
  expect one_leave.moved(:leave(0), -5).leaves == [Leave { from: 0, days: 30 }]
  expect one_leave.moved(:leave_end(0), 160).leaves == [Leave { from: 100, days: 60 }]
  expect one_leave.moved(:leave_end(0), 50).leaves == [Leave { from: 100, days: 1 }]
  expect one_leave.moved(:leave_end(0), 5000).leaves == [Leave { from: 100, days: 730 }]
}

test "moving an event that isn't there does nothing" {
  expect one_leave.moved(each(Grip.leave(1), Grip.leave_end(1), Grip.sale, Grip.departure), 9)
    == one_leave
}

test "a new leave goes after the others, or in the latest gap if there's no room there" {
  (back, expected) = each((130, 417), (620, 650), (7304, 7305), (7305, 7184))
  story = Story { leaves: [Leave { from: back - 30, days: 30 }] }
  expect story.with_new(:leave, 1461).leaves[1] == Leave { from: expected, days: 90 }
}

test "a new leave has a day of work on each side" (story: Story, grant_days: Day) {
  added = story.with_new(:leave, grant_days).leaves.get(story.leaves.size) else return
  for other in story.leaves {
    expect added.from > other.back() or added.back() < other.from
  }
}
