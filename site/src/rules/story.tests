const one_leave = Story { leaves: [Leave { from: 100, days: 30 }] }

test "a leave covers its first day, but not the first day back" {
  expect [99, 100, 129, 130].map(day => one_leave.on(day).is_on_leave) == [false, true, true, false]
}

test "moving a leave keeps its length, and moving its end keeps its start" {
  expect one_leave.moved(:leave(0), -5).leaves == [Leave { from: 0, days: 30 }]
  expect one_leave.moved(:leave_end(0), 160).leaves == [Leave { from: 100, days: 60 }]
  expect one_leave.moved(:leave_end(0), 50).leaves == [Leave { from: 100, days: 1 }]
  expect one_leave.moved(:leave_end(0), 5000).leaves == [Leave { from: 100, days: 730 }]
}

test "moving an event that isn't there does nothing" {
  expect one_leave.moved(each(Grip.leave(1), Grip.leave_end(1), Grip.sale, Grip.departure), 9)
    == one_leave
}
