import time
import ../rules/helpers { busy_designs }
import ../words/reading { paydays }

test "the staircase has a step for each row of the schedule that vests shares" (seed: Int) {
  set_time_limit(2m)
  for design in busy_designs(seed) {
    history = History(design.terms, design.story)
    frame = Frame.around(history)
    steps = paydays(history).map(row => {
      below_the_top = 100.0 * F64(row.unvested + row.forfeited) / F64(design.terms.shares)
      "H{time.days_between(design.terms.start, row.date)}V{below_the_top.to_fixed(2)}"
    })

    expect stairs(frame, history, gains => gains.total()) == "M0 100{steps.join("")}H{frame.days}"
  }
}
