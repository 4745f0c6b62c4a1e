// The staircase as SVG paths, which measure across in days and down in percent.
must not panic

import ../rules/history { History, eve }
import ../rules/standing { Gains }
import ./frame { Frame }

// `counted` picks which of a day's gains make the path climb.
pub fn stairs(frame: Frame, history: History, counted: fn(Gains) -> Int) -> Text {
  claim terminates

  var path = "M0 100", total = 0
  for day, standing in history.days {
    invariant 0 <= total <= eve(history.plan, history.days, day).balance.vested

    gained = counted(standing.gains)
    if gained == 0 or day > frame.days { continue }
    total += gained
    path.add("H{day}V{frame.y(total).to_fixed(2)}")
  }

  "{path}H{frame.days}"
}

// Closes a staircase along the bottom of the chart, so that it can be filled.
pub fn filled(stairs: Str) -> Text { "{stairs}V100Z" }
