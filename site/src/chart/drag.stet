// An event that's being dragged.
import ../rules/story { Grip }
import ./frame { Frame }

// The frame is kept from the start of the drag, so that the scale can't change under the pointer.
pub data Drag {
  grip: Grip,
  pointer: Int,
  frame: Frame,
  plot_width: F64,
  from_x: F64,
  from_day: Int,
}

// The event moves as far as the pointer has, so it doesn't jump when it's grabbed off center.
pub fn Drag.day_at(self, x: F64) -> Size {
  @frame.day_at(F64(@from_day) / F64(@frame.days) + (x - @from_x) / @plot_width)
}
