import test_tabs { css, open_tab }
import ../helpers { point_at_day, readout, sample_outcome }

with test_tabs

test "the keys read the totals on any day" {
  tab = open_tab("/")
  expect readout(tab) == sample_outcome
  tab.press_in("Date to read", "left")
  expect readout(tab) == "At the close of Feb 3, 2030 | 8,000 | 4,000 | 0 | 12,000"
  tab.press("shift+left")
  expect readout(tab) == "At the close of Jan 3, 2030 | 7,750 | 4,250 | 0 | 12,000"
  tab.press("home")
  tab.press("left")
  expect readout(tab) == "At the close of Jan 31, 2027 | 0 | 12,000 | 0 | 12,000"
  tab.press("tab")
  expect readout(tab) == sample_outcome
}

test "the pointer reads the totals under it, until it leaves" {
  tab = open_tab("/")
  plot = tab.bounding_box("Date to read")
  point_at_day(tab, 380)
  expect readout(tab).ends_with("2028 | 3,000 | 9,000 | 0 | 12,000")

  // The cursor's dot is on the first step, three quarters of the way down.
  dot = tab.bounding_box(css(".cursor i"))
  expect ((dot.y + dot.height / 2.0 - plot.y) / plot.height * 100.0).round() == 75.0
  tab.hover(css("h1"))
  expect readout(tab) == sample_outcome
}
