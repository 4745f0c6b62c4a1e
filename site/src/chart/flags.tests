import test_tabs { BrowserTab, css, open_blank_tab, open_tab, role }
import ../helpers { chart_days, point_at_day, readout, sample_outcome, slide, staircase }

with test_tabs

const departure_pin = `[data-event="departure"] .pin`

fn flags(tab: BrowserTab) -> List<Text> { tab.texts(css(".flag")) }

fn hold(tab: BrowserTab, selector: Str) {
  tab.hover(css(selector))
  tab.pointer_down()
}

test "each pin sits on the staircase, on its event's day" {
  tab = open_tab("/")
  plot = tab.bounding_box("Date to read")
  found = tab.bounding_boxes(css(".pin")).map(
    pin => (
      ((pin.x + pin.width / 2.0 - plot.x) / plot.width * 100.0).round(),
      ((plot.y + plot.height - pin.y - pin.height / 2.0) / plot.height * 100.0).round(),
    )
  )

  // The pins are at 16, 25 and 40 forty-eighths of the grant.
  expect found == [(30.0, 33.0), (54.0, 52.0), (67.0, 83.0)]
  expect flags(tab) == ["Leave Jun 14, 2028", "Company sold Jun 29, 2029", "Let go Feb 4, 2030"]
}

test "the staircase redraws during a drag, and stays as it's dropped" {
  tab = open_tab("/")
  hold(tab, departure_pin)
  point_at_day(tab, 300)
  expect readout(tab).ends_with("2027 | 0 | 0 | 12,000 | 12,000")
  expect staircase(tab) == "M0 100H{chart_days}"
  point_at_day(tab, 380)
  tab.pointer_up()
  point_at_day(tab, 1500)
  tab.hover(css("h1"))
  expect readout(tab).ends_with("2028 | 3,000 | 0 | 9,000 | 12,000")
}

test "an event stops at the start of the grant" {
  tab = open_tab("/")
  hold(tab, departure_pin)
  point_at_day(tab, -200)
  tab.pointer_up()
  expect flags(tab)[2] == "Let go Jan 31, 2027"
}

test "the scale holds still while a leave is stretched, and then makes room" {
  tab = open_tab("/")
  hold(tab, ".stretcher")
  point_at_day(tab, 1400)
  expect tab.attribute("Date to read", "aria-valuemax") == "{chart_days}"
  tab.pointer_up()
  expect tab.attribute("End of Leave", "aria-valuenow") == "1230"
  slide(tab, "Length", 5)
  expect tab.attribute("Date to read", "aria-valuemax") == "2008"
}

test "Escape puts back what's being dragged" {
  tab = open_tab("/")
  hold(tab, departure_pin)
  point_at_day(tab, 300)
  tab.press("escape")
  point_at_day(tab, 200)
  tab.pointer_up()
  tab.hover(css("h1"))
  expect readout(tab) == sample_outcome
}

test "an interrupted touch puts the event back" {
  tab = open_blank_tab()
  tab.add_touch_screen()
  tab.visit("/")
  tab.finger_down(css(departure_pin), 8.0, 8.0)
  tab.finger_move("Date to read", 20.0, 40.0)
  expect readout(tab).ends_with("| 0 | 0 | 12,000 | 12,000")
  tab.cancel_touch()
  expect readout(tab) == sample_outcome
}

test "the keys move an event by a day or a month" {
  tab = open_tab("/")
  tab.press_in(css(`.handle[data-event="departure"]`), "shift+right")
  tab.press("left")
  expect readout(tab) == "In the end, on Mar 3, 2030 | 10,125 | 0 | 1,875 | 12,000"
}

test "Page Up and Page Down move an event by a month, and End to the chart's edge" {
  tab = open_tab("/")
  tab.focus(css(`.handle[data-event="sale"]`))
  for (key, date) in [
    ("pageup", "Jul 29"),
    ("pagedown", "Jun 29"),
    ("pagedown", "May 29"),
    ("ctrl+z", "Jun 29"),
    ("ctrl+y", "May 29"),
  ] {
    tab.press(key)
    expect flags(tab)[1] == "Company sold {date}, 2029"
  }

  tab.press_in(css(`.handle[data-event="departure"]`), "end")
  expect flags(tab)[2] == "Let go Jul 31, 2031"
  expect readout(tab) == "In the end, on May 31, 2031 | 12,000 | 0 | 0 | 12,000"
}

test "removing an event while it's held doesn't leave the page stuck in a drag" {
  tab = open_tab("/")
  hold(tab, departure_pin)
  point_at_day(tab, 300)
  tab.press_in("Remove Let go", "enter")
  tab.pointer_up()
  tab.reload()
  expect flags(tab) == ["Leave Jun 14, 2028", "Company sold Jun 29, 2029"]
}
