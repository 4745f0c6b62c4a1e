import test_tabs { BrowserTab, css, open_tab }
import ../helpers { push, readout, sample_outcome, slide, summary }

with test_tabs

test "a design is still there after a reload" {
  tab = open_tab("/")
  slide(tab, "Year 1", 70)
  tab.click("Remove Leave")
  before = (readout(tab), tab.texts(css(".summary dd")))
  tab.reload()
  expect before.0 != sample_outcome
  expect (readout(tab), tab.texts(css(".summary dd"))) == before
}

test "a date that's just been typed is still there after a reload" {
  tab = open_tab("/")
  tab.type("Start date", "2027-06-15")
  tab.reload()
  expect tab.value("Start date") == "2027-06-15"
}

test "a date that's picked from the browser's calendar is used, and is there after a reload" {
  tab = open_tab("/")

  // Only a real browser has a calendar, and asking for the layout moves this test to one.
  _ = tab.bounding_box("Start date")
  tab.press_in("Start date", "space")

  // The calendar takes a moment to open, and until then this key changes nothing.
  for _ in 0..200 {
    if tab.value("Start date") != "2027-01-31" { break }
    tab.press("right")
  }

  tab.press("enter")
  picked = tab.value("Start date")
  expect picked.starts_with("2027-02-") and readout(tab) != sample_outcome
  tab.reload()
  expect tab.value("Start date") == picked
}

test "a slider whose touch was interrupted is put back, and still is after a reload" {
  tab = open_tab("/")
  push(tab, "Length", 0.34, 0.78)
  expect tab.value("Length") == "8"
  tab.cancel_touch()
  expect tab.value("Length") == "4"
  tab.reload()
  expect tab.value("Length") == "4"
}

test "changes are undone and redone one at a time" {
  tab = open_tab("/")
  tab.click("Month")
  expect tab.is_disabled("Undo")
  tab.click("Remove Let go")
  slide(tab, "Length", 2)
  tab.press("ctrl+z")
  expect readout(tab) == "In the end, on May 31, 2031 | 12,000 | 0 | 0 | 12,000"
  tab.click("Undo")
  expect readout(tab) == sample_outcome and tab.is_disabled("Undo")
  tab.press("ctrl+shift+z")
  tab.click("Redo")
  expect readout(tab) == "In the end, on May 31, 2029 | 12,000 | 0 | 0 | 12,000"
  expect tab.is_disabled("Redo")
}

test "a held key, and a typed date, are each one step" {
  tab = open_tab("/")
  tab.focus(css(`.handle[data-event="departure"]`))
  tab.key_down("right")
  for _ in 0..3 { tab.key_repeat("right") }
  tab.key_up("right")
  tab.type("Let go date", "2029-12-25")
  tab.click("Undo")
  expect readout(tab).starts_with("In the end, on Feb 8, 2030")
  tab.click("Undo")
  expect readout(tab) == sample_outcome and tab.is_disabled("Undo")
}

test "touching a slider keeps the date that was just typed" {
  tab = open_tab("/")
  tab.type("Start date", "2027-06-15")
  push(tab, "Length", 0.34, 0.78)
  tab.finger_up()
  expect summary(tab)[0].contains("over 8 years, starting on Jun 15, 2027")
}

test "a year can be weighted after an unfinished touch has added it" {
  tab = open_tab("/")
  tab.resize(1280, 1200)
  push(tab, "Length", 0.34, 0.78)
  push(tab, "Year 7", 0.15, 1.0, finger: 2)
  tab.finger_up(finger: 2)
  expect tab.texts(css(".year b")) == ["0%", "0%", "0%", "0%", "0%", "0%", "100%", "0%"]
}

fn drag_departure(tab: BrowserTab, stops: [F64]) {
  tab.hover(css(`[data-event="departure"] .pin`))
  tab.pointer_down()
  for x in stops { tab.point_at("Date to read", x, 40.0) }
}

test "a whole drag is one step, and an undo in the middle of one only cancels it" {
  tab = open_tab("/")
  drag_departure(tab, [300.0, 20.0])
  tab.pointer_up()
  drag_departure(tab, [300.0, 500.0])
  tab.press("ctrl+z")
  tab.pointer_up()
  tab.hover(css("h1"))
  expect readout(tab).ends_with("| 0 | 0 | 12,000 | 12,000")
  tab.click("Undo")
  expect readout(tab) == sample_outcome and tab.is_disabled("Undo")
}

test "two tabs share a design, and neither can undo the other's work" {
  (first, second) = (open_tab("/"), open_tab("/"))
  first.click("Remove Let go")
  slide(second, "Length", 2)
  expect readout(first) == "In the end, on May 31, 2029 | 12,000 | 0 | 0 | 12,000"
  expect first.is_disabled("Undo") and second.is_enabled("Undo")
}

test "putting back a gesture doesn't erase what another tab has saved since it began" {
  (first, second) = (open_tab("/"), open_tab("/"))
  first.type("Start date", "2027-06-15")
  slide(second, "Length", 2)
  first.type("Start date", "")
  for tab in [first, second] { expect summary(tab)[0].contains("over 2 years") }
}

test "a date that's just been typed can be undone at once, and rules out an earlier redo" {
  tab = open_tab("/")
  tab.click("Quarter")
  tab.click("Undo")
  tab.type("Start date", "2027-06-15")
  expect tab.is_enabled("Undo") and tab.is_disabled("Redo")
}

test "the page goes on working when it can't save" {
  tab = open_tab("/")
  tab.set_storage_full(true)
  tab.click("Remove Let go")
  expect readout(tab) == "In the end, on May 31, 2031 | 12,000 | 0 | 0 | 12,000"
}
