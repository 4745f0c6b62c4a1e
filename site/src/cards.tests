import test_tabs { css, open_tab, role }
import ./helpers { readout, sample_outcome }

with test_tabs

test "each card says what its event did" {
  tab = open_tab("/")
  expect tab.texts(css("article p")) == [
    "The clock pauses for 120 days, so every later installment comes that much later.",
    "Nothing is released on the day. The employee is protected through Jun 29, 2030.",
    "The employee keeps 10,000 shares and forfeits 2,000. Being let go while protected released 2,000 shares early.",
  ]
}

test "leaves that overlap give the delay that the schedule has" {
  tab = open_tab("/")
  tab.click("Add leave")
  for said in tab.texts(css("article p"))[..2] {
    expect said
      == "The clock pauses for 203 days, so every later installment comes that much later. It runs into another leave, so they count as one absence, and this is for all of it."
  }

  // March 31 and 203 days make October 20.
  expect tab.texts(css(".schedule tbody tr", showing: "moved from Mar 31, 2028"))
    == ["Oct 20, 2028 Installment, moved from Mar 31, 2028 +250 3,500 8,500 0"]
}

test "an event's details can be typed, and its flag follows" {
  tab = open_tab("/")
  tab.type("Leave date", "2027-06-01")
  tab.type("Leave days", "365")
  tab.press("enter")
  tab.type("Let go date", "2029-01-29")
  tab.click(role(:button, "Resigns"))
  expect tab.texts(css(".flag"))
    == ["Leave Jun 1, 2027", "Company sold Jun 29, 2029", "Resigns Jan 29, 2029"]
  expect tab.has_text(css("article p"), "The waiting period had 1 day left.")
  expect readout(tab) == "In the end, on Jan 29, 2029 | 0 | 0 | 12,000 | 12,000"
}

test "a field follows its flag" {
  tab = open_tab("/")
  tab.press_in("End of Leave", "right")
  tab.press_in(css(`.handle[data-event="sale"]`), "left")
  expect (tab.value("Leave days"), tab.value("Company sold date")) == ("121", "2029-06-28")
}

test "an event can't be dated before the grant" {
  tab = open_tab("/")
  tab.type("Let go date", "2027-01-30")
  tab.press("enter")
  expect tab.texts(role(:alert)) == ["Enter a date from Jan 31, 2027 to Jan 31, 2047."]
  expect readout(tab) == sample_outcome
}

test "a half-typed date is put back when a flag is grabbed" {
  tab = open_tab("/")

  // On its way to the year 20, the field holds December 5, 2030.
  tab.type("Let go date", "2030-12-05")
  tab.type("Let go date", "0020-12-05")
  tab.click(css(`[data-event="sale"] .flag`))
  expect tab.value("Let go date") == "2030-02-04" and readout(tab) == sample_outcome
}

test "events can be removed until none is left, and added again" {
  tab = open_tab("/")
  expect tab.is_disabled("Add sale") and tab.is_disabled("Add departure")
  for title in ["Leave", "Company sold", "Let go"] { tab.click("Remove {title}") }
  expect tab.has_text(css(".cards"), "Nothing happens in this story.")
  expect readout(tab) == "In the end, on Jan 31, 2031 | 12,000 | 0 | 0 | 12,000"
  tab.click("Add departure")
  expect readout(tab) == "In the end, on Jan 30, 2030 | 8,750 | 0 | 3,250 | 12,000"
}

test "there's room for four leaves, and a double click removes only one" {
  tab = open_tab("/")
  for _ in 0..3 { tab.click("Add leave") }
  expect tab.is_disabled("Add leave")
  tab.double_click("Remove Leave 1")
  expect tab.texts(css("article h3")) == ["Leave 1", "Leave 2", "Leave 3", "Company sold", "Let go"]
  expect tab.value("Leave 1 days") == "90"
}
