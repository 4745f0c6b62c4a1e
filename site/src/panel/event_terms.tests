import test_tabs { BrowserTab, css, open_tab }
import ../helpers { chosen_pause, copied_link, readout, sample_outcome, slide, staircase, summary }

with test_tabs

const after_those_days = "In the end, on Feb 4, 2030 | 10,125 | 0 | 1,875 | 12,000"

fn open_with_30_allowed() -> BrowserTab {
  tab = open_tab("/")
  tab.click("Leave and sale")
  expect tab.value("Days allowed") == "0" and chosen_pause(tab) == []
  slide(tab, "Days allowed", 30)
  tab
}

test "where a pause starts is saved, linked and undone" {
  tab = open_with_30_allowed()
  expect chosen_pause(tab) == ["After those days"] and readout(tab) == after_those_days
  tab.click("From its first day")
  expect readout(tab) == sample_outcome
  tab.click("Undo")
  expect chosen_pause(tab) == ["After those days"] and readout(tab) == after_those_days
  tab.click("Redo")

  said = summary(tab)
  link = copied_link(tab)
  tab.reload()
  for again in [tab, open_tab(link, browser: "another")] {
    again.click("Leave and sale")
    expect chosen_pause(again) == ["From its first day"] and again.value("Days allowed") == "30"
    expect readout(again) == sample_outcome and summary(again) == said
  }
}

test "the hint, the card, the staircase and the schedule follow the choice" {
  tab = open_with_30_allowed()
  tab.click("From its first day")
  expect tab.has_text(css(".hint"), "An absence of up to 30 days pauses nothing.")
  expect tab.texts(css("article p"))[0]
    == "The absence is longer than the 30 days allowed. The clock pauses for 120 days, so every later installment comes that much later."
  expect tab.texts(css(".schedule tbody tr"))
    .has("Oct 28, 2028 Installment, moved from Jun 30, 2028 +250 4,250 7,750 0")

  // All 120 days are paused, as they are when none are allowed.
  expect staircase(tab) == staircase(open_tab("/", browser: "another"))
}

test "the choice is only offered while it matters, and is remembered meanwhile" {
  tab = open_with_30_allowed()
  tab.click("From its first day")
  tab.click(each("Carries on", "Catches up later"))
  expect chosen_pause(tab) == []
  tab.click("Pauses")
  slide(tab, "Days allowed", 0)
  expect chosen_pause(tab) == []
  slide(tab, "Days allowed", 1)
  expect chosen_pause(tab) == ["From its first day"]
}
