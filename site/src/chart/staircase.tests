import test_tabs { css, open_tab }
import ../helpers { staircase }

with test_tabs

test "the first visit draws the sample grant" {
  tab = open_tab("/")
  expect tab.texts(css(".tick b")) == ["Start", "1 year", "2 years", "3 years", "4 years"]
  expect tab.texts(css(".tick span"))[4] == "Jan 2031"

  // A quarter vests at the cliff, and being let go takes two thirds to five sixths.
  line = staircase(tab)
  expect line.starts_with("M0 100H365V75.00H394V72.92")
  expect line.ends_with("H1093V33.33H1100V16.67H1642")
}
