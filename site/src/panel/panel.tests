import test_tabs { css, open_tab, role }
import ../helpers { enter, readout, sample_outcome, slide, staircase }

with test_tabs

test "length, waiting period and frequency reshape the staircase" {
  tab = open_tab("/")
  slide(tab, "Length", 1)
  slide(tab, "Waiting period (cliff)", 7)
  tab.click("Quarter")

  // Two quarters wait for August 31, and the others fall on October 31 and January 31.
  expect staircase(tab).starts_with("M0 100H212V50.00H273V25.00H365V0.00H")
  expect readout(tab) == "In the end, on Jan 31, 2028 | 12,000 | 0 | 0 | 12,000"
}

test "a grant can't be shorter than its waiting period" {
  tab = open_tab("/")
  slide(tab, "Waiting period (cliff)", 40)
  slide(tab, "Length", 2)
  expect tab.value("Waiting period (cliff)") == "24"
}

test "rounding decides where the odd shares go" {
  tab = open_tab("/")
  enter(tab, "Shares", "100")
  tab.click("Leave and sale")
  slide(tab, "If then let go (double trigger)", 0)
  tab.click("Schedule")

  // By the last day of work, 32 of 48 installments have vested, which is 66.7 shares.
  for (choice, vested) in [
    ("Round the running total down", "66"),
    ("Round it to the nearest share", "67"),
    ("Put spare shares in the first installment", "68"),
    ("Put spare shares in the last installment", "64"),
  ] {
    tab.type("Rounding", choice)
    expect tab.texts(css(".readout .vested dd")) == [vested]
  }
}

test "the terms for leave and a sale change the outcome" {
  tab = open_tab("/")
  tab.click("Leave and sale")
  slide(tab, "Days allowed", 60)
  expect tab.has_text(css(".hint"), "The clock pauses after the first 60 days of an absence.")
  expect readout(tab).ends_with("| 10,250 | 0 | 1,750 | 12,000")
  tab.click("Carries on")
  expect readout(tab).ends_with("| 10,500 | 0 | 1,500 | 12,000")
  tab.click("Catches up later")
  expect tab.has_text(css("article p"), "The absence holds up 1,000 shares until Oct 12, 2028")
  slide(tab, "Protected for", 7)
  expect readout(tab).ends_with("| 9,000 | 0 | 3,000 | 12,000")
  slide(tab, "At the sale (single trigger)", 100)
  expect readout(tab) == "In the end, on Jun 29, 2029 | 12,000 | 0 | 0 | 12,000"
}

test "a number of shares that makes no sense is refused, with the reason" {
  tab = open_tab("/")
  for typed in ["", "0", "-5", "12.5", "1,5", "many", "1000000001", "99999999999999999999"] {
    enter(tab, "Shares", typed)
    expect tab.texts(role(:alert)) == ["Enter a whole number from 1 to 1,000,000,000."]
    expect tab.value("Shares") == "12,000" and readout(tab) == sample_outcome
  }

  enter(tab, "Shares", "24,000")
  expect tab.texts(role(:alert)) == []
  expect readout(tab).ends_with("| 20,000 | 0 | 4,000 | 24,000")
}

test "the click that leaves a refused number still counts" {
  tab = open_tab("/")
  tab.type("Shares", "many")

  // Asking for the layout moves this test to a browser in which a click can miss.
  _ = tab.bounding_box("Quarter")
  tab.click("Quarter")
  expect tab.attribute("Quarter", "aria-pressed") == "true"
  expect tab.texts(role(:alert)) == ["Enter a whole number from 1 to 1,000,000,000."]
}

test "a start date that's left blank or out of range is put back" {
  tab = open_tab("/")
  for typed in ["", "0020-01-31"] {
    tab.type("Start date", typed)
    tab.focus("Shares")
    expect tab.texts(role(:alert)) == ["Enter a date from Jan 1, 1970 to Dec 31, 2199."]
    expect tab.value("Start date") == "2027-01-31" and readout(tab) == sample_outcome
  }

  tab.type("Start date", "2027-02-01")
  expect readout(tab).starts_with("In the end, on Feb 5, 2030")
  expect tab.texts(role(:alert)) == []
}

test "a sentence by Start date says that the events move with it, and they do" {
  tab = open_tab("/")
  warning = "Changing the start date moves the events too."
  for width in [320, 390, 810, 1280] {
    tab.resize(width, 800)
    (field, said) = (tab.bounding_box("Start date"), tab.bounding_box(css("p", text: warning)))
    expect 0.0 <= said.y - (field.y + field.height) < 20.0
    expect said.x >= 0.0 and said.x + said.width <= F64(width)
  }

  tab.type("Start date", "2027-02-28")
  expect tab.texts(css(".flag"))
    == ["Leave Jul 12, 2028", "Company sold Jul 27, 2029", "Let go Mar 4, 2030"]
}

test "sliding down to one year and back, without letting go, loses nothing" {
  tab = open_tab("/")
  slide(tab, "Waiting period (cliff)", 40)
  slide(tab, "Year 1", 70)
  slider = tab.bounding_box("Length")
  tab.point_at("Length", slider.width / 3.0, slider.height / 2.0)
  tab.pointer_down()
  tab.point_at("Length", 0.0, slider.height / 2.0)
  expect tab.value("Waiting period (cliff)") == "12"
  tab.point_at("Length", slider.width / 3.0, slider.height / 2.0)
  tab.pointer_up()
  expect tab.value("Waiting period (cliff)") == "40"
  expect tab.texts(css(".year b")) == ["70%", "25%", "5%", "0%"]
}

test "terms that the story doesn't use say which event to add" {
  tab = open_tab("/")
  tab.click("Leave and sale")
  expect not tab.is_visible("Add a sale to the staircase to try this.")
  tab.click("Remove Company sold")
  expect tab.is_visible("Add a sale to the staircase to try this.")
}
