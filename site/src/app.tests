import test_tabs { BrowserTab, css, open_tab }
import ./helpers { enter, slide }

with test_tabs

fn make_the_largest_design(tab: BrowserTab) {
  tab.type("Shares", "1000000000")
  slide(tab, "Length", 10)
  for _ in 0..3 { tab.click("Add leave") }
  enter(tab, "Let go date", "2047-01-31")
}

test "nothing sticks out sideways, even with the largest design" {
  tab = open_tab("/")
  make_the_largest_design(tab)
  for width in [320, 390, 800, 1024] {
    tab.resize(width, 800)
    expect not tab.overflows_horizontally(css("html"))
  }
}

test "the longest flag fits beside the widest axis, on the narrowest phone" {
  tab = open_tab("/")
  tab.resize(320, 800)
  tab.type("Shares", "1000000000")
  tab.type("Let go date", "2027-01-31")
  tab.type("Why", "Dismissed for cause")
  tab.click("Leaving")
  expect not tab.overflows_horizontally(css("html"))
}

test "on a phone, a small staircase stays in sight while the terms are changed" {
  tab = open_tab("/")
  expect not tab.is_visible(css(".thumbnail"))
  tab.resize(390, 600)
  tab.click("More late")
  tab.focus("Rounding")
  expect 0.0 <= tab.bounding_box(css(".thumbnail")).y < 300.0
  expect tab.texts(css(".thumbnail b")) == ["9,000 vested"]
}

test "a printout has the staircase, the summary and the whole schedule, but no controls" {
  tab = open_tab("/")
  expect tab.is_visible("Length") and tab.is_visible("Download CSV")
  tab.set_printing(true)
  expect not tab.is_visible("Length") and not tab.is_visible("Download CSV")
  expect tab.is_visible(css(".plot")) and tab.is_visible("In plain words")
  expect tab.texts(css(".schedule .what")).size == 26
}

test "the page survives someone who presses anything" {
  set_time_limit(2m)
  open_tab("/").run_random_steps(80)
}
