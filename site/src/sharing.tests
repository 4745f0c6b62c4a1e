import test_tabs { BrowserTab, open_tab, role }
import ./helpers { readout, sample_outcome, slide }

with test_tabs

const two_years = "In the end, on May 31, 2029 | 12,000 | 0 | 0 | 12,000"

fn link_to_two_years() -> Text {
  sender = open_tab("/", browser: "sender")
  slide(sender, "Length", 2)
  sender.click("Copy link")
  link = sender.copied() else ""
  expect link.starts_with("http")
  "/#{link.cut('#').1 else ""}"
}

test "a link opens the same design in another browser, and only once" {
  tab = open_tab(link_to_two_years())
  expect readout(tab) == two_years and tab.address() == "/"
  slide(tab, "Length", 4)
  tab.reload()
  expect readout(tab) == sample_outcome
}

test "a link asks before it replaces someone's own design" {
  (link, tab) = (link_to_two_years(), open_tab("/"))
  tab.click("Remove Let go")
  own = readout(tab)
  tab.visit(link)
  tab.click("Keep mine")
  expect readout(tab) == own
  tab.visit(link)
  tab.click("Open it")
  expect readout(tab) == two_years
  tab.click("Undo")
  expect readout(tab) == own
}

test "a damaged link says so, and changes nothing" {
  tab = open_tab(link_to_two_years()[..60])
  expect tab.is_visible("That link is damaged or incomplete, so it wasn't opened.")
  expect readout(tab) == sample_outcome
}
