// The sample stands in for a saved design that can't be read, and mustn't be taken for it.
import test_tabs { BrowserTab, open_blank_tab, wait }
import ./helpers { readout, sample_outcome, summary }

with test_tabs

const message = "Your saved design couldn't be read, so this is the sample."

fn open_with_saved(text: Str) -> BrowserTab {
  tab = open_blank_tab()
  tab.store(:local, "design", text)
  tab.visit("/")
  tab
}

test "a saved design that can't be read is reported, until the design is changed" {
  tab = open_with_saved("nonsense")
  wait(1m)
  expect readout(tab) == sample_outcome and tab.is_visible(message)
  tab.click("Quarter")
  expect not tab.is_visible(message)
  tab.reload()
  expect summary(tab)[2].contains("quarterly") and not tab.is_visible(message)
  expect tab.stored(:local, "design.unread") == "nonsense"
}
