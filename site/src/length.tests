// Trying another length has to cut or spread other terms, but mustn't lose them.
import test_tabs { BrowserTab, open_tab }
import ./helpers { slide, year_weights }

with test_tabs

fn open_with(template: Str) -> BrowserTab {
  tab = open_tab("/")
  tab.click("Common terms")
  tab.click(template)
  tab
}

test "each arrow key on Length spreads the weights that were chosen" {
  tab = open_with("Back-loaded")
  for (key, weights) in [
    ("right", "4% 10% 22% 32% 32%"),
    ("left", "5% 15% 40% 40%"),
    ("left", "10% 37% 53%"),
    ("right", "5% 15% 40% 40%"),
  ] {
    tab.press_in("Length", key)
    expect year_weights(tab) == weights
  }
}

test "a wait that Length cut short comes back, until something else is changed" {
  tab = open_with("All at once")
  slide(tab, "Length", 1)
  expect tab.value("Waiting period (cliff)") == "12"
  slide(tab, "Length", 3)
  expect tab.value("Waiting period (cliff)") == "36"
  slide(tab, "Length", 2)
  tab.click("Quarter")
  slide(tab, "Length", 3)
  expect tab.value("Waiting period (cliff)") == "24"
}
