import test_tabs { BrowserTab, css, open_tab }
import ./helpers { readout, sample_outcome }

with test_tabs

fn pick(tab: BrowserTab, menu: Str, item: Str) {
  tab.click(menu)
  tab.click(item)
}

test "each set of common terms gives the sample story its own ending" {
  tab = open_tab("/")
  for (title, vested) in [
    ("Classic", "8,000"),
    ("Back-loaded", "4,800"),
    ("Front-loaded", "10,000"),
    ("All at once", "0"),
    ("Advisor", "12,000"),
    ("Executive", "12,000"),
  ] {
    pick(tab, "Common terms", title)
    expect tab.texts(css(".readout .vested dd")) == [vested]
  }
}

test "a sample story replaces the events, and can be undone" {
  tab = open_tab("/")
  pick(tab, "Sample stories", "Resigns a day before the first shares")
  expect tab.texts(css(".flag")) == ["Resigns Jan 30, 2028"]
  expect readout(tab) == "In the end, on Jan 30, 2028 | 0 | 0 | 12,000 | 12,000"
  tab.click("Undo")
  expect readout(tab) == sample_outcome
  pick(tab, "Sample stories", "Is let go a day too late to be protected")
  expect tab.has_text(css("article p"), "The protection had ended 1 day earlier.")
}
