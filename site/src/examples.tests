import test_tabs { css, open_tab }
import ./helpers { chosen_terms, pick, readout, sample_outcome, summary }

with test_tabs

test "each set of common terms gives the sample story its own ending" {
  tab = open_tab("/")
  for (title, vested) in [
    ("Classic", "8,000"),
    ("Back-loaded", "4,800"),
    ("Front-loaded", "10,000"),
    ("All at once", "0"),
    ("Advisor", "12,000"),
    ("Executive", "12,000"),
  ] {
    pick(tab, "Common terms", title)
    expect tab.texts(css(".readout .vested dd")) == [vested]
  }
}

test "of the common terms, only Executive gives leavers anything" {
  set_time_limit(2m)
  tab = open_tab("/")
  tab.click("Leaving")
  pick(tab, "Common terms", "Executive")
  expect chosen_terms(tab) == ["Extra months", "Pro rata", "Everything"]
  expect summary(tab)[6]
    == [
      "Vested shares are kept.",
      "Someone who resigns or is dismissed for cause forfeits any shares that are still unvested after the last day of work.",
      "Someone who is let go has 12 extra months added to the whole months served, and gets what the plan vests in that many. The waiting period still applies, and the rest is forfeited.",
      "Someone who retires gets shares pro rata, with no waiting period: each completed period's installment, and part of the next for the days served, rounded down. The rest is forfeited.",
      "Someone who leaves through death or disability gets everything that's unvested, on the last day of work.",
      "For Let go, protection applies instead if it releases at least as many.",
      "Paused days don't count as served. What a sale released isn't deducted.",
    ].join(" ")
  pick(
    tab,
    "Common terms",
    each("Classic", "Back-loaded", "Front-loaded", "All at once", "Advisor"),
  )
  expect chosen_terms(tab) == ["Forfeit", "Forfeit", "Forfeit"]
}

test "a sample story replaces the events, and can be undone" {
  tab = open_tab("/")
  pick(tab, "Sample stories", "Resigns a day before the first shares")
  expect tab.texts(css(".flag")) == ["Resigns Jan 30, 2028"]
  expect readout(tab) == "In the end, on Jan 30, 2028 | 0 | 0 | 12,000 | 12,000"
  tab.click("Undo")
  expect readout(tab) == sample_outcome
  pick(tab, "Sample stories", "Is let go a day too late to be protected")
  expect tab.has_text(css("article p"), "The protection had ended 1 day earlier.")
}

test "the sample story of a leave puts off the first shares, or holds them" {
  tab = open_tab("/")
  pick(tab, "Sample stories", "Is on leave when the first shares are due")
  expect tab.texts(css(".flag")) == ["Leave Dec 2, 2027"] and tab.value("Leave days") == "180"
  expect tab.texts(css(".schedule tbody tr"))[3]
    == "Jul 29, 2028 Waiting period ends, moved from Jan 31, 2028 +3,000 3,000 9,000 0"
  tab.click("Leave and sale")
  tab.click("Catches up later")
  expect tab.texts(css(".schedule tbody tr"))[2..4] == [
    "May 30, 2028 Back from leave. Held shares vest +3,750 3,750 8,250 0",
    "May 31, 2028 Installment +250 4,000 8,000 0",
  ]
}
