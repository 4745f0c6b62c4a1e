import test_tabs { BrowserTab, css, open_tab }
import ../helpers {
  chart_days, choose_term, chosen_terms, copied_link, readout, sample_outcome, slide, staircase,
  summary,
}

with test_tabs

fn open_leaving() -> BrowserTab {
  tab = open_tab("/")
  tab.click("Leaving")
  tab
}

test "the terms for leaving are saved, linked and undone" {
  tab = open_leaving()
  expect chosen_terms(tab) == ["Forfeit", "Forfeit", "Forfeit"]
  choose_term(tab, "Retires", "Pro rata")
  choose_term(tab, "Death or disability", "Everything")
  expect readout(tab) == sample_outcome
  choose_term(tab, "Let go", "Extra months")
  tab.click("Undo")
  expect chosen_terms(tab) == ["Forfeit", "Pro rata", "Everything"]
    and readout(tab) == sample_outcome
  tab.click("Redo")

  said = summary(tab)
  link = copied_link(tab)
  tab.reload()
  for again in [tab, open_tab(link, browser: "another")] {
    again.click("Leaving")
    expect chosen_terms(again) == ["Extra months", "Pro rata", "Everything"]
    expect again.value("Extra months (Let go)") == "12" and summary(again) == said
    expect readout(again) == "In the end, on Feb 4, 2030 | 11,000 | 0 | 1,000 | 12,000"
  }
}

test "each reason has its own extra months" {
  tab = open_leaving()
  for reason in ["Let go", "Retires"] { choose_term(tab, reason, "Extra months") }
  slide(tab, "Extra months (Retires)", 1)
  expect tab.has_text(css(".hint"), "Someone who retires has 1 extra month added")
  expect readout(tab).ends_with("| 11,000 | 0 | 1,000 | 12,000")
  tab.type("Why", "Retires")
  expect readout(tab).ends_with("| 8,250 | 0 | 3,750 | 12,000")
}

// Let go's extra months, and the shares that the employee keeps.
fn months_and_kept(tab: BrowserTab) -> (Text, Text) {
  (tab.value("Extra months (Let go)"), tab.texts(css(".readout .vested dd"))[0])
}

test "Extra months starts at 12 each time that it's chosen, and Undo brings back what it was" {
  tab = open_leaving()
  choose_term(tab, "Let go", "Extra months")
  slide(tab, "Extra months (Let go)", 9)
  expect months_and_kept(tab) == ("9", "10,250")
  for term in ["Pro rata", "Extra months"] { choose_term(tab, "Let go", term) }
  expect months_and_kept(tab) == ("12", "11,000")
  for _ in 0..2 { tab.click("Undo") }
  expect months_and_kept(tab) == ("9", "10,250")
  expect chosen_terms(tab) == ["Extra months", "Forfeit", "Forfeit"]
}

test "a term's release is drawn as released early" {
  tab = open_leaving()
  choose_term(tab, "Retires", "Everything")
  tab.type("Why", "Retires")
  early = tab.attribute(css(".plot .early-area"), "d") else ""
  scheduled = tab.attribute(css(".plot .scheduled-area"), "d") else ""
  expect early.ends_with("H1093V33.33H1100V0.00H{chart_days}V100Z")
  expect scheduled.ends_with("H1093V33.33H{chart_days}V100Z")
  expect tab.texts(css(".schedule .what")).last() == "Retires, releasing 4,000"
}

test "under Keep vesting the staircase goes on climbing, and a later sale shades no protection" {
  tab = open_leaving()
  choose_term(tab, "Let go", "Keep vesting")
  expect tab.count(css(".protection")) == 1
  tab.type("Let go date", "2029-06-28")
  expect readout(tab) == "In the end, on May 31, 2031 | 12,000 | 0 | 0 | 12,000"
  expect staircase(tab).ends_with("H1581V0.00H{chart_days}")
  expect tab.count(css(".protection, .forfeited-area, .early-area")) == 0
}

test "with no departure, the tab says to add one" {
  (tab, hint) = (open_leaving(), "Add a departure to the staircase to try this.")
  expect not tab.is_visible(hint)
  tab.click("Remove Let go")
  expect tab.is_visible(hint)
}
