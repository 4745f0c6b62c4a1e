import test_tabs { BrowserTab, css, open_tab }
import ./helpers { choose_term, enter, pick, slide, summary }

with test_tabs

test "the summary gives the sample's terms and story" {
  tab = open_tab("/")
  expect tab.texts(css(".summary dd")) == [
    "A grant of 12,000 shares vests over 4 years, starting on Jan 31, 2027. Each year has the same weight.",
    "It lasts 1 year, and ends on Jan 31, 2028. What has been earned by then, 3,000 shares, vests on that day.",
    "The rest vests in 36 monthly installments of 250 shares, ending on Jan 31, 2031. A month with no day 31 uses its last day, and later dates don't move.",
    "The running total is rounded down, so a fraction of a share waits for a later installment.",
    "The clock pauses. Each day away makes the remaining installments a day later.",
    "The sale itself releases nothing. An employee who is let go within 1 year is protected, and gets 50% of the shares that are unvested then.",
    "Vested shares are kept. Someone who resigns, is dismissed for cause, is let go, retires or leaves through death or disability forfeits any shares that are still unvested after the last day of work.",
    "Jun 14, 2028. The clock pauses for 120 days, so every later installment comes that much later.",
    "Jun 29, 2029. The sale itself releases nothing. The employee is protected through Jun 29, 2030.",
    "Feb 4, 2030. The employee keeps 10,000 shares and forfeits 2,000. Being let go while protected released 2,000 shares early.",
    "Feb 4, 2030. That makes 10,000 vested and 2,000 forfeited, out of 12,000 shares.",
  ]
}

test "what's copied is the summary as it now stands" {
  tab = open_tab("/")
  slide(tab, "Length", 2)
  tab.click("Copy summary")
  expect tab.is_visible("Summary copied.")
  copied = tab.copied() else ""
  expect copied.starts_with("THE TERMS\nThe grant: A grant of 12,000 shares vests over 2 years")
  for text in tab.texts(css(".summary dd")) { expect copied.contains(text) }
}

test "spare shares are counted, and the years are said to earn what their sliders show" {
  tab = open_tab("/")
  enter(tab, "Shares", "100")
  tab.click("More late")
  tab.type("Rounding", "Put spare shares in the first installment")
  expect tab.texts(css(".year small")) == ["28", "12", "24", "36"]
  expect summary(tab)[0].ends_with("The years' weights are 10%, 20%, 30% and 40%, in that order.")
  expect summary(tab)[3]
    == "Each installment is rounded down. 28 shares are left over, and go in the first installment. The years earn 28, 12, 24 and 36 shares, in that order."

  enter(tab, "Shares", "1000")
  tab.click("Even")
  tab.type("Rounding", "Put spare shares in the last installment")
  expect summary(tab)[0].ends_with("Each year has the same weight.")
  expect summary(tab)[3]
    == "Each installment is rounded down. 40 shares are left over, and go in the last installment. The years earn 240, 240, 240 and 280 shares, in that order."

  enter(tab, "Shares", "4800")
  expect summary(tab)[3]
    == "Each installment is rounded down, and the shares left over go in the last."
  tab.click("More late")
  expect summary(tab)[0].ends_with("The years earn 10%, 20%, 30% and 40% of it, in that order.")
}

test "a hold says that leaving forfeits the held shares, even when nothing happens in the story" {
  tab = open_tab("/")
  pick(tab, "Sample stories", "Stays to the end")
  tab.click("Leave and sale")
  tab.click("Catches up later")
  expect summary(tab)[4].ends_with(
    "Someone who leaves before returning forfeits the held shares, whatever the reason, apart from any early release."
  )
  tab.click("Pauses")
  expect not summary(tab)[4].contains("forfeits")
}

test "On leaving says how leave and a sale bear on the terms, and the card lists their outcomes" {
  tab = open_tab("/")
  tab.click("Leave and sale")
  tab.click("Carries on")
  slide(tab, "At the sale (single trigger)", 25)
  tab.click("Leaving")
  choose_term(tab, "Retires", "Pro rata")
  choose_term(tab, "Death or disability", "Keep vesting")
  expect summary(tab)[6].ends_with(
    "Days of leave count as served. What a sale released isn't deducted. A later sale still releases shares to someone who keeps vesting."
  )
  expect tab.texts(css(".outcomes dd")) == ["10,250", "10,250", "11,125", "10,285", "12,000"]
}
