// Follows README.md's example, step by step.
import clock { FakeClock }
import test_tabs { BrowserTab, css, open_tab }
import time
import ./helpers { choose_term, enter, pick }

fn follow_the_example(tab: BrowserTab) {
  pick(tab, "Common terms", "Classic")
  enter(tab, "Shares", "4,800")
  enter(tab, "Start date", "2027-01-01")

  pick(tab, "Sample stories", "Stays to the end")
  expect tab.texts(css(".schedule tbody tr"))[1..3] == [
    "Jan 1, 2028 Waiting period ends +1,200 1,200 3,600 0",
    "Feb 1, 2028 Installment +100 1,300 3,500 0",
  ]

  tab.click("Add departure")
  tab.type("Why", "Retires")
  enter(tab, "Retires date", "2028-07-16")
  expect tab.texts(css("article p")) == ["The employee keeps 1,800 shares and forfeits 3,000."]

  tab.click("Leaving")
  choose_term(tab, "Retires", "Pro rata")
  expect tab.texts(css("article p")) == [
    "The employee keeps 1,848 shares and forfeits 2,952. The Pro rata term released 48 shares, for 18 completed periods and 15 of 31 days.",
  ]

  tab.click("Download CSV")
  lines = tab.downloads()[0].text().lines().map(line => Text(line.trim()))
  expect lines[lines.size - 2..] == [
    "2028-07-01,Installment,100,1800,3000,0",
    `2028-07-16,"Retires, releasing 48",48,1848,0,2952`,
  ]
}

test "the README's example gives the figures that it shows, in any year" with test_tabs {
  year = each(2026, 2028, 2040)
  today = time.parse("{year}-06-01T12:00:00Z") else panic("that's a moment")
  with Clock = FakeClock { ms: today.ms() } {
    tab = open_tab("/")
    expect tab.value("Start date") == "{year}-01-31"
    follow_the_example(tab)
  }
}
