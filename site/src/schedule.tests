import test_tabs { BrowserTab, css, open_tab }
import ./helpers { slide }

with test_tabs

fn shown_rows(tab: BrowserTab) -> List<Text> {
  tab.texts(css(".schedule tbody td")).chunks(6).map(cells => cells.join(" | "))
}

test "the schedule lists the story, with each day's totals" {
  tab = open_tab("/")
  tab.click("Year")
  expect shown_rows(tab) == [
    "Jan 31, 2027 | Grant starts | – | 0 | 12,000 | 0",
    "Jan 31, 2028 | Waiting period ends | +3,000 | 3,000 | 9,000 | 0",
    "Jun 14, 2028 | Leave starts | – | 3,000 | 9,000 | 0",
    "Oct 12, 2028 | Back from leave | – | 3,000 | 9,000 | 0",
    "May 31, 2029 | Installment, moved from Jan 31, 2029 | +3,000 | 6,000 | 6,000 | 0",
    "Jun 29, 2029 | Company sold | – | 6,000 | 6,000 | 0",
    "Feb 4, 2030 | Let go, releasing 3,000 | +3,000 | 9,000 | 0 | 3,000",
  ]
}

test "the dates come back to the 31st after a short month" {
  tab = open_tab("/")
  slide(tab, "Waiting period (cliff)", 0)
  expect tab.texts(css(".schedule tbody td:first-child"))[1..5]
    == ["Feb 28, 2027", "Mar 31, 2027", "Apr 30, 2027", "May 31, 2027"]
}

test "the download has every row" {
  tab = open_tab("/")
  tab.click("Download CSV")
  [file] = tab.downloads() else panic("one file was downloaded")
  lines = file.text().lines().map(line => Text(line.trim()))
  expect file.name == "vesting-schedule.csv"
  expect lines[0] == "Date,What happens,Shares vesting,Vested,Unvested,Forfeited"

  // There's a header, the start, 21 days with installments, and 4 with events.
  expect lines.size == 27
  expect lines[26] == `2030-02-04,"Let go, releasing 2,000",2000,10000,0,2000`
}
