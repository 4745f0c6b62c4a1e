import test_tabs { BrowserTab, css, open_tab }
import ./helpers { enter, open_on_phone, pick, slide }

with test_tabs

fn shown_rows(tab: BrowserTab) -> List<Text> {
  tab.texts(css(".schedule tbody td")).chunks(6).map(cells => cells.join(" | "))
}

test "the schedule lists the story, with each day's totals" {
  tab = open_tab("/")
  tab.click("Year")
  expect shown_rows(tab) == [
    "Jan 31, 2027 | Grant starts | – | 0 | 12,000 | 0",
    "Jan 31, 2028 | Waiting period ends | +3,000 | 3,000 | 9,000 | 0",
    "Jun 14, 2028 | Leave starts | – | 3,000 | 9,000 | 0",
    "Oct 12, 2028 | Back from leave | – | 3,000 | 9,000 | 0",
    "May 31, 2029 | Installment, moved from Jan 31, 2029 | +3,000 | 6,000 | 6,000 | 0",
    "Jun 29, 2029 | Company sold | – | 6,000 | 6,000 | 0",
    "Feb 4, 2030 | Let go, releasing 3,000 | +3,000 | 9,000 | 0 | 3,000",
  ]
}

test "the dates come back to the 31st after a short month" {
  tab = open_tab("/")
  slide(tab, "Waiting period (cliff)", 0)
  expect tab.texts(css(".schedule tbody td:first-child"))[1..5]
    == ["Feb 28, 2027", "Mar 31, 2027", "Apr 30, 2027", "May 31, 2027"]
}

test "the download has every row" {
  tab = open_tab("/")
  tab.click("Download CSV")
  [file] = tab.downloads() else panic("one file was downloaded")
  lines = file.text().lines().map(line => Text(line.trim()))
  expect file.name == "vesting-schedule.csv"
  expect lines[0] == "Date,What happens,Shares vesting,Vested,Unvested,Forfeited"

  // There's a header, the start, 21 days with installments, and 4 with events.
  expect lines.size == 27
  expect lines[26] == `2030-02-04,"Let go, releasing 2,000",2000,10000,0,2000`
}

// A row of two lines is some 61 pixels high, and each further line adds 21.
fn expect_three_lines(tab: BrowserTab) {
  expect tab.bounding_boxes(css(".schedule tbody tr")).filter(row => row.height > 90.0) == []
  for totals in tab.bounding_boxes(css(".schedule td.total")).chunks(3) {
    expect totals[0].y == totals[2].y and totals[2].x + totals[2].width < 390.0
  }

  expect not tab.overflows_horizontally(css("html"))
}

test "on a phone, a row has all its figures in three lines at most" {
  tab = open_on_phone()
  expect shown_rows(tab)[2] == "Feb 29, 2028 | Installment | +250 | 3,250 | 8,750 | 0"
  expect tab.texts(css(".schedule tbody tr"))[2] == "Feb 29, 2028 Installment +250 3,250 8,750 0"
  expect_three_lines(tab)

  tab.type("Shares", "1000000000")
  pick(tab, "Common terms", "Executive")
  for field in ["Company sold date", "Let go date"] { tab.type(field, "2029-05-31") }
  tab.type("Why", "Dismissed for cause")
  expect tab.texts(css(".schedule .what")).last()
    == "Installment, moved from Jan 31, 2029. Company sold, releasing 125,000,000. Dismissed for cause"
  expect_three_lines(tab)
}

// Nothing has to be scrolled to, and no cell is cut short.
fn expect_in_sight(tab: BrowserTab) {
  expect not tab.overflows_horizontally(css("html, .schedule .rows, .schedule td"))
  expect tab.bounding_boxes(css(".schedule tbody td")).size == tab.count(css(".schedule td"))
}

test "on an upright tablet, the last row adds up in sight, and the schedule is no taller than a phone's" {
  tab = open_tab("/")
  (shares, last_row) = each(
    ("12,000", "Let go, releasing 2,000 | +2,000 | 10,000 | 0 | 2,000"),
    (
      "1,000,000,000",
      "Let go, releasing 166,666,667 | +166,666,667 | 833,333,333 | 0 | 166,666,667",
    ),
  )
  enter(tab, "Shares", shares)
  tab.resize(390, 1080)
  on_a_phone = tab.bounding_box(css(".schedule")).height
  for width in [810, 640, 768, 769, 834, 860] {
    tab.resize(width, 1080)
    expect shown_rows(tab).last() == "Feb 4, 2030 | {last_row}"
    expect_in_sight(tab)
    expect tab.bounding_box(css(".schedule")).height <= on_a_phone
  }
}

// Three lines are under 80 pixels high, however the row is laid out, and four are over.
test "at any width from 640 up, every row is in sight, and an installment's has three lines at most" {
  set_time_limit(3m)
  tab = open_tab("/")
  tab.type("Shares", each("12,000", "9,999,999", "1,000,000,000"))

  // This gives an installment its longest name, and the grant can then vest all in one day.
  tab.type("Leave date", "2027-06-14")
  for months in [12, 48] {
    slide(tab, "Waiting period (cliff)", months)
    if months == 48 { tab.click("Remove Let go") }
    expect tab.has_text(css(".schedule"), "Waiting period ends, moved from")
    for width in List.filled_by(48, i => 640 + 16 * i) + [769, 1920] {
      tab.resize(width, 1080)
      expect_in_sight(tab)
      expect tab.bounding_boxes(css(".schedule tbody tr")).filter(row => row.height > 80.0) == []
    }
  }
}
