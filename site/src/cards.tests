import test_tabs { BrowserTab, css, open_tab, role }
import ./helpers { choose_term, enter, readout, sample_outcome, slide, summary }

with test_tabs

test "each card says what its event did" {
  tab = open_tab("/")
  expect tab.texts(css("article p")) == [
    "The clock pauses for 120 days, so every later installment comes that much later.",
    "The sale itself releases nothing. The employee is protected through Jun 29, 2030.",
    "The employee keeps 10,000 shares and forfeits 2,000. Being let go while protected released 2,000 shares early.",
  ]
}

test "a new leave comes after the sample's, and doesn't run into it" {
  tab = open_tab("/")
  tab.click("Add leave")
  expect tab.value("Leave 2 date") == "2028-11-11"
  expect tab.texts(css("article p"))[..2] == [
    "The clock pauses for 120 days, so installments come that much later until the next pause.",
    "The clock pauses for 90 days, so every later installment comes 210 days later in all.",
  ]
}

test "leaves that overlap give the delay that the schedule has" {
  tab = open_tab("/")
  tab.click("Add leave")
  tab.type("Leave 2 date", "2028-03-23")
  for said in tab.texts(css("article p"))[..2] {
    expect said
      == "The clock pauses for 203 days, so every later installment comes that much later. It runs into another leave, so they count as one absence, and this is for all of it."
  }

  // March 31 and 203 days make October 20.
  expect tab.texts(css(".schedule tbody tr", showing: "moved from Mar 31, 2028"))
    == ["Oct 20, 2028 Installment, moved from Mar 31, 2028 +250 3,500 8,500 0"]
}

test "an event's details can be typed, and its flag follows" {
  tab = open_tab("/")
  tab.type("Leave date", "2027-06-01")
  enter(tab, "Leave days", "365")
  tab.type("Let go date", "2029-01-29")
  tab.type("Why", "Resigns")
  expect tab.texts(css(".flag"))
    == ["Leave Jun 1, 2027", "Company sold Jun 29, 2029", "Resigns Jan 29, 2029"]
  expect tab.has_text(css("article p"), "The waiting period had 1 day left.")
  expect readout(tab) == "In the end, on Jan 29, 2029 | 0 | 0 | 12,000 | 12,000"
}

test "a field follows its flag" {
  tab = open_tab("/")
  tab.press_in("End of Leave", "right")
  tab.press_in(css(`.handle[data-event="sale"]`), "left")
  expect (tab.value("Leave days"), tab.value("Company sold date")) == ("121", "2029-06-28")
}

test "an event can't be dated before the grant" {
  tab = open_tab("/")
  enter(tab, "Let go date", "2027-01-30")
  expect tab.texts(role(:alert)) == ["Enter a date from Jan 31, 2027 to Jan 31, 2047."]
  expect readout(tab) == sample_outcome
}

test "a half-typed date is put back when a flag is grabbed" {
  tab = open_tab("/")

  // On its way to the year 20, the field holds December 5, 2030.
  tab.type("Let go date", "2030-12-05")
  tab.type("Let go date", "0020-12-05")
  tab.click(css(`[data-event="sale"] .flag`))
  expect tab.value("Let go date") == "2030-02-04" and readout(tab) == sample_outcome
}

test "events can be removed until none is left, and added again" {
  tab = open_tab("/")
  expect tab.is_disabled("Add sale") and tab.is_disabled("Add departure")
  for title in ["Leave", "Company sold", "Let go"] { tab.click("Remove {title}") }
  expect tab.has_text(css(".cards"), "Nothing happens in this story.")
  expect readout(tab) == "In the end, on Jan 31, 2031 | 12,000 | 0 | 0 | 12,000"
  tab.click("Add departure")
  expect readout(tab) == "In the end, on Jan 30, 2030 | 8,750 | 0 | 3,250 | 12,000"
}

test "a sale that's added again comes in time to protect the employee" {
  tab = open_tab("/")
  tab.click("Remove Company sold")
  expect readout(tab) == "In the end, on Feb 4, 2030 | 8,000 | 0 | 4,000 | 12,000"
  tab.click("Add sale")
  expect_card(
    tab,
    :sale,
    "Jun 25, 2029",
    "The sale itself releases nothing. The employee is protected through Jun 25, 2030.",
  )
  expect readout(tab) == sample_outcome
}

test "there's room for four leaves, and a double click removes only one" {
  tab = open_tab("/")
  for _ in 0..3 { tab.click("Add leave") }
  expect tab.is_disabled("Add leave")
  tab.double_click("Remove Leave 1")
  expect tab.texts(css("article h3")) == ["Leave 1", "Leave 2", "Leave 3", "Company sold", "Let go"]
  expect tab.value("Leave 1 days") == "90"
}

// A grant of 4,800 shares from Jan 1, 2027, where a sale releases half of what's unvested.
fn open_with_leave_and_sale(policy: Str, from: Str, days: Int, sold: Str) -> BrowserTab {
  tab = open_tab("/")
  for (field, text) in [
    ("Shares", "4800"),
    ("Start date", "2027-01-01"),
    ("Leave date", from),
    ("Leave days", "{days}"),
    ("Company sold date", sold),
  ] {
    enter(tab, field, text)
  }

  tab.click("Leave and sale")
  tab.click(policy)
  slide(tab, "At the sale (single trigger)", 50)
  slide(tab, "If then let go (double trigger)", 0)
  tab
}

// An event's card says this, and so does the summary, both as it's shown and as it's copied.
fn expect_card(tab: BrowserTab, kind: Kind, date: Str, said: Str) {
  expect tab.texts(css("article[data-event={kind.name}] p")) == [said]
  expect summary(tab).has("{date}. {said}")
  tab.click("Copy summary")
  expect (tab.copied() else "").contains(": {date}. {said}\n")
}

test "a sale says how many of the unvested shares a pause had put off" {
  tab = open_with_leave_and_sale("Pauses", "2027-06-01", 2, "2028-01-02")
  tab.type("Let go date", "2028-01-16")
  tab.type("Why", "Resigns")
  expect_card(
    tab,
    :sale,
    "Jan 2, 2028",
    "The sale releases 2,400 shares, which is 50% of what was unvested. Leave had put off 1,200 of the unvested shares.",
  )
  expect readout(tab) == "In the end, on Jan 16, 2028 | 3,600 | 0 | 1,200 | 4,800"
  tab.type("Company sold date", "2028-01-03")
  expect_card(
    tab,
    :sale,
    "Jan 3, 2028",
    "The sale releases 1,800 shares, which is 50% of what was unvested.",
  )
  expect readout(tab) == "In the end, on Jan 16, 2028 | 3,000 | 0 | 1,800 | 4,800"
}

test "a sale says how many of the unvested shares were being held" {
  tab = open_with_leave_and_sale("Catches up later", "2027-12-20", 120, "2028-03-15")
  expect_card(
    tab,
    :sale,
    "Mar 15, 2028",
    "The sale releases 2,400 shares, which is 50% of what was unvested. Leave had put off 1,400 of the unvested shares.",
  )
  expect tab.texts(css(".schedule tbody tr", showing: "Apr 18, 2028"))
    == ["Apr 18, 2028 Back from leave. Held shares vest +1,500 3,900 900 0"]
}

test "a sale that releases everything ends the grant in the middle of a hold" {
  tab = open_tab("/")
  enter(tab, "Company sold date", "2028-08-15")
  tab.click("Leave and sale")
  tab.click("Catches up later")
  slide(tab, "At the sale (single trigger)", 100)
  expect tab.texts(css("article p")) == [
    "The absence holds up 500 shares, and the grant ends before the employee is back.",
    "The sale releases 8,000 shares, which is 100% of what was unvested. Leave had put off 500 of the unvested shares.",
    "Everything has vested by then, so this changes nothing.",
  ]
}

test "the flag, the card, the summary, the schedule and the download name the reason" {
  (tab, reason) =
    (open_tab("/"), each("Resigns", "Dismissed for cause", "Retires", "Death or disability"))
  tab.type("Why", reason)
  expect tab.texts(css(".flag"))[2] == "{reason} Feb 4, 2030"
  expect tab.texts(css("article h3"))[2] == reason and tab.texts(css(".summary dt"))[9] == reason
  expect tab.texts(css(".schedule tbody tr")).last() == "Feb 4, 2030 {reason} – 8,000 0 4,000"
  tab.click("Download CSV")
  expect tab.downloads()[0].text().trim().ends_with("2030-02-04,{reason},0,8000,0,4000")
  tab.click("Undo")
  expect readout(tab) == sample_outcome and tab.value("Why") == "let_go"
}

test "the departure's card lists what each reason would end with" {
  tab = open_tab("/")
  tab.click("Leaving")
  choose_term(tab, "Retires", "Pro rata")
  choose_term(tab, "Death or disability", "Everything")
  (reasons, outcomes) = (tab.texts(css(".outcomes dt")), tab.texts(css(".outcomes dd")))
  expect reasons == ["Resigns", "Dismissed for cause", "Let go", "Retires", "Death or disability"]
  expect outcomes == ["8,000", "8,000", "10,000", "8,056", "12,000"]
  for i, reason in reasons {
    tab.type("Why", reason)
    expect tab.texts(css(".readout .vested dd")) == [outcomes[i]]
    expect tab.texts(css(".outcomes dd")) == outcomes and tab.texts(css(".chosen dt")) == [reason]
  }
}

test "a sale that releases nothing doesn't deny what a departure on its day released" {
  tab = open_tab("/")
  of_sale = "The sale itself releases nothing. The employee is protected through Jun 29, 2030."
  tab.type("Let go date", "2029-06-29")
  expect_card(tab, :sale, "Jun 29, 2029", of_sale)
  expect_card(
    tab,
    :departure,
    "Jun 29, 2029",
    "The employee keeps 9,125 shares and forfeits 2,875. Being let go while protected released 2,875 shares early.",
  )

  tab.click("Leaving")
  choose_term(tab, "Death or disability", "Everything")
  tab.type("Why", "Death or disability")
  expect_card(tab, :sale, "Jun 29, 2029", of_sale)
  expect_card(
    tab,
    :departure,
    "Jun 29, 2029",
    "The employee keeps 12,000 shares and forfeits 0. The Everything term released 5,750 shares.",
  )
}

fn open_with_keep_vesting(last_day: Str, sale_percent: Int) -> BrowserTab {
  tab = open_tab("/")
  tab.type("Let go date", last_day)
  tab.click("Leaving")
  choose_term(tab, "Let go", "Keep vesting")
  tab.click("Leave and sale")
  slide(tab, "At the sale (single trigger)", sale_percent)
  tab
}

const keeps_all = "The employee keeps 12,000 shares and forfeits 0."

test "Keep vesting's card says what a later sale releases, if anything" {
  (percent, rest) = each(
    (100, "until Jun 29, 2029. The sale releases 5,000 of them on Jun 29, 2029."),
    (50, "until Mar 31, 2030. The sale releases 2,500 of them on Jun 29, 2029."),
    (0, "until Jan 31, 2031."),
  )
  tab = open_with_keep_vesting("2028-01-01", percent)
  expect_card(tab, :departure, "Jan 1, 2028", "{keeps_all} The last 12,000 go on vesting {rest}")
}

test "Keep vesting's card doesn't say that shares go on vesting if a sale releases them all" {
  tab = open_with_keep_vesting("2028-01-01", 100)
  tab.type("Company sold date", "2028-01-10")
  expect_card(
    tab,
    :departure,
    "Jan 1, 2028",
    "{keeps_all} The sale releases all 12,000 remaining shares on Jan 10, 2028.",
  )
}

test "Keep vesting's card leaves out an earlier sale's release" {
  expect_card(
    open_with_keep_vesting("2029-12-01", 25),
    :departure,
    "Dec 1, 2029",
    "{keeps_all} Being let go while protected released 1,531 shares early. The last 1,532 go on vesting until Jun 28, 2030.",
  )
}

test "Keep vesting's card says when protection has left it nothing" {
  tab = open_with_keep_vesting("2030-02-04", 0)
  slide(tab, "If then let go (double trigger)", 100)
  expect_card(
    tab,
    :departure,
    "Feb 4, 2030",
    "{keeps_all} Being let go while protected released 4,000 shares early. Nothing was left unvested for the Keep vesting term.",
  )
}
