import codec
import test_tabs { css, open_tab }
import ./helpers {
  Source, chosen_pause, chosen_terms, copied_link, open_design, pick, readout, sample_outcome,
  slide, summary,
}

with test_tabs

const two_years = "In the end, on May 31, 2029 | 12,000 | 0 | 0 | 12,000"

fn link_to_two_years() -> Text {
  sender = open_tab("/", browser: "sender")
  slide(sender, "Length", 2)
  copied_link(sender)
}

test "a link opens the same design in another browser, and only once" {
  tab = open_tab(link_to_two_years())
  expect readout(tab) == two_years and tab.address() == "/"
  slide(tab, "Length", 4)
  tab.reload()
  expect readout(tab) == sample_outcome
}

test "a link asks before it replaces someone's own design" {
  (link, tab) = (link_to_two_years(), open_tab("/"))
  tab.click("Remove Let go")
  own = readout(tab)
  tab.visit(link)
  tab.click("Keep mine")
  expect readout(tab) == own
  tab.visit(link)
  tab.click("Open it")
  expect readout(tab) == two_years
  tab.click("Undo")
  expect readout(tab) == own
}

test "a damaged link says so, and changes nothing" {
  tab = open_tab(link_to_two_years()[..60])
  expect tab.is_visible("That link is damaged or incomplete, so it wasn't opened.")
  expect readout(tab) == sample_outcome
}

// Links and saved designs are in people's hands, so none of these names can change.
const executive = `{"terms":{"shares":12000,"start":"2027-01-31","years":4,"cliff_months":12,"frequency":"quarterly","weighting":"even","rounding":"down","leave":"pauses","grace_days":30,"pause_start":"first_day","sale_percent":25,"let_go_percent":100,"window_months":12,"if_let_go":{"extra_months":12},"if_retires":"pro_rata","if_death_or_disability":"everything"},"story":{"leaves":[{"from":500,"days":120}],"sale":880,"departure":{"day":1100,"reason":"let_go"}}}`

test "a link has exactly this text, which also opens as a saved design" {
  sender = open_tab("/", browser: "sender")
  pick(sender, "Common terms", "Executive")
  sender.click("Leave and sale")
  slide(sender, "Days allowed", 30)
  sender.click("From its first day")
  link = copied_link(sender)
  expect link == "/#design={codec.base64_url(executive)}" and not link.ends_with("=")

  tab = open_design(executive, each(Source.all))
  expect summary(tab) == summary(sender)
  expect tab.texts(css(`.what[data-event]:not([data-event="leave"])`))
    == ["Company sold, releasing 1,500", "Let go, releasing 3,000"]
  expect tab.has_text(css("article p"), "Being let go while protected released 3,000 shares early.")
  expect readout(tab) == "In the end, on Feb 4, 2030 | 12,000 | 0 | 0 | 12,000"
}

// The sample with yearly installments, as the page wrote it before there were terms for leaving.
const old_design = `{"terms":{"shares":12000,"start":"2027-01-31","years":4,"cliff_months":12,"frequency":"yearly","weighting":"even","rounding":"down","leave":"pauses","grace_days":0,"sale_percent":0,"let_go_percent":50,"window_months":12},"story":{"leaves":[{"from":500,"days":120}],"sale":880,"departure":{"day":1100,"reason":"let_go"}}}`

test "an old link or saved design has Forfeit throughout, and the schedule that it had" {
  tab = open_design(old_design, each(Source.all))
  tab.click("Leaving")
  expect chosen_terms(tab) == ["Forfeit", "Forfeit", "Forfeit"]
  expect tab.texts(css(".schedule tbody tr")) == [
    "Jan 31, 2027 Grant starts – 0 12,000 0",
    "Jan 31, 2028 Waiting period ends +3,000 3,000 9,000 0",
    "Jun 14, 2028 Leave starts – 3,000 9,000 0",
    "Oct 12, 2028 Back from leave – 3,000 9,000 0",
    "May 31, 2029 Installment, moved from Jan 31, 2029 +3,000 6,000 6,000 0",
    "Jun 29, 2029 Company sold – 6,000 6,000 0",
    "Feb 4, 2030 Let go, releasing 3,000 +3,000 9,000 0 3,000",
  ]
}

// The same with 30 days allowed, as the page wrote it before there was a choice of how to pause.
const old_with_days_allowed = `{"terms":{"shares":12000,"start":"2027-01-31","years":4,"cliff_months":12,"frequency":"yearly","weighting":"even","rounding":"down","leave":"pauses","grace_days":30,"sale_percent":0,"let_go_percent":50,"window_months":12,"if_let_go":"pro_rata","if_retires":"forfeit","if_death_or_disability":"forfeit"},"story":{"leaves":[{"from":500,"days":120}],"sale":880,"departure":{"day":1100,"reason":"let_go"}}}`

test "an old link or saved design pauses after the days allowed, as it did" {
  tab = open_design(old_with_days_allowed, each(Source.all))
  tab.click("Leave and sale")
  expect chosen_pause(tab) == ["After those days"]
  expect tab.texts(css(".schedule tbody tr")) == [
    "Jan 31, 2027 Grant starts – 0 12,000 0",
    "Jan 31, 2028 Waiting period ends +3,000 3,000 9,000 0",
    "Jun 14, 2028 Leave starts – 3,000 9,000 0",
    "Oct 12, 2028 Back from leave – 3,000 9,000 0",
    "May 1, 2029 Installment, moved from Jan 31, 2029 +3,000 6,000 6,000 0",
    "Jun 29, 2029 Company sold – 6,000 6,000 0",
    "Feb 4, 2030 Let go, releasing 3,000 +3,000 9,000 0 3,000",
  ]
}
