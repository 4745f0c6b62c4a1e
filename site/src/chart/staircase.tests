import test_tabs { BrowserTab, css, open_tab }
import ../helpers { chart_days, enter, staircase }

with test_tabs

test "the first visit draws the sample grant" {
  tab = open_tab("/")
  expect tab.texts(css(".tick b")) == ["Start", "1 year", "2 years", "3 years", "4 years"]
  expect tab.texts(css(".tick span"))[4] == "Jan 2031"

  // A quarter vests at the cliff, and being let go takes two thirds to five sixths.
  line = staircase(tab)
  expect line.starts_with("M0 100H365V75.00H394V72.92")
  expect line.ends_with("H1093V33.33H1100V16.67H{chart_days}")
}

fn path(tab: BrowserTab, name: Str) -> Text { tab.attribute(css(".plot .{name}"), "d") else "" }

test "each layer is drawn from its own shares" {
  tab = open_tab("/")
  tab.click("Year")
  expect path(tab, "planned-line") == "M0 100H365V75.00H731V50.00H1096V25.00H1461V0.00H{chart_days}"
  expect path(tab, "vested-line") == "M0 100H365V75.00H851V50.00H1100V25.00H{chart_days}"
  expect path(tab, "early-area") == "M0 100H365V75.00H851V50.00H1100V25.00H{chart_days}V100Z"
  expect path(tab, "scheduled-area") == "M0 100H365V75.00H851V50.00H{chart_days}V100Z"
}

// The days that an element starts and ends on, on the sample's chart.
fn days_under(tab: BrowserTab, selector: Str) -> (F64, F64) {
  (plot, box) = (tab.bounding_box(css(".plot")), tab.bounding_box(css(".plot {selector}")))
  scale = F64(chart_days) / plot.width
  (((box.x - plot.x) * scale).round(), ((box.x + box.width - plot.x) * scale).round())
}

test "the shaded periods cover their days, and a pause stretches the waiting period" {
  tab = open_tab("/")
  expect days_under(tab, ".waiting") == (0.0, 365.0)
  expect days_under(tab, ".leave") == (500.0, 620.0)
  expect days_under(tab, ".protection") == (880.0, 1245.0)
  expect days_under(tab, ".forfeited-area") == (1100.0, F64(chart_days))
  lost = tab.bounding_box(css(".forfeited-area")).height / tab.bounding_box(css(".plot")).height
  expect (lost * 120.0).round() == 20.0
  tab.type("Leave date", "2027-06-01")
  expect days_under(tab, ".waiting") == (0.0, 485.0)
}

test "each year's label is over its anniversary" {
  tab = open_tab("/")
  plot = tab.bounding_box(css(".plot"))
  centers = tab.bounding_boxes(css(".tick")).map(tick => tick.x + tick.width / 2.0 - plot.x)
  expect centers.map(x => (x * F64(chart_days) / plot.width).round())
    == [0.0, 365.0, 731.0, 1096.0, 1461.0]
}

test "a sale after the last day of work protects nobody" {
  tab = open_tab("/")
  expect tab.count(css(".protection")) == 1
  tab.type("Company sold date", "2030-02-05")
  expect tab.count(css(".protection")) == 0
}

test "the axis gives shares beside its percentages, and has room for them" {
  tab = open_tab("/")
  tab.resize(each(390, 1280), 900)
  expect tab.texts(css(".gridline b")) == ["0%", "25%", "50%", "75%", "100%"]
  expect tab.texts(css(".gridline span")) == ["0", "3,000", "6,000", "9,000", "12,000"]
  enter(tab, "Shares", "999999999")
  expect tab.texts(css(".gridline span"))
    == ["0", "≈250,000,000", "≈500,000,000", "≈749,999,999", "999,999,999"]
  edge = tab.bounding_box(css(".chart")).x
  expect tab.bounding_boxes(css(".gridline span")).all(label => label.x > edge)
}
