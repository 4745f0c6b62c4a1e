// In page tests the year is 2027, so the sample grant starts on January 31, 2027. It has 12,000
// shares, and 250 vest each month.
import codec
import test_tabs { BrowserTab, css, open_blank_tab }

// The date, and then the vested, unvested, forfeited and granted shares.
pub fn readout(tab: BrowserTab) -> Text {
  (tab.texts(css(".readout h2")) + tab.texts(css(".readout dd"))).join(" | ")
}

pub fn staircase(tab: BrowserTab) -> Text { tab.attribute(css(".plot .vested-line"), "d") else "" }

// The summary, which gives all the terms and the whole story.
pub fn summary(tab: BrowserTab) -> List<Text> { tab.texts(css(".summary dd")) }

pub const sample_outcome = "In the end, on Feb 4, 2030 | 10,000 | 0 | 2,000 | 12,000"

// How wide the sample's chart is.
pub const chart_days = 1642

// Moves the pointer to a day on the sample's chart.
pub fn point_at_day(tab: BrowserTab, day: Int) {
  width = tab.bounding_box("Date to read").width
  tab.point_at("Date to read", width * F64(day) / F64(chart_days), 40.0)
}

// Sets a field, and finishes with it.
pub fn enter(tab: BrowserTab, label: Str, text: Str) {
  tab.type(label, text)
  tab.press("enter")
}

pub fn slide(tab: BrowserTab, label: Str, to: Int) { enter(tab, label, "{to}") }

pub fn pick(tab: BrowserTab, menu: Str, item: Str) {
  tab.click(menu)
  tab.click(item)
}

// Pushes a slider with a finger, and stays on it. The places go from 0.0 at its left end to 1.0.
pub fn push(tab: BrowserTab, label: Str, from: F64, to: F64, finger: Int = 1) {
  box = tab.bounding_box(label)
  tab.finger_down(label, box.width * from, box.height / 2.0, finger: finger)
  tab.finger_move(label, box.width * to, box.height / 2.0, finger: finger)
}

// Puts a finger on a slider, and moves it straight up, which scrolls the page.
pub fn scroll_from(tab: BrowserTab, label: Str, at: F64) {
  box = tab.bounding_box(label)
  tab.finger_down(label, box.width * at, box.height / 2.0)
  tab.finger_move(label, box.width * at, box.height / 2.0 - 200.0)
  tab.finger_up()
}

pub fn open_on_phone() -> BrowserTab {
  tab = open_blank_tab()
  tab.add_touch_screen()
  tab.resize(390, 844)
  tab.visit("/")
  tab
}

pub type Source = storage | link

// Opens the page with this text as its design, in a browser that has no other.
pub fn open_design(text: Str, source: Source) -> BrowserTab {
  tab = open_blank_tab()
  match source {
    :storage => {
      tab.store(:local, "design", text)
      tab.visit("/")
    }
    :link => tab.visit("/#design={codec.base64_url(text)}")
  }

  tab
}

// Clicks Copy link, and returns the link as an address that a tab can open.
pub fn copied_link(tab: BrowserTab) -> Text {
  tab.click("Copy link")
  link = tab.copied() else ""
  expect link.starts_with("http")
  "/#{link.cut('#').1 else ""}"
}

pub fn year_weights(tab: BrowserTab) -> Text { tab.texts(css(".year b")).join(" ") }

// These need the Leaving tab to be open.
pub fn choose_term(tab: BrowserTab, reason: Str, term: Str) { tab.type("{reason} term", term) }

pub fn chosen_terms(tab: BrowserTab) -> List<Text> {
  ["Let go", "Retires", "Death or disability"].flat_map(
    reason => tab.texts(css("[aria-label='{reason} term'] option:checked"))
  )
}

// This needs the Leave and sale tab to be open. It's empty if the choice isn't offered.
pub fn chosen_pause(tab: BrowserTab) -> List<Text> {
  tab.texts(css(`[aria-label="A longer absence pauses"] [aria-pressed="true"]`))
}
