// A browser moves a slider as soon as a finger lands on it, before it knows what the touch is for.
import test_tabs { BrowserTab, css, open_tab }
import ../helpers {
  choose_term, open_on_phone, push, readout, sample_outcome, scroll_from, summary, year_weights,
}

with test_tabs

test "scrolling from a slider moves the page, and leaves the grant alone" {
  (tab, slider) = (open_on_phone(), each("Length", "Year 1"))
  tab.focus(slider)
  top = tab.bounding_box(css("h1")).y
  scroll_from(tab, slider, 0.9)
  expect tab.bounding_box(css("h1")).y < top - 150.0
  for _ in 0..2 {
    expect tab.value("Length") == "4" and year_weights(tab) == "25% 25% 25% 25%"
    expect readout(tab) == sample_outcome and tab.is_disabled("Undo")
    tab.reload()
  }
}

const sliders_by_tab: List<(Text, List<Text>)> = [
  ("Schedule", ["Length", "Waiting period (cliff)", "Year 1", "Year 2", "Year 3", "Year 4"]),
  (
    "Leave and sale",
    [
      "Days allowed",
      "At the sale (single trigger)",
      "If then let go (double trigger)",
      "Protected for",
    ],
  ),
  ("Leaving", ["Extra months (Retires)"]),
]

type Touch = scroll | interrupted_tap | interrupted_slide | tap | slide

// Each kind ends near the slider's right end, where none of the sample's terms is.
fn touch(tab: BrowserTab, slider: Str, kind: Touch) {
  match kind {
    :scroll => return scroll_from(tab, slider, 0.9)
    :interrupted_tap | :tap => tab.finger_down(slider, tab.bounding_box(slider).width * 0.9, 12.0)
    :interrupted_slide | :slide => push(tab, slider, 0.02, 0.9)
  }

  if kind is :tap | :slide { tab.finger_up() } else { tab.cancel_touch() }
}

// The terms and the story, where the slider stands, and whether Undo and Redo are offered.
fn state(tab: BrowserTab, slider: Str) -> (List<Text>, Text, Bool, Bool) {
  (summary(tab), tab.value(slider), tab.is_enabled("Undo"), tab.is_enabled("Redo"))
}

test "on every slider, only a finished touch changes the design or its steps" {
  set_time_limit(10m)
  (tab, (title, sliders)) = (open_on_phone(), each(sliders_by_tab))
  if title == "Leaving" {
    tab.click(title)
    choose_term(tab, "Retires", "Extra months")
    tab.click("Schedule")
  }

  tab.click("Quarter")
  tab.click("Undo")
  tab.click(title)
  expect tab.count(css(`input[type="range"]`)) == sliders.size
  for slider in sliders {
    before = state(tab, slider)
    for finished in [Touch.tap, Touch.slide] {
      for unfinished in [Touch.scroll, Touch.interrupted_tap, Touch.interrupted_slide] {
        touch(tab, slider, unfinished)
        expect state(tab, slider) == before
      }

      touch(tab, slider, finished)
      after = state(tab, slider)
      expect after.0 != before.0
      scroll_from(tab, slider, 0.4)
      expect state(tab, slider) == after
      tab.click("Undo")
      expect state(tab, slider) == before
    }
  }
}

test "an interruption puts back what each finger did, unless that finger had lifted" {
  set_time_limit(2m)
  (tab, has_lifted) = (open_tab("/"), each(false, true))
  tab.resize(1280, 1200)
  tab.type("Start date", "2027-06-15")
  dated = summary(tab)
  push(tab, "Length", 0.34, 0.78)
  lengthened = summary(tab)
  if each(false, true) {
    push(tab, "Year 1", 0.2, 0.7, finger: 2)
  } else {
    tab.finger_down(css(`[data-event="leave"] .pin`), 8.0, 8.0, finger: 2)
    tab.finger_move("Date to read", 40.0, 40.0, finger: 2)
  }

  expect summary(tab) != lengthened
  if has_lifted { tab.finger_up() }
  tab.cancel_touch()
  if has_lifted {
    expect summary(tab) == lengthened
    tab.click("Undo")
  }

  expect summary(tab) == dated
  tab.click("Undo")
  expect readout(tab) == sample_outcome and tab.is_disabled("Undo")
}

test "a finger that goes on moving after the browser has taken it changes nothing" {
  tab = open_on_phone()
  push(tab, "Length", 0.34, 0.78)
  tab.fire_event("Length", "pointercancel")
  tab.finger_move("Length", 2.0, 12.0)
  tab.finger_up()
  expect tab.value("Length") == "4" and readout(tab) == sample_outcome and tab.is_disabled("Undo")
  tab.press_in("Length", "right")
  expect tab.value("Length") == "5"
}
