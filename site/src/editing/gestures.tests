// A browser doesn't always say that a gesture has ended, so these tests leave each kind unfinished.
import test_tabs { BrowserTab, css, open_tab }
import ../helpers { enter, push, summary }

with test_tabs

type Gesture =
  | type_start
  | type_last_day
  | hold_key_on_flag
  | drag_flag
  | push_length
  | push_cliff
  | push_year
  | choose_frequency
  | enter_shares

// The window is tall enough that no gesture has to scroll.
fn open_whole_page() -> BrowserTab {
  tab = open_tab("/")
  tab.resize(1280, 1200)
  tab
}

// Goes as far as changing the design, and no further.
fn start(tab: BrowserTab, gesture: Gesture) {
  match gesture {
    :type_start => tab.type("Start date", "2027-06-15")
    :type_last_day => tab.type("Let go date", "2029-12-25")
    :hold_key_on_flag => {
      tab.focus(css(`.handle[data-event="sale"]`))
      tab.key_down("left")
    }
    :drag_flag => {
      tab.finger_down(css(`[data-event="leave"] .pin`), 8.0, 8.0, finger: 2)
      tab.finger_move("Date to read", 40.0, 40.0, finger: 2)
    }
    :push_length => push(tab, "Length", 0.34, 0.78, finger: 3)
    :push_cliff => push(tab, "Waiting period (cliff)", 0.2, 0.6, finger: 4)
    :push_year => push(tab, "Year 1", 0.25, 0.7, finger: 5)
    :choose_frequency => tab.click("Quarter")
    :enter_shares => enter(tab, "Shares", "500")
  }
}

fn finish(tab: BrowserTab, gesture: Gesture) {
  match gesture {
    :type_start | :type_last_day => tab.focus("Date to read")
    :hold_key_on_flag => tab.key_up("left")
    :drag_flag => tab.finger_up(finger: 2)
    :push_length => tab.finger_up(finger: 3)
    :push_cliff => tab.finger_up(finger: 4)
    :push_year => tab.finger_up(finger: 5)
    :choose_frequency | :enter_shares => {}
  }
}

test "whatever the page shows is saved, even in the middle of a gesture" {
  tab = open_whole_page()
  sample = summary(tab)
  start(tab, each(Gesture.all))
  shown = summary(tab)
  expect shown != sample
  expect summary(open_tab("/")) == shown
}

test "a gesture does the same, and is undone alone, whether or not the one before it has ended" {
  set_time_limit(10m)
  (tab, first) = (open_whole_page(), each(Gesture.all))
  sample = summary(tab)
  for second in Gesture.all.filter(gesture => gesture != first) {
    start(tab, first)
    after_first = summary(tab)
    start(tab, second)
    finish(tab, second)
    finish(tab, first)
    after_both = summary(tab)
    tab.click("Undo")
    expect summary(tab) == after_first

    // This time the first gesture is over.
    start(tab, second)
    finish(tab, second)
    expect summary(tab) == after_both and after_both != after_first
    for _ in 0..2 { tab.click("Undo") }
    expect summary(tab) == sample
  }
}

test "a date that isn't allowed changes nothing, whatever is done next" {
  set_time_limit(5m)
  (tab, field) = (open_whole_page(), each("Start date", "Leave date", "Company sold date"))
  for refused in ["", "1969-03-05"] {
    for next in [Gesture.drag_flag, Gesture.push_cliff, Gesture.choose_frequency] {
      sample = summary(tab)
      tab.type(field, "2029-03-05")
      tab.type(field, refused)
      expect summary(tab) == sample
      start(tab, next)
      finish(tab, next)
      tab.click("Undo")
      expect summary(tab) == sample and tab.is_disabled("Undo")
    }
  }
}
