// Trying another length has to cut or spread other terms, but mustn't lose them.
import json
import test_tabs { BrowserTab, css, open_tab }
import ../helpers { pick, push, scroll_from, slide, year_weights }
import ../rules/design { Design }
import ../rules/terms { Terms }

with test_tabs

test "each arrow key on Length spreads the weights that were chosen" {
  tab = open_tab("/")
  pick(tab, "Common terms", "Back-loaded")
  for (key, weights) in [
    ("right", "4% 10% 22% 32% 32%"),
    ("left", "5% 15% 40% 40%"),
    ("left", "10% 37% 53%"),
    ("right", "5% 15% 40% 40%"),
  ] {
    tab.press_in("Length", key)
    expect year_weights(tab) == weights
  }
}

test "a wait that Length cut short comes back, until something else is changed" {
  tab = open_tab("/")
  pick(tab, "Common terms", "All at once")
  slide(tab, "Length", 1)
  expect tab.value("Waiting period (cliff)") == "12"
  slide(tab, "Length", 3)
  expect tab.value("Waiting period (cliff)") == "36"
  slide(tab, "Length", 2)
  tab.click("Quarter")
  slide(tab, "Length", 3)
  expect tab.value("Waiting period (cliff)") == "24"
}

// What may come between two moves of Length, and whether it counts as another change.
table Interlude         | starts_afresh: Bool {
  nothing               | false
  same_frequency        | false
  look_at_other_terms   | false
  scroll_from_length    | false
  scroll_from_year      | false
  interrupt_two_sliders | false
  cancel_drag           | false
  refused_date          | false
  new_frequency         | true
  frequency_and_back    | true
  slide_year            | true
  unfinished_date       | true
  move_event            | true
  remove_event          | true
  common_terms          | true
  other_tab             | true
  undo                  | true
  redo                  | true
  reload                | true
}

fn play(tab: BrowserTab, interlude: Interlude) {
  match interlude {
    :nothing => {}
    :same_frequency => tab.click("Half year")
    :look_at_other_terms => for title in ["Leave and sale", "Schedule"] { tab.click(title) }
    :scroll_from_length => scroll_from(tab, "Length", 0.9)
    :scroll_from_year => scroll_from(tab, "Year 1", 0.9)
    :interrupt_two_sliders => {
      push(tab, "Year 1", 0.2, 0.7)
      push(tab, "Length", 0.34, 0.78, finger: 2)
      tab.cancel_touch()
    }
    :cancel_drag => {
      tab.hover(css(`[data-event="sale"] .pin`))
      tab.pointer_down()
      tab.point_at("Date to read", 40.0, 40.0)
      tab.press("escape")
      tab.pointer_up()
    }
    :refused_date => for date in ["2027-06-15", ""] { tab.type("Start date", date) }
    :new_frequency => tab.click("Quarter")
    :frequency_and_back => for frequency in ["Quarter", "Half year"] { tab.click(frequency) }
    :slide_year => slide(tab, "Year 1", 70)
    :unfinished_date => tab.type("Start date", "2027-06-15")
    :move_event => tab.press_in(css(`.handle[data-event="sale"]`), "left")
    :remove_event => tab.click("Remove Leave")
    :common_terms => pick(tab, "Common terms", "All at once")
    :other_tab => open_tab("/").click("Remove Leave")
    :undo => tab.click("Undo")
    :redo => for button in ["Undo", "Redo"] { tab.click(button) }
    :reload => tab.reload()
  }
}

fn saved_terms(tab: BrowserTab) -> Terms {
  json.try_decode<Design>(tab.stored(:local, "design") else "")?.terms else panic("none are saved")
}

test "each length comes from the terms before the first move, unless something else has changed" {
  set_time_limit(10m)
  (tab, interlude) = (open_tab("/"), each(Interlude.all))
  pick(tab, "Common terms", "Back-loaded")
  tab.resize(1280, 1000)
  slide(tab, "Waiting period (cliff)", 40)
  chosen = saved_terms(tab)
  for years in [3, 2] { slide(tab, "Length", years) }
  play(tab, interlude)
  shown = saved_terms(tab)
  basis = if interlude.starts_afresh { shown } else { chosen }

  push(tab, "Length", 0.34, 0.78)
  tab.finger_up()
  expect saved_terms(tab) == basis.with_years(8)
  tab.point_at("Length", 2.0, 12.0)
  tab.pointer_down()
  tab.pointer_up()
  expect saved_terms(tab) == basis.with_years(1)
  for _ in 1..basis.years { tab.press_in("Length", "right") }
  expect saved_terms(tab) == basis

  // The touch, the click and each key are still a step apiece.
  for _ in 0..=basis.years { tab.click("Undo") }
  expect saved_terms(tab) == shown
}
