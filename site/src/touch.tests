// A browser moves a slider as soon as a finger lands on it, before it knows what the touch is for.
import test_tabs { css }
import ./helpers { open_on_phone, readout, sample_outcome, scroll_from, year_weights }

with test_tabs

test "scrolling from a slider moves the page, and leaves the grant alone" {
  (tab, slider) = (open_on_phone(), each("Length", "Year 1"))
  tab.focus(slider)
  top = tab.bounding_box(css("h1")).y
  scroll_from(tab, slider, 0.9)
  expect tab.bounding_box(css("h1")).y < top - 150.0
  for _ in 0..2 {
    expect tab.value("Length") == "4" and year_weights(tab) == "25% 25% 25% 25%"
    expect readout(tab) == sample_outcome and tab.is_disabled("Undo")
    tab.reload()
  }
}
