import test_tabs { css, open_tab, role, wait }
import ./helpers { enter }

with test_tabs

test "refusing an entry moves no control" {
  tab = open_tab("/")
  tab.resize(each(390, 1280), 2400)
  controls = css("input, button:not(.toast *), select")
  before = tab.bounding_boxes(controls)
  for field in ["Shares", "Start date", "Leave date", "Leave days", "Let go date"] {
    enter(tab, field, "")
    expect tab.is_visible(css(`label:focus-within [role="alert"]`))
    expect tab.bounding_boxes(controls) == before
  }
}

test "a refusal goes by itself" {
  tab = open_tab("/")
  enter(tab, each("Shares", "Start date"), "")
  wait(7s)
  expect tab.count(role(:alert)) == 1
  wait(2s)
  expect tab.count(role(:alert)) == 0
}
