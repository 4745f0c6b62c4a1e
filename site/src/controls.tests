import test_tabs { css, open_tab }

with test_tabs

test "refusing an entry moves no control" {
  tab = open_tab("/")
  tab.resize(each(390, 1280), 2400)
  controls = css("input, button:not(.toast *), select")
  before = tab.bounding_boxes(controls)
  for field in ["Shares", "Start date", "Leave date", "Leave days", "Let go date"] {
    tab.type(field, "")
    tab.press("enter")
    expect tab.is_visible(css(`label:focus-within [role="alert"]`))
    expect tab.bounding_boxes(controls) == before
  }
}
