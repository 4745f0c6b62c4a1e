import test_tabs { css, open_tab }
import ../helpers { slide, staircase }

with test_tabs

test "weighting the later years lowers the first step" {
  tab = open_tab("/")
  tab.click("More late")
  expect tab.texts(css(".year b")) == ["10%", "20%", "30%", "40%"]
  expect tab.texts(css(".year small")) == ["1,200", "2,400", "3,600", "4,800"]
  expect staircase(tab).starts_with("M0 100H365V90.00H394V88.33")
}

test "three even years get exactly a third each" {
  tab = open_tab("/")
  slide(tab, "Length", 3)
  expect tab.texts(css(".year b")) == ["33.3%", "33.3%", "33.3%"]
  expect tab.texts(css(".year small")) == ["4,000", "4,000", "4,000"]
}

test "sliding a year makes the weights custom, and they still total 100%" {
  tab = open_tab("/")
  for year, percent in [5, 15, 40] { slide(tab, "Year {year + 1}", percent) }
  expect tab.texts(css(".year b")) == ["5%", "15%", "40%", "40%"]
  expect tab.attribute("Custom", "aria-pressed") == "true"
  slide(tab, "Length", 2)
  expect tab.texts(css(".year small")) == ["2,400", "9,600"]
  slide(tab, "Length", 1)
  expect tab.texts(css(".year b")) == ["100%"] and tab.is_disabled("Year 1")
}

test "sliding a year up and back, without letting go, returns what the others gave up" {
  tab = open_tab("/")
  slider = tab.bounding_box("Year 1")
  tab.point_at("Year 1", slider.width / 4.0, slider.height / 2.0)
  tab.pointer_down()
  tab.point_at("Year 1", slider.width, slider.height / 2.0)
  expect tab.texts(css(".year b")) == ["100%", "0%", "0%", "0%"]
  tab.point_at("Year 1", 0.0, slider.height / 2.0)
  tab.pointer_up()
  expect tab.texts(css(".year b")) == ["0%", "25%", "25%", "50%"]
}

test "sliding a year up and back to where it was leaves three even years with a third each" {
  tab = open_tab("/")
  slide(tab, "Length", 3)
  slider = tab.bounding_box("Year 1")
  (start, middle) = (slider.width * 0.345, slider.height / 2.0)
  tab.point_at("Year 1", start, middle)
  tab.pointer_down()
  tab.point_at("Year 1", slider.width, middle)
  tab.point_at("Year 1", start, middle)
  tab.pointer_up()
  expect tab.value("Year 1") == "33"
  expect tab.texts(css(".year small")) == ["4,000", "4,000", "4,000"]
}
