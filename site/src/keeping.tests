// Nothing that a person makes is lost.
import test_tabs { css, open_tab }

with test_tabs

test "a gap is still there after the length has been dragged past it and back" {
  set_time_limit(8m)
  tab = open_tab("/")
  tab.click("Gap behind band 5")
  tab.type("Length", "2")
  tab.type("Length", "6")
  expect tab.texts(css(".gap")) == ["+", "+", "+", "gap", "gap"]
}
