// What a pointer can do on the map, the keys can too.
import test_tabs { css, open_tab, role, wait }

with test_tabs

test "the keys can send a parade off, and choose a house" {
  set_time_limit(8m)
  tab = open_tab("/")
  for key in ["tab", "enter", "right", "enter", "space"] { tab.press(key) }
  wait(150ms)
  expect (tab.texts(role(:timer))[0], tab.count(css(".story"))) == ("7:15 pm", 1)
}
