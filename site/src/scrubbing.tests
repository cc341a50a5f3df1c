// Dragging the clock, in windows of every size.
import test_tabs { css, role }
import ./looking { stop_at }
import ./stepping_off { open_phone }

with test_tabs

test "a finger can drag the clock to 8:00 on a narrow phone" {
  set_time_limit(8m)
  tab = open_phone(width: each(320, 360, 390))
  stop_at(tab, 0)
  box = tab.bounding_box("Time of day")
  expect box.width >= 160

  var x = 8.0
  tab.finger_down("Time of day", x, box.height / 2)
  while x < box.width and tab.texts(role(:timer))[0] < "8:00" {
    x += 1
    tab.finger_move("Time of day", x, box.height / 2)
  }

  tab.finger_up()
  expect tab.texts(role(:timer)) == ["8:00 pm"]
  expect ["Play", "5×", "20×", "90×"].all(control => tab.is_visible(control))
  expect not tab.overflows_horizontally(css("html"))
}
