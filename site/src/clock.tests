// Running the clock, and dragging it in windows of every size.
import test_tabs { becomes_true, css, open_tab, wait }
import ./helpers/reading { clock_in }
import ./helpers/using { open_phone, stop_at }

with test_tabs

test "the clock runs at the chosen speed, and stops when it's paused" {
  set_time_limit(8m)
  tab = open_tab("/")
  wait(3200ms)
  expect clock_in(tab) == "7:39 pm"
  tab.click("90×")
  wait(2s)
  expect clock_in(tab) == "7:42 pm"
  tab.click("Pause")
  wait(2s)
  expect clock_in(tab) == "7:42 pm"
}

test "the clock hurries after the parade" {
  set_time_limit(8m)
  tab = open_tab("/")
  tab.set_frame_rate(5)
  wait(400ms)
  tab.type("Time of day", "120")
  expect becomes_true(10s, () => tab.is_visible("Watch again"))
}

test "a finger can drag the clock to 8:00 on a narrow phone" {
  set_time_limit(8m)
  tab = open_phone(width: each(320, 360, 390))
  stop_at(tab, 0)
  box = tab.bounding_box("Time of day")
  expect box.width >= 160

  // The finger goes most of the way at once, and then a pixel at a time.
  last_minute = tab.attribute("Time of day", "max")?.to_float() else panic("the slider has an end")
  var x = box.width * 60 / last_minute - 8
  tab.finger_down("Time of day", 8, box.height / 2)
  while x < box.width and clock_in(tab) < "8:00" {
    x += 1
    tab.finger_move("Time of day", x, box.height / 2)
  }

  tab.finger_up()
  expect clock_in(tab) == "8:00 pm"
  expect ["Play", "5×", "20×", "90×"].all(control => tab.is_visible(control))
  expect not tab.overflows_horizontally(css("html"))
}

test "from 320 pixels up, every slider can be dragged, and the clock's controls all fit" {
  set_time_limit(8m)
  tab = if each(false, true) { open_phone() } else { open_tab("/") }
  stop_at(tab, 60)
  for width in List.filled_by(30, k => 320 + 10 * k) + [800, 801, 820, 1023, 1024, 1920] {
    for height in [400, 800] {
      tab.resize(width, height)
      expect tab.bounding_box("Time of day").width >= 160
      expect tab.bounding_boxes(css("input[type=range]")).all(slider => slider.width >= 120)
      expect not tab.overflows_horizontally(css("html"))

      parts = tab.bounding_boxes(css(".transport :is(button, input, [role=timer])"))
      expect parts.size == 6
      for k, part in parts {
        expect part.width >= 24 and part.x >= 0 and part.x + part.width <= F64(width)
        expect not parts[..k].any(other => part.overlaps(other))
      }
    }
  }
}
