// Opens the page, and uses it as a person would.
import shading { Vec2 }
import test_tabs { BrowserTab, css, open_blank_tab, wait }
import ./looking { point_of }
import ./waiting { wait_for_the_planner }

// Drawing is slow without a real GPU, so it's off until a test calls `develop`.
pub fn open_map() -> BrowserTab {
  tab = open_blank_tab()
  tab.add_gpu()
  tab.resize(1440, 940)
  tab.visit("/")
  tab.set_gpu_drawing(false)

  // Whatever is around the map, it gets two pixels for every three meters.
  box = tab.bounding_box(css("canvas"))
  tab.resize(1440 + 1160 - box.width.to_int_clamped(), 940 + 800 - box.height.to_int_clamped())
  wait(70ms)
  tab
}

pub fn open_phone(width: Int = 390) -> BrowserTab {
  tab = open_blank_tab()
  tab.add_touch_screen()
  tab.resize(width, 800)
  tab.visit("/")
  tab
}

pub fn open_map_on_a_phone() -> BrowserTab {
  tab = open_blank_tab()
  tab.add_gpu()
  tab.add_touch_screen()
  tab.resize(390, 700)
  tab.visit("/")
  tab.set_gpu_drawing(false)
  tab
}

pub fn click_each(tab: BrowserTab, buttons: [Str]) {
  for button in buttons { tab.click(button) }
  wait_for_the_planner()
}

// Stops the clock at this many minutes after seven, and waits for the figures to catch up.
pub fn stop_at(tab: BrowserTab, minutes: Int) {
  tab.set_gpu_drawing(false)
  wait_for_the_planner()
  if tab.is_visible("Pause") { tab.click("Pause") }
  tab.type("Time of day", "{minutes}")
  wait_for_the_planner()
}

// Slides the clock to the day's end, without pausing it.
pub fn go_to_the_end(tab: BrowserTab) {
  tab.set_gpu_drawing(false)
  wait_for_the_planner()
  tab.type("Time of day", tab.attribute("Time of day", "max") else panic("the slider has an end"))
  wait_for_the_planner()
}

// Sets the control to this many minutes after seven, and waits for the figures to catch up.
pub fn step_off_at(tab: BrowserTab, minutes: Int) {
  tab.type("Steps off", "{minutes}")
  wait_for_the_planner()
}

// Presses on the first place and drags through the rest, without letting go.
pub fn drag_through(tab: BrowserTab, places: [Vec2]) {
  for k, place in places {
    (x, y) = point_of(tab, place)
    tab.point_at(css("canvas"), x, y)
    if k == 0 { tab.pointer_down() }
  }
}

pub fn draw_a_street(tab: BrowserTab, arrow: Str) {
  for key in ["enter", arrow, "enter"] { tab.press_in(css("canvas"), key) }
}
