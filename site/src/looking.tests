// Opens the page with a GPU, and reads its picture at places on the island.
import colors
import shading { Rgb, Vec2, Vec3, vec3 }
import test_tabs { BrowserTab, TestColor, css, open_blank_tab, wait }
import ./town/chart { Cell }

// Drawing is slow without a real GPU, so it's off until a test calls `develop`.
pub fn open_map() -> BrowserTab {
  tab = open_blank_tab()
  tab.add_gpu()
  tab.resize(1440, 940)
  tab.visit("/")
  tab.set_gpu_drawing(false)

  // Whatever is around the map, it gets two pixels for every three meters.
  box = tab.bounding_box(css("canvas"))
  tab.resize(1440 + 1160 - box.width.to_int_clamped(), 940 + 800 - box.height.to_int_clamped())
  wait(70ms)
  tab
}

pub fn develop(tab: BrowserTab) {
  tab.set_gpu_drawing(true)
  wait(34ms)
}

// Stops the clock at this many minutes after seven, and waits for the figures to catch up.
pub fn stop_at(tab: BrowserTab, minutes: Int) {
  tab.set_gpu_drawing(false)
  wait(150ms)
  if tab.is_visible("Pause") { tab.click("Pause") }
  tab.type("Time of day", "{minutes}")
  wait(150ms)
}

// Slides the clock to the day's end, without pausing it.
pub fn go_to_the_end(tab: BrowserTab) {
  tab.set_gpu_drawing(false)
  wait(150ms)
  tab.type("Time of day", tab.attribute("Time of day", "max") else panic("the slider has an end"))
  wait(150ms)
}

pub fn corner(column: Int, row: Int) -> Vec2 { Cell { column, row }.place() }

// Where a place is on the map, while that shows the whole island.
pub fn point_of(tab: BrowserTab, place: Vec2) -> (F64, F64) {
  box = tab.bounding_box(css("canvas"))
  scale = min(box.width / 1740, box.height / 1200)
  (box.width / 2 + F64(place.x) * scale, box.height / 2 + F64(place.y) * scale)
}

// Presses on the first place and drags through the rest, without letting go.
pub fn drag_through(tab: BrowserTab, places: [Vec2]) {
  for k, place in places {
    (x, y) = point_of(tab, place)
    tab.point_at(css("canvas"), x, y)
    if k == 0 { tab.pointer_down() }
  }
}

pub fn color_of(tab: BrowserTab, place: Vec2) -> TestColor {
  (x, y) = point_of(tab, place)
  tab.color_at(css("canvas"), x, y)
}

// The pixels in a square around a place, out to `reach` pixels each way.
pub fn colors_around(tab: BrowserTab, place: Vec2, reach: Int) -> List<TestColor> {
  (x, y) = point_of(tab, place)
  var pixels = List<TestColor>()
  for down in -reach..=reach {
    for across in -reach..=reach {
      pixels.push(tab.color_at(css("canvas"), x + F64(across), y + F64(down)))
    }
  }

  pixels
}

pub fn is_near(color: TestColor, hex: Int, slack: Int = 20) -> Bool {
  differences = [color.r - (hex >> 16), color.g - ((hex >> 8) & 255), color.b - (hex & 255)]
  differences.all(difference => difference.abs() <= slack)
}

pub fn brightness(color: TestColor) -> Int { (color.r + color.g + color.b) / 3 }

pub fn on_screen(color: Rgb) -> TestColor {
  shown = (color.to_srgb() * 255).map(shading.round)
  TestColor {
    r: shown.r.to_int_clamped(),
    g: shown.g.to_int_clamped(),
    b: shown.b.to_int_clamped(),
  }
}

// A color in Oklab, where x is its lightness from 0 to 1. The eye can just tell two colors apart
// when they're about 0.02 from each other.
pub fn perceived(color: TestColor) -> Vec3 {
  (lightness, a, b) = colors.rgb(u8(color.r), u8(color.g), u8(color.b)).to_oklab()
  vec3(F32(lightness), F32(a), F32(b))
}
