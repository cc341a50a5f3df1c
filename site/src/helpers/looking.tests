// Reads the map's picture, at places on the island.
import colors
import shading { Rgb, Vec2, Vec3, vec3 }
import test_tabs { BrowserTab, TestColor, css, wait }
import ../rules/cell { Cell }
import ../town/chart { place_of }
import ../town/terrace { Building }

pub fn develop(tab: BrowserTab) {
  tab.set_gpu_drawing(true)
  wait(34ms)
}

pub fn corner(column: Int, row: Int) -> Vec2 { place_of(Cell { column, row }) }

// Where a place is on the map, while that shows the whole island.
pub fn point_of(tab: BrowserTab, place: Vec2) -> (F64, F64) {
  box = tab.bounding_box(css("canvas"))
  scale = min(box.width / 1740, box.height / 1200)
  (box.width / 2 + F64(place.x) * scale, box.height / 2 + F64(place.y) * scale)
}

pub fn color_of(tab: BrowserTab, place: Vec2) -> TestColor {
  (x, y) = point_of(tab, place)
  tab.color_at(css("canvas"), x, y)
}

// The pixels in a square around a place, out to `reach` pixels each way.
pub fn colors_around(tab: BrowserTab, place: Vec2, reach: Int) -> List<TestColor> {
  (x, y) = point_of(tab, place)
  var pixels = List<TestColor>()
  for down in -reach..=reach {
    for across in -reach..=reach {
      pixels.push(tab.color_at(css("canvas"), x + F64(across), y + F64(down)))
    }
  }

  pixels
}

pub fn is_near(color: TestColor, hex: Int, slack: Int = 20) -> Bool {
  differences = [color.r - (hex >> 16), color.g - ((hex >> 8) & 255), color.b - (hex & 255)]
  differences.all(difference => difference.abs() <= slack)
}

pub fn brightness(color: TestColor) -> Int { (color.r + color.g + color.b) / 3 }

pub fn on_screen(color: Rgb) -> TestColor {
  shown = (color.to_srgb() * 255).map(shading.round)
  TestColor {
    r: shown.r.to_int_clamped(),
    g: shown.g.to_int_clamped(),
    b: shown.b.to_int_clamped(),
  }
}

// A color in Oklab, where x is its lightness from 0 to 1. The eye can just tell two colors apart
// when they're about 0.02 from each other.
pub fn perceived(color: TestColor) -> Vec3 {
  (lightness, a, b) = colors.rgb(u8(color.r), u8(color.g), u8(color.b)).to_oklab()
  vec3(F32(lightness), F32(a), F32(b))
}

// This is the mean of both slopes, whichever way the ridge runs.
pub fn roof_of(tab: BrowserTab, home: Building) -> Vec3 {
  middle = home.doorstep + home.inward * 8.5
  offset = home.inward * 3 + home.inward.perpendicular() * 2.5
  (perceived(color_of(tab, middle - offset)) + perceived(color_of(tab, middle + offset))) / 2
}
