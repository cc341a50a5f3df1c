import shading { Vec2 }
import test_tabs { BrowserTab, TestColor, open_tab, role }
import ./looking { brightness, color_of, colors_around, corner, develop, is_near, open_map }
import ./town/town { Town }

with test_tabs

test "the island has water, streets, bridges, houses, shops and trees" {
  set_time_limit(2m)
  tab = open_map()
  develop(tab)
  built = Town()

  sea = color_of(tab, corner(0, 0))
  expect sea.b > sea.r + 40 and sea.g > sea.r + 20
  expect colors_around(tab, corner(3, 0), 2).count(it => is_near(it, 0x1b1d38)) > 15
  bridge = corner(12, 1).mix(corner(13, 1), 0.5)
  expect colors_around(tab, bridge, 2).any(it => is_near(it, 0x1b1d38))

  (house, shop) = (built.homes[0], built.shops[0])
  roof = color_of(tab, house.doorstep + house.inward * 6)
  expect brightness(roof) > 125 and roof.r > roof.g
  awning = colors_around(tab, shop.doorstep + shop.inward * 4, 2)
  expect awning.any(it => it.g > it.r + 30)

  market = corner(7, 5).mix(corner(8, 6), 0.5)
  tree = color_of(tab, market)
  expect tree.g > tree.r + 20 and tree.g > tree.b
}

test "a browser with no GPU is told why there's no map" {
  expect open_tab("/").texts(role(:alert)) == ["The map needs a browser with WebGPU."]
}

fn is_uniform(color: TestColor) -> Bool { color.r > 190 and color.r > color.g + 30 }

// At 7:38 the front of the parade is 986 m along, its gap is around 700 m, and its tail is at 246.
test "the bands are where the clock says, with a gap among them and dashes ahead" {
  set_time_limit(2m)
  tab = open_map()
  develop(tab)

  band = corner(10, 7).mix(corner(10, 6), 0.5)
  expect colors_around(tab, band, 2).all(it => it.r > 150)
  expect colors_around(tab, band, 2).count(is_uniform) > 8

  gap = corner(8, 7).mix(corner(9, 7), 0.7)
  expect colors_around(tab, gap, 2).count(it => it.r > 190) < 13

  ahead = colors_around(tab, corner(14, 4).mix(corner(15, 4), 0.5), 3)
  expect 2 < ahead.count(it => is_near(it, 0xff6b81, slack: 45)) < 15
}

// This looks across the street that leads from a junction toward a neighboring corner.
fn has_barrier(tab: BrowserTab, junction: Vec2, toward: Vec2) -> Bool {
  outward = (toward - junction).normalize_or_zero()
  spots =
    [-7, -3, 0, 3, 7].map(side => junction + outward * 10.7 + outward.perpendicular() * F32(side))
  spots.all(spot => colors_around(tab, spot, 1).any(it => it.r > 190))
}

test "barriers are down beside the parade, and up ahead of it" {
  set_time_limit(2m)
  tab = open_map()
  develop(tab)
  expect has_barrier(tab, corner(7, 7), toward: corner(7, 8))
  expect not has_barrier(tab, corner(15, 4), toward: corner(15, 5))
}

// The pixels of the street between two corners, leaving out its ends.
fn street_colors(tab: BrowserTab, from: Vec2, to: Vec2) -> List<TestColor> {
  [0.25, 0.5, 0.75].flat_map(along => colors_around(tab, from.mix(to, F32(along)), 4))
}

fn is_green(color: TestColor) -> Bool { color.g > color.r + 70 and color.g > color.b + 40 }
fn is_blue(color: TestColor) -> Bool { color.b > color.r + 100 and color.b > color.g + 20 }
fn is_yellow(color: TestColor) -> Bool { color.g > color.b + 70 and color.r > color.g }
fn is_lilac(color: TestColor) -> Bool { color.b > color.g + 55 and color.r > color.g + 40 }

test "walkers stream ahead of the front, behind the tail and through the gap, or wait" {
  set_time_limit(2m)
  tab = open_map()
  develop(tab)

  ahead = street_colors(tab, corner(11, 6), corner(11, 7))
  expect ahead.count(is_green) > 3 + 2 * ahead.count(is_blue)
  behind = street_colors(tab, corner(3, 6), corner(3, 7))
  expect behind.count(is_blue) > 3 + 2 * behind.count(is_green)
  expect street_colors(tab, corner(8, 7), corner(8, 8)).count(is_lilac) > 3
  expect street_colors(tab, corner(4, 6), corner(4, 7)).count(is_yellow) > 3

  far_away = street_colors(tab, corner(15, 5), corner(15, 6))
  expect far_away.count(it => is_near(it, 0x7f87b5, slack: 45)) > 5
}
