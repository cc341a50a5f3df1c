// What the map draws.
import shading { Vec2, vec2 }
import test_tabs { BrowserTab, TestColor, css, wait }
import ./helpers/looking { brightness, color_of, colors_around, corner, develop, is_near, point_of }
import ./helpers/reading { clock_in, hint_in }
import ./helpers/using { drag_through, open_map, step_off_at, stop_at }
import ./helpers/waiting { wait_for_a_frame }
import ./town/ready_made { ReadyMade }
import ./town/town { Town }

with test_tabs

test "the island has water, streets, bridges, houses, shops, trees and boats" {
  set_time_limit(8m)
  tab = open_map()
  develop(tab)
  built = Town()

  sea = color_of(tab, corner(0, 0))
  expect sea.b > sea.r + 40 and sea.g > sea.r + 20
  expect colors_around(tab, corner(3, 0), 2).count(it => is_near(it, 0x1b1d38)) > 15
  bridge = corner(12, 1).mix(corner(13, 1), 0.5)
  expect colors_around(tab, bridge, 2).any(it => is_near(it, 0x1b1d38))

  (house, shop) = (built.homes[0], built.shops[0])
  roof = color_of(tab, house.doorstep + house.inward * 6)
  expect brightness(roof) > 125 and roof.r > roof.g
  awning = colors_around(tab, shop.doorstep + shop.inward * 4, 2)
  expect awning.any(it => it.g > it.r + 30)

  market = corner(7, 5).mix(corner(8, 6), 0.5)
  tree = color_of(tab, market)
  expect tree.g > tree.r + 20 and tree.g > tree.b
  expect colors_around(tab, vec2(747, 375), 4).any(it => is_near(it, 0xcfc6d8))
}

test "the picture comes back after the browser takes the GPU away" {
  set_time_limit(8m)
  tab = open_map()
  tab.type("Length", "3")
  stop_at(tab, 38)
  tab.lose_gpu(missing_for: 1s)
  wait(2s)
  develop(tab)
  expect colors_around(tab, corner(10, 7).mix(corner(10, 6), 0.5), 2).count(is_uniform) > 8
}

fn is_uniform(color: TestColor) -> Bool { color.r > 190 and color.r > color.g + 30 }

// At 7:38 the front of the parade is 986 m along, its gap is around 700 m, and its tail is at 246.
test "the bands are where the clock says, with a gap among them and dashes ahead" {
  set_time_limit(8m)
  tab = open_map()
  develop(tab)

  band = corner(10, 7).mix(corner(10, 6), 0.5)
  expect colors_around(tab, band, 2).all(it => it.r > 150)
  expect colors_around(tab, band, 2).count(is_uniform) > 8

  gap = corner(8, 7).mix(corner(9, 7), 0.7)
  expect colors_around(tab, gap, 2).count(it => it.r > 190) < 10

  ahead = colors_around(tab, corner(14, 4).mix(corner(15, 4), 0.5), 3)
  expect 2 < ahead.count(it => is_near(it, 0xff6b81, slack: 45)) < 15
}

// Stepping off at 8:00, the parade is at 8:23 where it usually is at 7:38.
test "a later parade has no bands or barriers on the map at first, and then marches as usual" {
  set_time_limit(8m)
  tab = open_map()
  stop_at(tab, 40)
  step_off_at(tab, 60)
  develop(tab)
  built = Town()
  route = ReadyMade.high_street.route(built).map(junction => built.junctions[junction])
  for k in 1..route.size {
    expect colors_around(tab, route[k - 1].mix(route[k], 0.5), 2).any(it => it.r < 100)
  }

  expect not has_barrier(tab, corner(7, 7), toward: corner(7, 8))

  stop_at(tab, 83)
  develop(tab)
  band = corner(10, 7).mix(corner(10, 6), 0.5)
  expect colors_around(tab, band, 2).all(it => it.r > 150)
  expect colors_around(tab, band, 2).count(is_uniform) > 8
  expect has_barrier(tab, corner(7, 7), toward: corner(7, 8))
}

// How far a label's middle is to the east of a place, in pixels. It has to be level with it.
fn label_offset(tab: BrowserTab, title: Str, place: Vec2) -> F64 {
  (map, label) = (tab.bounding_box(css("canvas")), tab.bounding_box(css(".end-label", text: title)))
  (x, y) = point_of(tab, place)
  expect (label.y + label.height / 2 - map.y - y).abs() < 1
  label.x + label.width / 2 - map.x - x
}

test "the start is a green arrow and the finish is checkered, and each has its name beside it" {
  set_time_limit(8m)
  tab = open_map()
  stop_at(tab, 118)
  develop(tab)
  (start, finish) = (corner(1, 6), corner(18, 4))

  // The arrow has a barb ahead of its middle, and none behind.
  way = (corner(2, 6) - start).normalize_or_zero()
  expect color_of(tab, start + way * 4 + way.perpendicular() * 3).r > 200
  expect is_green(color_of(tab, start - way * 4 + way.perpendicular() * 4))
  squares = [vec2(3, 3), vec2(3, -3), vec2(-3, -3), vec2(-3, 3)]
  expect squares.map(at => brightness(color_of(tab, finish + at)) > 128)
    == [true, false, true, false]

  expect -35 < label_offset(tab, "Start", start) < -25
  expect 25 < label_offset(tab, "Finish", finish) < 35

  // A phone has no room to the west of the start.
  tab.set_gpu_drawing(false)
  tab.resize(390, 800)
  wait_for_a_frame()
  expect 20 < label_offset(tab, "Start", start) < 30
}

// This looks across the street that leads from a junction toward a neighboring corner.
fn has_barrier(tab: BrowserTab, junction: Vec2, toward: Vec2) -> Bool {
  outward = (toward - junction).normalize_or_zero()
  spots =
    [-7, -3, 0, 3, 7].map(side => junction + outward * 10.7 + outward.perpendicular() * F32(side))
  spots.all(spot => colors_around(tab, spot, 1).any(it => it.r > 190))
}

test "barriers are down beside the parade, and up ahead of it" {
  set_time_limit(8m)
  tab = open_map()
  develop(tab)
  expect has_barrier(tab, corner(7, 7), toward: corner(7, 8))
  expect not has_barrier(tab, corner(15, 4), toward: corner(15, 5))
}

// The pixels of the street between two corners, leaving out its ends.
fn street_colors(tab: BrowserTab, from: Vec2, to: Vec2) -> List<TestColor> {
  [0.25, 0.5, 0.75].flat_map(along => colors_around(tab, from.mix(to, F32(along)), 4))
}

fn is_green(color: TestColor) -> Bool { color.g > color.r + 70 and color.g > color.b + 40 }
fn is_blue(color: TestColor) -> Bool { color.b > color.r + 100 and color.b > color.g + 20 }
fn is_yellow(color: TestColor) -> Bool { color.g > color.b + 70 and color.r > color.g }
fn is_lilac(color: TestColor) -> Bool { color.b > color.g + 55 and color.r > color.g + 40 }
fn is_peach(color: TestColor) -> Bool { color.r > color.g + 50 and 0 < color.g - color.b < 35 }

test "walkers stream ahead of the front, behind the tail and through the gap, or wait" {
  set_time_limit(8m)
  tab = open_map()
  develop(tab)

  ahead = street_colors(tab, corner(11, 6), corner(11, 7))
  expect ahead.count(is_green) > 3 + 2 * ahead.count(is_blue)
  behind = street_colors(tab, corner(3, 6), corner(3, 7))
  expect behind.count(is_blue) > 3 + 2 * behind.count(is_green)
  expect street_colors(tab, corner(8, 7), corner(8, 8)).count(is_lilac) > 3
  expect street_colors(tab, corner(4, 6), corner(4, 7)).count(is_yellow) > 3
  expect street_colors(tab, corner(11, 7), corner(11, 8)).count(is_peach) > 3

  far_away = street_colors(tab, corner(15, 5), corner(15, 6))
  expect far_away.count(it => is_near(it, 0x7f87b5, slack: 45)) > 5
  expect far_away.count(is_peach) == 0
}

test "a float leads the parade, and confetti flies around it even while the clock is stopped" {
  set_time_limit(8m)
  tab = open_map()
  stop_at(tab, 16)
  develop(tab)

  // After a minute the front has gone 43 m, from 12 m short of the first junction's middle.
  float = corner(1, 6) + (corner(2, 6) - corner(1, 6)).normalize_or_zero() * (43 - 12 - 9.5)
  expect colors_around(tab, float, 1).count(it => is_near(it, 0xffd75e)) >= 3

  rooftops = float + vec2(0, -19)
  before = colors_around(tab, rooftops, 3)
  develop(tab)
  expect colors_around(tab, rooftops, 3) != before
}

fn is_confetti(color: TestColor) -> Bool { color.r > 130 }

test "confetti lies where the parade has been, and not where it has yet to go" {
  set_time_limit(8m)
  tab = open_map()
  develop(tab)
  (passed, to_come) = (corner(1, 6).mix(corner(2, 6), 0.6), corner(16, 4).mix(corner(17, 4), 0.5))
  expect colors_around(tab, passed, 4).count(is_confetti) > 15
  expect colors_around(tab, to_come, 4).count(it => it.g > 130 and it.r > it.b) == 0

  stop_at(tab, 125)
  develop(tab)
  expect colors_around(tab, passed, 4).count(is_confetti) > 15
  expect colors_around(tab, to_come, 4).count(is_confetti) > 15
}

test "a drawn route is inked in and then marched, and the old confetti stays, faded" {
  set_time_limit(8m)
  tab = open_map()
  drag_through(tab, [corner(9, 0), corner(9, 3), corner(9, 5)])
  develop(tab)
  first_street = corner(9, 0).mix(corner(9, 1), 0.5)
  expect is_near(color_of(tab, first_street), 0xff6b81)
  expect hint_in(tab) == "Let go to send the parade off. Go back to rub out."

  tab.pointer_up()
  expect clock_in(tab) == "7:15 pm"
  stop_at(tab, 18)
  develop(tab)
  expect colors_around(tab, first_street, 2).count(it => it.r > 200) > 20
  expect not is_near(color_of(tab, first_street), 0xff6b81, slack: 5)

  old_street = colors_around(tab, corner(1, 6).mix(corner(2, 6), 0.6), 4)
  expect old_street.count(is_confetti) == 0 and old_street.count(it => it.r > it.b) > 15
}

test "a drag with the other tool moves the map, and leaves the parade alone" {
  set_time_limit(8m)
  tab = open_map()
  tab.click("Zoom in")
  tab.click("Move the map")
  band = corner(10, 7).mix(corner(10, 6), 0.5)
  drag_through(tab, [band * 2, corner(6, 4)])
  tab.pointer_up()
  develop(tab)
  expect colors_around(tab, corner(6, 4), 4).all(it => it.r > 150)
  expect clock_in(tab) == "7:38 pm"
}

test "zooming in draws everything twice as far from the middle" {
  set_time_limit(8m)
  tab = open_map()
  tab.click("Zoom in")
  develop(tab)
  band = corner(10, 7).mix(corner(10, 6), 0.5)
  expect colors_around(tab, band * 2, 4).all(it => it.r > 150)
}
