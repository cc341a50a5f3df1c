import shading { Vec2, vec2 }
import test_tabs { BrowserTab, TestColor, becomes_true, css, open_tab, role, wait }
import ./helpers/looking { brightness, color_of, colors_around, corner, develop, is_near, point_of }
import ./helpers/parades { day_of, parade_of }
import ./helpers/reading { clock_in }
import ./helpers/using { drag_through, open_map, step_off_at, stop_at }
import ./helpers/waiting { wait_for_a_frame, wait_for_advice, wait_for_the_planner }
import ./rules/census { Census, trips_by_choice }
import ./rules/household { Household }
import ./rules/parade { Lineup, Parade, usual_step_off }
import ./rules/streets { Junction }
import ./scene/crowd { hex_of }
import ./town/chart { Cell }
import ./town/tour { Outline }
import ./town/town { Town }

with test_tabs

test "the island has water, streets, bridges, houses, shops, trees and boats" {
  set_time_limit(8m)
  tab = open_map()
  develop(tab)
  built = Town()

  sea = color_of(tab, corner(0, 0))
  expect sea.b > sea.r + 40 and sea.g > sea.r + 20
  expect colors_around(tab, corner(3, 0), 2).count(it => is_near(it, 0x1b1d38)) > 15
  bridge = corner(12, 1).mix(corner(13, 1), 0.5)
  expect colors_around(tab, bridge, 2).any(it => is_near(it, 0x1b1d38))

  (house, shop) = (built.homes[0], built.shops[0])
  roof = color_of(tab, house.doorstep + house.inward * 6)
  expect brightness(roof) > 125 and roof.r > roof.g
  awning = colors_around(tab, shop.doorstep + shop.inward * 4, 2)
  expect awning.any(it => it.g > it.r + 30)

  market = corner(7, 5).mix(corner(8, 6), 0.5)
  tree = color_of(tab, market)
  expect tree.g > tree.r + 20 and tree.g > tree.b
  expect colors_around(tab, vec2(747, 375), 4).any(it => is_near(it, 0xcfc6d8))
}

test "the picture comes back after the browser takes the GPU away" {
  set_time_limit(8m)
  tab = open_map()
  tab.type("Length", "3")
  stop_at(tab, 38)
  tab.lose_gpu(missing_for: 1s)
  wait(2s)
  develop(tab)
  expect colors_around(tab, corner(10, 7).mix(corner(10, 6), 0.5), 2).count(is_uniform) > 8
}

test "a browser with no GPU is told why there's no map" {
  expect open_tab("/").texts(role(:alert)) == ["The map needs a browser with WebGPU."]
}

fn is_uniform(color: TestColor) -> Bool { color.r > 190 and color.r > color.g + 30 }

// At 7:38 the front of the parade is 986 m along, its gap is around 700 m, and its tail is at 246.
test "the bands are where the clock says, with a gap among them and dashes ahead" {
  set_time_limit(8m)
  tab = open_map()
  develop(tab)

  band = corner(10, 7).mix(corner(10, 6), 0.5)
  expect colors_around(tab, band, 2).all(it => it.r > 150)
  expect colors_around(tab, band, 2).count(is_uniform) > 8

  gap = corner(8, 7).mix(corner(9, 7), 0.7)
  expect colors_around(tab, gap, 2).count(it => it.r > 190) < 10

  ahead = colors_around(tab, corner(14, 4).mix(corner(15, 4), 0.5), 3)
  expect 2 < ahead.count(it => is_near(it, 0xff6b81, slack: 45)) < 15
}

// Stepping off at 8:00, the parade is at 8:23 where it usually is at 7:38.
test "a later parade has no bands or barriers on the map at first, and then marches as usual" {
  set_time_limit(8m)
  tab = open_map()
  stop_at(tab, 40)
  step_off_at(tab, 60)
  develop(tab)
  built = Town()
  route = Outline.high_street.route(built).map(junction => built.junctions[junction])
  for k in 1..route.size {
    expect colors_around(tab, route[k - 1].mix(route[k], 0.5), 2).any(it => it.r < 100)
  }

  expect not has_barrier(tab, corner(7, 7), toward: corner(7, 8))

  stop_at(tab, 83)
  develop(tab)
  band = corner(10, 7).mix(corner(10, 6), 0.5)
  expect colors_around(tab, band, 2).all(it => it.r > 150)
  expect colors_around(tab, band, 2).count(is_uniform) > 8
  expect has_barrier(tab, corner(7, 7), toward: corner(7, 8))
}

// How far a label's middle is to the east of a place, in pixels. It has to be level with it.
fn label_offset(tab: BrowserTab, title: Str, place: Vec2) -> F64 {
  (map, label) = (tab.bounding_box(css("canvas")), tab.bounding_box(css(".end-label", text: title)))
  (x, y) = point_of(tab, place)
  expect (label.y + label.height / 2 - map.y - y).abs() < 1
  label.x + label.width / 2 - map.x - x
}

test "the start is a green arrow and the finish is checkered, and each has its name beside it" {
  set_time_limit(8m)
  tab = open_map()
  stop_at(tab, 118)
  develop(tab)
  (start, finish) = (corner(1, 6), corner(18, 4))

  // The arrow has a barb ahead of its middle, and none behind.
  way = (corner(2, 6) - start).normalize_or_zero()
  expect color_of(tab, start + way * 4 + way.perpendicular() * 3).r > 200
  expect is_green(color_of(tab, start - way * 4 + way.perpendicular() * 4))
  squares = [vec2(3, 3), vec2(3, -3), vec2(-3, -3), vec2(-3, 3)]
  expect squares.map(at => brightness(color_of(tab, finish + at)) > 128)
    == [true, false, true, false]

  expect -35 < label_offset(tab, "Start", start) < -25
  expect 25 < label_offset(tab, "Finish", finish) < 35

  // A phone has no room to the west of the start.
  tab.set_gpu_drawing(false)
  tab.resize(390, 800)
  wait_for_a_frame()
  expect 20 < label_offset(tab, "Start", start) < 30
}

// This looks across the street that leads from a junction toward a neighboring corner.
fn has_barrier(tab: BrowserTab, junction: Vec2, toward: Vec2) -> Bool {
  outward = (toward - junction).normalize_or_zero()
  spots =
    [-7, -3, 0, 3, 7].map(side => junction + outward * 10.7 + outward.perpendicular() * F32(side))
  spots.all(spot => colors_around(tab, spot, 1).any(it => it.r > 190))
}

test "barriers are down beside the parade, and up ahead of it" {
  set_time_limit(8m)
  tab = open_map()
  develop(tab)
  expect has_barrier(tab, corner(7, 7), toward: corner(7, 8))
  expect not has_barrier(tab, corner(15, 4), toward: corner(15, 5))
}

// The pixels of the street between two corners, leaving out its ends.
fn street_colors(tab: BrowserTab, from: Vec2, to: Vec2) -> List<TestColor> {
  [0.25, 0.5, 0.75].flat_map(along => colors_around(tab, from.mix(to, F32(along)), 4))
}

fn is_green(color: TestColor) -> Bool { color.g > color.r + 70 and color.g > color.b + 40 }
fn is_blue(color: TestColor) -> Bool { color.b > color.r + 100 and color.b > color.g + 20 }
fn is_yellow(color: TestColor) -> Bool { color.g > color.b + 70 and color.r > color.g }
fn is_lilac(color: TestColor) -> Bool { color.b > color.g + 55 and color.r > color.g + 40 }
fn is_peach(color: TestColor) -> Bool { color.r > color.g + 50 and 0 < color.g - color.b < 35 }

test "walkers stream ahead of the front, behind the tail and through the gap, or wait" {
  set_time_limit(8m)
  tab = open_map()
  develop(tab)

  ahead = street_colors(tab, corner(11, 6), corner(11, 7))
  expect ahead.count(is_green) > 3 + 2 * ahead.count(is_blue)
  behind = street_colors(tab, corner(3, 6), corner(3, 7))
  expect behind.count(is_blue) > 3 + 2 * behind.count(is_green)
  expect street_colors(tab, corner(8, 7), corner(8, 8)).count(is_lilac) > 3
  expect street_colors(tab, corner(4, 6), corner(4, 7)).count(is_yellow) > 3
  expect street_colors(tab, corner(11, 7), corner(11, 8)).count(is_peach) > 3

  far_away = street_colors(tab, corner(15, 5), corner(15, 6))
  expect far_away.count(it => is_near(it, 0x7f87b5, slack: 45)) > 5
  expect far_away.count(is_peach) == 0
}

test "homes on the route go dark by the end of the day, and those far from it stay light" {
  set_time_limit(8m)
  tab = open_map()
  stop_at(tab, 110)
  develop(tab)
  (on_route, far_away) = (corner(10, 5).mix(corner(10, 6), 0.5), corner(15, 13))
  expect home_brightness(tab, on_route, meters_in: 0) < 135
  expect home_brightness(tab, on_route, meters_in: 6) < 135
  expect home_brightness(tab, far_away, meters_in: 0) > 180
  expect home_brightness(tab, far_away, meters_in: 6) > 180
}

// The mean of the four homes that are nearest to a place, this far in from their doorsteps.
fn home_brightness(tab: BrowserTab, near: Vec2, meters_in: F32) -> Int {
  homes = Town().homes.sorted_by(home => (home.doorstep - near).length())
  homes[..4].sum(home => brightness(color_of(tab, home.doorstep + home.inward * meters_in))) / 4
}

test "a float leads the parade, and confetti flies around it even while the clock is stopped" {
  set_time_limit(8m)
  tab = open_map()
  stop_at(tab, 16)
  develop(tab)

  // After a minute the front has gone 43 m, from 12 m short of the first junction's middle.
  float = corner(1, 6) + (corner(2, 6) - corner(1, 6)).normalize_or_zero() * (43 - 12 - 9.5)
  expect colors_around(tab, float, 1).count(it => is_near(it, 0xffd75e)) >= 3

  rooftops = float + vec2(0, -19)
  before = colors_around(tab, rooftops, 3)
  develop(tab)
  expect colors_around(tab, rooftops, 3) != before
}

fn is_confetti(color: TestColor) -> Bool { color.r > 130 }

test "confetti lies where the parade has been, and not where it has yet to go" {
  set_time_limit(8m)
  tab = open_map()
  develop(tab)
  (passed, to_come) = (corner(1, 6).mix(corner(2, 6), 0.6), corner(16, 4).mix(corner(17, 4), 0.5))
  expect colors_around(tab, passed, 4).count(is_confetti) > 15
  expect colors_around(tab, to_come, 4).count(it => it.g > 130 and it.r > it.b) == 0

  stop_at(tab, 125)
  develop(tab)
  expect colors_around(tab, passed, 4).count(is_confetti) > 15
  expect colors_around(tab, to_come, 4).count(is_confetti) > 15
}

test "a drawn route is inked in and then marched, and the old confetti stays, faded" {
  set_time_limit(8m)
  tab = open_map()
  drag_through(tab, [corner(9, 0), corner(9, 3), corner(9, 5)])
  develop(tab)
  first_street = corner(9, 0).mix(corner(9, 1), 0.5)
  expect is_near(color_of(tab, first_street), 0xff6b81)
  expect tab.texts(css(".notice")) == ["Let go to send the parade off. Go back to rub out."]

  tab.pointer_up()
  expect clock_in(tab) == "7:15 pm"
  stop_at(tab, 18)
  develop(tab)
  expect colors_around(tab, first_street, 2).count(it => it.r > 200) > 20
  expect not is_near(color_of(tab, first_street), 0xff6b81, slack: 5)

  old_street = colors_around(tab, corner(1, 6).mix(corner(2, 6), 0.6), 4)
  expect old_street.count(is_confetti) == 0 and old_street.count(it => it.r > it.b) > 15
}

test "a drag with the other tool moves the map, and leaves the parade alone" {
  set_time_limit(8m)
  tab = open_map()
  tab.click("Zoom in")
  tab.click("Move the map")
  band = corner(10, 7).mix(corner(10, 6), 0.5)
  drag_through(tab, [band * 2, corner(6, 4)])
  tab.pointer_up()
  develop(tab)
  expect colors_around(tab, corner(6, 4), 4).all(it => it.r > 150)
  expect clock_in(tab) == "7:38 pm"
}

test "tapping a house tells its story, and shows its worst trip and who is making it" {
  set_time_limit(8m)
  built = Town()
  home = built.home_near(corner(11, 8) + vec2(-20, 20)) else panic("there's a house there")
  known = Household(day_of(built, parade_of(built, :high_street)), built.streets, home)
  leg = known.worst.leg
  expect (known.lost, leg.lost, leg.choice) == (29_330, 18_525, :use_gap)

  tab = open_map()
  drag_through(tab, [built.homes[home].doorstep + built.homes[home].inward * 7])
  tab.pointer_up()
  wait_for_the_planner()
  expect tab.texts(css(".story h2, .story p")) == [
    "17 people live here",
    "Over the evening, they lose 30 seconds between them.",
    "The unluckiest starts home at 7:39, makes for a gap and loses 19 seconds. Dots show the usual way.",
  ]

  // The walker is followed to a minute at which they're between two junctions.
  (from, to) = (leg.trip.crossings[1], leg.trip.crossings[2])
  stop_at(tab, from.entered.ceil_div(60_000))
  develop(tab)
  (start, end) = (built.junctions[from.junction], built.junctions[to.junction])
  expect colors_around(tab, start.mix(end, 0.5), 3).any(it => is_near(it, Int(hex_of(leg.choice))))
  walked = F32(from.entered.ceil_div(60_000) * 60_000 - from.entered) / F32(leg.journey.pace) - 12
  heading = (end - start).normalize_or_zero()
  ring_edge = start + heading * walked + heading.perpendicular() * 19
  expect colors_around(tab, ring_edge, 4).count(it => is_near(it, 0xffffff)) > 4

  tab.set_gpu_drawing(false)
  tab.click("Watch that trip")
  expect clock_in(tab) == "7:39 pm"
  tab.click("Close")
  wait_for_the_planner()
  expect tab.count(css(".story")) == 0
}

test "zooming in draws everything twice as far from the middle" {
  set_time_limit(8m)
  tab = open_map()
  tab.click("Zoom in")
  develop(tab)
  band = corner(10, 7).mix(corner(10, 6), 0.5)
  expect colors_around(tab, band * 2, 4).all(it => it.r > 150)
}

// ## The controls and the figures

fn numbers_in(tab: BrowserTab, selector: Str) -> List<Int> {
  tab.texts(css(selector)).map(text => text.replace(",", "").to_int() else panic("not a number"))
}

test "the page accounts for all forty thousand, and has them home by the end" {
  set_time_limit(8m)
  tab = open_tab("/")
  stop_at(tab, 40)
  expect tab.texts(css(".census dt"))
    == ["Yet to set out", "Walking", "At a barrier", "At their errand", "Home again"]
  expect numbers_in(tab, ".census dd").sum() == 40_000

  built = Town()
  planned = day_of(built, parade_of(built, :high_street))
  Census { yet_to_leave, walking, waiting, visiting, home_again } = Census(planned, 2_400_000)
  expect numbers_in(tab, ".census dd") == [yet_to_leave, walking, waiting, visiting, home_again]
  expect numbers_in(tab, ".choices dd") == trips_by_choice(planned, 2_400_000)

  stop_at(tab, planned.ends.ceil_div(60_000))
  expect numbers_in(tab, ".census dd") == [0, 0, 0, 0, 40_000]
  expect numbers_in(tab, ".choices dd").sum() == 80_000
  hours = (planned.lost() + 1_800_000) / 3_600_000
  expect tab.texts(css(".headline")) == ["{hours} hours so far, of {hours} in all"]

  tab.click("Watch again")
  expect clock_in(tab) == "7:15 pm"
}

test "the clock runs at the chosen speed, and stops when it's paused" {
  set_time_limit(8m)
  tab = open_tab("/")
  wait(3200ms)
  expect clock_in(tab) == "7:39 pm"
  tab.click("90×")
  wait(2s)
  expect clock_in(tab) == "7:42 pm"
  tab.click("Pause")
  wait(2s)
  expect clock_in(tab) == "7:42 pm"
}

fn hours_in_all(tab: BrowserTab) -> Int {
  wait_for_the_planner()
  words = tab.texts(css(".headline"))[0].replace(",", "").words().list().map(word => word.to_int())
  words[words.size - 3] else panic("there's no forecast")
}

test "a longer parade costs more time, and a gap wins some back" {
  set_time_limit(8m)
  tab = open_tab("/")
  at_first = hours_in_all(tab)
  expect tab.texts(css(".size")) == ["11 bands, 740 m"]

  tab.type("Length", "18")
  longer = hours_in_all(tab)
  expect tab.texts(css(".size")) == ["18 bands, 1,160 m"] and longer > at_first

  tab.click("Gap behind band 11")
  expect tab.texts(css(".size")) == ["18 bands, 1,240 m"] and hours_in_all(tab) < longer
  tab.click("Gap behind band 11")
  expect hours_in_all(tab) == longer

  tab.type("Length", "1")
  expect tab.texts(css(".size")) == ["1 band, 60 m"] and tab.count(css(".gap")) == 0
  expect hours_in_all(tab) < at_first / 10
}

test "the best place for one more gap is marked, and saves what it says" {
  set_time_limit(8m)
  tab = open_tab("/")
  tab.click("Pause")
  tab.type("Length", "4")
  before = hours_in_all(tab)
  wait_for_advice()
  expect tab.name_of(css(".gap.best")) == "Gap behind band 2"
  promised = tab.texts(css(".gap.best"))[0].replace("−", "-").to_int() else panic("not a number")

  tab.click(css(".gap.best"))
  expect tab.texts(css(".gap")) == ["+", "gap", "+"]

  // Each figure is rounded by itself, so they can be an hour apart.
  expect promised < -10 and (hours_in_all(tab) - before - promised).abs() <= 1
}

test "a short parade's minutes aren't shown as nothing, nor its best gap as a cost" {
  set_time_limit(8m)
  tab = open_map()
  tab.type("Length", "4")
  drag_through(tab, [corner(3, 0), corner(4, 0)])
  tab.pointer_up()
  stop_at(tab, 60)
  wait_for_advice()

  // It costs 12 minutes, and the best gap would save 4.
  expect tab.texts(css(".gap.best")) == ["−0.1"]
  expect tab.texts(css(".headline")) == ["0.2 hours so far, of 0.2 in all"]
}

// Plans the day again with each closed gap open, and expects the page to show every difference, and
// to mark the greatest saving. Gaps are named for the band in front of them, counting from 0.
fn expect_true_advice(tab: BrowserTab, route: [Junction], band_count: Size, open: List<Int>) {
  built = Town()
  lost = lost_with(built, route, band_count, open)
  var figures = List<Text>(), gold: Text? = none, greatest_saving = 0
  for band in 0..band_count - 1 {
    if open.has(band) {
      figures.push("gap")
      continue
    }

    saving = lost - lost_with(built, route, band_count, open + [band])
    hours = F64(saving.abs()) / 3_600_000
    size = hours.to_fixed(if hours < 0.95 { 1 } else { 0 })
    figures.push(if saving > 0 { "−{size}" } else { "+{size}" })
    if saving > greatest_saving {
      (greatest_saving, gold) = (saving, "Gap behind band {band + 1}")
    }
  }

  expect tab.texts(css(".gap")) == figures
  expect gold == tab.name_of(css(".gap.best"))
}

fn lost_with(built: Town, route: [Junction], band_count: Size, open: [Int]) -> Int {
  lineup = Lineup { gaps: List.filled_by(band_count - 1, band => open.has(band)) }
  day_of(built, Parade(built.streets, route, lineup, usual_step_off)).lost()
}

test "every figure of the first advice is true, on both sides of the gap that's open" {
  set_time_limit(8m)
  tab = open_tab("/")
  tab.click("Pause")
  wait_for_advice()
  expect_true_advice(tab, Outline.high_street.route(Town()), 11, [3])
}

test "advice goes when the route or a gap changes, and what comes back is true of the new plan" {
  set_time_limit(8m)
  tab = open_map()
  tab.click("Pause")
  tab.type("Length", "6")
  wait_for_advice()
  expect tab.count(css(".gap.best")) == 1

  drag_through(tab, [corner(9, 0), corner(9, 3), corner(9, 5)])
  tab.pointer_up()
  expect tab.texts(css(".gap")) == ["+", "+", "+", "gap", "+"] and tab.count(css(".gap.best")) == 0
  wait_for_advice()
  built = Town()
  route = List.filled_by(6, row => built.junction_at(Cell { column: 9, row }))
  expect_true_advice(tab, route, 6, [3])

  tab.click("Gap behind band 1")
  wait(500ms)
  tab.click("Gap behind band 2")
  expect tab.texts(css(".gap")) == ["gap", "gap", "+", "gap", "+"]
  wait_for_advice()
  expect_true_advice(tab, route, 6, [0, 1, 3])
}

test "the clock hurries after the parade" {
  set_time_limit(8m)
  tab = open_tab("/")
  tab.set_frame_rate(5)
  wait(400ms)
  tab.type("Time of day", "120")
  expect becomes_true(10s, () => tab.is_visible("Watch again"))
}

test "the next ready-made parade doesn't cut in on someone who is using the map" {
  set_time_limit(8m)
  tab = open_map()
  tab.set_frame_rate(5)
  wait(400ms)
  tab.type("Time of day", "120")
  expect becomes_true(10s, () => tab.is_visible("Watch again"))

  drag_through(tab, [corner(0, 2)])
  wait(7s)
  tab.pointer_up()
  expect tab.texts(css(".size")) == ["11 bands, 740 m"]

  for key in ["+", "left", "enter", "down", "escape", "-"] {
    wait(4s)
    tab.press_in(css("canvas"), key)
    expect tab.texts(css(".size")) == ["11 bands, 740 m"]
  }

  wait(7s)
  expect tab.texts(css(".size")) == ["11 bands, 740 m"]
}

test "someone's own parade is left as it ended" {
  set_time_limit(8m)
  tab = open_tab("/")
  tab.set_frame_rate(5)
  tab.click("Canalside")
  tab.type("Length", "2")
  wait(400ms)
  tab.type("Time of day", "120")
  wait(20s)
  expect tab.is_visible("Watch again") and tab.texts(css(".size")) == ["2 bands, 120 m"]
}
