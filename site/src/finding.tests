// Choosing a house, and seeing it while its card is open.
import shading { Vec2, vec2 }
import test_tabs { BrowserTab, css, open_tab }
import ./helpers/looking { colors_around, corner, develop, is_near, point_of }
import ./helpers/parades { day_of, parade_of }
import ./helpers/reading { clock_in, is_house_in_view }
import ./helpers/using { click_each, drag_through, open_map, open_map_on_a_phone, stop_at }
import ./helpers/waiting { wait_for_a_frame, wait_for_the_planner }
import ./rules/household { Household }
import ./scene/crowd { hex_of }
import ./town/town { Town }

with test_tabs

// Returns the middle of the house that it tapped.
fn tap_house_near(tab: BrowserTab, place: Vec2) -> Vec2 {
  middle = Town().homes.map(home => home.middle()).sorted_by(it => (it - place).length())[0]
  drag_through(tab, [middle])
  tab.pointer_up()
  wait_for_the_planner()
  middle
}

fn is_clear_of_its_card(tab: BrowserTab) -> Bool {
  not tab.bounding_box(css(".house-ring")).overlaps(tab.bounding_box(css(".story")))
}

test "a tapped house has a ring around it, and its card never covers it" {
  set_time_limit(8m)
  tab = open_map()
  for (width, height) in [(1440, 900), (801, 521)] {
    tab.resize(width, height)
    wait_for_a_frame()
    for place in [corner(17, 1), corner(18, 4), corner(10, 4), corner(3, 2), corner(16, 11)] {
      (x, y) = point_of(tab, tap_house_near(tab, place))
      (map, ring) = (tab.bounding_box(css("canvas")), tab.bounding_box(css(".house-ring")))
      expect (ring.x + ring.width / 2 - map.x - x).abs() < 1
      expect (ring.y + ring.height / 2 - map.y - y).abs() < 1
      expect is_clear_of_its_card(tab) and tab.bounding_box(css(".story")).width > 200
      expect not tab.bounding_box(css(".story")).overlaps(tab.bounding_box(css(".tools")))
      tab.click("Close")
      wait_for_the_planner()
    }
  }

  expect tab.count(css(".house-ring")) == 0
}

test "a card keeps clear while the map is moved under it" {
  set_time_limit(8m)
  tab = open_map()
  tab.resize(801, 521)
  wait_for_a_frame()
  _ = tap_house_near(tab, vec2(0, 0))
  for _ in 0..4 { tab.click("Zoom in") }
  tab.click("Move the map")
  for (key, times) in [("left", 8), ("down", 2), ("right", 16)] {
    for _ in 0..times {
      tab.press_in(css("canvas"), key)
      expect is_clear_of_its_card(tab)
    }
  }
}

test "a name fades while it's over the chosen house" {
  set_time_limit(8m)
  tab = open_map()
  _ = tap_house_near(tab, corner(1, 6) - vec2(30, 0))
  expect tab.texts(css(".end-label.faded")) == ["Start"]
  _ = tap_house_near(tab, corner(1, 8))
  expect tab.count(css(".end-label.faded")) == 0
}

test "the keys go from the worst home's minutes to its card, and back" {
  set_time_limit(8m)
  tab = open_tab("/")
  wait_for_the_planner()
  tab.press_in("Worst home, 66 minutes", "enter")
  wait_for_the_planner()
  expect tab.has_text(css(".story"), "they lose 66 minutes") and tab.is_focused(css(".story"))
  for key in ["tab", "enter"] { tab.press(key) }
  wait_for_the_planner()
  expect tab.count(css(".story")) == 0 and tab.is_focused("Worst home, 66 minutes")
}

test "a phone scrolls back to the house and its card each time, and stays there when that's closed" {
  set_time_limit(8m)
  tab = open_map_on_a_phone()
  tab.tap("Pin this plan")
  wait_for_the_planner()
  expect not tab.overflows_horizontally(css("html"))
  for _ in 0..2 {
    tab.focus("Worst home, 66 minutes")
    expect tab.bounding_box(css("canvas")).y < -200
    tab.tap("Worst home, 66 minutes")
    wait_for_the_planner()
    card = tab.bounding_box(css(".story"))
    expect is_house_in_view(tab, 700) and card.y + card.height <= 700
  }

  tab.tap("Close")
  wait_for_the_planner()
  expect tab.count(css(".story")) == 0 and tab.bounding_box(css("canvas")).y.abs() < 1
}

test "tapping a house tells its story, and shows its worst trip and who is making it" {
  set_time_limit(8m)
  built = Town()
  home = built.home_near(corner(11, 8) + vec2(-20, 20)) else panic("there's a house there")
  known = Household(day_of(built, parade_of(built, :high_street)), built.streets, home)
  leg = known.worst.leg
  expect (known.lost, leg.lost, leg.choice) == (29_330, 18_525, :use_gap)

  tab = open_map()
  drag_through(tab, [built.homes[home].doorstep + built.homes[home].inward * 7])
  tab.pointer_up()
  wait_for_the_planner()
  expect tab.texts(css(".story h2, .story p")) == [
    "17 people live here",
    "Over the evening, they lose 30 seconds between them.",
    "The unluckiest starts home at 7:39, makes for a gap and loses 19 seconds. Dots show the usual way.",
  ]

  // The walker is followed to a minute at which they're between two junctions.
  (from, to) = (leg.trip.crossings[1], leg.trip.crossings[2])
  stop_at(tab, from.entered.ceil_div(60_000))
  develop(tab)
  (start, end) = (built.junctions[from.junction], built.junctions[to.junction])
  expect colors_around(tab, start.mix(end, 0.5), 3).any(it => is_near(it, Int(hex_of(leg.choice))))
  walked = F32(from.entered.ceil_div(60_000) * 60_000 - from.entered) / F32(leg.journey.pace) - 12
  heading = (end - start).normalize_or_zero()
  ring_edge = start + heading * walked + heading.perpendicular() * 19
  expect colors_around(tab, ring_edge, 4).count(it => is_near(it, 0xffffff)) > 4

  tab.set_gpu_drawing(false)
  tab.click("Watch that trip")
  expect clock_in(tab) == "7:39 pm"
  tab.click("Close")
  wait_for_the_planner()
  expect tab.count(css(".story")) == 0
}

test "a tap on the open sea closes the card, and saves no parade" {
  set_time_limit(8m)
  tab = open_map()
  wait_for_the_planner()
  click_each(tab, ["Worst home, 66 minutes"])
  expect tab.count(css(".story, .house-ring")) == 2

  drag_through(tab, [corner(0, 1)])
  tab.pointer_up()
  wait_for_the_planner()
  expect tab.count(css(".story, .house-ring")) == 0 and tab.stored(:local, "parades") is none
}
