// What a route keeps and loses while it's being drawn.
import json
import test_tabs { BrowserTab, css, open_tab }
import ./helpers/looking { corner, point_of }
import ./helpers/parades { spiral_turns }
import ./helpers/reading { hint_in, listed, on_show, shown_figures }
import ./helpers/using { drag_through, open_map, open_map_on_a_phone }
import ./helpers/waiting { wait_for_the_planner }
import ./rules/cell { Cell }
import ./rules/notebook { Notebook }
import ./rules/streets { Junction }
import ./town/town { Town }

with test_tabs

fn newest_route(tab: BrowserTab) -> List<Junction> {
  saved = tab.stored(:local, "parades") else return []
  json.decode<Notebook>(saved).entries().last()?.design.route else []
}

fn junctions_at(corners: [(Int, Int)]) -> List<Junction> {
  built = Town()
  corners.map(((column, row)) => built.junction_at(Cell { column, row }))
}

fn type_route(tab: BrowserTab, arrows: Str) {
  for key in "enter {arrows} enter".words() { tab.press_in(css("canvas"), key) }
  wait_for_the_planner()
}

fn drag_route(tab: BrowserTab, corners: [(Int, Int)]) {
  drag_through(tab, corners.map(((column, row)) => corner(column, row)))
  tab.pointer_up()
  wait_for_the_planner()
}

// Two streets, and then three sides of a block. The fourth side leads back to (8, 7).
const lap: List<(Int, Int)> = [(9, 6), (9, 7), (8, 7), (7, 7), (7, 6), (8, 6)]

test "a typed lap of one block stops short of the junction that it has passed" {
  set_time_limit(8m)
  tab = open_tab("/")
  type_route(tab, "down left left up right down")
  expect newest_route(tab) == junctions_at(lap)
  expect shown_figures(tab) == ["104", "361", "61", "7:43"]
}

test "a route that's nothing but a lap of one block makes a parade" {
  set_time_limit(8m)
  tab = open_tab("/")
  type_route(tab, "up left down right")
  expect newest_route(tab) == junctions_at([(9, 6), (9, 5), (8, 5), (8, 6)])
  expect shown_figures(tab) == ["80", "324", "34", "7:39"]
}

test "an arrow that goes back rubs out a junction, whether or not a lap has just been refused" {
  set_time_limit(8m)
  tab = open_tab("/")
  type_route(tab, "down left left up right {each("left", "down left")}")
  expect newest_route(tab) == junctions_at(lap[..5])
  expect shown_figures(tab) == ["68", "149", "54", "7:41"]
}

test "after an arrow that the route can't follow, the next goes on from its end" {
  set_time_limit(8m)
  tab = open_tab("/")
  type_route(tab, "down left left up right down up")
  expect listed(tab) == ["1"] and newest_route(tab) == junctions_at(lap + [(8, 5)])
  expect shown_figures(tab) == ["157", "663", "63", "7:45"]
}

test "a dragged lap of one block is kept, even if the pointer goes on around it" {
  set_time_limit(8m)
  tab = open_map()
  for end in 3..=6 {
    drag_route(tab, lap + lap[2..end])
    expect newest_route(tab) == junctions_at(lap)
    expect shown_figures(tab) == ["104", "361", "61", "7:43"]
  }

  drag_route(tab, lap + [(7, 6)])
  expect newest_route(tab) == junctions_at(lap[..5])
}

test "a shortcut over the canal rubs nothing out, unless it takes back a slip the other way" {
  set_time_limit(8m)
  tab = open_map()
  by_the_bridge: List<(Int, Int)> = [(11, 5), (12, 5), (12, 4), (13, 4), (13, 5)]
  drag_route(tab, by_the_bridge + [(12, 5)])
  expect newest_route(tab) == junctions_at(by_the_bridge)

  drag_route(tab, [(11, 5), (12, 5), (13, 5), (12, 5)])
  expect newest_route(tab) == junctions_at(by_the_bridge[..2])
  drag_route(tab, [(11, 5), (12, 5), (13, 5)])
  expect newest_route(tab) == junctions_at(by_the_bridge)
}

test "a dragged route stops at 44 junctions, and the hint says so" {
  set_time_limit(8m)
  tab = open_map()
  drag_through(tab, spiral_turns.map(((column, row)) => corner(column, row)))
  expect hint_in(tab) == "That's as far as the bands can march."
  tab.pointer_up()
  wait_for_the_planner()
  expect listed(tab) == ["1"] and newest_route(tab).size == 44
  expect shown_figures(tab) == ["494", "1,655", "72", "8:54"]
}

test "a second finger gives up the route, and pinches the map" {
  set_time_limit(8m)
  tab = open_map_on_a_phone()
  wait_for_the_planner()
  (x, y) = point_of(tab, corner(9, 3))
  tab.finger_down(css("canvas"), x, y)
  for row in [4, 5] {
    (next_x, next_y) = point_of(tab, corner(9, row))
    tab.finger_move(css("canvas"), next_x, next_y)
  }

  expect hint_in(tab) == "Let go to send the parade off. Go back to rub out."
  expect tab.is_disabled("Zoom out")

  tab.finger_down(css("canvas"), x + 40, y + 60, finger: 2)
  tab.finger_move(css("canvas"), x + 120, y + 120, finger: 2)
  for finger in [2, 1] { tab.finger_up(finger: finger) }
  wait_for_the_planner()
  expect tab.is_enabled("Zoom out") and tab.stored(:local, "parades") is none
  expect tab.count(css(".story")) == 0 and on_show(tab) == ["High Street"]
}
