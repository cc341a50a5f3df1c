// What a route keeps and loses while it's being drawn.
import json
import test_tabs { BrowserTab, css, open_tab }
import ./helpers/looking { corner }
import ./helpers/reading { shown_figures }
import ./helpers/using { drag_through, open_map }
import ./helpers/waiting { wait_for_the_planner }
import ./rules/notebook { Notebook }
import ./rules/streets { Junction }
import ./town/chart { Cell }
import ./town/town { Town }

with test_tabs

fn newest_route(tab: BrowserTab) -> List<Junction> {
  saved = tab.stored(:local, "parades") else return []
  json.decode<Notebook>(saved).entries().last()?.design.route else []
}

fn junctions_at(corners: [(Int, Int)]) -> List<Junction> {
  built = Town()
  corners.map(((column, row)) => built.junction_at(Cell { column, row }))
}

fn type_route(tab: BrowserTab, arrows: Str) {
  for key in "enter {arrows} enter".words() { tab.press_in(css("canvas"), key) }
  wait_for_the_planner()
}

fn drag_route(tab: BrowserTab, corners: [(Int, Int)]) {
  drag_through(tab, corners.map(((column, row)) => corner(column, row)))
  tab.pointer_up()
  wait_for_the_planner()
}

// Two streets, and then three sides of a block. The fourth side leads back to (8, 7).
const lap: List<(Int, Int)> = [(9, 6), (9, 7), (8, 7), (7, 7), (7, 6), (8, 6)]

test "a typed lap of one block stops short of the junction that it has passed" {
  set_time_limit(8m)
  tab = open_tab("/")
  type_route(tab, "down left left up right down")
  expect newest_route(tab) == junctions_at(lap)
  expect shown_figures(tab) == ["104", "361", "61", "7:43"]
}

test "a route that's nothing but a lap of one block makes a parade" {
  set_time_limit(8m)
  tab = open_tab("/")
  type_route(tab, "up left down right")
  expect newest_route(tab) == junctions_at([(9, 6), (9, 5), (8, 5), (8, 6)])
  expect shown_figures(tab) == ["80", "324", "34", "7:39"]
}

test "an arrow that goes back rubs out a junction, whether or not a lap has just been refused" {
  set_time_limit(8m)
  tab = open_tab("/")
  type_route(tab, "down left left up right {each("left", "down left")}")
  expect newest_route(tab) == junctions_at(lap[..5])
  expect shown_figures(tab) == ["68", "149", "54", "7:41"]
}

test "a dragged lap of one block is kept, even if the pointer goes on around it" {
  set_time_limit(8m)
  tab = open_map()
  for end in 3..=6 {
    drag_route(tab, lap + lap[2..end])
    expect newest_route(tab) == junctions_at(lap)
    expect shown_figures(tab) == ["104", "361", "61", "7:43"]
  }

  drag_route(tab, lap + [(7, 6)])
  expect newest_route(tab) == junctions_at(lap[..5])
}

test "a shortcut over the canal rubs nothing out, unless it takes back a slip the other way" {
  set_time_limit(8m)
  tab = open_map()
  by_the_bridge: List<(Int, Int)> = [(11, 5), (12, 5), (12, 4), (13, 4), (13, 5)]
  drag_route(tab, by_the_bridge + [(12, 5)])
  expect newest_route(tab) == junctions_at(by_the_bridge)

  drag_route(tab, [(11, 5), (12, 5), (13, 5), (12, 5)])
  expect newest_route(tab) == junctions_at(by_the_bridge[..2])
  drag_route(tab, [(11, 5), (12, 5), (13, 5)])
  expect newest_route(tab) == junctions_at(by_the_bridge)
}
