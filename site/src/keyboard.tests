// What a pointer can do on the map, the keys can too.
import random
import shading { vec2 }
import test_tabs { css, open_tab }
import ./helpers/looking { color_of, develop, is_near }
import ./helpers/parades { day_of }
import ./helpers/reading { clock_in }
import ./helpers/using { open_map, stop_at }
import ./helpers/waiting { wait_for_the_planner }
import ./rules/cell { Cell }
import ./rules/census { trips_by_choice }
import ./rules/parade { Parade, usual_step_off }
import ./rules/units { minute }
import ./town/chart { has_street_above, has_street_on_left }
import ./town/ready_made { ReadyMade }
import ./town/town { Town }

with test_tabs

test "the keys can send a parade off, and choose a house" {
  set_time_limit(8m)
  tab = open_tab("/")
  for key in ["tab", "enter", "right", "enter", "space"] { tab.press(key) }
  wait_for_the_planner()
  expect (clock_in(tab), tab.count(css(".story"))) == ("7:15 pm", 1)
}

// The arrows that follow a street of the chart from this corner, and where each leads.
fn ways_from(here: Cell) -> List<(Text, Cell)> {
  var ways = List<(Text, Cell)>()
  if has_street_above(here) { ways.push(("right", here.step(1, 0))) }
  if has_street_on_left(here) { ways.push(("down", here.step(0, 1))) }
  if has_street_above(here.step(-1, 0)) { ways.push(("left", here.step(-1, 0))) }
  if has_street_on_left(here.step(0, -1)) { ways.push(("up", here.step(0, -1))) }
  ways
}

test "a random route that's typed is the one that's marched" {
  set_time_limit(8m)
  (tab, built) = (open_tab("/"), Town())
  var dice = random.new(1), here = Cell { column: 9, row: 6 }
  for _ in 0..3 {
    var corners: List<Cell> = [here]
    tab.press_in(css("canvas"), "enter")
    while corners.size < 44 {
      ways = ways_from(here).filter(way => not corners.has(way.1))
      if ways.is_empty() { break }
      (arrow, next) = ways[dice.below(ways.size)]
      tab.press(arrow)
      corners.push(next)
      here = next
    }

    tab.press("enter")
    stop_at(tab, 110)
    route = corners.map(cell => built.junction_at(cell))
    march = Parade(built.streets, route, ReadyMade.high_street.lineup(), usual_step_off)
    trips = trips_by_choice(day_of(built, march), 110 * minute)
    expect tab.texts(css(".choices dd")) == trips.map(count => count.with_commas())
  }
}

test "a typed route waits while the focus is elsewhere, and Escape gives it up" {
  set_time_limit(8m)
  tab = open_tab("/")
  for key in ["tab", "enter", "right", "tab", "shift+tab"] { tab.press(key) }
  tab.press("enter")
  expect clock_in(tab) == "7:15 pm"

  stop_at(tab, 30)
  for key in ["enter", "down", "escape", "enter"] { tab.press_in(css("canvas"), key) }
  expect clock_in(tab) == "7:30 pm"
}

test "Space goes around all of a junction's houses, and then starts again" {
  set_time_limit(8m)
  (tab, built) = (open_tab("/"), Town())
  count = built.homes_around(built.junction_at(Cell { column: 9, row: 6 })).size
  tab.type("Length", "4")
  var cards = List<Text>()
  for _ in 0..=count {
    tab.press_in(css("canvas"), "space")
    wait_for_the_planner()
    cards.push(tab.texts(css(".story"))[0])
  }

  expect Set.of(cards).size == count > 5 and cards[count] == cards[0]
}

test "the marker shows when Tab reaches the map, and a zoomed map follows it" {
  set_time_limit(8m)
  tab = open_map()
  tab.press("tab")
  expect tab.has_text(css(".notice"), "Arrows move the marker.")
  for key in ["+", "+", "up", "left"] { tab.press(key) }
  develop(tab)

  // The marker is in the middle of the map, and four times its size.
  expect is_near(color_of(tab, vec2(26, 0) * 4), 0xffffff)
}
