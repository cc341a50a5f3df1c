// The hint on the map says what's happening.
import random
import test_tabs { BrowserTab, css, wait }
import ./helpers/reading { hint_in }
import ./helpers/using { go_to_the_end, open_map, stop_at }

with test_tabs

test "the hint follows the tool, the keys and the day's end" {
  set_time_limit(8m)
  tab = open_map()
  expect hint_in(tab) == "Drag along the streets to draw a route. Tap a house to hear its story."
  tab.click("Move the map")
  expect hint_in(tab) == "Drag to move the map. Scroll or pinch to zoom."
  tab.click("Draw a route")
  tab.press_in(css("canvas"), "enter")
  expect hint_in(tab) == "Arrows draw the route. Enter sends the parade off, and Escape gives up."
  tab.press("escape")
  tab.focus("Time of day")
  go_to_the_end(tab)
  expect hint_in(tab) == "Everyone is home. The darkest doorsteps lost the most time."
}

fn says_it_hurries(tab: BrowserTab) -> Bool { tab.has_text(css(".notice"), "the clock hurries") }

test "the hint doesn't say that a paused clock hurries" {
  set_time_limit(8m)
  tab = open_map()
  stop_at(tab, 118)
  expect not says_it_hurries(tab)
  tab.click("Play")
  expect says_it_hurries(tab)
}

fn minutes_in(tab: BrowserTab) -> Int {
  tab.value("Time of day").to_int() else panic("not a number")
}

// In a second and a half, a hurried clock goes five minutes, and any other less than three.
test "the hint says that the clock hurries just when it outruns every speed" {
  set_time_limit(32m)
  tab = open_map()
  tab.set_frame_rate(4)
  tab.click("90×")
  var dice = random.new(1), hurried = 0
  for _ in 0..24 {
    stop_at(tab, [10, 60, 90, 125][dice.below(4)])
    if dice.below(3) == 0 {
      tab.press_in(css("canvas"), "space")
      tab.focus("Play")
    } else if tab.is_visible("Close") {
      tab.click("Close")
    }

    if dice.below(2) == 0 { tab.click("Play") }
    wait(250ms)
    (is_said, before) = (says_it_hurries(tab), minutes_in(tab))
    wait(1500ms)
    expect is_said == (minutes_in(tab) > before + 3)
    if is_said { hurried += 1 }
  }

  expect hurried > 0
}
