// The ready-made parades follow one another only until someone uses the page.
import test_tabs { BrowserTab, becomes_true, css, open_tab, wait }
import ./helpers/looking { corner }
import ./helpers/reading { clock_in, on_show }
import ./helpers/using { drag_through, open_map }
import ./helpers/waiting { wait_for_the_planner }

with test_tabs

fn run_to_the_end(tab: BrowserTab) {
  tab.set_frame_rate(4)
  expect becomes_true(5m, () => tab.is_visible("Watch again"))
}

test "the tour goes on by itself, but a parade that someone chose is left as it ended" {
  set_time_limit(15m)
  tab = open_tab("/")
  run_to_the_end(tab)
  wait(5800ms)
  expect on_show(tab) == ["High Street"]
  wait(400ms)
  expect on_show(tab) == ["Grand circle"]
  expect tab.texts(css(".size")) == ["16 bands, 960 m"] and clock_in(tab) == "7:15 pm"

  tab.click("Canalside")
  run_to_the_end(tab)
  wait(1m)
  expect on_show(tab) == ["Canalside"] and tab.is_visible("Watch again")
  expect tab.texts(css(".headline strong")) == ["415 hours"]
}

test "the tour starts its next parade at the step-off that was saved" {
  set_time_limit(15m)
  tab = open_tab("/")
  tab.type("Steps off", "60")
  tab.reload()
  run_to_the_end(tab)
  wait(6200ms)
  expect on_show(tab) == ["Grand circle"] and clock_in(tab) == "8:00 pm"
}

// Nothing can hurry the first day along without using the page, so each way has its own test.
fn expect_no_tour(tab: BrowserTab) {
  run_to_the_end(tab)
  wait(1m)
  expect on_show(tab) == ["High Street"] and tab.is_visible("Watch again")
}

test "a press ends the tour, even on a button that's disabled" {
  set_time_limit(15m)
  tab = open_tab("/")
  expect tab.is_disabled("Zoom out")
  tab.point_at("Zoom out", 5, 5)
  tab.pointer_down()
  expect_no_tour(tab)
}

test "a press on the map ends the tour, even in its last second" {
  set_time_limit(15m)
  tab = open_tab("/")
  run_to_the_end(tab)
  wait(5s)
  tab.point_at(css("canvas"), 5, 200)
  tab.pointer_down()
  tab.point_at(css("canvas"), 5, 250)
  tab.pointer_up()
  expect_no_tour(tab)
}

test "a key ends the tour, even when nothing has the focus" {
  set_time_limit(15m)
  tab = open_tab("/")
  tab.press("x")
  expect_no_tour(tab)
}

test "a turn of the wheel ends the tour, even where nothing scrolls" {
  set_time_limit(15m)
  tab = open_tab("/")
  tab.scroll_by(css("h1"), 0, 50)
  expect_no_tour(tab)
}

test "a screen reader's click ends the tour, though it comes with no press" {
  set_time_limit(15m)
  tab = open_tab("/")
  tab.fire_event("90×", "click")
  expect_no_tour(tab)
}

test "a change to a control ends the tour until a reload, and moving the pointer doesn't" {
  set_time_limit(15m)
  tab = open_tab("/")
  wait_for_the_planner()
  tab.type("Time of day", "130")
  expect_no_tour(tab)

  tab.reload()
  tab.hover("Canalside")
  run_to_the_end(tab)
  wait(3s)
  tab.hover(css("canvas"))
  wait(3200ms)
  expect on_show(tab) == ["Grand circle"]
}

test "the next ready-made parade doesn't cut in on someone who is using the map" {
  set_time_limit(8m)
  tab = open_map()
  tab.set_frame_rate(5)
  wait(400ms)
  tab.type("Time of day", "120")
  expect becomes_true(10s, () => tab.is_visible("Watch again"))

  drag_through(tab, [corner(0, 2)])
  wait(7s)
  tab.pointer_up()
  expect tab.texts(css(".size")) == ["11 bands, 740 m"]

  for key in ["+", "left", "enter", "down", "escape", "-"] {
    wait(4s)
    tab.press_in(css("canvas"), key)
    expect tab.texts(css(".size")) == ["11 bands, 740 m"]
  }

  wait(7s)
  expect tab.texts(css(".size")) == ["11 bands, 740 m"]
}

test "someone's own parade is left as it ended" {
  set_time_limit(8m)
  tab = open_tab("/")
  tab.set_frame_rate(5)
  tab.click("Canalside")
  tab.type("Length", "2")
  wait(400ms)
  tab.type("Time of day", "120")
  wait(20s)
  expect tab.is_visible("Watch again") and tab.texts(css(".size")) == ["2 bands, 120 m"]
}
