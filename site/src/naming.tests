// What the page calls each trip.
import test_tabs { BrowserTab, css, open_tab }
import ./helpers/parades { grand_circle }
import ./helpers/reading { shown_figures }
import ./helpers/using { go_to_the_end, step_off_at, stop_at }
import ./helpers/waiting { wait_for_the_planner }

with test_tabs

fn final_counts(tab: BrowserTab) -> List<Text> {
  go_to_the_end(tab)
  tab.texts(css(".choices dd"))
}

test "someone who goes around the start, and turns outside a corner, goes around behind" {
  set_time_limit(8m)
  tab = open_tab("/")
  tab.click("Grand circle")
  tab.press_in(css("canvas"), "space")
  wait_for_the_planner()
  expect tab.texts(css(".story h2")) == ["17 people live here"]
  expect tab.has_text(
    css(".story"),
    "starts home at 7:27, goes around behind the parade and loses 8 minutes",
  )
  expect final_counts(tab) == ["66,853", "2,378", "4,010", "5,384", "0", "1,375"]
  expect shown_figures(tab) == grand_circle
}

test "High Street and Canalside have the right number of each kind of trip" {
  set_time_limit(8m)
  tab = open_tab("/")
  tab.click("High Street")
  expect final_counts(tab) == ["70,944", "3,487", "1,560", "2,027", "1,298", "684"]
  tab.click("Canalside")
  expect final_counts(tab) == ["72,020", "3,601", "1,638", "1,786", "827", "128"]
}

test "someone who waits for the tail, and then crosses in a gap, makes for a gap" {
  set_time_limit(8m)
  tab = open_tab("/")
  tab.click("Gap behind band 6")
  for (key, presses) in [("up", 2), ("right", 7), ("up", 1), ("space", 4)] {
    for _ in 0..presses { tab.press_in(css("canvas"), key) }
    wait_for_the_planner()
  }

  expect tab.has_text(css(".story"), "starts home at 7:50, makes for a gap and loses 4 minutes")
  expect final_counts(tab) == ["70,227", "3,842", "1,440", "1,768", "2,011", "712"]
}

test "a card tells of a wait on the way out, and of side streets on the way home" {
  set_time_limit(8m)
  tab = open_tab("/")
  for (presses, story) in [
    (4, "sets out at 7:44, waits at a barrier and loses 10 minutes"),
    (3, "starts home at 7:53, keeps to the side streets and loses 5 minutes"),
  ] {
    for _ in 0..presses { tab.press_in(css("canvas"), "space") }
    wait_for_the_planner()
    expect tab.has_text(css(".story"), story)
  }
}

test "a trip is counted once it has begun, in words that don't say that it's over" {
  set_time_limit(8m)
  tab = open_tab("/")
  step_off_at(tab, 60)
  stop_at(tab, 58)
  expect tab.texts(css(".census div:nth-child(3) :is(dt, dd)")) == ["At a barrier", "0"]
  expect tab.name_of(css(".choices")) == "Trips begun so far"
  expect tab.texts(css(".choices :is(h2, dt)")) == [
    "Trips begun so far", "Lose no time", "Wait at a barrier", "Race ahead", "Go around behind",
    "Make for a gap", "Keep to side streets",
  ]
  expect tab.texts(css(".choices dd"))[1] == "18"
}
