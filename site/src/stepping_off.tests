// Choosing when the parade steps off.
import test_tabs { BrowserTab, css, open_tab }
import ./helpers/parades { circle_with_a_gap, high_street, high_street_at_7_45, unknown }
import ./helpers/reading { clock_in, listed, on_show, shown_figures, step_off_in }
import ./helpers/using { draw_a_street, go_to_the_end, open_phone, step_off_at, stop_at }
import ./helpers/waiting { wait_for_advice, wait_for_the_planner }

with test_tabs

fn warns(tab: BrowserTab) -> Bool {
  tab.is_visible("Nobody sets out after 8:20, flattering late parades.")
}

test "half an hour later High Street costs less, and is still ready-made" {
  set_time_limit(8m)
  tab = open_tab("/")
  wait_for_the_planner()
  expect clock_in(tab) == "7:38 pm" and step_off_in(tab) == "7:15"
  expect shown_figures(tab) == high_street and not tab.screen().contains("8:20")

  tab.type("Steps off", "45")
  expect step_off_in(tab) == "7:45" and shown_figures(tab) == unknown
  expect tab.attribute("Steps off", "aria-valuetext") == "7:45 pm"
  wait_for_the_planner()
  expect shown_figures(tab) == high_street_at_7_45 and warns(tab)
  expect on_show(tab) == ["High Street"] and listed(tab) == []
  expect tab.stored(:local, "parades") is none
  expect clock_in(tab) == "7:38 pm" and tab.is_visible("Pause")

  tab.click("Worst home, 59 minutes")
  wait_for_the_planner()
  expect tab.has_text(css(".story"), "they lose 59 minutes")
  step_off_at(tab, 15)
  expect shown_figures(tab) == high_street
}

test "the keys go from 7:00 to 8:00 and no further, and the gaps' figures follow" {
  set_time_limit(8m)
  tab = open_tab("/")
  tab.click("Pause")
  wait_for_advice()
  expect tab.name_of(css(".gap.best")) == "Gap behind band 8"
  for due in ["7:10", "7:05", "7:00", "7:00"] {
    tab.press_in("Steps off", "left")
    expect step_off_in(tab) == due and tab.count(css(".gap.best")) == 0
  }

  wait_for_the_planner()
  expect shown_figures(tab) == ["314", "1,146", "69", "8:00"]

  for _ in 0..13 { tab.press_in("Steps off", "right") }
  wait_for_advice()
  expect step_off_in(tab) == "8:00" and shown_figures(tab) == ["177", "581", "56", "9:00"]
  expect tab.name_of(css(".gap.best")) == "Gap behind band 7"
  expect tab.texts(css(".gap.best")) == ["−39"]
  tab.click(css(".gap.best"))
  wait_for_the_planner()
  expect shown_figures(tab) == ["138", "276", "38", "9:02"]
}

test "a paused clock keeps its time, and watching again starts it at step-off" {
  set_time_limit(8m)
  tab = open_tab("/")
  stop_at(tab, 40)
  step_off_at(tab, 60)
  expect clock_in(tab) == "7:40 pm" and tab.is_visible("Play")
  expect tab.texts(css(".census div:nth-child(3) :is(dt, dd)")) == ["At a barrier", "0"]
  expect tab.texts(css(".headline")) == ["0 hours so far, of 177 in all"]

  go_to_the_end(tab)
  tab.click("Watch again")
  expect clock_in(tab) == "8:00 pm" and tab.is_visible("Pause")
}

test "the clock goes no further than the new day does" {
  set_time_limit(8m)
  tab = open_tab("/")
  tab.click("Grand circle")
  tab.type("Length", "18")
  for band in 1..=17 { tab.click("Gap behind band {band}") }
  tab.click("Pause")
  go_to_the_end(tab)
  expect clock_in(tab) == "9:14 pm"
  step_off_at(tab, 60)
  go_to_the_end(tab)
  expect clock_in(tab) > "9:14 pm"

  step_off_at(tab, 15)
  expect clock_in(tab) == "9:14 pm" and tab.is_visible("Watch again")

  // This is the same moment. Only a day's end is rounded up.
  step_off_at(tab, 60)
  expect clock_in(tab) == "9:13 pm" and tab.is_visible("Play")
}

test "the time outlasts a choice, a change and a reload, and changing it alters no parade" {
  set_time_limit(8m)
  tab = open_tab("/")
  step_off_at(tab, 45)
  tab.click("Grand circle")
  expect clock_in(tab) == "7:45 pm" and tab.is_visible("Pause")
  wait_for_the_planner()
  expect shown_figures(tab) == ["628", "2,687", "178", "8:57"]
  tab.click("Gap behind band 8")
  wait_for_the_planner()
  expect on_show(tab) == ["1"] and shown_figures(tab) == ["391", "1,456", "94", "8:59"]

  tab.reload()
  wait_for_the_planner()
  expect clock_in(tab) == "8:08 pm" and on_show(tab) == ["1"]
  expect shown_figures(tab) == ["391", "1,456", "94", "8:59"]

  saved = tab.stored(:local, "parades")
  step_off_at(tab, 15)
  expect shown_figures(tab) == circle_with_a_gap
  expect listed(tab) == ["1"] and tab.stored(:local, "parades") == saved
}

test "drawing, removing and undoing each keep the time, and start the clock at it" {
  set_time_limit(8m)
  tab = open_tab("/")
  step_off_at(tab, 5)
  draw_a_street(tab, "down")
  expect (step_off_in(tab), clock_in(tab)) == ("7:05", "7:05 pm")
  for button in ["Remove", "Undo"] {
    stop_at(tab, 50)
    tab.click(button)
    expect (step_off_in(tab), clock_in(tab)) == ("7:05", "7:05 pm") and tab.is_visible("Pause")
  }
}

test "another tab takes the new time, and keeps its own parade and clock" {
  set_time_limit(8m)
  (first, second) = (open_tab("/"), open_tab("/"))
  second.click("Canalside")
  stop_at(second, 30)
  step_off_at(first, 60)
  expect on_show(first) == ["High Street"] and on_show(second) == ["Canalside"]
  expect clock_in(second) == "7:30 pm" and second.is_visible("Play")
  expect step_off_in(second) == "8:00" and second.value("Steps off") == "60"
  expect shown_figures(second) == ["275", "1,310", "83", "8:55"]
}

test "the word about 8:20 shows just when either plan's last band leaves later, as that's rounded" {
  set_time_limit(8m)
  tab = open_tab("/")
  tab.click("Canalside")
  step_off_at(tab, 25)
  expect shown_figures(tab)[3] == "8:20" and not warns(tab)

  // High Street's last band leaves a few seconds after 8:20.
  tab.click("High Street")
  step_off_at(tab, 20)
  expect shown_figures(tab)[3] == "8:20" and not warns(tab)
  tab.type("Length", "12")
  wait_for_the_planner()
  expect shown_figures(tab)[3] > "8:20" and warns(tab)

  step_off_at(tab, 15)
  expect not warns(tab)
  tab.click("Grand circle")
  expect warns(tab)
  for button in ["Pin this plan", "High Street"] { tab.click(button) }
  expect warns(tab)
  tab.click("Unpin")
  expect not warns(tab)
}

test "the word about 8:20 moves no control, and leaves the map its size" {
  set_time_limit(8m)
  tab = open_tab("/")
  tab.resize(each(320, 390, 810, 1024, 1440), 800)
  before = tab.bounding_boxes(css("canvas, .step-off input, .bands"))
  tab.type("Steps off", "60")
  expect warns(tab) and tab.bounding_boxes(css("canvas, .step-off input, .bands")) == before
  expect not tab.overflows_horizontally(css("html"))
}

test "a saved time that the control doesn't offer counts as 7:15" {
  set_time_limit(8m)
  tab = open_tab("/")
  for saved in ["-300000", "3900000", "60000", "nonsense", "2700000"] {
    tab.store(:local, "step_off", saved)
    tab.reload()
    expect (step_off_in(tab), clock_in(tab))
      == if saved == "2700000" { ("7:45", "8:08 pm") } else { ("7:15", "7:38 pm") }
  }
}

test "a browser that can't save still changes the time" {
  set_time_limit(8m)
  tab = open_tab("/")
  tab.set_storage_full(true)
  step_off_at(tab, 45)
  expect step_off_in(tab) == "7:45" and shown_figures(tab) == high_street_at_7_45
}

test "a finger sets the time on a phone, with no scrolling sideways" {
  set_time_limit(8m)
  tab = open_phone()
  tab.tap("Canalside")
  tab.tap("Steps off")
  expect step_off_in(tab) == "7:30"

  box = tab.bounding_box("Steps off")
  tab.finger_down("Steps off", box.width / 2, box.height / 2)
  tab.finger_move("Steps off", box.width - 1, box.height / 2)
  tab.finger_up()
  wait_for_the_planner()
  expect step_off_in(tab) == "8:00" and shown_figures(tab) == ["275", "1,310", "83", "8:55"]
  expect not tab.overflows_horizontally(css("html"))
}

test "on a phone, every band in the lineup is drawn the same length" {
  set_time_limit(8m)
  tab = open_phone()
  tab.tap("Canalside")
  for band_count in [13, 6, 18] {
    tab.type("Length", "{band_count}")
    bands = tab.bounding_boxes(css(".bands .swatch"))
    expect bands.size == band_count and bands[band_count - 1].y > bands[0].y
    expect bands.all(band => band.width == bands[0].width and band.width > band.height)
    expect not tab.overflows_horizontally(css("html"))
  }
}
