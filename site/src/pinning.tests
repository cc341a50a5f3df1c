// Pinning a plan, and what stays as it was.
import shading { Vec2 }
import test_tabs { BrowserTab, TestColor, css, open_tab }
import ./helpers/looking { color_of, corner, develop, is_near }
import ./helpers/parades {
  circle_with_a_gap, grand_circle, high_street, high_street_at_7_45, unknown,
}
import ./helpers/reading { clock_in, pinned_figures, pinned_step_off, shown_figures }
import ./helpers/storing { saved_design, store_pin }
import ./helpers/using { click_each, open_map, step_off_at, stop_at }
import ./helpers/waiting { wait_for_the_planner }

with test_tabs

test "pinning saves no parade and leaves the clock alone, and pinning again replaces the pin" {
  set_time_limit(8m)
  tab = open_tab("/")
  stop_at(tab, 50)
  expect pinned_figures(tab) == [] and not tab.is_visible("Unpin")
  tab.click("Pin this plan")
  wait_for_the_planner()
  expect shown_figures(tab) == high_street and pinned_figures(tab) == high_street
  expect tab.stored(:local, "parades") is none
  expect clock_in(tab) == "7:50 pm" and tab.is_visible("Play")

  tab.click("Grand circle")
  expect shown_figures(tab) == unknown and pinned_figures(tab) == high_street
  tab.click("Pin this plan")
  expect pinned_figures(tab) == unknown

  // The pinned plan is left before it has been worked out.
  tab.click("Gap behind band 8")
  wait_for_the_planner()
  expect shown_figures(tab) == circle_with_a_gap and pinned_figures(tab) == grand_circle

  tab.press_in("Unpin", "enter")
  expect pinned_figures(tab) == [] and tab.is_focused(css(".brief"))
  tab.reload()
  expect pinned_figures(tab) == [] and shown_figures(tab).size == 4
}

test "a pin keeps the time that it was pinned with, whichever tab changes Steps off" {
  set_time_limit(8m)
  (tab, other) = (open_tab("/"), open_tab("/"))
  tab.click("Pin this plan")
  step_off_at(other, 45)
  expect shown_figures(tab) == high_street_at_7_45 and pinned_figures(tab) == high_street
  expect pinned_step_off(tab) == "7:15"

  tab.click("Pin this plan")
  step_off_at(tab, 15)
  tab.reload()
  wait_for_the_planner()
  expect shown_figures(tab) == high_street and pinned_figures(tab) == high_street_at_7_45
  expect pinned_step_off(tab) == "7:45"
}

test "a pin that was saved with no time steps off at 7:15" {
  set_time_limit(8m)
  tab = open_tab("/")
  step_off_at(tab, 45)
  tab.click("Pin this plan")
  saved = tab.stored(:local, "pin") else panic("it was pinned")
  tab.store(:local, "pin", saved.replace(",\"steps_off\":2700000", ""))
  wait_for_the_planner()
  expect pinned_step_off(tab) == "7:15" and pinned_figures(tab) == high_street
}

test "a card gives both losses, and neither from an earlier plan" {
  set_time_limit(8m)
  (tab, other) = (open_tab("/"), open_tab("/"))
  for step in ["Grand circle", "Pin this plan", "Gap behind band 8"] { tab.click(step) }
  wait_for_the_planner()
  tab.click("Pinned plan's worst home, 183 minutes")
  wait_for_the_planner()
  expect tab.texts(css(".story p"))[..2] == [
    "Over the evening, they lose 87 minutes between them.",
    "Under the pinned plan, they lose 183 minutes.",
  ]

  expect tab.has_text(css(".story"), "In the plan on show, the unluckiest")

  other.click("Pin this plan")
  expect tab.texts(css(".pinned-loss")) == ["Working out the pinned plan…"]
  height = tab.bounding_box(css(".story")).height
  tab.click("Gap behind band 8")
  expect tab.texts(css(".story p")) == ["Working out their evening…"]
  expect not tab.is_visible("Watch that trip") and tab.bounding_box(css(".story")).height == height
  wait_for_the_planner()
  expect tab.has_text(css(".story"), "they lose 183 minutes between them")

  other.click("Unpin")
  expect tab.count(css(".pinned-loss")) == 0
}

test "a card says when its home loses nothing under the pinned plan" {
  set_time_limit(8m)
  tab = open_tab("/")
  click_each(tab, ["Canalside", "Pin this plan", "High Street"])
  click_each(tab, ["Worst home, 66 minutes"])
  expect tab.texts(css(".story p"))[..2] == [
    "Over the evening, they lose 66 minutes between them.",
    "Under the pinned plan, they lose no time.",
  ]

  expect tab.has_text(css(".story"), "starts home at 7:20, waits at a barrier and loses 11 minutes")
}

test "a saved pin that's spoiled, or doesn't fit the island, is ignored" {
  set_time_limit(8m)
  tab = open_tab("/")
  for route in ["0", "0,2", "0,1,0", "0,999", "nonsense", "0,1"] {
    store_pin(tab, saved_design(route))
    wait_for_the_planner()
    expect tab.is_visible("Unpin") == (route == "0,1") and shown_figures(tab) == high_street
  }
}

fn is_teal(color: TestColor) -> Bool { color.g > color.r + 35 and color.g > 110 }

// At how many of twelve places along a street there's an outline on both curbs, and none between.
fn outlined_places(tab: BrowserTab, from: Vec2, to: Vec2) -> Int {
  side = (to - from).normalize_or_zero().perpendicular()
  List.filled_by(12, k => from.mix(to, 0.25 + F32(k) / 24)).count(place => {
    [side, -side].all(
      way => [8, 9].any(meters => is_teal(color_of(tab, place + way * F32(meters))))
    ) and not is_teal(color_of(tab, place))
  })
}

test "the pinned route is an unbroken outline, which the live one isn't, and goes when unpinned" {
  set_time_limit(8m)
  tab = open_map()
  tab.click("Pin this plan")
  tab.click("Canalside")
  stop_at(tab, 0)
  develop(tab)
  expect outlined_places(tab, corner(16, 4), corner(17, 4)) == 12
  expect outlined_places(tab, corner(12, 2), corner(12, 3)) == 0

  tab.click("Unpin")
  develop(tab)
  expect outlined_places(tab, corner(16, 4), corner(17, 4)) == 0
  expect is_near(color_of(tab, corner(16, 4).mix(corner(17, 4), 0.5)), 0x1b1d38, slack: 3)
}
