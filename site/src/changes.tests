// The map of changes.
import shading { Rgb }
import test_tabs { BrowserTab, css, open_tab, wait }
import ./helpers/looking { corner, develop, on_screen, perceived, point_of, roof_of }
import ./helpers/parades { losses_under }
import ./helpers/reading { counts, hint_in, is_house_in_view, on_show }
import ./helpers/using { go_to_the_end, open_map, stop_at }
import ./helpers/waiting { wait_for_the_planner }
import ./rules/units { end_of_time, minute }
import ./scene/doorsteps { change_color, doorstep_color }
import ./town/terrace { Building }
import ./town/town { Town }

with test_tabs

const loss_marks: List<Text> = ["0", "10", "30", "60", "120", "240+"]
const change_marks: List<Text> = ["−60", "−10", "0", "+10", "+60"]

fn marks_in(tab: BrowserTab) -> List<Text> { tab.texts(css(".scale div")) }

fn has_color(tab: BrowserTab, home: Building, color: Rgb) -> Bool {
  (roof_of(tab, home) - perceived(on_screen(color))).length() < 0.02
}

fn compare_canalside_with_high_street(tab: BrowserTab) {
  for button in ["Pin this plan", "Canalside", "Change"] { tab.click(button) }
  stop_at(tab, 15)
}

test "under Change, each roof has the color of its change over the whole evening, until unpinned" {
  set_time_limit(16m)
  (tab, built) = (open_map(), Town())
  (shown, pinned) =
    (losses_under(built, :canal_side, end_of_time), losses_under(built, :high_street, end_of_time))
  changes = List.filled_by(shown.size, home => shown[home] - pinned[home])
  homes = List.filled_by(shown.size, home => home).sorted_by(home => changes[home])
  (helped, hurt) = (built.homes[homes[0]], built.homes[homes[homes.size - 1]])

  compare_canalside_with_high_street(tab)
  expect counts(tab) == ["1,000", "1,123", "201"]
  develop(tab)
  expect has_color(tab, hurt, change_color(60 * minute))
  expect has_color(tab, helped, change_color(-60 * minute))
  for home in 0..homes.size by 41 {
    expect has_color(tab, built.homes[home], change_color(changes[home]))
  }

  tab.click("Unpin")
  develop(tab)
  expect has_color(tab, hurt, doorstep_color(0)) and marks_in(tab) == loss_marks
}

test "the most hurt house is found from the far end of a map that's zoomed right in" {
  set_time_limit(8m)
  tab = open_map()
  compare_canalside_with_high_street(tab)
  (x, _) = point_of(tab, corner(0, 6))
  tab.point_at(css("canvas"), x, 400)
  for _ in 0..10 { tab.scroll_by(css("canvas"), 0, -500) }
  expect tab.is_disabled("Zoom in")

  tab.click("Most hurt")
  wait_for_the_planner()
  expect tab.has_text(css(".story"), "they lose 87 minutes between them")
  expect tab.texts(css(".pinned-loss")) == ["Under the pinned plan, they lose 5 minutes."]
  expect is_house_in_view(tab, 900) and tab.is_disabled("Zoom in")

  // The back of its roof is inside the ring.
  develop(tab)
  (map, ring) = (tab.bounding_box(css("canvas")), tab.bounding_box(css(".house-ring")))
  (middle_x, middle_y) = (ring.x + ring.width / 2 - map.x, ring.y + ring.height / 2 - map.y)
  due = perceived(on_screen(change_color(60 * minute)))
  expect [(20.0, 20.0), (20.0, -20.0), (-20.0, 20.0), (-20.0, -20.0)].any(
    ((across, down)) => (
      perceived(tab.color_at(css("canvas"), middle_x + across, middle_y + down)) - due
    ).length() < 0.03
  )

  tab.set_gpu_drawing(false)
  tab.click("Most helped")
  wait_for_the_planner()
  expect tab.texts(css(".story p"))
    == ["The parade costs none of them any time.", "Under the pinned plan, they lose 66 minutes."]
  expect is_house_in_view(tab, 900)
}

test "each of the five marks of change is under its color" {
  set_time_limit(8m)
  tab = open_tab("/")
  compare_canalside_with_high_street(tab)
  expect marks_in(tab) == change_marks
  for k, minutes in [-60, -10, 0, 10, 60] {
    due = on_screen(change_color(minutes * minute))
    style = tab.attribute(css(".scale div:nth-of-type({k + 1}) .swatch"), "style") else ""
    expect style.replace(",", "").contains("rgb({due.r} {due.g} {due.b})")
  }

  tab.reload()
  expect marks_in(tab) == loss_marks and tab.is_visible("Change")
}

test "tabs share the pin, and all go back to minutes lost when one unpins" {
  set_time_limit(8m)
  (first, second) = (open_tab("/"), open_tab("/"))
  second.click("Canalside")
  first.click("Pin this plan")
  wait_for_the_planner()
  expect on_show(second) == ["Canalside"] and counts(second) == ["1,000", "1,123", "201"]

  second.click("Change")
  first.click("Pin this plan")
  expect marks_in(second) == change_marks and marks_in(first) == loss_marks
  first.click("Unpin")
  for tab in [first, second] {
    expect counts(tab) == [] and marks_in(tab) == loss_marks and not tab.is_visible("Change")
  }

  first.click("Pin this plan")
  expect second.texts(css(".measures [aria-pressed=true]")) == ["Minutes lost"]
}

test "while a plan is being worked out, no roof keeps an earlier change, and the hint says why" {
  set_time_limit(8m)
  tab = open_map()
  compare_canalside_with_high_street(tab)
  go_to_the_end(tab)
  expect tab.has_text(css(".notice"), "Blue homes are better off")

  // The planner is asked again 100 ms after it answers.
  tab.click("Grand circle")
  while counts(tab)[0] == "…" { wait(5ms) }
  tab.click("Canalside")
  develop(tab)
  expect hint_in(tab) == "Working out the change…"
  homes = Town().homes
  for home in 0..homes.size by 201 { expect has_color(tab, homes[home], change_color(0)) }
}
