// How dark the homes are drawn, with the whole island in view.
import shading { Vec2, Vec3 }
import test_tabs { BrowserTab, css, open_tab }
import ./helpers/looking { brightness, color_of, corner, develop, on_screen, perceived, roof_of }
import ./helpers/parades { losses_under }
import ./helpers/using { drag_through, go_to_the_end, open_map, stop_at }
import ./helpers/waiting { wait_for_the_planner }
import ./rules/units { end_of_time, minute }
import ./scene/doorsteps { doorstep_color }
import ./town/ready_made { ReadyMade }
import ./town/terrace { Building }
import ./town/town { Town }

with test_tabs

// The darkest of several places is one that has no confetti on it.
fn street_before(tab: BrowserTab, home: Building) -> Vec3 {
  places = List.filled_by(8, k => home.doorstep - home.inward * (3.5 + F32(k)))
  places.map(place => perceived(color_of(tab, place))).sorted_by(color => color.x)[0]
}

test "the worst-hit homes can be told apart, and a gap lightens the worst of all" {
  set_time_limit(8m)
  (tab, built) = (open_map(), Town())
  losses = losses_under(built, :grand_circle, end_of_time)
  homes = [end_of_time, 120 * minute, 60 * minute].map(wanted => {
    nearest = losses.sorted_by(lost => (lost - wanted).abs())[0]
    built.homes[losses.find(nearest) else panic("a home lost that much")]
  })

  tab.click("Grand circle")
  go_to_the_end(tab)
  expect tab.texts(css(".headline strong")) == ["855 hours"]
  develop(tab)
  roofs = homes.map(home => roof_of(tab, home))
  expect roofs[0].x + 0.04 < roofs[1].x and roofs[1].x + 0.07 < roofs[2].x
  for k, home in homes { expect (roofs[k] - street_before(tab, home)).length() > 0.15 }

  tab.click("Gap behind band 8")
  go_to_the_end(tab)
  expect tab.texts(css(".headline strong")) == ["549 hours"]
  develop(tab)
  expect roof_of(tab, homes[0]).x > roofs[0].x + 0.08

  tab.set_gpu_drawing(false)
  drag_through(tab, [homes[0].doorstep + homes[0].inward * 7])
  tab.pointer_up()
  wait_for_the_planner()
  expect tab.has_text(css(".story"), "they lose 87 minutes")
  tab.click("Grand circle")
  go_to_the_end(tab)
  expect tab.has_text(css(".story"), "they lose 183 minutes")
}

// The first two are stopped while their bands are in the streets.
test "a roof is the color of its loss, whichever house it is and whatever the parade" {
  set_time_limit(32m)
  (tab, built) = (open_map(), Town())
  for (ready_made, minutes) in [
    (ReadyMade.high_street, 50),
    (ReadyMade.grand_circle, 65),
    (ReadyMade.canal_side, 130),
  ] {
    tab.click(ready_made.title)
    stop_at(tab, minutes)
    develop(tab)
    losses = losses_under(built, ready_made, minutes * minute)
    for home in 0..built.homes.size by 17 {
      due = perceived(on_screen(doorstep_color(losses[home])))
      expect (roof_of(tab, built.homes[home]) - due).length() < 0.02
    }
  }
}

test "each of the legend's six marks is under the color of a home that lost that much" {
  set_time_limit(8m)
  tab = open_tab("/")
  expect tab.texts(css(".scale div")) == ["0", "10", "30", "60", "120", "240+"]
  for k, minutes in [0, 10, 30, 60, 120, 240] {
    due = on_screen(doorstep_color(minutes * minute))
    style = tab.attribute(css(".scale div:nth-of-type({k + 1}) .swatch"), "style") else ""
    expect style.replace(",", "").contains("rgb({due.r} {due.g} {due.b})")
  }
}

test "homes on the route go dark by the end of the day, and those far from it stay light" {
  set_time_limit(8m)
  tab = open_map()
  stop_at(tab, 110)
  develop(tab)
  (on_route, far_away) = (corner(10, 5).mix(corner(10, 6), 0.5), corner(15, 13))
  expect home_brightness(tab, on_route, meters_in: 0) < 135
  expect home_brightness(tab, on_route, meters_in: 6) < 135
  expect home_brightness(tab, far_away, meters_in: 0) > 180
  expect home_brightness(tab, far_away, meters_in: 6) > 180
}

// The mean of the four homes that are nearest to a place, this far in from their doorsteps.
fn home_brightness(tab: BrowserTab, near: Vec2, meters_in: F32) -> Int {
  homes = Town().homes.sorted_by(home => (home.doorstep - near).length())
  homes[..4].sum(home => brightness(color_of(tab, home.doorstep + home.inward * meters_in))) / 4
}
