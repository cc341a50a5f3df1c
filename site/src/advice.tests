// What a parade's length and gaps cost, and the figures that say where to open one more.
import test_tabs { BrowserTab, css, open_tab, wait }
import ./helpers/looking { corner }
import ./helpers/parades { day_of }
import ./helpers/using { drag_through, open_map, stop_at }
import ./helpers/waiting { wait_for_advice, wait_for_the_planner }
import ./rules/cell { Cell }
import ./rules/parade { Lineup, Parade, usual_step_off }
import ./rules/streets { Junction }
import ./town/ready_made { ReadyMade }
import ./town/town { Town }

with test_tabs

fn hours_in_all(tab: BrowserTab) -> Int {
  wait_for_the_planner()
  words = tab.texts(css(".headline"))[0].replace(",", "").words().list().map(word => word.to_int())
  words[words.size - 3] else panic("there's no forecast")
}

test "a longer parade costs more time, and a gap wins some back" {
  set_time_limit(8m)
  tab = open_tab("/")
  at_first = hours_in_all(tab)
  expect tab.texts(css(".size")) == ["11 bands, 740 m"]

  tab.type("Length", "18")
  longer = hours_in_all(tab)
  expect tab.texts(css(".size")) == ["18 bands, 1,160 m"] and longer > at_first

  tab.click("Gap behind band 11")
  expect tab.texts(css(".size")) == ["18 bands, 1,240 m"] and hours_in_all(tab) < longer
  tab.click("Gap behind band 11")
  expect hours_in_all(tab) == longer

  tab.type("Length", "1")
  expect tab.texts(css(".size")) == ["1 band, 60 m"] and tab.count(css(".gap")) == 0
  expect hours_in_all(tab) < at_first / 10
}

test "the best place for one more gap is marked, and saves what it says" {
  set_time_limit(8m)
  tab = open_tab("/")
  tab.click("Pause")
  tab.type("Length", "4")
  before = hours_in_all(tab)
  wait_for_advice()
  expect tab.name_of(css(".gap.best")) == "Gap behind band 2"
  promised = tab.texts(css(".gap.best"))[0].replace("−", "-").to_int() else panic("not a number")

  tab.click(css(".gap.best"))
  expect tab.texts(css(".gap")) == ["+", "gap", "+"]

  // Each figure is rounded by itself, so they can be an hour apart.
  expect promised < -10 and (hours_in_all(tab) - before - promised).abs() <= 1
}

test "a short parade's minutes aren't shown as nothing, nor its best gap as a cost" {
  set_time_limit(8m)
  tab = open_map()
  tab.type("Length", "4")
  drag_through(tab, [corner(3, 0), corner(4, 0)])
  tab.pointer_up()
  stop_at(tab, 60)
  wait_for_advice()

  // It costs 12 minutes, and the best gap would save 4.
  expect tab.texts(css(".gap.best")) == ["−0.1"]
  expect tab.texts(css(".headline")) == ["0.2 hours so far, of 0.2 in all"]
}

// Plans the day again with each closed gap open, and expects the page to show every difference, and
// to mark the greatest saving. Gaps are named for the band in front of them, counting from 0.
fn expect_true_advice(tab: BrowserTab, route: [Junction], band_count: Size, open: List<Int>) {
  built = Town()
  lost = lost_with(built, route, band_count, open)
  var figures = List<Text>(), gold: Text? = none, greatest_saving = 0
  for band in 0..band_count - 1 {
    if open.has(band) {
      figures.push("gap")
      continue
    }

    saving = lost - lost_with(built, route, band_count, open + [band])
    hours = F64(saving.abs()) / 3_600_000
    size = hours.to_fixed(if hours < 0.95 { 1 } else { 0 })
    figures.push(if saving > 0 { "−{size}" } else { "+{size}" })
    if saving > greatest_saving {
      (greatest_saving, gold) = (saving, "Gap behind band {band + 1}")
    }
  }

  expect tab.texts(css(".gap")) == figures
  expect gold == tab.name_of(css(".gap.best"))
}

fn lost_with(built: Town, route: [Junction], band_count: Size, open: [Int]) -> Int {
  lineup = Lineup { gaps: List.filled_by(band_count - 1, band => open.has(band)) }
  day_of(built, Parade(built.streets, route, lineup, usual_step_off)).lost()
}

test "every figure of the first advice is true, on both sides of the gap that's open" {
  set_time_limit(8m)
  tab = open_tab("/")
  tab.click("Pause")
  wait_for_advice()
  expect_true_advice(tab, ReadyMade.high_street.route(Town()), 11, [3])
}

test "advice goes when the route or a gap changes, and what comes back is true of the new plan" {
  set_time_limit(8m)
  tab = open_map()
  tab.click("Pause")
  tab.type("Length", "6")
  wait_for_advice()
  expect tab.count(css(".gap.best")) == 1

  drag_through(tab, [corner(9, 0), corner(9, 3), corner(9, 5)])
  tab.pointer_up()
  expect tab.texts(css(".gap")) == ["+", "+", "+", "gap", "+"] and tab.count(css(".gap.best")) == 0
  wait_for_advice()
  built = Town()
  route = List.filled_by(6, row => built.junction_at(Cell { column: 9, row }))
  expect_true_advice(tab, route, 6, [3])

  tab.click("Gap behind band 1")
  wait(500ms)
  tab.click("Gap behind band 2")
  expect tab.texts(css(".gap")) == ["gap", "gap", "+", "gap", "+"]
  wait_for_advice()
  expect_true_advice(tab, route, 6, [0, 1, 3])
}
