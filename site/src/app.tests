// The page as a whole. Each of its subjects has a file of tests beside this one, and what they
// share is in helpers/.
import test_tabs { BrowserTab, css, open_tab, role }
import ./helpers/parades { day_of, parade_of }
import ./helpers/reading { clock_in }
import ./helpers/using { stop_at }
import ./rules/census { Census, trips_by_choice }
import ./town/town { Town }

with test_tabs

test "a browser with no GPU is told why there's no map" {
  expect open_tab("/").texts(role(:alert)) == ["The map needs a browser with WebGPU."]
}

fn numbers_in(tab: BrowserTab, selector: Str) -> List<Int> {
  tab.texts(css(selector)).map(text => text.replace(",", "").to_int() else panic("not a number"))
}

test "the page accounts for all forty thousand, and has them home by the end" {
  set_time_limit(8m)
  tab = open_tab("/")
  stop_at(tab, 40)
  expect tab.texts(css(".census dt"))
    == ["Yet to set out", "Walking", "At a barrier", "At their errand", "Home again"]
  expect numbers_in(tab, ".census dd").sum() == 40_000

  built = Town()
  planned = day_of(built, parade_of(built, :high_street))
  Census { yet_to_leave, walking, waiting, visiting, home_again } = Census(planned, 2_400_000)
  expect numbers_in(tab, ".census dd") == [yet_to_leave, walking, waiting, visiting, home_again]
  expect numbers_in(tab, ".choices dd") == trips_by_choice(planned, 2_400_000)

  stop_at(tab, planned.ends.ceil_div(60_000))
  expect numbers_in(tab, ".census dd") == [0, 0, 0, 0, 40_000]
  expect numbers_in(tab, ".choices dd").sum() == 80_000
  hours = (planned.lost() + 1_800_000) / 3_600_000
  expect tab.texts(css(".headline")) == ["{hours} hours so far, of {hours} in all"]

  tab.click("Watch again")
  expect clock_in(tab) == "7:15 pm"
}
