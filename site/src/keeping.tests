// Nothing that a person makes is lost.
import random
import test_tabs { BrowserTab, css, open_tab }

with test_tabs

test "a gap is still there after the length has been dragged past it and back" {
  set_time_limit(8m)
  tab = open_tab("/")
  tab.click("Gap behind band 5")
  tab.type("Length", "2")
  tab.type("Length", "6")
  expect tab.texts(css(".gap")) == ["+", "+", "+", "gap", "gap"]
}

fn gaps_in(tab: BrowserTab) -> List<Bool> { tab.texts(css(".gap")).map(text => text == "gap") }

test "only a press on a gap opens or closes it" {
  set_time_limit(8m)
  tab = open_tab("/")
  var dice = random.new(1), band_count = 11, gaps = List.filled_by(17, band => band == 3)
  for _ in 0..100 {
    if band_count == 1 or dice.below(2) == 0 {
      band_count = 1 + dice.below(18)
      tab.type("Length", "{band_count}")
    } else {
      band = dice.below(band_count - 1)
      gaps[band] = not gaps[band]
      tab.click("Gap behind band {band + 1}")
    }

    expect gaps_in(tab) == gaps[..band_count - 1]
  }
}
