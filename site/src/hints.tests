// The hint on the map says what's happening.
import test_tabs { BrowserTab, css }
import ./looking { open_map, stop_at }

with test_tabs

fn says_it_hurries(tab: BrowserTab) -> Bool { tab.has_text(css(".notice"), "the clock hurries") }

test "the hint doesn't say that a paused clock hurries" {
  set_time_limit(8m)
  tab = open_map()
  stop_at(tab, 118)
  expect not says_it_hurries(tab)
  tab.click("Play")
  expect says_it_hurries(tab)
}
