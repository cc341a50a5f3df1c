// The ready-made parades follow one another only until someone uses the page.
import test_tabs { BrowserTab, becomes_true, css, open_tab, role, wait }

with test_tabs

fn on_show(tab: BrowserTab) -> List<Text> { tab.texts(css(".outlines [aria-pressed=true]")) }

fn run_to_the_end(tab: BrowserTab) {
  tab.set_frame_rate(4)
  expect becomes_true(5m, () => tab.is_visible("Watch again"))
}

test "the tour goes on by itself, but a parade that someone chose is left as it ended" {
  set_time_limit(8m)
  tab = open_tab("/")
  run_to_the_end(tab)
  wait(5800ms)
  expect on_show(tab) == ["High Street"]
  wait(400ms)
  expect on_show(tab) == ["Grand circle"]
  expect tab.texts(css(".size")) == ["16 bands, 960 m"] and tab.texts(role(:timer)) == ["7:15 pm"]

  tab.click("Canalside")
  run_to_the_end(tab)
  wait(1m)
  expect on_show(tab) == ["Canalside"] and tab.is_visible("Watch again")
  expect tab.texts(css(".headline strong")) == ["415 hours"]
}
