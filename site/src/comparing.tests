// Whom the plan on show helps and hurts, against the pinned one.
import test_tabs { BrowserTab, css, open_tab }
import ./helpers/parades { high_street }
import ./helpers/reading { counts, pinned_figures, shown_figures }
import ./helpers/using { click_each, drag_through, go_to_the_end, open_map, stop_at }
import ./helpers/waiting { wait_for_advice, wait_for_the_planner }
import ./town/ready_made { ReadyMade }
import ./town/town { Town }

with test_tabs

// Presses a button, and returns what the card says of the plan on show and of the pinned one.
fn card_of(tab: BrowserTab, button: Str) -> List<Text> {
  tab.click(button)
  wait_for_the_planner()
  tab.texts(css(".story p"))[..2]
}

fn losing(shown: Int, pinned: Int) -> List<Text> {
  [
    "Over the evening, they lose {shown} minutes between them.",
    "Under the pinned plan, they lose {pinned} minutes.",
  ]
}

test "README.md's example works as it's shown" {
  set_time_limit(8m)
  tab = open_tab("/")
  click_each(tab, ["High Street"])
  expect shown_figures(tab)[0] == "343"
  tab.click("Pin this plan")
  wait_for_advice()
  expect tab.name_of(css(".gap.best")) == "Gap behind band 8"
  expect tab.texts(css(".gap.best")) == ["−63"]

  click_each(tab, [css(".gap.best")])
  expect shown_figures(tab)[0] == "280" and counts(tab)[..2] == ["1,045", "317"]
  expect card_of(tab, "Most helped") == losing(23, pinned: 46)
}

test "a plan that's compared with itself leaves every home about the same" {
  set_time_limit(8m)
  tab = open_tab("/")
  tab.click("Pin this plan")
  wait_for_the_planner()
  expect shown_figures(tab) == high_street and pinned_figures(tab) == high_street
  expect tab.texts(css(".fortunes dt")) == ["Homes better off", "Homes worse off", "About the same"]
  expect counts(tab) == ["0", "0", "2,324"]
  expect tab.is_disabled("Most helped") and tab.is_disabled("Most hurt")
  expect tab.count(css(".own button")) == 0
}

test "High Street's gold gap leaves 317 homes worse off, whatever the clock says" {
  set_time_limit(8m)
  tab = open_tab("/")
  tab.click("Pin this plan")
  wait_for_the_planner()
  tab.click("Gap behind band 8")
  stop_at(tab, 15)
  expect shown_figures(tab) == ["280", "629", "57", "8:17"] and pinned_figures(tab) == high_street
  expect counts(tab) == ["1,045", "317", "962"]
  expect card_of(tab, "Most hurt") == losing(34, pinned: 27)

  go_to_the_end(tab)
  expect counts(tab) == ["1,045", "317", "962"]
  expect card_of(tab, "Most helped") == losing(23, pinned: 46)

  tab.click("Gap behind band 2")
  expect counts(tab) == ["…", "…", "…"]
  expect tab.is_disabled("Most helped") and tab.is_disabled("Most hurt")
}

test "High Street marched backward costs the same, but helps and hurts a thousand homes each" {
  set_time_limit(8m)
  (tab, built) = (open_map(), Town())
  tab.click("Pin this plan")
  drag_through(tab, ReadyMade.high_street.route(built).reversed().map(at => built.junctions[at]))
  tab.pointer_up()
  wait_for_the_planner()
  expect shown_figures(tab) == ["344", "1,230", "58", "8:15"]
  expect counts(tab) == ["979", "983", "362"]
  expect card_of(tab, "Most hurt") == losing(56, pinned: 9)
}
