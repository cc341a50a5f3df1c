// The evening's four figures.
import test_tabs { css, open_tab }
import ./helpers/parades { grand_circle, high_street, unknown }
import ./helpers/reading { shown_figures }
import ./helpers/using { draw_a_street, go_to_the_end }
import ./helpers/waiting { wait_for_the_planner }

with test_tabs

test "the four figures are about the whole evening, and never about an earlier plan" {
  set_time_limit(8m)
  tab = open_tab("/")
  wait_for_the_planner()
  expect tab.texts(css(".brief td:nth-child(1)"))
    == ["Hours lost", "People losing over 5 min", "Worst home's minutes", "Last band leaves"]
  expect shown_figures(tab) == high_street
  go_to_the_end(tab)
  expect shown_figures(tab) == high_street

  tab.click("Grand circle")
  expect shown_figures(tab) == unknown and tab.has_text(css(".headline"), "of … in all")
  wait_for_the_planner()
  expect shown_figures(tab) == grand_circle
  expect tab.has_text(css(".headline"), "of 855 in all")
}

test "one band on one street costs one hour" {
  set_time_limit(8m)
  tab = open_tab("/")
  draw_a_street(tab, "up")
  tab.type("Length", "1")
  go_to_the_end(tab)
  expect shown_figures(tab) == ["1", "0", "4", "7:19"]
  expect tab.texts(css(".headline")) == ["1 hour so far, of 1 in all"]
}
