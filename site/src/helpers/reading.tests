// Reads what the page says.
import test_tabs { BrowserTab, css, role }
import ./using { stop_at }

// The numbers of the person's own parades.
pub fn listed(tab: BrowserTab) -> List<Text> { tab.texts(css(".own button")) }

pub fn on_show(tab: BrowserTab) -> List<Text> {
  tab.texts(css(":is(.ready-made, .own) [aria-pressed=true]"))
}

pub fn gaps_in(tab: BrowserTab) -> List<Bool> { tab.texts(css(".gap")).map(text => text == "gap") }

pub fn step_off_in(tab: BrowserTab) -> Text { tab.texts(css(".step-off .time"))[0] }

pub fn clock_in(tab: BrowserTab) -> Text {
  [time] = tab.texts(role(:timer)) else panic("the page has just one clock")
  time
}

pub fn hint_in(tab: BrowserTab) -> Text {
  [hint] = tab.texts(css(".notice")) else panic("the map has just one hint")
  hint
}

pub fn shown_figures(tab: BrowserTab) -> List<Text> { tab.texts(css(".brief td:nth-child(2)")) }

pub fn pinned_figures(tab: BrowserTab) -> List<Text> { tab.texts(css(".brief td:nth-child(3)")) }

pub fn pinned_step_off(tab: BrowserTab) -> Text? {
  Text(
    try (try tab.texts(css(".pinned-key")).first()).strip_prefix(
      "The pinned route, stepping off at "
    )
  )
}

// The homes that are better off, worse off and about the same.
pub fn counts(tab: BrowserTab) -> List<Text> { tab.texts(css(".fortunes dd")) }

// Stops the clock at 8:50, and reads enough to tell one parade from another.
pub fn figures_of(tab: BrowserTab) -> List<Text> {
  stop_at(tab, 110)
  tab.texts(css(".size, .headline, .choices dd"))
}

// Whether the ring is on the map and in the window, with nothing over it.
pub fn is_house_in_view(tab: BrowserTab, window_height: F64) -> Bool {
  (map, ring) = (tab.bounding_box(css("canvas")), tab.bounding_box(css(".house-ring")))
  map.x <= ring.x <= map.x + map.width - ring.width
    and max(map.y, 0) <= ring.y <= min(map.y + map.height, window_height) - ring.height
    and not tab.bounding_boxes(css(".story, .tools, .notice")).any(box => box.overlaps(ring))
}
