// Goes to a house that a figure is about, and back again.
import ./pointer
import ./selection
import ./today

// `button` is the id of the one that was pressed.
data Search { home: Size, button: HtmlName, is_over: Bool = false }

var latest: Search? = none

pub fn find(home: Size, button: HtmlName) {
  selection.choose(home)
  pointer.bring_into_view(home)
  @latest = Search { home, button }
}

// On a phone, the buttons are far below the map and its card.
task go_to_card {
  run while @latest is some(search) and not search.is_over and today.household?.home == search.home

  Window.focus("story")
  Window.scroll_to("map")
  @latest = Search { ..search, is_over: true }
}

// Only the keys go back to the button, since on a phone that takes the page away from the map.
pub fn close_card(is_by_key: Bool) {
  if @latest.take() is some(search) and is_by_key and selection.home == search.home {
    Window.focus(search.button)
  }

  selection.choose(none)
}
