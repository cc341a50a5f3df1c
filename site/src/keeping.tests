// Nothing that a person makes is lost.
import random
import test_tabs { BrowserTab, css, open_tab }
import ./helpers/reading { figures_of, gaps_in }
import ./helpers/storing { saved_design, store_parades }
import ./helpers/using { draw_a_street }

with test_tabs

test "a gap is still there after the length has been dragged past it and back" {
  set_time_limit(8m)
  tab = open_tab("/")
  tab.click("Gap behind band 5")
  tab.type("Length", "2")
  tab.type("Length", "6")
  expect tab.texts(css(".gap")) == ["+", "+", "+", "gap", "gap"]
}

test "only a press on a gap opens or closes it" {
  set_time_limit(8m)
  tab = open_tab("/")
  var dice = random.new(1), band_count = 11, gaps = List.filled_by(17, band => band == 3)
  for _ in 0..100 {
    if band_count == 1 or dice.below(2) == 0 {
      band_count = 1 + dice.below(18)
      tab.type("Length", "{band_count}")
    } else {
      band = dice.below(band_count - 1)
      gaps[band] = not gaps[band]
      tab.click("Gap behind band {band + 1}")
    }

    expect gaps_in(tab) == gaps[..band_count - 1]
  }
}

test "someone's own parade is still there after a reload, and after a look at a ready-made one" {
  set_time_limit(8m)
  tab = open_tab("/")
  draw_a_street(tab, "down")
  tab.click("Gap behind band 7")
  own = figures_of(tab)

  tab.reload()
  expect figures_of(tab) == own and tab.count(css(".ready-made [aria-pressed=true]")) == 0

  tab.click("Canalside")
  expect figures_of(tab) != own
  tab.click("Parade 1")
  expect figures_of(tab) == own
}

// A parade is begun by drawing a route or changing a ready-made one. Here they're told apart by
// their lineups.
test "whatever is done in two tabs, each parade can be had back as it was left" {
  set_time_limit(8m)
  tabs = [open_tab("/"), open_tab("/")]
  var dice = random.new(1), made = List<List<Bool>>(), on_show: List<Int?> = [none, none]
  var arrows: List<Text> = ["down", "down"]
  for _ in 0..100 {
    (which, deed) = (dice.below(2), dice.below(6))
    tab = tabs[which]
    match deed {
      0 => {
        tab.click(["High Street", "Grand circle", "Canalside"][dice.below(3)])
        on_show[which] = none
        continue
      }
      1 => {
        draw_a_street(tab, arrows[which])
        arrows[which] = if arrows[which] == "down" { "up" } else { "down" }
        on_show[which] = none
      }
      2 => tab.type("Length", "{2 + (gaps_in(tab).size + dice.below(16)) % 17}")
      else => tab.click("Gap behind band {1 + dice.below(gaps_in(tab).size)}")
    }

    if on_show[which] is some(number) {
      made[number] = gaps_in(tab)
    } else {
      on_show[which] = made.size
      made.push(gaps_in(tab))
    }
  }

  tabs[0].reload()
  kept = List.filled_by(tabs[0].count(css(".own button")), number => {
    tabs[0].click("Parade {number + 1}")
    gaps_in(tabs[0])
  })

  expect kept == made and made.size > 10
}

test "two tabs that change the same parade each keep their own" {
  set_time_limit(8m)
  first = open_tab("/")
  first.type("Length", "3")
  second = open_tab("/")
  first.click("Gap behind band 1")
  second.click("Gap behind band 2")
  first.click("Parade 2")
  second.click("Parade 1")
  expect gaps_in(first) == [false, true] and gaps_in(second) == [true, false]
}

test "a saved route that doesn't fit the island isn't marched, and a spoiled store is survived" {
  set_time_limit(8m)
  tab = open_tab("/")
  routes: List<Text> = ["0,1", "0", "0,2", "0,1,0", "0,999"]
  store_parades(tab, routes.map(route => saved_design(route)))
  tab.reload()
  expect tab.texts(css(".own [aria-pressed=true]")) == ["1"]
  expect tab.texts(css(".own [disabled]")) == ["2", "3", "4", "5"]

  tab.store(:local, "parades", "nonsense")
  tab.click("Gap behind band 1")
  expect gaps_in(tab) == [true] and tab.count(css(".own button")) == 5

  tab.store(:local, "parades", none)
  tab.click("Gap behind band 1")
  expect gaps_in(tab) == [false] and tab.texts(css(".own button")) == ["1"]
}

test "a browser that can't save still lets someone plan" {
  set_time_limit(8m)
  tab = open_tab("/")
  tab.set_storage_full(true)
  tab.type("Length", "3")
  tab.click("Gap behind band 2")
  tab.click("Canalside")
  tab.click("Parade 1")
  expect gaps_in(tab) == [false, true]
  expect tab.screen().contains("Your changes couldn't be saved on this device.")
}

fn is_button_in_view(tab: BrowserTab, number: Int) -> Bool {
  (list, button) = (tab.bounding_box(css(".own")), tab.bounding_box("Parade {number}"))
  list.y <= button.y and button.y + button.height <= list.y + list.height
}

test "the button of the parade on show is brought into view, and nothing else scrolls" {
  set_time_limit(8m)
  tab = open_tab("/")
  for number in 1..=30 {
    draw_a_street(tab, if number % 2 == 0 { "up" } else { "down" })
    expect is_button_in_view(tab, number)
  }

  tab.reload()
  expect is_button_in_view(tab, 30) and not is_button_in_view(tab, 1)

  tab.click("Parade 1")
  tab.click("Remove")
  expect is_button_in_view(tab, 30)
  tab.click("Undo")
  expect is_button_in_view(tab, 1)

  // On a phone, the list is below the window.
  tab.resize(390, 700)
  draw_a_street(tab, "down")
  expect is_button_in_view(tab, 31) and tab.bounding_box(css(".own")).y > 700
  expect tab.bounding_box(css("main")).y == 0
}
