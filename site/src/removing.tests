// Removing a parade, and putting it back.
import random
import test_tabs { BrowserTab, css, open_blank_tab, open_tab }
import ./helpers/reading { figures_of, gaps_in, listed, on_show }
import ./helpers/storing { saved_design, store_parades }
import ./helpers/using { draw_a_street }

with test_tabs

test "a removed parade comes back under its number, with its route, length and gaps" {
  set_time_limit(8m)
  tab = open_tab("/")
  draw_a_street(tab, "down")
  draw_a_street(tab, "right")
  tab.type("Length", "7")
  tab.click("Gap behind band 2")
  second = (figures_of(tab), gaps_in(tab))
  draw_a_street(tab, "up")
  tab.type("Length", "3")

  tab.click("Parade 2")
  tab.click("Remove")
  expect listed(tab) == ["1", "3"] and on_show(tab) == ["3"] and gaps_in(tab) == [false, true]

  tab.click("Undo")
  expect listed(tab) == ["1", "2", "3"] and on_show(tab) == ["2"] and not tab.is_visible("Undo")
  expect (figures_of(tab), gaps_in(tab)) == second
}

test "Undo brings back both of the parades that a double click removed, latest first" {
  set_time_limit(8m)
  tab = open_tab("/")
  made = [("down", 3), ("right", 5), ("up", 7)].map(((arrow, band_count)) => {
    draw_a_street(tab, arrow)
    tab.type("Length", "{band_count}")
    tab.click("Gap behind band {band_count - 1}")
    (figures_of(tab), gaps_in(tab))
  })

  tab.click("Parade 1")
  tab.double_click("Remove")
  expect listed(tab) == ["2"]

  tab.click("Undo")
  expect listed(tab) == ["2", "3"] and on_show(tab) == ["3"] and tab.is_visible("Undo")
  tab.click("Undo")
  expect listed(tab) == ["1", "2", "3"] and on_show(tab) == ["1"] and not tab.is_visible("Undo")
  for page, parade in made {
    tab.click("Parade {page + 1}")
    expect (figures_of(tab), gaps_in(tab)) == parade
  }
}

test "a removed number isn't used again after a reload, and High Street follows the last to go" {
  set_time_limit(8m)
  tab = open_tab("/")
  for arrow in ["down", "right", "up"] { draw_a_street(tab, arrow) }
  tab.click("Remove")
  tab.reload()
  expect listed(tab) == ["1", "2"] and on_show(tab) == ["2"] and not tab.is_visible("Undo")

  draw_a_street(tab, "up")
  expect listed(tab) == ["1", "2", "4"] and on_show(tab) == ["4"]

  for _ in 0..3 { tab.click("Remove") }
  expect listed(tab) == [] and on_show(tab) == ["High Street"] and not tab.is_visible("Remove")
  tab.press("tab")
  expect tab.is_focused("Undo")
  tab.click("Undo")
  expect listed(tab) == ["1"] and on_show(tab) == ["1"]
}

test "another tab goes on showing a removed parade, and saves a change under a new number" {
  set_time_limit(8m)
  first = open_tab("/")
  first.type("Length", "3")
  draw_a_street(first, "down")
  first.type("Length", "2")
  second = open_tab("/")
  for tab in [first, second] { tab.click("Parade 1") }

  first.click("Remove")
  expect gaps_in(second) == [false, false] and listed(second) == ["2"]
  second.click("Gap behind band 1")
  expect listed(first) == listed(second) == ["2", "3"]

  first.click("Undo")
  for tab in [first, second] {
    expect listed(tab) == ["1", "2", "3"]
    lineups = listed(tab).map(number => {
      tab.click("Parade {number}")
      gaps_in(tab)
    })

    expect lineups == [[false, false], [false], [true, false]]
  }
}

test "Undo keeps a change that another tab made before the parade was removed" {
  set_time_limit(8m)
  first = open_tab("/")
  first.type("Length", "3")
  open_tab("/").click("Gap behind band 2")
  first.click("Remove")
  first.click("Undo")
  expect listed(first) == ["1"] and gaps_in(first) == [false, true]
}

test "parades that were saved before any could be removed keep their numbers" {
  set_time_limit(8m)
  tab = open_blank_tab()
  store_parades(tab, [2, 3, 4].map(count => saved_design("0,1", band_count: count)))
  tab.visit("/")
  expect listed(tab) == ["1", "2", "3"] and on_show(tab) == ["3"]

  tab.click("Parade 1")
  tab.click("Remove")
  tab.reload()
  tab.click("Parade 2")
  expect listed(tab) == ["2", "3"] and tab.texts(css(".size")) == ["3 bands, 180 m"]
}

test "Undo still works if the browser's storage has been cleared, or is full" {
  set_time_limit(8m)
  tab = open_tab("/")
  tab.type("Length", "3")
  tab.click("Remove")
  tab.store(:local, "parades", none)
  tab.type("Length", "2")
  tab.click("Undo")
  expect listed(tab) == ["1", "2"] and on_show(tab) == ["2"] and gaps_in(tab) == [false, false]

  tab.set_storage_full(true)
  tab.click("Remove")
  expect listed(tab) == ["1"] and gaps_in(tab) == [false]
  tab.click("Undo")
  expect listed(tab) == ["1", "2"] and gaps_in(tab) == [false, false]
}

// ## A plain model of two tabs

// Parades are told apart by their gaps. A number of 0 stands for High Street.
data Numbered { number: Int, gaps: List<Bool> }
data Desk { shown: Numbered, removed: List<Numbered> = [] }

const high_street = Numbered { number: 0, gaps: List.filled_by(10, band => band == 3) }

fn newest_of(kept: [Numbered]) -> Numbered { kept.max_by(it => it.number) else high_street }

test "whatever two tabs draw, change, remove or undo, each shows what it should" {
  set_time_limit(8m)
  tabs = [open_tab("/"), open_tab("/")]
  var dice = random.new(1), kept = List<Numbered>(), highest = 0
  var desks = List.filled(2, Desk { shown: high_street }), is_down = [false, false]
  for _ in 0..300 {
    (which, deed) = (dice.below(2), dice.below(20))
    tab = tabs[which]
    edit desk = desks[which]
    number = desk.shown.number
    match deed {
      0 => {
        tab.reload()
        desk = Desk { shown: newest_of(kept) }
        is_down[which] = false
      }
      1..=2 => {
        draw_a_street(tab, if is_down[which] { "up" } else { "down" })
        is_down[which] = not is_down[which]
        highest += 1
        desk.shown.number = highest
        kept.push(desk.shown)
      }
      3..=7 => {
        band = dice.below(10)
        tab.click("Gap behind band {band + 1}")
        if kept.has(desk.shown) {
          kept.retain(it => it.number != number)
        } else {
          highest += 1
          desk.shown.number = highest
        }

        desk.shown.gaps[band] = not desk.shown.gaps[band]
        kept.push(desk.shown)
      }
      8..=14 if kept.find_where(it => it.number == number) is some(at) => {
        tab.click("Remove")
        desk.removed.push(kept.remove(at))
        desk.shown = newest_of(kept)
      }
      15..=17 if not desk.removed.is_empty() => undo(tab, edit desk, edit kept)
      18..=19 if not kept.is_empty() => {
        desk.shown = kept[dice.below(kept.size)]
        tab.click("Parade {desk.shown.number}")
      }
      else => continue
    }

    for k, each_tab in tabs { expect_to_show(each_tab, desks[k], kept) }
  }

  expect highest > kept.size + 20

  // Even once the list has been emptied, it can all be had again.
  while not kept.is_empty() {
    (which, taken) = (dice.below(2), kept.remove(dice.below(kept.size)))
    for button in ["Parade {taken.number}", "Remove"] { tabs[which].click(button) }
    desks[which].removed.push(taken)
  }

  expect desks.all(desk => desk.removed.size >= 3)

  for k, tab in tabs {
    while not desks[k].removed.is_empty() {
      undo(tab, edit desks[k], edit kept)
      expect_to_show(tab, desks[k], kept)
    }
  }

  for parade in kept {
    tabs[0].click("Parade {parade.number}")
    expect gaps_in(tabs[0]) == parade.gaps
  }
}

fn undo(tab: BrowserTab, edit desk: Desk, edit kept: List<Numbered>) {
  tab.click("Undo")
  desk.shown = desk.removed.pop() else panic("this tab has removed something")
  kept.push(desk.shown)
}

fn expect_to_show(tab: BrowserTab, desk: Desk, kept: [Numbered]) {
  numbers = kept.map(it => it.number).sorted()
  is_listed = numbers.has(desk.shown.number)
  expect listed(tab) == numbers.map(number => "{number}") and gaps_in(tab) == desk.shown.gaps
  expect on_show(tab).has("{desk.shown.number}") == is_listed
  expect on_show(tab).has("High Street") == (desk.shown.number == 0)
  expect tab.is_visible("Remove") == is_listed
  expect tab.is_visible("Undo") != desk.removed.is_empty()
}
