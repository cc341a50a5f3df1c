// Swapping the plan on show with the pinned one.
import random
import test_tabs { BrowserTab, open_tab, wait }
import ./helpers/parades {
  circle_with_a_gap, grand_circle, high_street, high_street_at_7_45, spiral, unknown,
}
import ./helpers/reading {
  clock_in, counts, gaps_in, listed, on_show, pinned_figures, pinned_step_off, shown_figures,
  step_off_in,
}
import ./helpers/storing { saved_design, store_parades }
import ./helpers/using { click_each, go_to_the_end, step_off_at, stop_at }
import ./helpers/waiting { wait_for_the_planner }
import ./rules/parade { Lineup }
import ./town/town { Town }

with test_tabs

// The bands that have a gap behind them, counting from 1.
fn open_gaps(tab: BrowserTab) -> List<Int> {
  gaps = gaps_in(tab)
  List.filled_by(gaps.size, band => band + 1).filter(band => gaps[band - 1])
}

test "a swap shows the ready-made parade that was pinned, and the clock stays paused at its time" {
  set_time_limit(8m)
  tab = open_tab("/")
  click_each(tab, ["Grand circle", "Pin this plan", "Gap behind band 8"])
  expect shown_figures(tab) == circle_with_a_gap and pinned_figures(tab) == grand_circle
  expect counts(tab)[..2] == ["1,525", "256"]

  stop_at(tab, 60)
  tab.click("Swap")
  expect shown_figures(tab) == unknown and pinned_figures(tab) == unknown
  wait(1s)
  expect on_show(tab) == ["Grand circle"] and listed(tab) == ["1"]
  expect shown_figures(tab) == grand_circle and pinned_figures(tab) == circle_with_a_gap
  expect counts(tab)[..2] == ["256", "1,525"]
  expect clock_in(tab) == "8:00 pm" and tab.is_visible("Play")
}

test "a swap exchanges the two step-offs too, and saves no parade for a time that differs" {
  set_time_limit(8m)
  tab = open_tab("/")
  tab.click("Pin this plan")
  stop_at(tab, 50)
  step_off_at(tab, 45)
  before = counts(tab)
  expect before[0] != before[1]

  click_each(tab, ["Swap"])
  expect step_off_in(tab) == "7:15" and pinned_step_off(tab) == "7:45"
  expect shown_figures(tab) == high_street and pinned_figures(tab) == high_street_at_7_45
  expect counts(tab) == [before[1], before[0], before[2]]
  expect on_show(tab) == ["High Street"] and listed(tab) == []
  expect clock_in(tab) == "7:50 pm" and tab.is_visible("Play")
}

test "a pin whose parade has changed is saved under a new number, but only once" {
  set_time_limit(8m)
  tab = open_tab("/")
  click_each(tab, ["Grand circle", "Gap behind band 8", "Pin this plan", "Gap behind band 4"])
  expect shown_figures(tab) == ["470", "1,530", "75", "8:31"]
  expect pinned_figures(tab) == circle_with_a_gap and counts(tab) == ["1,050", "630", "644"]

  tab.click("Swap")
  expect on_show(tab) == ["2"] and open_gaps(tab) == [8]
  tab.click("Swap")
  expect on_show(tab) == ["1"] and open_gaps(tab) == [4, 8] and listed(tab) == ["1", "2"]
}

test "a pin outlasts its parade and a reload, and a swap doesn't bring the old number back" {
  set_time_limit(8m)
  tab = open_tab("/")
  click_each(tab, ["Grand circle", "Gap behind band 8", "Pin this plan", "Remove"])
  tab.reload()
  wait_for_the_planner()
  expect on_show(tab) == ["High Street"] and pinned_figures(tab) == circle_with_a_gap
  expect counts(tab) == ["1,362", "774", "188"]

  click_each(tab, ["Swap"])
  expect listed(tab) == ["2"] and on_show(tab) == ["2"]
  expect shown_figures(tab) == circle_with_a_gap and pinned_figures(tab) == high_street
}

// Most days end with the same slow walker, but the longest parade outlasts them.
test "after a swap, the clock goes no further than the new day does, and runs on if it was running" {
  set_time_limit(8m)
  tab = open_tab("/")
  longest = spiral(Town(), Lineup { gaps: List.filled(17, true) })
  route = longest.stops.map(stop => "{stop.junction}").join(",")
  store_parades(tab, [saved_design(route, band_count: 18, has_gaps: true)])
  go_to_the_end(tab)
  short_day = clock_in(tab)
  click_each(tab, ["Pin this plan", "Parade 1"])
  go_to_the_end(tab)
  expect clock_in(tab) > short_day

  click_each(tab, ["Swap"])
  expect clock_in(tab) == short_day and tab.is_visible("Watch again")
  click_each(tab, ["Swap"])
  expect tab.is_visible("Pause")
}

test "a swap takes the newest pin, even if this tab hasn't heard of it" {
  set_time_limit(8m)
  tab = open_tab("/")
  click_each(tab, ["Canalside", "Pin this plan"])
  canalside = tab.stored(:local, "pin")
  click_each(tab, ["Grand circle", "Pin this plan", "High Street"])
  tab.store(:local, "pin", canalside, is_heard: false)
  tab.click("Swap")
  expect on_show(tab) == ["Canalside"]

  tab.store(:local, "pin", none, is_heard: false)
  tab.click("Swap")
  expect on_show(tab) == ["Canalside"] and not tab.is_visible("Unpin")
}

test "a browser that can't save still pins and swaps" {
  set_time_limit(8m)
  tab = open_tab("/")
  tab.set_storage_full(true)
  click_each(tab, ["Gap behind band 1", "Pin this plan", "Gap behind band 2", "Swap"])
  expect on_show(tab) == ["2"] and open_gaps(tab) == [1, 4]
  tab.click("Swap")
  expect on_show(tab) == ["1"] and open_gaps(tab) == [1, 2, 4]
}

test "a pin that's unlike the ready-made parade it names is saved as it was pinned" {
  set_time_limit(8m)
  tab = open_tab("/")
  tab.click("Pin this plan")
  saved = tab.stored(:local, "pin") else panic("it was pinned")
  tab.store(:local, "pin", saved.replace("high_street", "canal_side"))
  tab.click("Swap")
  expect on_show(tab) == ["1"] and open_gaps(tab) == [4]
}

// ## A plain model of two tabs

// `name` is what its button says. Plans are told apart by their gaps.
data Named { name: Text, gaps: List<Bool> }

const ready_made = [
  Named { name: "High Street", gaps: List.filled_by(10, band => band == 3) },
  Named { name: "Canalside", gaps: List.filled_by(12, band => band == 8) },
]

// `kept` has every parade that has had a number, and none in place of one that's removed.
data Shelf {
  kept: List<Named?> = [],
  pinned: Named? = none,
  step_off: Text = "7:15",
  pinned_step_off: Text = "",
}

fn Shelf.own(self) -> List<Named> { @kept.filter_map(it => it) }

fn Shelf.newest(self) -> Named { @own().last() else ready_made[0] }

fn Shelf.save_anew(edit self, gaps: [Bool]) -> Named {
  made = Named { name: "{@kept.size + 1}", gaps }
  @kept.push(made)
  made
}

test "whatever two tabs do, only pin, swap and unpin change the pin, and those spoil no parade" {
  set_time_limit(16m)
  tabs = [open_tab("/"), open_tab("/")]
  var dice = random.new(1), shelf = Shelf {}, shown = List.filled(2, ready_made[0])
  var found_again = 0, saved_anew = 0
  for _ in 0..300 {
    (which, deed) = (dice.below(2), dice.below(28))
    (tab, before) = (tabs[which], copy shown[which])
    (saved_pin, saved_parades) = (tab.stored(:local, "pin"), tab.stored(:local, "parades"))
    match deed {
      0..=2 => {
        tab.click("Pin this plan")
        shelf.pinned = before
        shelf.pinned_step_off = shelf.step_off
      }
      3 if shelf.pinned is not none => {
        tab.click("Unpin")
        shelf.pinned = none
      }
      4..=10 if copy shelf.pinned is some(pinned) => {
        tab.click("Swap")
        is_there = ready_made.has(pinned) or shelf.own().has(pinned)
        if is_there { found_again += 1 } else { saved_anew += 1 }
        shown[which] = if is_there { pinned } else { shelf.save_anew(pinned.gaps) }
        shelf.pinned = before
        swap(edit shelf.step_off, edit shelf.pinned_step_off)
      }
      11..=16 => {
        band = dice.below(3)
        tab.click("Gap behind band {band + 1}")
        shown[which].gaps[band] = not before.gaps[band]
        match shelf.kept.find(some(before)) {
          some(at) => shelf.kept[at] = shown[which]
          none => shown[which] = shelf.save_anew(shown[which].gaps)
        }
      }
      17..=19 if shelf.kept.find_where(it => it?.name == before.name) is some(at) => {
        tab.click("Remove")
        shelf.kept[at] = none
        shown[which] = shelf.newest()
      }
      20..=22 => {
        shown[which] = ready_made[dice.below(2)]
        tab.click(shown[which].name)
      }
      23 => {
        tab.reload()
        shown[which] = shelf.newest()
      }
      24..=27 => {
        minutes = 5 * dice.below(13)
        tab.type("Steps off", "{minutes}")
        shelf.step_off = if minutes == 60 { "8:00" } else { "7:{minutes.zero_pad(2)}" }
        expect tab.stored(:local, "parades") == saved_parades
      }
      else => continue
    }

    expect deed <= 10 or tab.stored(:local, "pin") == saved_pin
    for k, each_tab in tabs { expect_to_show(each_tab, shown[k], shelf) }
  }

  for parade in shelf.own() {
    tabs[0].click("Parade {parade.name}")
    expect gaps_in(tabs[0]) == parade.gaps
  }

  expect found_again > 20 and saved_anew > 5
}

fn expect_to_show(tab: BrowserTab, shown: Named, shelf: Shelf) {
  names = shelf.own().map(it => it.name)
  has_button = ready_made.has(shown) or names.has(shown.name)
  expect listed(tab) == names and gaps_in(tab) == shown.gaps
  expect on_show(tab) == List.filled(if has_button { 1 } else { 0 }, shown.name)
  expect tab.is_visible("Swap") == (shelf.pinned is not none)
  expect step_off_in(tab) == shelf.step_off
  expect shelf.pinned is none or pinned_step_off(tab) == shelf.pinned_step_off
}
