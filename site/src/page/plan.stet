// The parade that's being planned, and the island that it's on.
import json { Json }
import storage
import ../rules/design { Design }
import ../rules/notebook { Entry, Notebook }
import ../rules/parade { BandCount, Parade }
import ../rules/streets { Junction }
import ../town/ready_made { ReadyMade }
import ../town/town { Town }
import ./clock
import ./step_off

// A ready-made parade becomes the person's own once they change it.
pub type Origin = ready_made(ReadyMade) | own(page: Size)
pub Origin is Json

pub var island = Town()

live saved = storage.slot("parades", Notebook())
pub live own_parades = @saved.value.entries()

// The page opens on the person's newest parade, if they have one.
pub var origin = newest()

pub var current = design_of(@origin)

pub live route = @current.route
pub live lineup = @current.lineup()
pub live march = Parade(@island.streets, @route, @lineup, step_off.time)

// Whether the parade on show is among the person's own. Another tab may have removed it.
pub live is_listed = @origin is :own(page) and @saved.value.get(page) is not none

// What this tab has removed and has yet to put back, with the latest last.
var removals: List<Entry> = []
pub live can_undo = not @removals.is_empty()

fn newest() -> Origin {
  match @own_parades.last_where(it => it.design.fits(@island.streets)) {
    some(entry) => :own(entry.page)
    none => :ready_made(:high_street)
  }
}

fn design_of(chosen: Origin) -> Design {
  match chosen {
    :ready_made(ready_made) => ready_made.design(@island)
    :own(page) => @saved.value.get(page) else panic("only a listed parade can be chosen")
  }
}

pub fn adopt(chosen: Origin) {
  @current = design_of(chosen)
  @origin = chosen
  clock.start_again()
}

// Shows a copy that was made earlier, as the parade that it came from if that's still the same. The
// clock keeps its place.
pub fn recall(copied: Design, from: Origin) {
  @origin = match from {
    :ready_made(_) if design_of(from) == copied => from
    :ready_made(_) => :own(@saved.change(it => it.add(copied)))
    :own(page) => :own(@saved.change(it => it.recall(page, copied)))
  }

  @current = copied
}

// A new route is a new parade, so that a stray drag can't spoil the last one.
pub fn set_route(junctions: [Junction]) {
  add(Design { ..@current, route: junctions })
  clock.start_again()
}

pub fn set_band_count(band_count: BandCount) { revise(Design { ..@current, band_count }) }

pub fn toggle_gap(behind_band: Size) { revise(@current.with_gap_toggled(behind_band)) }

pub fn remove() {
  :own(page) = @origin else return
  taken = @saved.change(it => it.remove(page))
  @removals.push(Entry { page, design: taken else @current })
  adopt(newest())
}

pub fn undo_removal() {
  entry = @removals.pop() else return
  adopt(:own(@saved.change(it => it.put_back(entry.page, entry.design))))
}

fn add(made: Design) {
  @origin = :own(@saved.change(it => it.add(made)))
  @current = made
}

// The clock keeps its place, so that two lineups can be compared at the same moment.
fn revise(after: Design) {
  :own(page) = @origin else return add(after)
  before = @current
  @origin = :own(@saved.change(it => it.revise(page, before, after)))
  @current = after
}
