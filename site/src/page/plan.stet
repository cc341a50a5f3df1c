// The parade that's being planned, and the island that it's on.
import storage
import ../rules/design { Design }
import ../rules/notebook { Notebook }
import ../rules/parade { BandCount, Parade }
import ../rules/streets { Junction }
import ../town/tour { Outline }
import ../town/town { Town }
import ./clock

// A ready-made parade becomes the person's own once they change it.
pub type Origin = ready_made(Outline) | own(page: Size)

pub var island = Town()

live saved = storage.slot("parades", Notebook())
pub live own_designs = @saved.value.designs

// The page opens on the person's newest parade, if they have one.
pub var origin = match @own_designs.find_last_where(it => it.fits(@island.streets)) {
  some(page) => Origin.own(page)
  none => Origin.ready_made(:high_street)
}

var current = design_of(@origin)

pub live route = @current.route
pub live lineup = @current.lineup()
pub live march = Parade(@island.streets, @route, @lineup)

fn design_of(chosen: Origin) -> Design {
  match chosen {
    :ready_made(outline) => outline.design(@island)
    :own(page) => @own_designs[page]
  }
}

pub fn adopt(chosen: Origin) {
  @current = design_of(chosen)
  @origin = chosen
  clock.start_again()
}

// A new route is a new parade, so that a stray drag can't spoil the last one.
pub fn set_route(junctions: [Junction]) {
  add(Design { ..@current, route: junctions })
  clock.start_again()
}

pub fn set_band_count(band_count: BandCount) { revise(Design { ..@current, band_count }) }

pub fn toggle_gap(behind_band: Size) { revise(@current.with_gap_toggled(behind_band)) }

fn add(made: Design) {
  @origin = :own(@saved.change(it => it.add(made)))
  @current = made
}

// The clock keeps its place, so that two lineups can be compared at the same moment.
fn revise(after: Design) {
  :own(page) = @origin else return add(after)
  before = @current
  @origin = :own(@saved.change(it => it.revise(page, before, after)))
  @current = after
}
