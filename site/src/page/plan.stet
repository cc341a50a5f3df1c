// The parade that's being planned, and the island that it's on.
import ../rules/design { Design }
import ../rules/parade { BandCount, Parade }
import ../rules/streets { Junction }
import ../town/tour { Outline }
import ../town/town { Town }
import ./clock

pub var island = Town()
var current = Outline.high_street.design(@island)

// This is none once the person has changed anything.
pub var ready_made: Outline? = Outline.high_street

pub live route = @current.route
pub live lineup = @current.lineup()
pub live march = Parade(@island.streets, @route, @lineup)

pub fn adopt(outline: Outline) {
  @current = outline.design(@island)
  @ready_made = outline
  clock.start_again()
}

pub fn set_route(junctions: [Junction]) {
  revise(Design { ..@current, route: junctions })
  clock.start_again()
}

pub fn set_band_count(band_count: BandCount) { revise(Design { ..@current, band_count }) }

pub fn toggle_gap(behind_band: Size) { revise(@current.with_gap_toggled(behind_band)) }

// The clock keeps its place, so that two lineups can be compared at the same moment.
fn revise(changed: Design) {
  @current = changed
  @ready_made = none
}
