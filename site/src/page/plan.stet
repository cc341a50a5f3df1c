// The parade that's being planned, and the island that it's on.
import ../rules/parade { BandCount, Lineup, Parade }
import ../rules/streets { Junction }
import ../town/tour { Outline }
import ../town/town { Town }
import ./clock

pub var island = Town()
pub var route = Outline.high_street.route(@island)
pub var lineup = Outline.high_street.lineup()

// This is none once the person has changed anything.
pub var ready_made: Outline? = Outline.high_street

pub live march = Parade(@island.streets, @route, @lineup)

pub fn set_route(junctions: [Junction]) {
  @route = junctions
  @ready_made = none
  clock.start_again()
}

pub fn adopt(outline: Outline) {
  set_route(outline.route(@island))
  @lineup = outline.lineup()
  @ready_made = outline
}

pub fn set_band_count(count: BandCount) { set_lineup(@lineup.with_band_count(count)) }

pub fn toggle_gap(behind_band: Size) { set_lineup(@lineup.with_gap_toggled(behind_band)) }

// The clock keeps its place, so that two lineups can be compared at the same moment.
fn set_lineup(changed: Lineup) {
  @lineup = changed
  @ready_made = none
}
