// The parade that's being planned, and the island that it's on.
import ../rules/parade { BandCount, Parade }
import ../rules/streets { Junction }
import ../town/tour { Outline }
import ../town/town { Town }
import ./clock

pub var island = Town()
pub var route = Outline.high_street.route(@island)
pub var lineup = Outline.high_street.lineup()

pub live march = Parade(@island.streets, @route, @lineup)

pub fn set_route(junctions: [Junction]) {
  @route = junctions
  clock.start_again()
}

pub fn adopt(outline: Outline) {
  set_route(outline.route(@island))
  @lineup = outline.lineup()
}

// The clock keeps its place through these, so that two lineups can be compared at the same moment.
pub fn set_band_count(count: BandCount) { @lineup = @lineup.with_band_count(count) }

pub fn toggle_gap(behind_band: Size) { @lineup = @lineup.with_gap_toggled(behind_band) }
