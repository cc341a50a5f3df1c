// A parade as someone is planning it.
import ./parade { BandCount, Lineup, most_bands }
import ./streets { Junction }

// `gaps` has a place for every band that could march, so shortening the parade forgets none.
pub data Design { route: List<Junction>, band_count: BandCount, gaps: List<Bool> }
  where gaps.size == most_bands - 1

pub fn Design.new(route: [Junction], lineup: Lineup) -> Design {
  claim result.route == route and result.lineup() == lineup

  Design { route, band_count: lineup.band_count(), gaps: lineup.with_band_count(most_bands).gaps }
}

pub fn Design.lineup(self) -> Lineup { Lineup { gaps: @gaps }.with_band_count(@band_count) }

pub fn Design.with_gap_toggled(self, behind_band: Size) -> Design {
  Design { ..self, gaps: Lineup { gaps: @gaps }.with_gap_toggled(behind_band).gaps }
}
