// A parade as someone is planning it.
import json { Json }
import ./parade { BandCount, Lineup, most_bands }
import ./sketch { most_junctions }
import ./streets { Junction, Streets }

// `gaps` has a place for every band that could march, so shortening the parade forgets none.
pub data Design { route: List<Junction>, band_count: BandCount, gaps: List<Bool> }
  where gaps.size == most_bands - 1

pub Design is Json

pub fn Design.new(route: [Junction], lineup: Lineup) -> Design {
  claim result.route == route and result.lineup() == lineup

  Design { route, band_count: lineup.band_count(), gaps: lineup.with_band_count(most_bands).gaps }
}

pub fn Design.lineup(self) -> Lineup { Lineup { gaps: @gaps }.with_band_count(@band_count) }

pub fn Design.with_gap_toggled(self, behind_band: Size) -> Design {
  Design { ..self, gaps: Lineup { gaps: @gaps }.with_gap_toggled(behind_band).gaps }
}

// Whether the route is one that could have been drawn. A saved one may be from another island.
pub fn Design.fits(self, network: Streets) -> Bool {
  2 <= @route.size <= most_junctions
    and Set.of(@route).size == @route.size
    and network.has_route(@route)
}
