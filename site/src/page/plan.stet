// The parade that's being planned, and the island that it's on.
import ../rules/parade { Parade }
import ../town/tour { Outline }
import ../town/town { Town }

pub var island = Town()
pub var route = Outline.high_street.route(@island)
pub var lineup = Outline.high_street.lineup()

pub live march = Parade(@island.streets, @route, @lineup)
