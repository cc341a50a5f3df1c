// The three parades that come with the island.
import json { Json }
import ../rules/cell { Cell }
import ../rules/design { Design }
import ../rules/parade { Lineup }
import ../rules/streets { Junction }
import ./town { Town }

pub table ReadyMade | title: Str     | band_count: Int | gap_behind: Int? {
  high_street       | "High Street"  | 11              | 3
  grand_circle      | "Grand circle" | 16              | none
  canal_side        | "Canalside"    | 13              | 8
}

pub ReadyMade is Json

// The corners of the chart at which the route turns, as columns and rows.
fn ReadyMade.turns(self) -> List<(Int, Int)> {
  match self {
    :high_street => [(1, 6), (6, 6), (6, 7), (10, 7), (10, 4), (18, 4)]
    :grand_circle => [(5, 9), (5, 4), (11, 4), (11, 9), (7, 9), (7, 11), (3, 11)]
    :canal_side => [(12, 0), (12, 8), (13, 8), (13, 11), (7, 11)]
  }
}

pub fn ReadyMade.route(self, town: Town) -> List<Junction> {
  turns = @turns().map(((column, row)) => Cell { column, row })
  var here = turns[0], route: List<Junction> = [town.junction_at(turns[0])]
  for turn in turns {
    while here != turn {
      here = here.step((turn.column - here.column).clamp(-1, 1), (turn.row - here.row).clamp(-1, 1))
      route.push(town.junction_at(here))
    }
  }

  route
}

pub fn ReadyMade.lineup(self) -> Lineup {
  unbroken = Lineup(@band_count)
  @gap_behind.map(band => unbroken.with_gap_toggled(band)) else unbroken
}

pub fn ReadyMade.design(self, town: Town) -> Design { Design(@route(town), @lineup()) }
