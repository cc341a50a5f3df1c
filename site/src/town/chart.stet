// The chart that the neighborhood is built from. It's an island, so that the only ways around a
// parade are the ones in the picture.
import shading { Vec2, random, sin, vec2 }

// Each letter is a block. `#` is houses, and `>` and `v` are houses with no street between them and
// the next block that way. `s` is shops, `m` a market and `p` a park. `~` is water, and `=` is
// water with a bridge along its top.
const letters: List<Text> = [
  "~~~##>####v#~###~~~~",
  "~~#v####s###=##v##~~",
  "~####pp#####~#####~~",
  "~#s##pp##>##~#m###v~",
  "##>#########=######~",
  "v######m##v#~##>####",
  "###s########~~###pp#",
  "##v##>###s###~#s#pp#",
  "~############=######",
  "~###m##v##p##~##v##~",
  "~~#######>##s~#####~",
  "~~##>##s#####=#s##~~",
  "~~~~###~~####~###~~~",
]

pub const columns = 20
pub const rows = 13
const block_meters = 80.0

pub type Ground = water | houses | shops | market | park

// A block of the chart, or the corner at its top left.
pub data Cell { column: Int, row: Int }

pub fn Cell.step(self, across: Int, down: Int) -> Cell {
  Cell { column: @column + across, row: @row + down }
}

// A block's corners, clockwise.
pub fn Cell.corners(self) -> [Cell; 4] { [self, @step(1, 0), @step(1, 1), @step(0, 1)] }

// There's open water beyond the chart.
fn Cell.letter(self) -> u8 {
  if 0 <= @column < columns and 0 <= @row < rows { letters[@row].bytes[@column] } else { '~' }
}

pub fn Cell.ground(self) -> Ground {
  match @letter() {
    '~' | '=' => :water
    's' => :shops
    'm' => :market
    'p' => :park
    else => :houses
  }
}

pub fn Cell.is_land(self) -> Bool { @ground() != :water }

pub fn Cell.has_bridge(self) -> Bool { @letter() == '=' }

pub fn Cell.has_street_above(self) -> Bool {
  above = @step(0, -1)
  @has_bridge() or (@is_land() or above.is_land()) and above.letter() != 'v'
}

pub fn Cell.has_street_on_left(self) -> Bool {
  left = @step(-1, 0)
  (@is_land() or left.is_land()) and left.letter() != '>'
}

// Where a corner is, in meters from the middle of the island. Long waves bend the chart's grid into
// curved streets, and each corner is nudged a little too.
pub fn Cell.place(self) -> Vec2 {
  (x, y) = (F32(@column) - F32(columns) / 2, F32(@row) - F32(rows) / 2)
  bend = vec2(
    0.36 * sin(y * 0.55 + x * 0.21 + 0.6) + 0.1 * sin(x * 0.9),
    0.42 * sin(x * 0.42 - y * 0.16 + 2.4) + 0.08 * sin(y * 1.1 + 1),
  )
  seed = 2 * (@row * 100 + @column)
  nudge = (vec2(random(seed), random(seed + 1)) - 0.5) * 0.05
  (vec2(x, y) + bend + nudge) * block_meters
}

// Every corner of the chart, row by row.
pub fn cells() -> List<Cell> {
  List.filled_by((columns + 1) * (rows + 1), k => Cell {
    column: k % (columns + 1),
    row: k / (columns + 1),
  })
}
