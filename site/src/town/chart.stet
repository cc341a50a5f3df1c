// The chart that the neighborhood is built from. It's an island, so that the only ways around a
// parade are the ones in the picture.
import shading { Vec2, random, sin, vec2 }
import ../rules/cell { Cell }

// Each letter is a block. `#` is houses, and `>` and `v` are houses with no street between them and
// the next block that way. `s` is shops, `m` a market and `p` a park. `~` is water, and `=` is
// water with a bridge along its top.
const letters: List<Text> = [
  "~~~##>####v#~###~~~~",
  "~~#v####s###=##v##~~",
  "~####pp#####~#####~~",
  "~#s##pp##>##~#m###v~",
  "##>#########=######~",
  "v######m##v#~##>####",
  "###s########~~###pp#",
  "##v##>###s###~#s#pp#",
  "~############=######",
  "~###m##v##p##~##v##~",
  "~~#######>##s~#####~",
  "~~##>##s#####=#s##~~",
  "~~~~###~~####~###~~~",
]

pub const columns = 20
pub const rows = 13
const block_meters = 80.0

pub type Ground = water | houses | shops | market | park

// There's open water beyond the chart.
fn letter_at(cell: Cell) -> u8 {
  Cell { column, row } = cell
  if 0 <= column < columns and 0 <= row < rows { letters[row].bytes[column] } else { '~' }
}

pub fn ground_at(cell: Cell) -> Ground {
  match letter_at(cell) {
    '~' | '=' => :water
    's' => :shops
    'm' => :market
    'p' => :park
    else => :houses
  }
}

pub fn is_land(cell: Cell) -> Bool { ground_at(cell) != :water }

pub fn has_bridge(cell: Cell) -> Bool { letter_at(cell) == '=' }

pub fn has_street_above(cell: Cell) -> Bool {
  above = cell.step(0, -1)
  has_bridge(cell) or (is_land(cell) or is_land(above)) and letter_at(above) != 'v'
}

pub fn has_street_on_left(cell: Cell) -> Bool {
  left = cell.step(-1, 0)
  (is_land(cell) or is_land(left)) and letter_at(left) != '>'
}

// Where a corner is, in meters from the middle of the island. Long waves bend the chart's grid into
// curved streets, and each corner is nudged a little too.
pub fn place_of(cell: Cell) -> Vec2 {
  (x, y) = (F32(cell.column) - F32(columns) / 2, F32(cell.row) - F32(rows) / 2)
  bend = vec2(
    0.36 * sin(y * 0.55 + x * 0.21 + 0.6) + 0.1 * sin(x * 0.9),
    0.42 * sin(x * 0.42 - y * 0.16 + 2.4) + 0.08 * sin(y * 1.1 + 1),
  )
  seed = 2 * (cell.row * 100 + cell.column)
  nudge = (vec2(random(seed), random(seed + 1)) - 0.5) * 0.05
  (vec2(x, y) + bend + nudge) * block_meters
}

// Every corner of the chart, row by row.
pub fn cells() -> List<Cell> {
  List.filled_by((columns + 1) * (rows + 1), k => Cell {
    column: k % (columns + 1),
    row: k / (columns + 1),
  })
}
