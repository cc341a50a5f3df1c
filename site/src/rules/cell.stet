// A place on the grid that the streets follow, however they bend.

// A block, or the corner at its top left.
pub data Cell { column: Int, row: Int }

pub fn Cell.step(self, across: Int, down: Int) -> Cell {
  Cell { column: @column + across, row: @row + down }
}

// A block's corners, clockwise.
pub fn Cell.corners(self) -> [Cell; 4] { [self, @step(1, 0), @step(1, 1), @step(0, 1)] }
