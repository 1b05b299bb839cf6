// The grid that an editor draws, which dragged segments land on.

import ./geometry { Coordinate }

// The distance from one grid line to the next. They're at its multiples, counted from 0.
pub type Spacing = Int where 1 <= it <= 1_000_000_000

internal fn nearest_grid_line(at: Coordinate, grid: Spacing) -> Coordinate {
  below = at - at.floor_mod(grid)
  above = below + grid

  // At most one of them is out of range, since 0 is a grid line.
  if at - below < above - at {
    Coordinate.of(below) else above
  } else {
    Coordinate.of(above) else below
  }
}
