// The grid that an editor draws, which dragged segments land on.

import ./geometry { Coordinate }

// The distance from one grid line to the next. They're at its multiples, counted from 0.
pub type Spacing = Int where 1 <= it <= 1_000_000_000

internal fn nearest_grid_line(at: Coordinate, grid: Spacing) -> Coordinate {
  claim is_nearest_grid_line(result, at, grid)

  below = at - at.floor_mod(grid)
  above = below + grid

  // At most one of them is out of range, since 0 is a grid line.
  if at - below < above - at {
    Coordinate.of(below) else above
  } else {
    Coordinate.of(above) else below
  }
}

// No other grid line in range is nearer to `at`, or as near and greater.
internal spec fn is_nearest_grid_line(line: Coordinate, at: Coordinate, grid: Spacing) -> Bool {
  opaque
  line % grid == 0 and every other: Coordinate {
    if other % grid == 0 {
      (line - at).abs() < (other - at).abs()
        or ((line - at).abs() == (other - at).abs() and line >= other)
    }
  }
}
