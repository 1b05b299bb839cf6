// The lines that one leg's search runs along. They have nothing to do with the grid that an editor
// draws.

part of router

// A larger grid's slots couldn't be numbered.
const max_crossings = 1 << 46

// Some lines are only there for part of their length. `columns` has that stretch for each of the
// `xs`, and `rows` for each of the `ys`.
type Grid {
  xs: List<Coordinate>,
  ys: List<Coordinate>,
  columns: List<Span>,
  rows: List<Span>,
  has_partial_lines: Bool,
}
  claim @columns.size == @xs.size and @rows.size == @ys.size
  claim is_rising(@xs) and is_rising(@ys) and @xs.size * @ys.size <= max_crossings

spec fn is_rising(stops: [Coordinate]) -> Bool {
  every i in 0..stops.size {
    every j in 0..i { stops[j] < stops[i] }
  }
}

fn Grid.new(lines: [Line], partial: Map<Line, Span>) -> Grid {
  claim every line in lines { result.has_line(line) }

  all = lines + partial.keys()
  (xs, ys) = (positions(all, :vertical), positions(all, :horizontal))
  if i128(xs.size) * i128(ys.size) > max_crossings { too_large() }
  columns = xs.map(at => stretch_of(Line { axis: :vertical, at }, lines, partial))
  rows = ys.map(at => stretch_of(Line { axis: :horizontal, at }, lines, partial))
  Grid { xs, ys, columns, rows, has_partial_lines: not partial.is_empty() }
}

fn stretch_of(line: Line, lines: [Line], partial: Map<Line, Span>) -> Span {
  if partial.get(line) is some(stretch) and not lines.has(line) { stretch } else { everywhere }
}

fn positions(lines: [Line], axis: Axis) -> List<Coordinate> {
  claim is_rising(result)
  claim every line in lines {
    if line.axis == axis { result.has(line.at) }
  }

  var found = lines.filter(line => line.axis == axis).map(line => line.at).sorted()
  found.dedup()
  found
}

fn Grid.has_point(self, point: Point) -> Bool { @xs.has(point.x) and @ys.has(point.y) }

// Where a route along this axis crosses the grid's lines.
fn Grid.stops(self, axis: Axis) -> [Coordinate] {
  if axis == :horizontal { @xs } else { @ys }
}

// How far the line at each of those stops goes.
fn Grid.stretches(self, axis: Axis) -> [Span] {
  if axis == :horizontal { @columns } else { @rows }
}

// Returns the next point ahead where two of the grid's lines cross.
fn Grid.next(self, point: Point, heading: Side) -> Point? {
  claim if result is some(next) {
    Port { point, side: heading }.faces(next) and @stops(heading.axis).has(next.along(heading.axis))
  }

  claim every at in @stops(heading.axis) {
    if (at - point.along(heading.axis)).sign() == heading.sign
        and @has_line(point.line(heading.axis))
        and @has_line(Line { axis: heading.axis.other(), at }) {
      result is some(next) and (at - next.along(heading.axis)).sign() != -heading.sign
    }
  }

  (axis, across) = (heading.axis, heading.axis.other())
  (stops, stretches) = (@stops(axis), @stretches(axis))
  (here, level) = (point.along(axis), point.along(across))
  i = if heading.sign > 0 {
    first = stops.partition_point(at => at <= here)
    first + (try stretches[first..].find_where(stretch => stretch.has(level)))
  } else {
    behind = stretches[..stops.partition_point(at => at < here)]
    try behind.find_last_where(stretch => stretch.has(level))
  }

  if @has_partial_lines {
    own = try @stretches(across).get(@stops(across).partition_point(at => at < level))
    if not own.has(stops[i]) { return none }
  }

  point.onto(Line { axis: across, at: stops[i] })
}

// Numbers each crossing of the grid, and each way of arriving there, from 0 up to `slot_count`.
fn Grid.slot(self, point: Point, heading: Side) -> Size {
  proved require @has_point(point)
  claim result < @xs.size * @ys.size * 4
  claim @point_at(result) == point and heading_at(result) == heading

  column = @xs.partition_point(x => x < point.x)
  row = @ys.partition_point(y => y < point.y)
  (row * @xs.size + column) * 4 + Int(heading)
}

fn Grid.slot_count(self) -> Size { @xs.size * @ys.size * 4 }
