// Points, lines and boxes. Coordinates are whole numbers, so "exactly horizontal" and "lined up"
// need no tolerance. As on a screen, x grows to the right and y grows downward.

// Where a box may be, and how large. The limits keep all of the package's arithmetic exact.
pub type Position = Int where -1_000_000_000 <= it <= 1_000_000_000
pub type Length = Int where 0 <= it <= 1_000_000_000

// This is wider than Position, so that there's room to go around the largest and farthest box.
pub type Coordinate = Int where -4_000_000_000 <= it <= 4_000_000_000

pub type Axis = horizontal | vertical

internal table Axis.other(self) -> Axis {
  :horizontal => :vertical
  :vertical   => :horizontal
}

// A side of a box, and also the direction in which that side faces.
pub table Side | axis: Axis  | sign: Int {
  right        | :horizontal | 1
  bottom       | :vertical   | 1
  left         | :horizontal | -1
  top          | :vertical   | -1
}

pub table Side.opposite(self) -> Side {
  :right  => :left
  :bottom => :top
  :left   => :right
  :top    => :bottom
}

pub data Point { x: Coordinate, y: Coordinate }

// An endless line. `at` is the y of a horizontal one, and the x of a vertical one.
internal data Line { axis: Axis, at: Coordinate }

internal fn Point.along(self, axis: Axis) -> Coordinate {
  if axis == :horizontal { @x } else { @y }
}

internal fn Point.line(self, axis: Axis) -> Line { Line { axis, at: @along(axis.other()) } }

internal fn Point.squared_distance(self, other: Point) -> i128 {
  (dx, dy) = (i128(@x - other.x), i128(@y - other.y))
  dx * dx + dy * dy
}

// Returns none if the point would be out of range.
internal fn Point.shifted(self, dx: Coordinate, dy: Coordinate) -> Point? {
  Point { x: try Coordinate.of(@x + dx), y: try Coordinate.of(@y + dy) }
}

// Returns the nearest point on the line.
internal fn Point.onto(self, line: Line) -> Point {
  if line.axis == :horizontal { Point { x: @x, y: line.at } } else { Point { x: line.at, y: @y } }
}

// A range of coordinates that includes both of its ends.
internal data Span { low: Coordinate, high: Coordinate } where low <= high

internal const everywhere = Span { low: -4_000_000_000, high: 4_000_000_000 }

internal fn Span.between(a: Coordinate, b: Coordinate) -> Span {
  Span { low: min(a, b), high: max(a, b) }
}

internal fn Span.length(self) -> Size { @high - @low }

internal fn Span.middle(self) -> Coordinate { @low + @length() / 2 }

internal fn Span.has(self, at: Int) -> Bool { @low <= at <= @high }

internal fn Span.has_inside(self, at: Int) -> Bool { @low < at < @high }

internal fn Span.meets(self, other: Span) -> Bool { @low <= other.high and other.low <= @high }

// It's 0 if they meet.
internal fn Span.distance_to(self, other: Span) -> Int {
  max(0, max(@low, other.low) - min(@high, other.high))
}

internal fn Span.widened(self, by: Length) -> Span {
  require @low - by >= -4_000_000_000 and @high + by <= 4_000_000_000

  Span { low: @low - by, high: @high + by }
}

// Brings one end in to this position, if it's between that end and the inner span.
internal fn Span.narrow(edit self, inner: Span, at: Coordinate) {
  if @low < at < min(inner.low, @high) { self = Span { ..self, low: at } }
  if max(inner.high, @low) < at < @high { self = Span { ..self, high: at } }
}

internal fn Span.mirrored(self) -> Span { Span { low: -@high, high: -@low } }

// How much of the span is behind someone at this point who faces this way.
internal fn Span.behind(self, point: Point, heading: Side) -> Int {
  at = point.along(heading.axis).clamp(@low, @high)
  if heading.sign > 0 { at - @low } else { @high - at }
}

// How far someone at this point who faces this way has gone beyond all of the span.
internal fn Span.overshoot(self, point: Point, heading: Side) -> Int {
  at = point.along(heading.axis)
  max(0, if heading.sign > 0 { at - @high } else { @low - at })
}

// The shortest span that covers both.
internal fn Span.joined(self, other: Span) -> Span {
  Span { low: min(@low, other.low), high: max(@high, other.high) }
}

// The part that both spans cover, or else the gap between them.
internal fn Span.shared_or_gap(self, other: Span) -> Span {
  Span.between(max(@low, other.low), min(@high, other.high))
}

// The length of the part that both spans cover.
internal fn Span.overlap(self, other: Span) -> Int {
  max(0, min(@high, other.high) - max(@low, other.low))
}

// One of the diagram's boxes. A box with no size is a point, such as a loose end.
pub data Rect { x: Position, y: Position, width: Length, height: Length }

internal fn Rect.along(self, axis: Axis) -> Span {
  match axis {
    :horizontal => Span { low: @x, high: @x + @width }
    :vertical => Span { low: @y, high: @y + @height }
  }
}

internal fn Rect.edge(self, side: Side) -> Line {
  span = @along(side.axis)
  Line { axis: side.axis.other(), at: if side.sign > 0 { span.high } else { span.low } }
}

// A rectangle that includes its outline. Unlike a Rect, it may reach as far as a connector can.
internal data Area { x: Span, y: Span }

internal fn Rect.area(self) -> Area { Area { x: @along(:horizontal), y: @along(:vertical) } }

// A stretch of a line.
internal fn Line.area(self, span: Span) -> Area {
  across = Span { low: @at, high: @at }
  if @axis == :horizontal { Area { x: span, y: across } } else { Area { x: across, y: span } }
}

internal fn Rect.widened(self, by: Length) -> Area {
  Area { x: @along(:horizontal).widened(by), y: @along(:vertical).widened(by) }
}

internal fn Area.along(self, axis: Axis) -> Span {
  if axis == :horizontal { @x } else { @y }
}

// The stretch of this line that's in the area.
internal fn Area.on(self, line: Line) -> Span? {
  if @along(line.axis.other()).has(line.at) { @along(line.axis) } else { none }
}

// Whether this line goes through the area, and not just along its outline.
internal fn Area.is_crossed_by(self, line: Line) -> Bool {
  @along(line.axis.other()).has_inside(line.at)
}

// Each side's line, and its stretch of that line.
internal fn Area.edges(self) -> List<(Line, Span)> {
  [
    (Line { axis: :vertical, at: @x.low }, @y),
    (Line { axis: :vertical, at: @x.high }, @y),
    (Line { axis: :horizontal, at: @y.low }, @x),
    (Line { axis: :horizontal, at: @y.high }, @x),
  ]
}

// The space between two areas that are apart.
internal fn Area.between(self, other: Area) -> Area {
  Area { x: @x.shared_or_gap(other.x), y: @y.shared_or_gap(other.y) }
}

// Brings in the side that this line is on, if it runs between that side and the inner area.
internal fn Area.narrow(edit self, inner: Area, line: Line) {
  edit span = if line.axis == :vertical { @x } else { @y }
  span.narrow(inner.along(line.axis.other()), line.at)
}

internal fn Area.meets(self, other: Area) -> Bool { @x.meets(other.x) and @y.meets(other.y) }

internal fn Area.contains(self, other: Area) -> Bool {
  @x.has(other.x.low) and @x.has(other.x.high) and @y.has(other.y.low) and @y.has(other.y.high)
}

// An exact fraction from 0 to 1.
pub data Share { part: Int, whole: Int } where 0 <= part <= whole and whole > 0

pub const half = Share { part: 1, whole: 2 }

// Returns this share of a length, rounded down.
internal fn Share.of_length(self, length: Size) -> Size {
  claim result <= length
  claim result == length * @part / @whole

  Int(i128(length) * i128(@part) / i128(@whole))
}
