// A connector's corners. The fields are private, so the claims on Path hold for every connector,
// whatever the router proposes.

import ./ends { End }
import ./geometry { Area, Axis, Coordinate, Line, Point, Rect, Side, Span }
import ./totals { too_large }

// One straight piece of a path.
pub data Segment { from: Point, to: Point }

internal fn Segment.axis(self) -> Axis {
  if @from.y == @to.y { :horizontal } else { :vertical }
}

internal fn Segment.heading(self) -> Side {
  match @axis() {
    :horizontal => if @from.x < @to.x { :right } else { :left }
    :vertical => if @from.y < @to.y { :bottom } else { :top }
  }
}

// Whether it's horizontal or vertical, and isn't empty.
internal fn Segment.is_straight(self) -> Bool { (@from.x == @to.x) != (@from.y == @to.y) }

internal fn Segment.turns_into(self, next: Segment) -> Bool {
  @to == next.from and @axis() != next.axis()
}

internal fn Segment.leaves(self, end: End) -> Bool { end.has_port(@from, @heading()) }

internal fn Segment.enters(self, end: End) -> Bool { end.has_port(@to, @heading().opposite()) }

internal fn Segment.line(self) -> Line {
  claim if @from.y == @to.y {
    result == Line { axis: :horizontal, at: @from.y }
  } else {
    result == Line { axis: :vertical, at: @from.x }
  }

  @from.line(@axis())
}

internal fn Segment.span(self) -> Span {
  claim if @from.y == @to.y {
    result.low == min(@from.x, @to.x) and result.high == max(@from.x, @to.x)
  } else {
    result.low == min(@from.y, @to.y) and result.high == max(@from.y, @to.y)
  }

  Span.between(@from.along(@axis()), @to.along(@axis()))
}

internal fn Segment.length(self) -> Size {
  claim if @is_straight() { result == (@to.x - @from.x).abs() + (@to.y - @from.y).abs() }

  @span().length()
}

internal fn Segment.area(self) -> Area {
  Area { x: Span.between(@from.x, @to.x), y: Span.between(@from.y, @to.y) }
}

internal fn Segment.left(self) -> Coordinate { min(@from.x, @to.x) }

internal fn Segment.right(self) -> Coordinate { max(@from.x, @to.x) }

internal fn Segment.middle(self) -> Point { @crossing(@span().middle()) }

internal fn Segment.point_at(self, distance: Size) -> Point {
  require distance <= @length()

  start = @from.along(@axis())
  @crossing(if start == @span().low { start + distance } else { start - distance })
}

internal fn Segment.nearest(self, point: Point) -> Point {
  @crossing(point.along(@axis()).clamp(@span().low, @span().high))
}

fn Segment.crossing(self, at: Coordinate) -> Point {
  @from.onto(Line { axis: @axis().other(), at })
}

// Whether a horizontal or vertical segment is anywhere inside a box, and not just on its outline.
spec fn is_inside(segment: Segment, box: Rect) -> Bool {
  Segment { from, to } = segment
  box.width > 0
    and box.height > 0
    and min(from.x, to.x) < box.x + box.width
    and max(from.x, to.x) > box.x
    and min(from.y, to.y) < box.y + box.height
    and max(from.y, to.y) > box.y
}

internal spec fn keeps_out(segment: Segment, a: Rect, b: Rect) -> Bool {
  not is_inside(segment, a) and not is_inside(segment, b)
}

internal fn Segment.runs_through(self, box: Rect) -> Bool {
  claim if @is_straight() { result == is_inside(self, box) }

  box.along(@axis().other()).has_inside(@line().at) and @span().overlap(box.along(@axis())) > 0
}

internal spec fn are_disjoint(a: Segment, b: Segment) -> Bool {
  opaque
  every point: Point {
    not (is_between(point, a.from, a.to) and is_between(point, b.from, b.to))
  }
}

// Whether two segments share a point.
internal fn Segment.meets(self, other: Segment) -> Bool {
  claim if not result { are_disjoint(self, other) }

  Span.between(@from.x, @to.x).meets(Span.between(other.from.x, other.to.x))
    and Span.between(@from.y, @to.y).meets(Span.between(other.from.y, other.to.y))
}

internal type Path { pub readonly points: List<Point> } where points.size >= 1
  claim is_tidy(@points)

// Each segment is horizontal or vertical and isn't empty, and each corner is a right-angled turn.
internal spec fn is_tidy(points: [Point]) -> Bool {
  (every i in 1..points.size {
    (points[i - 1].x == points[i].x) != (points[i - 1].y == points[i].y)
  })
    and every i in 2..points.size {
      points[i - 2].x != points[i].x and points[i - 2].y != points[i].y
    }
}

// Whether going from a to b heads the way that this side faces.
internal spec fn is_outward(a: Point, b: Point, side: Side) -> Bool {
  match side {
    :left => b.x < a.x
    :right => b.x > a.x
    :top => b.y < a.y
    :bottom => b.y > a.y
  }
}

// Whether a point is on the horizontal or vertical segment from a to b.
internal spec fn is_between(point: Point, a: Point, b: Point) -> Bool {
  min(a.x, b.x) <= point.x <= max(a.x, b.x) and min(a.y, b.y) <= point.y <= max(a.y, b.y)
}

internal fn Path.new(take points: List<Point>) -> Path {
  require points.size >= 1
  proved require is_tidy(points)

  Path { points }
}

// Goes straight to each line in turn, and from the last one to `end`. Segments that come out empty
// are left out, and those that line up are joined.
internal fn Path.through(start: Point, lines: [Line], end: Point) -> Path {
  claim result.points[0] == start and result.last() == end

  var path = Path { points: [start] }
  for line in lines { path.go_to(line) }

  // If the last line passes through `end`, as it does in a route, only one of these moves.
  path.go_to(end.line(:horizontal))
  path.go_to(end.line(:vertical))
  path
}

fn Path.go_to(edit self, line: Line) {
  claim @points[0] == old @points[0] and @last() == (old self).last().onto(line)

  point = @last().onto(line)
  if point == @last() { return }

  size = @points.size
  if size >= 2 and (@points[size - 2].x == point.x or @points[size - 2].y == point.y) {
    // The last point isn't a corner, since the path carries straight on or doubles back there.
    if @points[size - 2] == point { @points.truncate(size - 1) } else { @points[size - 1] = point }
  } else {
    @points.push(point)
  }
}

internal fn Path.last(self) -> Point { @points[@points.size - 1] }

internal fn Path.segments(self) -> List<Segment> {
  List.filled_by(@points.size - 1, i => Segment { from: @points[i], to: @points[i + 1] })
}

internal fn Path.length(self) -> Size { length_of(@segments()) }

internal fn length_of(segments: [Segment]) -> Size {
  claim result == segments.sum(segment => segment.length())

  var total: Size = 0
  for segment in segments { total = Size.of(total + segment.length()) else too_large() }
  total
}

internal fn Path.runs_through(self, box: Rect) -> Bool {
  @segments().any(segment => segment.runs_through(box))
}
