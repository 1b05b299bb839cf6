import ./lines { across, down }

fn corners(lines: [Line], x: Int, y: Int) -> List<(Int, Int)> {
  Path.through(Point { x: 0, y: 0 }, lines, Point { x, y }).points.map(point => (point.x, point.y))
}

test "a path turns where its lines cross" {
  expect corners([across(0), down(5), across(8)], 9, 8) == [(0, 0), (5, 0), (5, 8), (9, 8)]
}

test "an empty segment goes, and takes both of its corners with it" {
  expect corners([across(0), down(5), across(0)], 9, 0) == [(0, 0), (9, 0)]
}

test "a spike that doubles back on itself goes" {
  lines = [across(0), down(5), across(7), down(5), across(3)]
  expect corners(lines, 9, 3) == [(0, 0), (5, 0), (5, 3), (9, 3)]
}

test "a path's own lines give the same path again" (start: Point, lines: List<Line>, end: Point) {
  path = Path.through(start, lines, end)
  again = Path.through(start, path.segments().map(segment => segment.line()), end)
  expect again.points == path.points
}
