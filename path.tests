fn across(y: Int) -> Line { Line { axis: :horizontal, at: y } }

fn down(x: Int) -> Line { Line { axis: :vertical, at: x } }

fn corners(lines: [Line], x: Int, y: Int) -> List<(Int, Int)> {
  Path.through(Point { x: 0, y: 0 }, lines, Point { x, y }).points.map(point => (point.x, point.y))
}

test "a path turns where its lines cross" {
  expect corners([across(0), down(5), across(8)], 9, 8) == [(0, 0), (5, 0), (5, 8), (9, 8)]
}

test "an empty segment goes, and takes both of its corners with it" {
  expect corners([across(0), down(5), across(0)], 9, 0) == [(0, 0), (9, 0)]
}

test "a spike that doubles back on itself goes" {
  lines = [across(0), down(5), across(7), down(5), across(3)]
  expect corners(lines, 9, 3) == [(0, 0), (5, 0), (5, 3), (9, 3)]
}

test "a path's own lines give the same path again" (start: Point, lines: List<Line>, end: Point) {
  path = Path.through(start, lines, end)
  again = Path.through(start, path.lines(), end)
  expect again.points == path.points
}

test "segments that cross, touch or lie on each other make loops" {
  (start, spiral) = (Point { x: 0, y: 0 }, [down(9), across(5), down(3)])
  expect [1, 0, -1].map(y => loop_count(Path.through(start, spiral, Point { x: 3, y }).segments()))
    == [0, 1, 1]
  expect loop_count(Path.through(start, spiral + [across(0)], Point { x: 6, y: 0 }).segments()) == 2
}

test "loops are counted as if every pair of segments were compared" (lines: List<(Bool, u8)>) {
  stops =
    lines.map(((is_across, at)) => if is_across { across(Int(at) % 6) } else { down(Int(at) % 6) })
  path = Path.through(Point { x: 0, y: 0 }, stops, Point { x: 3, y: 3 })
  var count = 0
  for i, segment in path.segments() {
    count += path.segments()[..max(0, i - 1)].count(other => segment.meets(other))
  }

  expect loop_count(path.segments()) == count
}
