import ./geometry { Point }
import ./lines { across, down }
import ./path { Path }

fn loops_of(path: Path) -> Int {
  loop_count(path.segments().map(segment => Run { segment, is_hand_placed: false }))
}

test "segments that cross, touch or lie on each other make loops" {
  (start, spiral) = (Point { x: 0, y: 0 }, [down(9), across(5), down(3)])
  expect [1, 0, -1].map(y => loops_of(Path.through(start, spiral, Point { x: 3, y }))) == [0, 1, 1]
  expect loops_of(Path.through(start, spiral + [across(0)], Point { x: 6, y: 0 })) == 2
}

test "loops are counted as if every pair of segments were compared" (lines: List<(Bool, u8)>) {
  stops =
    lines.map(((is_across, at)) => if is_across { across(Int(at) % 6) } else { down(Int(at) % 6) })
  path = Path.through(Point { x: 0, y: 0 }, stops, Point { x: 3, y: 3 })
  var count = 0
  for i, segment in path.segments() {
    count += path.segments()[..max(0, i - 1)].count(other => segment.meets(other))
  }

  expect loops_of(path) == count
}
