// Times one pointer move, on connectors with more and more hand-placed segments.

import elbow { Connector, End, Point, Rect, Saved, Share }

// A staircase with this many hand-placed segments, which has to be odd.
fn staircase(count: Int) -> Connector {
  var points: List<Point> = [Point { x: 100, y: 50 }]
  for step in 0..=count / 2 {
    points.push(Point { x: 150 + step * 50, y: 50 + step * 50 })
    points.push(Point { x: 150 + step * 50, y: 100 + step * 50 })
  }

  corner = points[points.size - 1]
  points.push(Point { x: corner.x + 50, y: corner.y })
  Connector.restore(Saved {
    source: End { box: Rect { x: 0, y: 0, width: 100, height: 100 } },
    target: End { box: Rect { x: corner.x + 50, y: corner.y - 50, width: 100, height: 100 } },
    source_side: :right,
    target_side: :left,
    points,
    hand_placed: List.filled_by(count, i => i + 1),
    label: Share { part: 1, whole: 2 },
  })
}

fn time_moves(take connector: Connector, moves: Int) {
  count = connector.handles().count(handle => handle.is_hand_placed)
  (source, target) = (connector.source().box, connector.target().box)
  start = Clock.monotonic()
  for i in 1..=moves {
    connector.drag_boxes(source, Rect { ..target, x: target.x + i, y: target.y + i % 30 })
  }

  Console.print("{count} hand-placed: {((Clock.monotonic() - start) / moves).micros()} us a move")
}

// Pulls the first segment outward between two boxes that are joined top to top, so that every move
// has a loop to avoid.
fn time_pulls(moves: Int) {
  box = Rect { x: 0, y: 0, width: 120, height: 60 }
  source = End { box, attachment: :fixed(:top, Share { part: 1, whole: 2 }) }
  var connector = Connector(source, End { ..source, box: Rect { ..box, x: 300 } })
  handle = connector.handles()[0]
  start = Clock.monotonic()
  for i in 0..moves { connector.drag_segment(handle, Point { x: -40 - i, y: 0 }) }
  Console.print("avoiding a loop: {((Clock.monotonic() - start) / moves).micros()} us a move")
}

// The same on one box with floating ends, where each of the source's sides has to be searched.
fn time_self_pulls(moves: Int) {
  end = End { box: Rect { x: 0, y: 0, width: 100, height: 40 } }
  var connector = Connector(end, end)
  handle = connector.handles()[0]
  start = Clock.monotonic()
  for i in 0..moves {
    connector.drag_segment(handle, Point { x: 60 + i % 30, y: 0 })
  }

  Console.print("on one box: {((Clock.monotonic() - start) / moves).micros()} us a move")
}

fn main() {
  var plain = staircase(1)
  plain.reset()
  time_moves(plain, 5000)
  for count in [1, 5, 21, 101, 1001, 10_001] { time_moves(staircase(count), 5000 / count + 1) }
  time_pulls(1000)
  time_self_pulls(1000)
}
