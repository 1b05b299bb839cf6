// Times one pointer move, on connectors with more and more hand-placed segments, and among
// obstacles.

import elbow { Connector, End, Point, Rect, Saved, Share }
import random { Rng }

// A staircase with this many hand-placed segments, which has to be odd.
fn staircase(count: Int) -> Connector {
  var points: List<Point> = [Point { x: 100, y: 50 }]
  for step in 0..=count / 2 {
    points.push(Point { x: 150 + step * 50, y: 50 + step * 50 })
    points.push(Point { x: 150 + step * 50, y: 100 + step * 50 })
  }

  corner = points[points.size - 1]
  points.push(Point { x: corner.x + 50, y: corner.y })
  Connector.restore(Saved {
    source: End { box: Rect { x: 0, y: 0, width: 100, height: 100 } },
    target: End { box: Rect { x: corner.x + 50, y: corner.y - 50, width: 100, height: 100 } },
    source_side: :right,
    target_side: :left,
    points,
    hand_placed: List.filled_by(count, i => i + 1),
    label: Share { part: 1, whole: 2 },
  })
}

fn time_moves(take connector: Connector, moves: Int) {
  count = connector.handles().count(handle => handle.is_hand_placed)
  (source, target) = (connector.source().box, connector.target().box)
  start = Clock.monotonic()
  for i in 1..=moves {
    connector.drag_boxes(source, Rect { ..target, x: target.x + i, y: target.y + i % 30 })
  }

  Console.print("{count} hand-placed: {((Clock.monotonic() - start) / moves).micros()} us a move")
}

// Pulls the first segment outward between two boxes that are joined top to top, so that every move
// has a loop to avoid.
fn time_pulls(moves: Int) {
  box = Rect { x: 0, y: 0, width: 120, height: 60 }
  source = End { box, attachment: :fixed(:top, Share { part: 1, whole: 2 }) }
  var connector = Connector(source, End { ..source, box: Rect { ..box, x: 300 } })
  handle = connector.handles()[0]
  start = Clock.monotonic()
  for i in 0..moves { connector.drag_segment(handle, Point { x: -40 - i, y: 0 }) }
  Console.print("avoiding a loop: {((Clock.monotonic() - start) / moves).micros()} us a move")
}

// The same on one box with floating ends, where each of the source's sides has to be searched.
fn time_self_pulls(moves: Int) {
  end = End { box: Rect { x: 0, y: 0, width: 100, height: 40 } }
  var connector = Connector(end, end)
  handle = connector.handles()[0]
  start = Clock.monotonic()
  for i in 0..moves {
    connector.drag_segment(handle, Point { x: 60 + i % 30, y: 0 })
  }

  Console.print("on one box: {((Clock.monotonic() - start) / moves).micros()} us a move")
}

// Boxes of about 120 by 60 are this far from one to the next. Each is moved and resized by up to
// `play`, so that hardly any edges line up. In a packed layout, no gap has room for two margins.
table Layout | pitch_x: Int | pitch_y: Int | play: Int {
  aligned    | 220          | 150          | 0
  ragged     | 220          | 150          | 20
  packed     | 150          | 90           | 3
}

// It has 20 columns and 10 rows.
fn flowchart(edit rng: Rng, layout: Layout) -> List<Rect> {
  List.filled_by(200, i => {
    off = List.filled_by(4, _ => rng.below(2 * layout.play + 1) - layout.play)
    (x, y) = (i % 20 * layout.pitch_x, i / 20 * layout.pitch_y)
    Rect { x: x + off[0], y: y + off[1], width: 120 + off[2], height: 60 + off[3] }
  })
}

type Move = box | obstacle | segment

// Makes one move of up to 100 each way, which often puts a box or a segment on an obstacle.
fn time_move(edit rng: Rng, take connector: Connector, target: Size, move: Move) -> Duration {
  (dx, dy) = (rng.below(201) - 100, rng.below(201) - 100)
  var boxes = copy connector.obstacles()
  handle = connector.handles()[rng.below(connector.handles().size)]
  moved = if move == :box { target } else { rng.below(boxes.size) }
  boxes[moved] = Rect { ..boxes[moved], x: boxes[moved].x + dx, y: boxes[moved].y + dy }
  start = Clock.monotonic()
  match move {
    :box => connector.drag_boxes(connector.source().box, boxes[target], boxes)
    :obstacle => connector.drag_obstacles(boxes)
    :segment =>
      connector.drag_segment(handle, Point { x: handle.point.x + dx, y: handle.point.y + dy })
  }

  Clock.monotonic() - start
}

// The connectors join boxes that are at most `reach` rows and columns apart. Half have fixed ends.
fn time_flowchart(layout: Layout, reach: Int, move: Move) {
  var rng = random.new(1), times = List<Int>()
  while times.size < 300 {
    boxes = flowchart(edit rng, layout)
    (from, to) = (rng.below(200), rng.below(200))
    if from == to or max((from % 20 - to % 20).abs(), (from / 20 - to / 20).abs()) > reach {
      continue
    }

    var source = End { box: boxes[from] }, target = End { box: boxes[to] }
    if times.size % 2 == 0 {
      source.attachment = :fixed(:bottom, Share { part: 1, whole: 2 })
      target.attachment = :fixed(:top, Share { part: 1, whole: 2 })
    }

    times.push(time_move(edit rng, Connector(source, target, obstacles: boxes), to, move).micros())
  }

  times.sort()
  Console.print(
    "{layout.name} flowchart, up to {reach} apart, moving the {move.name}: "
      + "median {times[150]} us, 95% within {times[284]} us, worst {times[299]} us"
  )
}

fn main() {
  var plain = staircase(1)
  plain.reset()
  time_moves(plain, 5000)
  for count in [1, 5, 21, 101, 1001, 10_001] { time_moves(staircase(count), 5000 / count + 1) }
  time_pulls(1000)
  time_self_pulls(1000)
  for layout in Layout.all {
    for reach in [3, 20] {
      for move in Move.all { time_flowchart(layout, reach, move) }
    }
  }
}
