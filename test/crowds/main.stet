// Among 200 boxes, no call takes over two seconds. test/crowds.sh builds and runs this.

import elbow { Connector, End, Point, Rect, Saved, Share }

const limit = 2s
const half = Share { part: 1, whole: 2 }

data Broken { rule: Text }

Broken is Shown {
  fn text(self) -> Text { @rule }
}

// A busy machine can make any call slow once, so one that's over the limit gets a second try.
fn timed(name: Str, call: fn() -> Connector) -> Connector {
  for _ in 0..2 {
    start = Clock.monotonic()
    connector = call()
    if Clock.monotonic() - start <= limit { return connector }
  }

  fail Broken { rule: "{name} took over {limit}" }
}

fn dragged(take connector: Connector, segment: Size, to: Point) -> Connector {
  connector.drag_segment(connector.handles()[segment], to) catch _ { panic("the handle is new") }
  connector.release()
  connector
}

fn close_box(i: Int) -> Rect {
  Rect { x: i % 20 * 135 + i * i % 7, y: i / 20 * 75 + i * i % 11 % 7, width: 120, height: 60 }
}

// The best route from box 118 to box 89, which takes more than the limit to find.
const long_way = "2551,407 2558,407 2558,380 2564,380 2564,378 2571,378 2571,369 2709,369 2709,-20 "
  + "1210,-20 1210,71 1209,71 1209,146 1208,146 1208,221 1210,221 1210,331 1219,331"

fn check_close_boxes() {
  boxes = List.filled_by(200, close_box)
  source = End { box: boxes[118], attachment: :fixed(:right, half) }
  target = End { box: boxes[89], attachment: :fixed(:left, half) }
  fresh = timed("a new connector", () => Connector(source, target, obstacles: boxes))
  points = long_way.words().map(word => {
    [x, y] = word.split(',').filter_map(number => number.to_int()) else panic("not a point")
    Point { x, y }
  })

  opened = Connector.restore(Saved { ..fresh.save(), points }, obstacles: boxes)
  edited = timed("a drag", () => dragged(opened, 14, Point { x: 1209, y: 231 }))
  if not fresh.hits().is_empty() or not edited.hits().is_empty() {
    fail Broken { rule: "a connector among close boxes hit one" }
  }

  placed = edited.handles().filter(handle => handle.is_hand_placed)
  if not (placed is [held] and held.axis == :horizontal and held.point.y == 231) {
    fail Broken { rule: "the dragged segment left its line" }
  }
}

fn main() { check_close_boxes() }
