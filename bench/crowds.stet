// Among 200 boxes, no call takes over two seconds. test/crowds.sh builds and runs this. Give it a
// number to run that many sessions for each layout and margin, in place of one.

import elbow { Connector, End, Options, Point, Rect, Share, Side }
import random { Rng }

const limit = 2s
const half = Share { part: 1, whole: 2 }

data Broken { rule: Text }

Broken is Shown {
  fn text(self) -> Text { @rule }
}

// A busy machine can make any call slow once, so one that's over the limit gets a second try.
fn timed(name: Str, call: fn() -> Connector) -> Connector {
  for _ in 0..2 {
    start = Clock.monotonic()
    connector = call()
    if Clock.monotonic() - start <= limit { return connector }
  }

  fail Broken { rule: "{name} took over {limit}" }
}

fn dragged(take connector: Connector, segment: Size, to: Point) -> Connector {
  connector.drag_segment(connector.handles()[segment], to) catch _ { panic("the handle is new") }
  connector.release()
  connector
}

fn close_box(i: Int) -> Rect {
  Rect { x: i % 20 * 135 + i * i % 7, y: i / 20 * 75 + i * i % 11 % 7, width: 120, height: 60 }
}

fn expect_route(connector: Connector, expected: Str) {
  route = connector.points().map(point => "{point.x},{point.y}").join(" ")
  if route != expected {
    fail Broken { rule: "the route is {route}, and not {expected}" }
  }
}

// Both calls run out of budget. That's counted, so their routes are the same on every machine.
fn check_close_boxes() {
  boxes = List.filled_by(200, close_box)
  source = End { box: boxes[118], attachment: :fixed(:right, half) }
  target = End { box: boxes[89], attachment: :fixed(:left, half) }
  fresh = timed("a new connector", () => Connector(source, target, obstacles: boxes))
  expect_route(
    fresh,
    "2551,407 2558,407 2558,380 2564,380 2564,378 2571,378 2571,369 2709,369 2709,-20 "
      + "1210,-20 1210,71 1209,71 1209,146 1208,146 1208,221 1210,221 1210,331 1219,331",
  )

  edited = timed("a drag", () => dragged(fresh, 14, Point { x: 1209, y: 231 }))
  expect_route(edited, "2551,407 2559,407 2559,-20 1208,-20 1208,231 1210,231 1210,331 1219,331")
  if not fresh.hits().is_empty() or not edited.hits().is_empty() {
    fail Broken { rule: "a connector among close boxes hit one" }
  }

  placed = edited.handles().filter(handle => handle.is_hand_placed)
  if not (placed is [held] and held.axis == :horizontal and held.point.y == 231) {
    fail Broken { rule: "the dragged segment left its line" }
  }
}

type Layout = close | ragged | touching | piled | specks | bars

fn Layout.box(self, edit rng: Rng, i: Int) -> Rect {
  (column, row) = (i % 20, i / 20)
  (x, y, width, height) = match self {
    :close => return close_box(i)
    :ragged => (column * 220 + rng.below(40), row * 150 + rng.below(40), 100 + rng.below(40), 60)
    :touching => (column * 120, row * 60, 120, 60)
    :piled => (rng.below(1500), rng.below(900), 120, 60)
    :specks => (rng.below(3000), rng.below(3000), rng.below(20), rng.below(20))
    :bars if i % 2 == 0 => (rng.below(3000), rng.below(3000), rng.below(600), 3)
    :bars => (rng.below(3000), rng.below(3000), 3, rng.below(600))
  }

  Rect { x, y, width, height }
}

fn random_end(edit rng: Rng, box: Rect) -> End {
  if rng.below(2) == 0 { return End { box } }
  End { box, attachment: :fixed(Side.all[rng.below(4)], half) }
}

fn moved(take connector: Connector, target: Rect, boxes: [Rect]) -> Connector {
  connector.drag_boxes(connector.source().box, target, boxes)
  connector.release()
  connector
}

// Makes a connector, drags two of its segments, and then moves an obstacle and its target.
fn check_session(layout: Layout, margin: Int, seed: Int) {
  name = "in session {seed} among {layout.name} boxes with a margin of {margin},"
  var rng = random.new(u64(seed * 1000 + margin))
  var boxes = List.filled_by(200, i => layout.box(edit rng, i))
  (from, to) = (rng.below(200), rng.below(200))
  (source, target) = (random_end(edit rng, boxes[from]), random_end(edit rng, boxes[to]))
  var connector =
    timed("{name} a new connector", () => Connector(source, target, Options { margin }, boxes))
  for _ in 0..2 {
    handle = connector.handles()[rng.below(connector.handles().size)]
    by = rng.below(101) - 50
    pointer = Point { x: handle.point.x + by, y: handle.point.y + by }
    connector = timed("{name} a drag", () => dragged(connector, handle.segment, pointer))
  }

  for i in [rng.below(200), to] {
    boxes[i].x += rng.below(101) - 50
    connector = timed("{name} a move", () => moved(connector, boxes[to], boxes))
  }
}

fn main() {
  check_close_boxes()
  for seed in 0..(Env.args().first()?.to_int() else 1) {
    for layout in Layout.all {
      for margin in [20, 100, 1_000_000] { check_session(layout, margin, seed) }
    }
  }
}
