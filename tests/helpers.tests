import elbow { Connector, End, Options, Point, Rect, Saved, Share, Side }
import random { Rng }
import ./rules { Piece, pieces }

// A box that's 100 by 100, with a floating end.
pub fn box(x: Int, y: Int) -> End { End { box: Rect { x, y, width: 100, height: 100 } } }

// The same, with the end fixed to the middle of a side.
pub fn fixed(x: Int, y: Int, side: Side) -> End { fixed_on(box(x, y).box, side) }

pub fn fixed_on(rect: Rect, side: Side) -> End {
  End { box: rect, attachment: :fixed(side, Share { part: 1, whole: 2 }) }
}

pub fn rect(x: Int, y: Int, width: Int, height: Int) -> Rect { Rect { x, y, width, height } }

// Two boxes in a row, and an obstacle that's between them.
pub const first = End { box: rect(0, 0, 120, 60) }
pub const second = End { box: rect(400, 0, 120, 60) }
pub const block = rect(220, -10, 80, 100)

// An obstacle that's nowhere near them.
pub const far = rect(900, 900, 50, 50)

pub fn floating(obstacles: [Rect]) -> Connector { Connector(first, second, obstacles: obstacles) }

// The same, with the ends fixed to the sides that face each other.
pub fn facing(obstacles: [Rect]) -> Connector {
  Connector(fixed_on(first.box, :right), fixed_on(second.box, :left), obstacles: obstacles)
}

pub fn at(x: Int, y: Int) -> Point { Point { x, y } }

// Writes the points as SVG does, as in "100,50 300,50".
pub fn drawn(connector: Connector) -> Text {
  connector.points().map(point => "{point.x},{point.y}").join(" ")
}

// Boxes in a small world often touch, overlap and line up.
pub fn random_end(edit rng: Rng, world: Int) -> End {
  box = Rect { x: rng.below(world), y: rng.below(world), width: rng.below(7), height: rng.below(7) }
  if rng.below(2) == 0 { return End { box } }
  End { box, attachment: :fixed(Side.all[rng.below(4)], Share { part: rng.below(5), whole: 4 }) }
}

pub fn random_obstacles(edit rng: Rng, world: Int, most: Int) -> List<Rect> {
  List.filled_by(rng.below(most + 1), _ => random_end(edit rng, world).box)
}

pub fn random_options(edit rng: Rng) -> Options {
  Options { margin: 1 + rng.below(3), snap: [0, 0, 1, 3][rng.below(4)] }
}

// A connector from a box to itself.
pub fn random_self_connector(edit rng: Rng, world: Int, options: Options) -> Connector {
  source = random_end(edit rng, world)
  Connector(source, End { ..random_end(edit rng, world), box: source.box }, options)
}

// Drags the target's box to a place, without letting go.
pub fn drag_target(edit connector: Connector, x: Int, y: Int) {
  connector.drag_boxes(connector.source().box, Rect { ..connector.target().box, x, y })
}

// Drags a segment sideways to a coordinate, and lets go.
pub fn slide(edit connector: Connector, segment: Int, to: Int) {
  connector.drag_segment(connector.handles()[segment], at(to, to))
  connector.release()
}

pub fn hand_placed(connector: Connector) -> List<Int> {
  connector.handles().filter(handle => handle.is_hand_placed).map(handle => Int(handle.segment))
}

pub fn only_placed(connector: Connector) -> Piece {
  [placed] = pieces(connector).filter(piece => piece.is_hand_placed) else panic("not one mark")
  placed
}

// Restores a connector with the same ends and options, and these points, written as `drawn` does.
pub fn redrawn(connector: Connector, route: Str, placed: [Size]) -> Connector {
  points = route.words().map(word => {
    [x, y] = word.split(',').filter_map(number => number.to_int()) else panic("not a point")
    at(x, y)
  })

  last = points.size - 1
  (source_side, target_side) =
    (side_toward(points[0], points[1]), side_toward(points[last], points[last - 1]))
  saved = Saved { ..connector.save(), source_side, target_side, points, hand_placed: placed }
  Connector.restore(saved, connector.options)
}

fn side_toward(from: Point, to: Point) -> Side {
  if from.x == to.x {
    return if to.y < from.y { :top } else { :bottom }
  }

  if to.x < from.x { :left } else { :right }
}

// Names the line of each hand-placed segment, as in "x=40".
pub fn placed_lines(connector: Connector) -> List<Text> {
  pieces(connector)
    .filter(piece => piece.is_hand_placed)
    .map(piece => if piece.is_vertical { "x={piece.at}" } else { "y={piece.at}" })
}
