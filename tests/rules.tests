// The rules of NOTES.md as plain checks. They use only what the package returns, and none of its
// own geometry.

import elbow { Connector, End, Point, Rect, Side }

// A way off a box: a point on its outline, and a step of one unit outward.
pub data Exit { x: Int, y: Int, dx: Int, dy: Int }

pub fn exits(end: End) -> List<Exit> {
  Rect { x, y, width, height } = end.box
  (sides, part, whole) = match end.attachment {
    :floating => (copy Side.all[..], 1, 2)
    :fixed(side, share) => (copy [side][..], share.part, share.whole)
  }

  across = x + Int(i128(width) * i128(part) / i128(whole))
  down = y + Int(i128(height) * i128(part) / i128(whole))
  sides.map(side => match side {
    :left => Exit { x, y: down, dx: -1, dy: 0 }
    :right => Exit { x: x + width, y: down, dx: 1, dy: 0 }
    :top => Exit { x: across, y, dx: 0, dy: -1 }
    :bottom => Exit { x: across, y: y + height, dx: 0, dy: 1 }
  })
}

pub fn walked(exit: Exit, distance: Int) -> Exit {
  Exit { ..exit, x: exit.x + exit.dx * distance, y: exit.y + exit.dy * distance }
}

pub fn point_of(exit: Exit) -> Point { Point { x: exit.x, y: exit.y } }

// The two ways to turn at a right angle.
pub fn turns(exit: Exit) -> List<Exit> {
  [1, -1].map(sign => Exit { ..exit, dx: exit.dy * sign, dy: exit.dx * sign })
}

pub fn reversed(exit: Exit) -> Exit { Exit { ..exit, dx: -exit.dx, dy: -exit.dy } }

pub fn with_margin(box: Rect, margin: Int) -> Rect {
  Rect {
    x: box.x - margin,
    y: box.y - margin,
    width: box.width + 2 * margin,
    height: box.height + 2 * margin,
  }
}

fn exit_toward(from: Point, to: Point) -> Exit {
  Exit { x: from.x, y: from.y, dx: (to.x - from.x).sign(), dy: (to.y - from.y).sign() }
}

pub fn runs_through(a: Point, b: Point, box: Rect) -> Bool {
  box.width > 0
    and box.height > 0
    and min(a.x, b.x) < box.x + box.width
    and max(a.x, b.x) > box.x
    and min(a.y, b.y) < box.y + box.height
    and max(a.y, b.y) > box.y
}

fn has_way_out(end: End, other: Rect) -> Bool {
  exits(end).any(exit => not runs_through(point_of(exit), point_of(walked(exit, 1)), other))
}

pub fn expect_sound(connector: Connector) {
  (points, source, target) = (connector.points(), connector.source(), connector.target())
  last = points.size - 1
  expect exits(source).has(exit_toward(points[0], points[1]))
  expect exits(target).has(exit_toward(points[last], points[last - 1]))

  can_be_clear = has_way_out(source, target.box) and has_way_out(target, source.box)
  for i in 0..last {
    (a, b) = (points[i], points[i + 1])
    expect (a.x == b.x) != (a.y == b.y)
    if i > 0 { expect (points[i - 1].x == a.x) != (a.x == b.x) }
    if can_be_clear {
      expect not runs_through(a, b, source.box) and not runs_through(a, b, target.box)
    }
  }
}

// A segment, as its line and the stretch of that line that it takes up. It's forward if it runs
// from low to high.
pub data Piece {
  is_vertical: Bool,
  at: Int,
  low: Int,
  high: Int,
  is_forward: Bool,
  is_hand_placed: Bool,
}

pub fn piece_between(a: Point, b: Point, is_hand_placed: Bool) -> Piece {
  (at, from, to) = if a.x == b.x { (a.x, a.y, b.y) } else { (a.y, a.x, b.x) }
  Piece {
    is_vertical: a.x == b.x,
    at,
    low: min(from, to),
    high: max(from, to),
    is_forward: from < to,
    is_hand_placed,
  }
}

pub fn pieces(connector: Connector) -> List<Piece> {
  connector.handles().map(handle => {
    (a, b) = (connector.points()[handle.segment], connector.points()[handle.segment + 1])
    piece_between(a, b, handle.is_hand_placed)
  })
}

// The first step of a connector that leaves by this exit.
pub fn line_of(exit: Exit) -> Piece {
  piece_between(point_of(exit), point_of(walked(exit, 1)), false)
}

pub fn length(connector: Connector) -> Int {
  pieces(connector).sum(piece => piece.high - piece.low)
}

pub fn distance_to_label(connector: Connector) -> Int {
  label = connector.label()
  corner = connector.points()[label.segment]
  pieces(connector)[..label.segment].sum(piece => piece.high - piece.low)
    + (label.point.x - corner.x).abs()
    + (label.point.y - corner.y).abs()
}

pub fn is_in_line(a: Piece, b: Piece) -> Bool { a.is_vertical == b.is_vertical and a.at == b.at }

// It takes a bend to get to another line, and two if it's parallel.
pub fn bends_between(a: Piece, b: Piece) -> Int {
  if is_in_line(a, b) { 0 } else if a.is_vertical == b.is_vertical { 2 } else { 1 }
}

pub fn share_a_point(a: Piece, b: Piece) -> Bool {
  if a.is_vertical == b.is_vertical {
    a.at == b.at and a.low <= b.high and b.low <= a.high
  } else {
    a.low <= b.at <= a.high and b.low <= a.at <= b.high
  }
}

// Whether a piece is on the line of a place, and touches it.
pub fn touches(piece: Piece, place: Piece) -> Bool {
  is_in_line(piece, place) and share_a_point(piece, place)
}

// The number of pairs of pieces that share a point, and aren't neighbors.
pub fn loop_count(connector: Connector) -> Int { loops_among(pieces(connector)) }

pub fn loops_among(all: [Piece]) -> Int {
  var count = 0
  for i in 2..all.size {
    count += all[..i - 1].count(other => share_a_point(other, all[i]))
  }

  count
}

// The wider of the gaps between two boxes, across or down. It's 0 if they touch.
pub fn gap_between(a: Rect, b: Rect) -> Int {
  across = max(b.x - a.x - a.width, a.x - b.x - b.width)
  down = max(b.y - a.y - a.height, a.y - b.y - b.height)
  max(across, down)
}

// Whether the boxes are more than two margins apart.
pub fn has_room(connector: Connector) -> Bool {
  gap_between(connector.source().box, connector.target().box) > 2 * connector.options.margin
}

// Whether both ends are on one box, which offers them two different points.
pub fn has_two_points(connector: Connector) -> Bool {
  (source, target) = (connector.source(), connector.target())
  source.box == target.box
    and exits(source).any(from => exits(target).any(to => point_of(from) != point_of(to)))
}

pub fn avoids_loops(connector: Connector) -> Bool {
  gap_between(connector.source().box, connector.target().box) >= 3 or has_two_points(connector)
}

// This holds of any connector that the package routed, but needn't of one that was restored.
pub fn expect_no_forbidden_loop(connector: Connector) {
  if has_two_points(connector) {
    expect connector.points().first() != connector.points().last()
  }

  if avoids_loops(connector) and pieces(connector).count(piece => piece.is_hand_placed) <= 1 {
    expect loop_count(connector) == 0
  }
}

// Brings each side of a box's zone in to any hand-placed piece that's between it and the box.
pub fn narrowed(zone: Rect, box: Rect, all: [Piece]) -> Rect {
  var left = zone.x, top = zone.y, right = zone.x + zone.width, bottom = zone.y + zone.height
  for piece in all.filter(piece => piece.is_hand_placed) {
    if piece.is_vertical and piece.at < box.x { left = max(left, piece.at) }
    if piece.is_vertical and piece.at > box.x + box.width { right = min(right, piece.at) }
    if not piece.is_vertical and piece.at < box.y { top = max(top, piece.at) }
    if not piece.is_vertical and piece.at > box.y + box.height { bottom = min(bottom, piece.at) }
  }

  Rect { x: left, y: top, width: right - left, height: bottom - top }
}

fn point_on(piece: Piece, along: Int) -> Point {
  if piece.is_vertical { Point { x: piece.at, y: along } } else { Point { x: along, y: piece.at } }
}

// Where there's room, only the segment that's attached to a box comes within its margin. The
// `dragged` piece narrows the margin even if it has lost its mark by lining up with an end.
// Obstacles may leave no room, so obstacle_model.tests checks the margins among them. A piece that
// shared its line `before` the edit has to stay at its place, even if that's within a margin.
pub fn expect_margin_kept(connector: Connector, dragged: [Piece], before: [Piece] = []) {
  if not has_room(connector) or not connector.obstacles().is_empty() { return }
  (points, all) = (connector.points(), pieces(connector))
  placed = before.filter(piece => piece.is_hand_placed) + Set.of(dragged).keys()
  shared = placed.filter(piece => placed.count(other => is_in_line(other, piece)) > 1)
  for (box, attached) in [(connector.source().box, 0), (connector.target().box, all.size - 1)] {
    zone = narrowed(with_margin(box, connector.options.margin), box, all + dragged)
    if shared.any(
      place => runs_through(point_on(place, place.low), point_on(place, place.high), zone)
    ) {
      continue
    }

    for i in 0..all.size {
      expect i == attached or not runs_through(points[i], points[i + 1], zone)
    }
  }
}

pub fn is_under_a_box(piece: Piece, connector: Connector) -> Bool {
  [connector.source().box, connector.target().box].any(box => {
    Rect { x, y, width, height } = box
    if piece.is_vertical {
      x <= piece.at <= x + width and piece.low < y + height and y < piece.high
    } else {
      y <= piece.at <= y + height and piece.low < x + width and x < piece.high
    }
  })
}

// Whether nothing is left of a piece, because its neighbors line up. Those two then become one,
// which may be squeezed out in turn.
pub fn is_squeezed_out(all: [Piece], i: Int) -> Bool {
  var left = List.filled_by(all.size, n => (all[n], n == i)), at = 1
  while at < left.size - 1 {
    if not is_in_line(left[at - 1].0, left[at + 1].0) {
      at += 1
      continue
    }

    if left[at].1 { return true }
    if left[at + 1].1 { left[at - 1].1 = true }
    left.remove_range(at, at + 2)
    at = 1
  }

  false
}

pub fn is_any_squeezed_out(all: [Piece]) -> Bool {
  List.filled_by(all.size, i => is_squeezed_out(all, i)).has(true)
}

// Every hand-placed piece is still on its line, still hand-placed and in the same order, unless
// it's excused. Those that share a line each still touch their own place. The `dragged` piece may
// lose its mark by becoming an end segment, which it can't if another hand-placed piece is between
// it and that end. `held` is its index in `before`.
pub fn expect_kept(
  before: [Piece],
  after: Connector,
  is_excused: fn(Int) -> Bool,
  held: Size = 0,
  dragged: [Piece] = [],
) {
  var now = pieces(after), from = 0
  for (end, low, high) in [(0, 0, held), (now.size - 1, held + 1, before.size)] {
    is_cut_off = any i in low..high {
      before[i].is_hand_placed
        and not is_excused(i)
        and not (is_in_line(before[i], now[end]) and dragged.any(piece => touches(now[end], piece)))
    }

    if not is_cut_off and dragged.any(piece => is_in_line(piece, now[end])) {
      now[end].is_hand_placed = true
    }
  }

  for i, piece in before {
    if not piece.is_hand_placed or is_excused(i) { continue }
    expect now[from..].any(other => other.is_hand_placed and is_in_line(piece, other))
    while not (now[from].is_hand_placed and is_in_line(piece, now[from])) { from += 1 }
    shares_its_line = any n in 0..before.size {
      n != i and before[n].is_hand_placed and not is_excused(n) and is_in_line(before[n], piece)
    }

    if shares_its_line {
      expect now.any(other => other.is_hand_placed and touches(other, piece))
    }
  }
}

// Nothing has become hand-placed, except on the line of a piece that was, or of the dragged one.
pub fn expect_no_new_marks(before: [Piece], after: Connector, dragged: [Piece]) {
  placed = before.filter(piece => piece.is_hand_placed) + dragged
  for piece in pieces(after).filter(piece => piece.is_hand_placed) {
    expect placed.any(was => is_in_line(was, piece))
  }
}

// The outline counts.
pub fn is_in(point: Point, box: Rect) -> Bool {
  box.x <= point.x <= box.x + box.width and box.y <= point.y <= box.y + box.height
}

fn lies_within(inner: Rect, outer: Rect) -> Bool {
  is_in(Point { x: inner.x, y: inner.y }, outer)
    and is_in(Point { x: inner.x + inner.width, y: inner.y + inner.height }, outer)
}

// The obstacles that aren't left out.
pub fn counted(connector: Connector) -> List<Rect> {
  own = [connector.source().box, connector.target().box]
  connector.obstacles()
    .filter(box => not own.any(end => lies_within(box, end) or lies_within(end, box)))
}

pub fn is_on(piece: Piece, box: Rect) -> Bool {
  nearest = if piece.is_vertical {
    Point { x: piece.at, y: box.y.clamp(piece.low, piece.high) }
  } else {
    Point { x: box.x.clamp(piece.low, piece.high), y: piece.at }
  }

  is_in(nearest, box)
}

pub fn expect_hits_listed(connector: Connector) {
  hit = counted(connector).filter(box => pieces(connector).any(piece => is_on(piece, box)))
  expect connector.hits().map(i => connector.obstacles()[i]) == hit and connector.hits().is_sorted()
}
