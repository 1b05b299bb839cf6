import elbow { Connector, End, Options, Point, Rect, Saved, Share }
import random
import ./helpers { at, box, drag_target, drawn, fixed, hand_placed, random_end, slide }
import ./rules { is_in_line, is_under_a_box, pieces }

// A straight connector whose middle was pulled down to 200.
fn sagging(options: Options = Options {}) -> Connector {
  var connector = Connector(fixed(0, 0, :right), fixed(300, 0, :left), options)
  slide(edit connector, 0, 200)
  connector
}

test "a segment that's pushed back into line takes its bends with it" {
  var connector = sagging()
  slide(edit connector, 2, 50)
  expect drawn(connector) == "100,50 300,50"
}

test "a straightened connector follows its boxes again" {
  var connector = sagging()
  slide(edit connector, 2, 50)
  expect hand_placed(connector) == []
  connector.drag_ends(fixed(0, 70, :right), fixed(300, 70, :left))
  expect drawn(connector) == "100,120 300,120"
}

test "hand-placed segments dissolve too, when nothing is left of them" {
  var connector = sagging()
  slide(edit connector, 1, 150)
  slide(edit connector, 3, 250)
  expect hand_placed(connector) == [1, 2, 3]
  slide(edit connector, 3, 150)
  expect drawn(connector) == "100,50 300,50" and hand_placed(connector) == []
}

test "bends that dissolve during a drag come back if it goes on" {
  var connector = sagging()
  slide(edit connector, 1, 150)
  handle = connector.handles()[2]
  connector.drag_segment(handle, at(0, 50))
  connector.drag_segment(handle, at(0, -30))
  expect drawn(connector) == "100,50 150,50 150,-30 280,-30 280,50 300,50"
}

test "a segment snaps into line from as far away as the caller says" (offset: i8) {
  var connector = sagging(Options { snap: 8 })
  slide(edit connector, 2, 50 + Int(offset))
  expect (connector.points().size == 2) == (Int(offset).abs() <= 8)
}

test "a slight pull on an end segment adds no bends" {
  var connector = Connector(box(0, 0), box(300, 0))
  slide(edit connector, 0, 53)
  expect drawn(connector) == "100,50 300,50"
}

test "a segment snaps to the middle of a floating end's other side" {
  var connector = Connector(fixed(0, 0, :right), fixed(300, 300, :left))
  connector.drag_ends(fixed(0, 0, :right), box(300, 300))
  slide(edit connector, 1, 200)
  slide(edit connector, 1, 347)
  expect drawn(connector) == "100,50 350,50 350,300"
}

test "a box that's moved into line dissolves the bends" {
  var connector = Connector(box(0, 0), box(300, 40))
  slide(edit connector, 1, 260)
  drag_target(edit connector, 300, 0)
  expect drawn(connector) == "100,50 300,50"
  drag_target(edit connector, 300, -40)
  expect drawn(connector) == "100,50 260,50 260,10 300,10"
}

test "a box that's in line on the far side dissolves nothing" {
  var connector = Connector(box(0, 0), box(300, 40))
  slide(edit connector, 1, 260)
  drag_target(edit connector, -300, 0)
  expect hand_placed(connector).map(segment => connector.points()[segment].x) == [260]
}

test "an end that's attached to another side dissolves nothing by the side that it left" {
  var connector = Connector(fixed(0, 0, :right), fixed(300, 40, :left))
  slide(edit connector, 1, 260)
  connector.drag_ends(fixed(0, 0, :right), fixed(500, 0, :bottom))
  expect drawn(connector) == "100,50 260,50 260,120 550,120 550,100"
  expect hand_placed(connector) == [1]
}

test "an end that's in line but faces away dissolves nothing, even if its box has no size" {
  point = Rect { x: 300, y: 90, width: 0, height: 0 }
  target = End { box: point, attachment: :fixed(:right, Share { part: 1, whole: 2 }) }
  var connector = Connector(fixed(0, 0, :right), target)
  slide(edit connector, 1, 400)
  drag_target(edit connector, 300, 50)
  expect hand_placed(connector).map(segment => connector.points()[segment].x) == [400]
}

test "a loose end that floats dissolves the bends from either side" {
  loose = End { box: Rect { x: 300, y: 90, width: 0, height: 0 } }
  var connector = Connector(fixed(0, 0, :right), loose)
  slide(edit connector, 1, each(260, 400))
  drag_target(edit connector, 300, 50)
  expect drawn(connector) == "100,50 300,50"
}

test "a hand-placed segment that a box lines up with is still hand-placed" {
  var connector = sagging()
  drag_target(edit connector, 300, 150)
  connector.release()
  expect drawn(connector) == "100,50 120,50 120,200 300,200"
  drag_target(edit connector, 300, 0)
  expect drawn(connector) == drawn(sagging())
}

test "dragging another segment onto its line doesn't release a hand-placed end segment" {
  plain = Connector(fixed(0, 0, :right), fixed(700, 200, :left)).save()
  points: List<Point> = [
    at(100, 50),
    at(200, 50),
    at(200, 150),
    at(300, 150),
    at(300, -50),
    at(400, -50),
    at(400, 250),
    at(700, 250),
  ]
  var connector = Connector.restore(Saved { ..plain, points, hand_placed: [0, 2] })
  slide(edit connector, 4, 50)
  expect hand_placed(connector) == [0, 2, 4]
  connector.drag_ends(fixed(0, -30, :right), connector.target())
  expect drawn(connector).starts_with("100,20 120,20 120,50 200,50 200,150 ")
}

test "a loop that's flattened into a spike dissolves completely" {
  loop_above: List<Point> = [
    at(200, 50),
    at(200, -90),
    at(150, -90),
    at(150, -30),
    at(200, -30),
    at(200, 50),
  ]
  points = [at(100, 50)] + loop_above + [at(300, 50)]
  var connector = Connector.restore(Saved { ..sagging().save(), points, hand_placed: [1, 2, 5] })
  slide(edit connector, 3, 200)
  expect drawn(connector) == "100,50 300,50"
}

// This judges by the route that comes out, and not by where the ends would have been.
test "the middle of a Z or a U only dissolves if the connector is then straight" (seed: u64) {
  var rng = random.new(seed)
  for _ in 0..30 {
    options = Options { margin: 1 + rng.below(2), snap: 0 }
    var connector = Connector(random_end(edit rng, 12), random_end(edit rng, 12), options)
    slide(edit connector, rng.below(connector.handles().size), rng.below(30) - 6)
    if hand_placed(connector) != [1] or connector.handles().size != 3 { continue }
    (middle, source) = (pieces(connector)[1], connector.source())
    for _ in 0..10 {
      connector.drag_ends(source, random_end(edit rng, 12))
      expect pieces(connector).any(piece => piece.is_hand_placed and is_in_line(piece, middle))
        or is_under_a_box(middle, connector)
        or connector.points().size == 2
    }
  }
}
