import elbow { Connector, End, Options, OutOfRange, Point, Rect, Saved }
import random
import ./helpers { at, box, drag_target, drawn, fixed, hand_placed, slide }
import ./rules { expect_margin_kept, pieces }

test "a segment that doesn't have to move stays where it is" {
  var connector = Connector(box(0, 0), box(300, 40))
  drag_target(edit connector, 400, 20)
  expect drawn(connector) == "100,50 200,50 200,70 400,70"
}

test "a segment that nobody placed keeps its margin from a box that comes near" {
  var connector = Connector(box(0, 0), box(300, 40))
  drag_target(edit connector, 210, 40)
  expect drawn(connector) == "100,50 155,50 155,90 210,90"
}

test "a detour shrinks when it's no longer needed" {
  var connector = Connector(fixed(0, 0, :top), fixed(300, -200, :top))
  drag_target(edit connector, 300, 0)
  expect drawn(connector) == "50,0 50,-20 350,-20 350,0"
}

test "floating ends change sides as a box goes around" {
  var connector = Connector(box(0, 0), box(300, 0))
  drag_target(edit connector, 0, 300)
  expect (connector.source_side(), connector.target_side()) == (:bottom, :top)
  drag_target(edit connector, -300, 0)
  expect (connector.source_side(), connector.target_side()) == (:left, :right)
}

test "floating ends keep their sides when others would be no better" {
  var connector = Connector(fixed(0, 0, :bottom), fixed(300, 300, :left))
  connector.drag_ends(box(0, 0), box(310, 310))
  expect drawn(connector) == "50,100 50,360 310,360"

  connector = Connector(fixed(0, 0, :right), fixed(300, 300, :top))
  connector.drag_ends(box(0, 0), box(310, 310))
  expect drawn(connector) == "100,50 360,50 360,310"
}

test "fixed ends keep their sides as a box goes around" {
  var connector = Connector(fixed(0, 0, :right), fixed(300, 0, :left))
  drag_target(edit connector, 0, 300)
  expect drawn(connector) == "100,50 120,50 120,200 -20,200 -20,350 0,350"
}

test "an end follows a box that's resized" {
  var connector = Connector(box(0, 0), box(300, 0))
  connector.drag_boxes(Rect { x: 0, y: 0, width: 160, height: 40 }, connector.target().box)
  expect drawn(connector) == "160,20 230,20 230,50 300,50"
}

test "cancel goes back to the last release" {
  var connector = Connector(box(0, 0), box(300, 0))
  drag_target(edit connector, 400, 0)
  connector.release()
  drag_target(edit connector, 0, 300)
  connector.cancel()
  expect drawn(connector) == "100,50 400,50" and connector.target() == box(400, 0)
}

test "dragging the whole carries hand-placed segments along" {
  var connector = Connector(box(0, 0), box(300, 40))
  slide(edit connector, 1, 260)
  connector.drag_whole(5, 5)
  connector.drag_whole(1000, -40)
  expect drawn(connector) == "1100,10 1260,10 1260,50 1300,50" and hand_placed(connector) == [1]
  expect connector.source() == box(1000, -40) and connector.target() == box(1300, 0)
}

test "the whole can't be dragged out of range" {
  var connector = Connector(box(0, 0), box(300, 40))
  expect connector.drag_whole(999_999_701, 0) fails OutOfRange {}
  slide(edit connector, 0, 4_000_000_000)
  expect connector.drag_whole(0, 1) fails OutOfRange {}
  expect connector.drag_whole(999_999_700, 0) succeeds
}

test "reset forgets what was placed by hand" {
  var connector = Connector(box(0, 0), box(300, 40))
  slide(edit connector, 0, 300)
  connector.reset()
  connector.cancel()
  expect connector.handles() == Connector(box(0, 0), box(300, 40)).handles()
}

test "a connector keeps its margin from its own loose end, and doesn't pass through it" {
  loose = End { box: Rect { x: 300, y: 300, width: 0, height: 0 } }
  points = [at(100, 50), at(400, 50), at(400, 500), at(600, 500), at(600, 300), at(300, 300)]
  plain = Connector(fixed(0, 0, :right), loose).save()
  var connector =
    Connector.restore(Saved { ..plain, points, target_side: :right, hand_placed: [1, 2, 3] })
  drag_target(edit connector, 400, 300)
  expect drawn(connector) == "100,50 250,50 250,320 400,320 400,500 600,500 600,300 400,300"
}

test "a connector keeps its margin on its way past its own box that's one unit wide" {
  dot = End { box: Rect { x: 300, y: 50, width: 1, height: 1 } }
  points = [at(100, 50), at(200, 50), at(200, 150), at(300, 150), at(300, 51)]
  plain = Connector(fixed(0, 0, :right), dot).save()
  var connector =
    Connector.restore(Saved { ..plain, points, target_side: :bottom, hand_placed: [1, 2] })
  drag_target(edit connector, 200, 150)
  expect_margin_kept(connector, [])
}

// A hand-placed bend is the strongest reason to come near a box, and a small box the easiest to
// pass.
test "a small box keeps its margin when it's dropped on any bend" (seed: u64) {
  var rng = random.new(seed)
  options = Options { margin: 2, snap: 0 }
  small = Rect { x: 20, y: 20, width: rng.below(4), height: rng.below(4) }
  var edited = Connector(End { box: small }, End { box: Rect { ..small, x: 40, y: 30 } }, options)
  for _ in 0..3 {
    slide(edit edited, rng.below(edited.handles().size), rng.below(60))
  }

  for Point { x, y } in edited.points() {
    var connector = copy edited
    connector.drag_boxes(Rect { ..small, x, y }, edited.target().box)
    if connector.source() != edited.source() { expect_margin_kept(connector, [], pieces(edited)) }
    connector.drag_boxes(small, Rect { ..small, x, y })
    if connector.target() != edited.target() { expect_margin_kept(connector, [], pieces(edited)) }
  }
}
