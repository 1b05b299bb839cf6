import elbow { Connector }
import ./helpers { at, box, drag_target, drawn, fixed, hand_placed, slide }

// A Z whose middle was placed at 260.
fn placed() -> Connector {
  var connector = Connector(fixed(0, 0, :right), fixed(300, 40, :left))
  slide(edit connector, 1, 260)
  connector
}

test "a hand-placed segment gives way to a box that covers it" {
  var connector = placed()
  drag_target(edit connector, each(200, 260), 40)
  expect connector.points().size == 4 and hand_placed(connector) == []
  expect connector.points()[1].x == (100 + connector.target().box.x) / 2
}

test "a hand-placed segment doesn't give way to a box that only comes close" {
  var connector = placed()
  drag_target(edit connector, 261, 40)
  expect drawn(connector) == "100,50 260,50 260,90 261,90"
}

test "a segment that gave way comes back if the box moves on before it's released" {
  var connector = placed()
  drag_target(edit connector, 200, 40)
  drag_target(edit connector, 400, 40)
  expect drawn(connector) == "100,50 260,50 260,90 400,90" and hand_placed(connector) == [1]
}

test "a hand-placed segment stays when a box is on its line but not on it" {
  var connector = placed()
  drag_target(edit connector, 200, 300)
  expect drawn(connector) == "100,50 260,50 260,200 180,200 180,350 200,350"
}

test "a hand-placed segment stays when a box covers only part of it" {
  var connector = Connector(box(0, 0), fixed(300, 0, :bottom))
  slide(edit connector, 1, 200)
  drag_target(edit connector, 300, 150)
  expect drawn(connector) == "50,100 50,200 280,200 280,270 350,270 350,250"
}

test "the other hand-placed segments stay when one gives way" {
  var connector = Connector(fixed(0, 0, :right), fixed(500, 0, :left))
  slide(edit connector, 0, 100)
  slide(edit connector, 1, 150)
  slide(edit connector, 3, 450)
  drag_target(edit connector, 400, 10)
  expect drawn(connector) == "100,50 150,50 150,100 380,100 380,60 400,60"
  expect hand_placed(connector) == [1, 2]
}

test "a segment that's dragged into a box waits outside it, on the nearer side" {
  var connector = placed()
  handle = connector.handles()[1]
  connector.drag_segment(handle, at(320, 0))
  expect drawn(connector) == "100,50 280,50 280,90 300,90"
  connector.drag_segment(handle, at(380, 0))
  expect hand_placed(connector).map(segment => connector.points()[segment].x) == [420]
}

test "a short end segment can be pulled, and the segment after it stays put" {
  var connector = Connector(fixed(0, 0, :right), fixed(0, 300, :right))
  slide(edit connector, 0, 80)
  expect drawn(connector) == "100,50 140,50 140,80 120,80 120,350 100,350"
}
