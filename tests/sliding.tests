import elbow { Connector, StaleHandle }
import ./helpers { at, box, drag_target, drawn, fixed, hand_placed, slide }

fn zigzag() -> Connector { Connector(fixed(0, 0, :right), fixed(300, 40, :left)) }

test "each segment has a handle in its middle" {
  handles = zigzag().handles()
  expect handles.map(handle => handle.point) == [at(150, 50), at(200, 70), at(250, 90)]
  expect handles.map(handle => handle.axis) == [:horizontal, :vertical, :horizontal]
}

test "a middle segment slides sideways, and only sideways" {
  var connector = zigzag()
  connector.drag_segment(connector.handles()[1], at(260, 999))
  expect drawn(connector) == "100,50 260,50 260,90 300,90" and hand_placed(connector) == [1]
}

test "a segment can be placed inside the margin" {
  var connector = zigzag()
  slide(edit connector, 1, 103)
  expect drawn(connector) == "100,50 103,50 103,90 300,90"
}

test "pulling an end segment adds two bends, and leaves the rest alone" {
  var connector = zigzag()
  slide(edit connector, 0, 10)
  expect drawn(connector) == "100,50 120,50 120,10 200,10 200,90 300,90"
  expect hand_placed(connector) == [2]

  connector = zigzag()
  slide(edit connector, 2, 200)
  expect drawn(connector) == "100,50 200,50 200,200 280,200 280,90 300,90"
}

test "pulling a straight connector adds bends at both ends" {
  var connector = Connector(box(0, 0), box(300, 0))
  slide(edit connector, 0, 80)
  expect drawn(connector) == "100,50 120,50 120,80 280,80 280,50 300,50"
}

test "a connector between close boxes is pulled within their gap" {
  var connector = if each(true, false) {
    Connector(box(0, 0), box(140, 0))
  } else {
    Connector(fixed(0, 0, :right), fixed(140, 0, :left))
  }

  slide(edit connector, 0, 80)
  expect drawn(connector) == "100,50 113,50 113,80 127,80 127,50 140,50"
}

test "floating ends turn to face a segment that's pulled clear of their boxes" {
  var connector = Connector(box(0, 0), box(300, 0))
  slide(edit connector, 0, 200)
  expect drawn(connector) == "50,100 50,200 350,200 350,100"
}

test "a segment that's pulled past a fixed end goes around its box, and stays under the pointer" {
  var connector = zigzag()
  slide(edit connector, 1, 500)
  expect drawn(connector) == "100,50 200,50 200,20 500,20 500,160 280,160 280,90 300,90"
  expect hand_placed(connector) == [3]
}

test "a hand-placed segment stays when a box moves" {
  var connector = Connector(box(0, 0), box(300, 40))
  slide(edit connector, 1, 260)
  drag_target(edit connector, 265, 300)
  expect drawn(connector) == "100,50 260,50 260,350 265,350"
  drag_target(edit connector, 0, 300)
  expect drawn(connector) == "100,50 260,50 260,350 100,350"
}

test "hand-placed bends stay when both boxes move" {
  var connector = zigzag()
  slide(edit connector, 0, 200)
  slide(edit connector, 1, 150)
  slide(edit connector, 3, 250)
  connector.drag_ends(fixed(-50, 300, :right), fixed(400, -90, :left))
  expect drawn(connector) == "50,350 150,350 150,200 250,200 250,-40 400,-40"
}

test "a segment that's dragged back to where it was isn't hand-placed" {
  var connector = zigzag()
  handle = connector.handles()[1]
  connector.drag_segment(handle, at(500, 0))
  connector.drag_segment(handle, handle.point)
  expect connector.handles() == zigzag().handles()
}

test "a handle from before a change is refused" {
  var connector = zigzag()
  handle = connector.handles()[2]
  drag_target(edit connector, 300, 0)
  expect connector.drag_segment(handle, at(0, 0)) fails StaleHandle {}
  expect drawn(connector) == "100,50 300,50"
}

test "dragging a box keeps a segment that was never released" {
  var connector = zigzag()
  connector.drag_segment(connector.handles()[1], at(260, 0))
  drag_target(edit connector, 400, 40)
  connector.cancel()
  expect drawn(connector) == "100,50 260,50 260,90 300,90"
}

test "a hand-placed segment doesn't shrink to a spike to save length" {
  var connector = Connector(fixed(0, 0, :right), fixed(300, 0, :left))
  slide(edit connector, 0, 300)
  connector.drag_ends(fixed(0, 0, :right), fixed(0, -200, :right))
  expect drawn(connector) == "100,50 120,50 120,300 280,300 280,-150 100,-150"
}

test "a hand-placed segment turns around if that saves bends, and the other end stays put" {
  var connector = Connector(fixed(0, 0, :right), fixed(300, 0, :left))
  slide(edit connector, 0, 300)
  drag_target(edit connector, -300, 150)
  expect drawn(connector) == "100,50 120,50 120,300 -320,300 -320,200 -300,200"
}

test "a hand-placed segment that the next one cuts off makes no detour to keep its direction" {
  var connector = Connector(fixed(400, 500, :left), fixed(300, 0, :right))
  slide(edit connector, 2, 480)
  slide(edit connector, 3, 310)
  expect drawn(connector) == "400,550 380,550 380,480 310,480 310,120 420,120 420,50 400,50"
}
