import elbow { Connector, End, Label, Point }
import ./helpers { at, box, drag_target, drawn, facing, first, fixed_on, hand_placed, rect, slide }

test "a label starts halfway along, and follows a segment that slides" {
  var connector = Connector(box(0, 0), box(300, 40))
  expect connector.label() == Label { point: at(200, 70), segment: 1, axis: :vertical }
  slide(edit connector, 1, 210)
  expect connector.label().point == at(210, 60)
}

test "a dragged label stays on the connector, and keeps its share when a box moves" {
  var connector = Connector(box(400, 0), box(100, 0))
  connector.drag_label(at(350, -70))
  expect connector.label().point == at(350, 50)
  drag_target(edit connector, -100, 0)
  expect connector.label().point == at(300, 50)
}

test "a label can't be dragged off either end" {
  var connector = Connector(box(0, 0), box(300, 40))
  connector.drag_label(at(-500, 0))
  expect connector.label().point == at(100, 50)
  connector.drag_label(at(900, 0))
  expect connector.label().point == at(300, 90)
}

test "cancel puts the label back" {
  var connector = Connector(box(0, 0), box(300, 0))
  connector.drag_label(at(110, 50))
  connector.cancel()
  expect connector.label().point == at(200, 50)
}

test "canceling a label's drag keeps a segment's drag that was never released" {
  var connector = Connector(fixed_on(first.box, :right), fixed_on(rect(400, 200, 120, 60), :left))
  connector.drag_segment(connector.handles()[1], at(300, 130))
  connector.drag_label(at(200, 0))
  expect connector.label().point == at(200, 30)
  connector.cancel()
  expect drawn(connector) == "120,30 300,30 300,230 400,230" and hand_placed(connector) == [1]
  expect connector.label().point == at(300, 90)
}

test "a label keeps its share through a reset" {
  var connector = facing([])
  slide(edit connector, 0, -40)
  connector.drag_label(at(155, -60))
  connector.release()
  expect connector.label().point == at(155, -40)
  connector.reset()
  expect drawn(connector) == "120,30 400,30" and connector.label().point == at(190, 30)
}

test "a label lands exactly where it's dropped" (source: End, target: End, far: Point) {
  var connector = Connector(source, target)
  connector.drag_label(far)
  for point in connector.handles().map(handle => handle.point) + [connector.label().point] {
    connector.drag_label(point)
    expect connector.label().point == point
  }
}
